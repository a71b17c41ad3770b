// Which bars are chosen, and what has been copied.
import ./band { Band }
import ./bar_command { BarCommand, Obstacle }
import ./following
import ./history
import ./splicing { Bar, Bars }
import ./studio

// The two ends of the choice. Shift moves the tip, and leaves the anchor where it is.
var anchor: Bar = 0
var aimed_tip: Bar = 0

// The song may have got shorter since they were chosen.
live last_bar = studio.song.band.bars - 1
pub live tip = min(@aimed_tip, @last_bar)
pub live chosen = Bars { first: min(@anchor, @tip), last: max(min(@anchor, @last_bar), @tip) }

pub var copied: Band? = none

pub fn choose(from: Bar, to: Bar) {
  @anchor = from
  @aimed_tip = to
}

pub fn extend_to(bar: Bar) { @aimed_tip = bar }

// Otherwise a choice that the song's end had cut short would spring back as the song grew.
task settle_choice {
  restart on @last_bar

  choose(min(@anchor, @last_bar), @tip)
}

pub fn copy_chosen() { @copied = splicing.excerpt(studio.song.band, @chosen) }

pub fn obstacle_to(command: BarCommand) -> Obstacle? {
  command.obstacle(studio.song.band, @chosen, @copied)
}

pub fn carry_out(command: BarCommand) {
  band = command.applied_to(studio.song.band, @chosen, @copied) else return
  following.stop()
  history.rearrange(band)
}
