// Which bars are chosen.
import ./splicing { Bar, Bars }
import ./studio

// The two ends of the choice. Shift moves the tip, and leaves the anchor where it is.
var anchor: Bar = 0
var aimed_tip: Bar = 0

// The song may have got shorter since they were chosen.
live last_bar = studio.song.band.bars - 1
pub live tip = min(@aimed_tip, @last_bar)
pub live chosen = Bars { first: min(@anchor, @tip), last: max(min(@anchor, @last_bar), @tip) }

pub fn choose(from: Bar, to: Bar) {
  @anchor = from
  @aimed_tip = to
}

pub fn extend_to(bar: Bar) { choose(min(@anchor, @last_bar), bar) }
