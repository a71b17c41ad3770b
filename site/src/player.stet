// What's playing, and where the roller is.
import widgets/toasts
import ./band { Note }
import ./following
import ./song { carried_over }
import ./speaker { Speaker }
import ./studio
import ./synth

pub type Mix = flat | band

pub var playing: Mix? = none

// How far through the song the roller has come, from 0 up to 1. It starts part of the way along, so
// that the first picture shows both the sandwich and the strip.
pub var progress = 0.34

// The length of the song that `progress` was measured in.
var measured_bars = studio.song.band.bars

live bars = studio.song.band.bars
live slice_count = studio.song.slice_count()

// The slice that's under the roller.
pub live slice = (@progress * F64(@slice_count)).floor().to_int_clamped(0, @slice_count - 1)

fn samples_of(mix: Mix) -> List<F32> {
  match mix {
    :flat => synth.one_voice(studio.song)
    :band => synth.whole_band(studio.song)
  }
}

// Stops this mix if it's playing. A switch from the other mix keeps its place, so that the two can
// be compared, and otherwise it starts from the top.
pub fn toggle(mix: Mix) {
  if @playing == mix { return stop() }

  if @playing is not none {
    Speaker.swap_loop(samples_of(mix), @bars)
  } else if Speaker.start_loop(samples_of(mix), @bars) {
    @progress = 0.0
    following.start()
  } else {
    return toasts.show("This browser can't make sound.", kind: :error)
  }

  @playing = mix
}

pub fn stop() {
  Speaker.stop()
  @playing = none
}

pub fn move_to(slice: Int) {
  @progress = (F64(slice) + 0.5) / F64(@slice_count)
  if @playing is not none { Speaker.seek(@progress) }
}

task keep_bar_and_beat {
  restart on @bars

  @progress = carried_over(@progress, @measured_bars, @bars)
  @measured_bars = @bars
}

task play_changes {
  restart on studio.song

  if @playing is some(mix) { Speaker.swap_loop(samples_of(mix), @bars) }
}

task follow_sound {
  run while @playing is not none

  loop {
    _ = await Window.next_frame()
    @progress = Speaker.place()
  }
}

// Lets a note be heard as it's written, unless that would add a voice to what's playing.
pub fn audition(note: Note) {
  if @playing is none {
    Speaker.play_once(synth.one_note(note, studio.song.tuning, synth.sample_rate / 8))
  }
}
