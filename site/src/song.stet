// Everything that a person writes and sets, as one value to save, share and undo.
import json { Json }
import ./band { Band, BarCount, Part, steps_per_beat }
import ./pitch { Tuning }
import ./settings { Settings }

pub const slowest_tempo = 60
pub const fastest_tempo = 180

// Beats in a minute.
pub type Tempo = Int where slowest_tempo <= it <= fastest_tempo

pub data Song is Json {
  band: Band = Band(),
  tuning: Tuning = Tuning {},
  tempo: Tempo = 120,
  settings: Settings = Settings {},
}

// One of a song's numbers that has a slider.
pub type Dial = priority(Part) | slices | tempo

pub fn Song.value_of(self, dial: Dial) -> Int {
  match dial {
    :priority(part) => @settings.priority(part)
    :slices => @settings.slices_per_step
    :tempo => @tempo
  }
}

pub fn Song.with_value(take self, dial: Dial, value: Int) -> Song {
  var song = self
  match dial {
    :priority(part) => song.settings.set_priority(part, value)
    :slices => song.settings.slices_per_step = value
    :tempo => song.tempo = value
  }

  song
}

pub fn Song.seconds(self) -> F64 { F64(@band.step_count() / steps_per_beat * 60) / F64(@tempo) }

pub fn Song.slice_count(self) -> Int { @settings.slice_count(@band.bars) }

pub fn Song.slice_milliseconds(self) -> F64 { 1000.0 * @seconds() / F64(@slice_count()) }

// A place is a fraction of a song's length. When that changes, this gives the place that has the
// same bar number and beat, or the top if the song no longer reaches that far.
pub fn carried_over(place: F64, old_bars: BarCount, new_bars: BarCount) -> F64 {
  same_beat = place * (F64(old_bars) / F64(new_bars))
  if same_beat < 1.0 { same_beat } else { 0.0 }
}

expect carried_over(0.625, 4, 8) == 0.3125 and carried_over(0.3125, 8, 4) == 0.625
expect carried_over(0.5, 8, 4) == 0.0 and carried_over(0.8, 8, 4) == 0.0
expect carried_over(0.7, 3, 3) == 0.7
expect Song {}.seconds() == 8.0
expect Song { band: Band(bars: 7) }.seconds() == 14.0
expect Song { tempo: 150, settings: Settings { slices_per_step: 5 } }.slice_milliseconds() == 20.0
