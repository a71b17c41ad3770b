import ./band { Band, BarCount, Length, Row, Step }
import ./helpers { fitted, model_hertz, scattered_band, silences }
import ./settings { Settings, SlicesPerStep }
import ./song { Tempo }
import ./tunes { Tune }

// At 120 beats a minute, a step is 6,000 samples, and each of these slices is 3,000.
fn song_of(notes: [Note]) -> Song {
  Song { band: Band.of(notes), settings: Settings { slices_per_step: 2 } }
}

// Measures a pitch by the time between the first rising edge and the last.
fn pitch_of(samples: [F32]) -> Int {
  var edges = List<Int>()
  for i in 1..samples.size {
    if samples[i - 1] < 0.0 and samples[i] > 0.0 { edges.push(i) }
  }

  span = edges[edges.size - 1] - edges[0]
  ((edges.size - 1) * 48_000 + span / 2) / span
}

const a4 = Note { part: :melody, row: 5, start: 1, length: 2, is_marked: true }
const a2 = Note { part: :bass, row: 5, start: 1, length: 2 }

test "the sound lasts as long as the song, whatever the slices" {
  song = Song { tempo: 150, settings: Settings { slices_per_step: each(1, 7) } }
  expect one_voice(song) == List.filled(307_200, F32(0.0))
  expect whole_band(song).size == 307_200
}

test "each slice has its owner's pitch, and the rest is silent" {
  samples = one_voice(song_of([a4, a2]))
  expect samples[..6000].all(it => it == 0.0) and samples[18_000..].all(it => it == 0.0)
  expect samples[6000..18_000].all(it => it != 0.0)
  expect pitch_of(samples[6000..9000]) == 440
  expect pitch_of(samples[9000..12_000]) == 110
  expect pitch_of(samples[12_000..18_000]) == 440
}

test "a chord that flickers has each of its pitches in turn" {
  samples = one_voice(song_of(Note { part: :chords, row: 7, start: 0, length: 4 }.triad()))
  expect samples[..24_000].chunks(3000).map(pitch_of) == [262, 330, 392, 262, 330, 392, 262, 330]
}

test "the song's key sets the pitch" {
  song = Song { ..song_of([a4]), tuning: Tuning { tonic: :d, scale: :minor } }
  expect pitch_of(one_voice(song)[6000..18_000]) == 466
}

test "a kick dives, and a hat is higher than a snare" {
  hits = List.filled_by(3, row => Note { part: :drums, row, start: row })
  samples = one_voice(song_of(hits))
  expect pitch_of(samples[..900]) > 2 * pitch_of(samples[900..3000])
  expect 1000 < pitch_of(samples[6000..9000]) < 2500
  expect 8000 < pitch_of(samples[12_000..15_000]) < 11_000
}

test "the whole band is the sum of its notes, even of those that would be lost" {
  muted = Song { ..song_of([a4, a2]), settings: Settings { bass: 0 } }
  (both, melody, bass) = (whole_band(muted), whole_band(song_of([a4])), whole_band(song_of([a2])))
  expect pitch_of(melody) == 440 and pitch_of(bass) == 110
  for i in 0..20_000 { expect both[i] == melody[i] + bass[i] }
}

test "even the fullest band stays within the speaker's range" {
  total = Part.all.map(part => loudness(part) * F32(if part.is_solo { 1 } else { part.row_count }))
  expect (total[0] + total[1] + total[2] + total[3]) * level < 1.0
}

test "a kick's dive goes on from one slice to the next" {
  kick = Note { part: :drums, row: 0, start: 0 }
  thin = Song { ..song_of([kick]), settings: Settings { slices_per_step: 8 } }
  expect pitch_of(one_voice(thin)[..3000]) == pitch_of(one_voice(song_of([kick]))[..3000])
}

// A note as the grid writes it, which is protected if it's in the melody.
fn written(part: Part, row: Row, start: Step, length: Length = 1) -> Note {
  Note { part, row, start, length, is_marked: part == :melody }
}

fn sound_of(notes: [Note], tempo: Tempo = 120, slices: SlicesPerStep = 6) -> List<F32> {
  one_voice(Song { band: Band.of(notes), tempo, settings: Settings { slices_per_step: slices } })
}

test "a repeated note has a break of 10 ms before it" {
  samples = sound_of(List.filled_by(4, i => written(:melody, 2, 2 * i, 2)))
  expect silences(samples[..48_000]) == [(11_520, 11_999), (23_520, 23_999), (35_520, 35_999)]
}

test "apart from its breaks, a repeated note is the same wave as a held one" {
  var held = sound_of([written(:melody, 2, 0, 4)])
  held[11_520..12_000].fill(0.0)
  expect sound_of([written(:melody, 2, 0, 2), written(:melody, 2, 2, 2)]) == held
}

test "there's no break within a held note, or between different pitches" {
  samples = sound_of([written(:melody, 2, 0, 8), written(:melody, 3, 8, 2)])
  expect silences(samples[..60_000]) == []
}

test "Ode to Joy has nine breaks, and still loses 12 of its 105 notes" {
  song = Tune.joy.song()
  breaks = silences(one_voice(song))
  expect breaks.size == 9 and breaks[0] == (16_662, 17_141)
  flat = strip.flatten(song.band, song.settings)
  expect flat.lost.size == 12 and flat.notes.size == 105
}

test "a break takes only half of a thin slice" {
  samples = sound_of([written(:bass, 0, 0), written(:bass, 0, 1)], tempo: 180, slices: 8)
  expect silences(samples[..8000]) == [(3750, 3999)]
}

test "there's a break after the same pitch in another part" {
  samples = sound_of([written(:chords, 7, 0, 2), written(:melody, 0, 2, 2)])
  expect silences(samples[..24_000]) == [(11_520, 11_999)]
}

test "there's no break where a note comes in, or comes back, after its opening slice" {
  samples = sound_of([written(:chords, 7, 0, 2), written(:melody, 0, 0, 2)])
  expect silences(samples[..12_000]) == []
}

test "the song's last slice counts as the one before its first" {
  samples = sound_of([written(:melody, 2, 0, 2), written(:melody, 2, 62, 2)])
  expect samples.size == 384_000
  expect silences(samples) == [(12_000, 371_999), (383_520, 383_999)]
}

test "there's a break between two hits of the same drum" {
  samples = sound_of([written(:drums, 1, 0), written(:drums, 1, 1)], slices: 1)
  expect silences(samples[..12_000]) == [(5520, 5999)]
}

test "a note that lasts the whole song has a break before it comes round again" {
  bars = each(1, 4, 16)
  samples = one_voice(Song { band: Band.of([written(:chords, 0, 0, 16 * bars)], bars: bars) })
  expect samples.size == 96_000 * bars
  expect silences(samples) == [(samples.size - 480, samples.size - 1)]
}

// Notes are drawn from the two ends of the song, and from rows where the parts' pitches meet. The
// parts are an octave apart, so row 7 of one is row 0 of the next.
data Sketch { part: Part, row: u8, start: u8, length: u8, is_protected: Bool }

fn Sketch.note(self, steps: Int) -> Note {
  start = [0, 1, 2, 3, steps - 2, steps - 1][@start % 6]
  if @part == :drums { return Note { part: :drums, row: @row % 3, start } }

  Note {
    part: @part,
    row: [0, 7, 14, 1][@row % 4],
    start,
    length: min([1, 1, 2, steps][@length % 4], steps - start),
    is_marked: @is_protected and @part == :melody,
  }
}

// A second telling of where the sound is silent, which starts from the notes and goes by their
// names.
fn model_silences(song: Song) -> List<(Int, Int)> {
  flat = strip.flatten(song.band, song.settings)
  slices = flat.owners.size
  edges = List.filled_by(
    slices + 1,
    slice => slice * 4 * song.band.bars * 60 * 48_000 / (song.tempo * slices),
  )
  var sound = List.filled(edges[slices], F32(1.0))
  for slice, owner in flat.owners {
    if owner is none { sound[edges[slice]..edges[slice + 1]].fill(0.0) }
  }

  for i, note in flat.notes {
    opening = note.start * slices / (16 * song.band.bars)
    before = (opening - 1).floor_mod(slices)
    earlier = flat.note_in(before) else continue
    names = [earlier, note].map(it => song.tuning.row_name(it.part, it.row))
    if flat.owners[opening] != i or names[0] != names[1] { continue }
    (from, to) = (edges[before], edges[before + 1])
    sound[to - min(480, (to - from) / 2)..to].fill(0.0)
  }

  silences(sound)
}

test "the sound is silent just in its rests and its breaks" (
  sketches: List<Sketch>,
  bars: BarCount,
  tuning: Tuning,
  tempo: Tempo,
  settings: Settings,
) {
  set_time_limit(120s)
  band = Band.of(sketches.map(it => it.note(16 * bars)), bars: bars)
  song = Song { band, tuning, tempo, settings }
  expect silences(one_voice(song)) == model_silences(song)
}

test "each tune is silent just in its rests and its breaks" {
  song = each(Tune.all).song()
  expect silences(one_voice(song)) == model_silences(song)
}

// Follows the wave that the strip calls for, in exact cycles, and returns the first sample that's
// on the wrong side of it. That works for slices that are too thin to measure. The silences have
// their own model, and what a drum sounds like comes from `hertz`, which has its own test.
fn first_wrong_sample(song: Song) -> Int? {
  (samples, flat) = (one_voice(song), strip.flatten(song.band, song.settings))
  slices = flat.owners.size
  edges = List.filled_by(
    slices + 1,
    slice => slice * 4 * song.band.bars * 60 * 48_000 / (song.tempo * slices),
  )
  var cycles = 0.0, ages = List.filled(flat.notes.size, 0)
  for slice, owner in flat.owners {
    i = owner else continue
    note = flat.notes[i]
    steady = model_hertz(song.tuning, note.part, note.row)
    for at in edges[slice]..edges[slice + 1] {
      // The real wave loses up to 2^-32 of a cycle in each sample, so its edges may be that late.
      is_at_edge = min(min(cycles, 1.0 - cycles), (cycles - 0.5).abs()) <= F64(at) / F64(1 << 32)
      if samples[at] != 0.0 and not is_at_edge and (samples[at] > 0.0) != (cycles < 0.5) {
        return at
      }

      pitch = if note.part == :drums { hertz(note, song.tuning, ages[i] / 24) } else { steady }
      cycles += pitch / 48_000.0
      if cycles >= 1.0 { cycles -= 1.0 }
      ages[i] += 1
    }
  }

  none
}

test "the sound is one unbroken wave, at each slice's pitch in turn" (
  seed: u64,
  bars: BarCount,
  tuning: Tuning,
  tempo: Tempo,
  settings: Settings,
) {
  set_time_limit(120s)
  expect first_wrong_sample(Song { band: scattered_band(seed, bars), tuning, tempo, settings })
    is none
}

test "each tune is one unbroken wave, with flicker and without" {
  set_time_limit(120s)
  var song = each(Tune.all).song()
  song.settings.flickers_chords = each(true, false)
  expect first_wrong_sample(song) is none
}

test "in the whole band, any note sounds for just its own steps, at its own pitch" (
  anywhere: Note,
  bars: BarCount,
  tuning: Tuning,
  settings: Settings,
) {
  set_time_limit(120s)
  note = fitted(anywhere, bars)

  // At 125 beats a minute, a step is 5,760 samples.
  samples = whole_band(Song { band: Band.of([note], bars: bars), tuning, tempo: 125, settings })
  per_step = settings.slices_per_step
  from = note.start * 5760
  to = from
    + if note.part == :drums { per_step.ceil_div(2) * 5760 / per_step } else { note.length * 5760 }
  expect silences(samples) == [(0, from - 1), (to, 16 * bars * 5760 - 1)].filter(it => it.0 <= it.1)
  if note.part != :drums {
    expect (F64(pitch_of(samples)) - model_hertz(tuning, note.part, note.row)).abs() < 1.5
  }
}

fn fingerprint(samples: [F32]) -> u32 {
  var hash: u32 = 0
  for sample in samples {
    hash = (hash ^ sample.bits()).rotate_left(13) *% 0x9e37_79b1 +% 1
  }

  hash
}

// The fingerprints were taken while every song still had four bars.
test "each tune sounds as it always has, sample for sample, in both mixes" {
  (tune, flat, whole) = each(
    (Tune.roadworks, 700_048_501, 4_106_214_285),
    (Tune.korobeiniki, 4_005_350_609, 3_783_144_182),
    (Tune.joy, 3_062_176_652, 2_357_916_713),
    (Tune.rush_hour, 431_225_090, 3_970_979_790),
  )
  expect fingerprint(one_voice(tune.song())) == flat
  expect fingerprint(whole_band(tune.song())) == whole
}
