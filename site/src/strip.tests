import ./band { Length, Part, Step }
import ./helpers { fullest_band, note, scattered_band }
import ./tunes { Tune }

fn protected(start: Step, length: Length) -> Note {
  Note { part: :melody, row: 0, start, length, is_marked: true }
}

// Spells the first steps of the strip, with a letter for each slice: "a" is the first note given,
// "b" the second, and "." is silence.
fn spelled(notes: [Note], settings: Settings, steps: Int) -> Text {
  owners = flatten(Band.of(notes), settings).owners[..steps * settings.slices_per_step]
  letters = owners.map(owner => if owner is some(i) { "{Char(u8('a' + i))}" } else { "." })
  letters.chunks(settings.slices_per_step).map(step => step.join("")).join(" ")
}

const triad = [note(:chords, 0, 0, 4), note(:chords, 2, 0, 4), note(:chords, 4, 0, 4)]

test "an empty band leaves a silent strip, and loses nothing" {
  strip = flatten(Band(), Settings {})
  expect strip.owners == List.filled(384, none) and strip.lost.is_empty()
}

test "a note that has no rival is heard whole, and a drum for half of its step" {
  expect spelled([note(:bass, 0, 1, 2), note(:drums, 0, 3)], Settings {}, 4)
    == "...... aaaaaa aaaaaa bbb..."
}

test "when parts begin together, each is heard briefly before the melody takes over" {
  notes = [protected(0, 2), note(:drums, 0, 0), note(:bass, 0, 0, 2)]
  expect spelled(notes, Settings {}, 2) == "abbcca aaaaaa"
  expect spelled(notes, Settings { bass: 8 }, 2) == "accaaa aaaaaa"
  expect spelled(notes, Settings { bass: 3 }, 2) == "abbaaa aaaaaa"
}

test "a chord flickers upward through its notes" {
  expect spelled(triad, Settings { slices_per_step: 4 }, 2) == "abca bcab"
}

test "without flicker, a chord is its top note and the rest are lost" {
  settings = Settings { slices_per_step: 2, flickers_chords: false }
  expect spelled(triad, settings, 2) == "cc cc"
  expect flatten(Band.of(triad), settings).lost == [0, 1]
}

test "a long note lends its second half to the chords, unless tails are kept" {
  notes = [protected(0, 6), note(:chords, 0, 0, 6)]
  expect spelled(notes, Settings { slices_per_step: 2 }, 6) == "ab aa aa bb bb bb"
  expect spelled(notes, Settings { slices_per_step: 2, borrows_tails: false }, 6)
    == "ab aa aa aa aa aa"
}

test "a short note has no tail to lend" {
  notes = [protected(0, 2), note(:chords, 0, 0, 2)]
  expect spelled(notes, Settings { slices_per_step: 2 }, 2) == "ab aa"
}

test "a tie goes to the higher layer" {
  notes = [note(:bass, 0, 0), note(:melody, 0, 0)]
  expect spelled(notes, Settings { melody: 5, bass: 5, slices_per_step: 1 }, 1) == "b"
}

test "protection beats every priority, even with the melody switched off" {
  settings = Settings { melody: 0, drums: 10, slices_per_step: 2 }
  expect spelled([protected(0, 1), note(:drums, 0, 0)], settings, 1) == "a."
  expect spelled([note(:melody, 0, 0), note(:drums, 0, 0)], settings, 1) == "b."
}

test "the last slice of the song can be protected too" {
  strip = flatten(Band.of([note(:drums, 0, 63), protected(63, 1)]), Settings { slices_per_step: 1 })
  expect strip.note_in(63) == protected(63, 1) and strip.lost == [0]
}

fn rescued(it: Note) -> Note { Note { ..it, is_marked: true } }

test "a rescued note takes the first slice after a protected opening, even if it's switched off" {
  notes = [protected(0, 1), rescued(note(:bass, 0, 0, 2))]
  expect spelled(notes, Settings { bass: 0, slices_per_step: 3 }, 2) == "aba ..."
  expect spelled(notes, Settings { bass: 0, slices_per_step: 1 }, 2) == "a b"
}

// At 6 slices a step, a bass note is beginning until it has had two.
test "a rescued note then bids as usual, and its slice counts as one that it has had" {
  notes = [note(:melody, 0, 0), rescued(note(:bass, 0, 0))]
  expect spelled(notes, Settings {}, 1) == "babaaa"
  expect spelled(triad[..2] + [rescued(triad[2])], Settings { slices_per_step: 4 }, 1) == "cabc"
}

test "rescued notes go by which ends soonest, then by layer, then by row, whatever they'd bid" {
  notes = [
    note(:chords, 0, 0, 2),
    note(:bass, 0, 0),
    note(:chords, 4, 0),
    note(:chords, 2, 0),
    note(:drums, 2, 0),
    note(:drums, 1, 0),
  ]
  expect spelled(notes.map(rescued), Settings { chords: 0, bass: 10, drums: 0 }, 2)
    == "fedcba ......"
}

test "a rescued note that can have no slice is lost" {
  band = Band.of([protected(0, 1), rescued(note(:drums, 0, 0))])
  expect flatten(band, Settings { slices_per_step: 2 }).lost == [1]
}

test "in Rush Hour, a rescued bass note takes one slice from a hat, and no other changes hands" {
  song = Tune.rush_hour.song()
  var band = copy song.band
  band.mark(note(:bass, 7, 10), true)
  (before, after) = (flatten(song.band, song.settings), flatten(band, song.settings))
  for slice in 0..256 {
    expect (before.owners[slice] != after.owners[slice]) == (slice == 40)
  }

  expect [40, 41].all(slice => before.note_in(slice) == note(:drums, 2, 10))
  expect after.note_in(40) == rescued(note(:bass, 7, 10))
}

// A second telling of the auction, which keeps a tally for each note as it goes.
fn model_owners(band: Band, settings: Settings) -> List<Owner> {
  (notes, per_step) = (band.notes, settings.slices_per_step)
  var heard = List.filled(notes.size, 0), last_heard = List.filled(notes.size, -1)
  var owners = List<Owner>()
  for slice in 0..band.bars * 16 * per_step {
    var best: ((Int, Int, Int, Int), Size)? = none
    for i, it in notes {
      strength = model_strength(it, notes, settings, slice, heard[i]) else continue
      layer = Part.all.find(it.part) else panic("every part is listed")
      merit = (strength, -layer, if it.part == :chords { -last_heard[i] } else { 0 }, -it.row)
      if best is some((leader, _)) and merit < leader { continue }
      best = (merit, i)
    }

    owners.push(best.map(it => it.1))
    if best is some((_, i)) {
      heard[i] += 1
      last_heard[i] = slice
    }
  }

  owners
}

fn model_strength(it: Note, notes: [Note], settings: Settings, slice: Int, heard: Int) -> Int? {
  per_step = settings.slices_per_step
  step = slice / per_step
  age = step - it.start
  if not 0 <= age < it.length or it.part == :drums and slice % per_step * 2 >= per_step {
    return none
  }

  if it.is_marked and it.part == :melody and age == 0 and slice % per_step == 0 { return 10_000 }

  // It's above every bid and below a protected opening, and the fewer slices it has left the
  // higher.
  if it.is_marked and it.part != :melody and heard == 0 {
    whole = if it.part == :drums { (per_step + 1) / 2 } else { it.length * per_step }
    return 9000 - (it.start * per_step + whole - slice)
  }

  priority = [settings.melody, settings.chords, settings.bass, settings.drums][Int(it.part)]
  if priority == 0 { return none }

  chord = notes.filter(other => other.part == :chords and other.start <= step < other.end())
  is_top = chord.all(other => other.row <= it.row)
  if it.part == :chords and not is_top and not settings.flickers_chords { return 0 }
  is_new = if it.part is :bass | :drums { heard * 3 < per_step } else { heard == 0 }
  if age == 0 and is_new { return priority * 10 }
  is_tail = it.part is :melody | :bass and age >= 2 and age * 2 >= it.length
  if is_tail and settings.borrows_tails { priority } else { priority * 4 }
}

// Notes are drawn from one bar and a few rows, so that they often compete.
data Sketch { part: Part, row: u8, start: u8, length: u8, is_marked: Bool }

fn Sketch.note(self) -> Note {
  Note {
    part: @part,
    row: @row % 3,
    start: @start % 8,
    length: if @part == :drums { 1 } else { @length % 8 + 1 },
    is_marked: @is_marked,
  }
}

test "the strip agrees with a plain model" (sketches: List<Sketch>, settings: Settings) {
  band = Band.of(sketches.map(it => it.note()))
  expect flatten(band, settings).owners == model_owners(band, settings)
}

test "the strip agrees with the model on every row and step, however long the notes" (
  seed: u64,
  bars: BarCount,
  settings: Settings,
) {
  set_time_limit(120s)
  band = scattered_band(seed, bars)
  expect flatten(band, settings).owners == model_owners(band, settings)
}

test "each tune's strip agrees with the model, wherever the sliders are" (
  tune: Tune,
  settings: Settings,
) {
  set_time_limit(120s)
  band = tune.song().band
  expect flatten(band, settings).owners == model_owners(band, settings)
}

test "the fullest band's strip agrees with the model" {
  set_time_limit(120s)
  band = fullest_band(4)
  settings = Settings { chords: 8, slices_per_step: 8, flickers_chords: each(true, false) }
  expect band.notes.size == 1280
  expect flatten(band, settings).owners == model_owners(band, settings)
}

test "the strip agrees with the model when every note of the fullest band is rescued" {
  set_time_limit(120s)
  band = Band.of(fullest_band(1).notes.map(it => if it.part == :melody { it } else { rescued(it) }))
  settings = Settings { slices_per_step: each(1..=8) }
  expect flatten(band, settings).owners == model_owners(band, settings)
}

test "a run ends at a rest, at another note, and at the same pitch played again" {
  (first, again, kick) = (protected(0, 1), protected(1, 1), note(:drums, 0, 3))
  expect flatten(Band.of([first, again, kick]), Settings { slices_per_step: 4 }).runs() == [
    Run { note: first, from: 0, to: 4 },
    Run { note: again, from: 4, to: 8 },
    Run { note: kick, from: 12, to: 14 },
  ]
}
