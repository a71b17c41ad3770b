import ./helpers { fitted_band, note }

test "a melody note cuts short the one before it, and removes those that it covers" {
  var band = Band.of([note(:melody, 0, 0, 4), note(:melody, 1, 4, 2), note(:melody, 2, 6, 2)])
  band.place(note(:melody, 9, 3, 3))
  expect band.notes == [note(:melody, 0, 0, 3), note(:melody, 2, 6, 2), note(:melody, 9, 3, 3)]
}

test "chord notes stack, unless they're on the same row" {
  band = Band.of([note(:chords, 0, 0, 8), note(:chords, 2, 0, 8), note(:chords, 2, 4, 2)])
  expect band.notes == [note(:chords, 0, 0, 8), note(:chords, 2, 0, 4), note(:chords, 2, 4, 2)]
}

test "parts don't get in each other's way" {
  var band = Band.of(Part.all.map(part => note(part, 0, 0, 1)))
  expect band.notes.size == 4
  band.clear(:bass)
  expect band.notes.map(it => it.part) == [:melody, :chords, :drums]
}

test "a note is found on each of its steps, and on no others" {
  held = note(:bass, 3, 4, 2)
  band = Band.of([held])
  expect [3, 4, 5, 6].map(step => band.note_at(:bass, 3, step)) == [none, held, held, none]
  expect band.note_at(:bass, 2, 4) is none and band.note_at(:melody, 3, 4) is none
}

test "however notes are placed, the bass plays one at a time" (notes: List<Note>, bars: BarCount) {
  bass = fitted_band(notes, bars).notes_of(:bass)
  for step in 0..16 * bars { expect bass.count(it => it.start <= step < it.end()) <= 1 }
}

test "a rescue marks just its own note, which protecting leaves alone, and a release undoes it" {
  before = Band.of([note(:chords, 0, 0, 8), note(:chords, 2, 0, 8), note(:bass, 0, 0, 8)])
  var band = copy before
  band.mark(before.notes[0], true)
  band.mark_melody(each(true, false))
  expect band.notes == [Note { ..before.notes[0], is_marked: true }] + before.notes[1..]
  band.mark(band.notes[0], false)
  expect band == before
}
