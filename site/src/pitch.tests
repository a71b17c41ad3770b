import ./helpers { model_hertz }

fn octave_of(tuning: Tuning, part: Part) -> Text {
  List.filled_by(8, row => tuning.row_name(part, row)).join(" ")
}

test "scales are spelled as they are in written music" {
  expect octave_of(Tuning {}, :melody) == "C4 D4 E4 F4 G4 A4 B4 C5"
  expect octave_of(Tuning { tonic: :f }, :chords) == "F3 G3 A3 B♭3 C4 D4 E4 F4"
  expect octave_of(Tuning { tonic: :b, scale: :harmonic }, :bass) == "B2 C♯3 D3 E3 F♯3 G3 A♯3 B3"
  expect octave_of(Tuning { tonic: :c, scale: :minor }, :melody) == "C4 D4 E♭4 F4 G4 A♭4 B♭4 C5"
  expect octave_of(Tuning { tonic: :d, scale: :dorian }, :melody) == "D4 E4 F4 G4 A4 B4 C5 D5"
}

test "every row of every scale has a name" {
  tuning = Tuning { tonic: each(Letter.all), scale: each(Scale.all) }
  for row in 0..15 { expect not tuning.row_name(:melody, row).is_empty() }
}

test "pitches are in concert tuning" {
  expect Tuning {}.hertz(:melody, 5) == 440.0
  expect Tuning {}.hertz(:melody, 0).to_fixed(2) == "261.63"
  expect Tuning { tonic: :a, scale: :minor }.hertz(:bass, 0).to_fixed(2) == "110.00"
  expect Tuning { tonic: :a, scale: :minor }.hertz(:chords, 9).to_fixed(2) == "523.25"
}

test "every row of every key has the pitch that its scale gives it" {
  tuning = Tuning { tonic: each(Letter.all), scale: each(Scale.all) }
  for part in [Part.melody, :chords, :bass] {
    for row in 0..15 {
      expect (tuning.hertz(part, row) - model_hertz(tuning, part, row)).abs() < 1e-9
    }
  }
}

test "two notes sound alike just when they have the same name, in every key" {
  tuning = Tuning { tonic: each(Letter.all), scale: each(Scale.all) }
  notes =
    Part.all.flat_map(part => List.filled_by(part.row_count, row => Note { part, row, start: 0 }))
  names = notes.map(note => tuning.row_name(note.part, note.row))
  for i, a in notes {
    for j, b in notes { expect tuning.sound_alike(a, b) == (names[i] == names[j]) }
  }
}
