// Turns a note's row into a pitch and a name. Rows are degrees of a scale, so whatever is drawn
// stays in key.
import json { Json }
import ./band { Note, Part, Row, steps_per_bar, steps_per_beat }

pub const degrees_per_octave = 7

// Each white key, with its distance above C in semitones.
pub table Letter | label: Str | semitones: Int {
  c              | "C"        | 0
  d              | "D"        | 2
  e              | "E"        | 4
  f              | "F"        | 5
  g              | "G"        | 7
  a              | "A"        | 9
  b              | "B"        | 11
}

pub table Scale | label: Str       | semitones: [Int] {
  major         | "major"          | [0, 2, 4, 5, 7, 9, 11]
  minor         | "minor"          | [0, 2, 3, 5, 7, 8, 10]
  dorian        | "Dorian"         | [0, 2, 3, 5, 7, 9, 10]
  harmonic      | "harmonic minor" | [0, 2, 3, 5, 7, 8, 11]
}

// The drums, in the order of their rows.
pub table Drum | label: Str {
  kick         | "Kick"
  snare        | "Snare"
  hat          | "Hat"
}

pub data Tuning { tonic: Letter = :c, scale: Scale = :major }

pub Letter is Json
pub Scale is Json
pub Tuning is Json

table lowest_octave(part: Part) -> Int {
  :melody => 4
  :chords => 3
  else    => 2
}

// The row's number on a MIDI keyboard, where middle C is 60.
fn Tuning.key_number(self, part: Part, row: Row) -> Int {
  octave = lowest_octave(part) + row / degrees_per_octave
  12 * (octave + 1) + @tonic.semitones + @scale.semitones[row % degrees_per_octave]
}

pub fn Tuning.hertz(self, part: Part, row: Row) -> F64 {
  440.0 * (2.0).pow(F64(@key_number(part, row) - 69) / 12.0)
}

// Whether two notes have the same pitch, in whatever parts, or are hits of the same drum.
pub fn Tuning.sound_alike(self, a: Note, b: Note) -> Bool {
  if a.part == :drums or b.part == :drums { return a.part == b.part and a.row == b.row }
  @key_number(a.part, a.row) == @key_number(b.part, b.row)
}

// Returns a name such as "F♯4" or "Snare". Each degree has its own letter, as in written music.
pub fn Tuning.row_name(self, part: Part, row: Row) -> Text {
  if part == :drums { return Drum.all[row].label }

  letters_above_c = Int(@tonic) + row
  letter = Letter.all[letters_above_c % degrees_per_octave]
  octave = lowest_octave(part) + letters_above_c / degrees_per_octave
  accidental = match @key_number(part, row) - 12 * (octave + 1) - letter.semitones {
    -1 => "♭"
    0 => ""
    1 => "♯"
    else => panic("no scale here needs a double sharp or flat")
  }

  "{letter.label}{accidental}{octave}"
}

// Returns a name such as "Bass A2" or "Snare".
pub fn Tuning.note_name(self, note: Note) -> Text {
  name = @row_name(note.part, note.row)
  match note.part {
    :drums => name
    :chords => "Chord {name}"
    else => "{note.part.label} {name}"
  }
}

// Says where a step is, as in "bar 2, beat 3½".
pub fn step_name(step: Int) -> Text {
  beat = step % steps_per_bar / steps_per_beat + 1
  fraction = ["", "¼", "½", "¾"][step % steps_per_beat]
  "bar {step / steps_per_bar + 1}, beat {beat}{fraction}"
}

expect step_name(0) == "bar 1, beat 1"
expect step_name(26) == "bar 2, beat 3½"
expect step_name(63) == "bar 4, beat 4¾"
