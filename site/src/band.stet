// The notes that the four parts play, before anything is flattened.
import json { Json }

pub const steps_per_beat = 4
pub const steps_per_bar = 16
pub const most_bars = 16
const most_steps = steps_per_bar * most_bars

// The length of the tunes, of the empty song, and of every song from before the length could
// change.
pub const usual_bars = 4

pub type BarCount = Int where 1 <= it <= most_bars

// The layers of the sandwich, from the top down. A solo part plays one note at a time.
pub table Part | label: Str | row_count: Int | is_solo: Bool {
  melody       | "Melody"   | 15             | true
  chords       | "Chords"   | 15             | false
  bass         | "Bass"     | 15             | true
  drums        | "Drums"    | 3              | false
}

// A step is a sixteenth note. A row is a degree of the scale, or one of the drums.
pub type Step = Int where 0 <= it < most_steps
pub type Length = Int where 1 <= it <= most_steps
pub type Row = Int where 0 <= it < 15

// A note's mark keeps it from being squeezed out. It protects a melody note, and rescues any other.
pub data Note { part: Part, row: Row, start: Step, length: Length = 1, is_marked: Bool = false }
  where is_playable(part, row, start, length)

pub fn Note.is_protected(self) -> Bool { @is_marked and @part == :melody }

pub fn Note.is_rescued(self) -> Bool { @is_marked and @part != :melody }

// Whether a note of this shape fits its part and ends within the longest song. A drum can't be
// held.
pub fn is_playable(part: Part, row: Int, start: Int, length: Int) -> Bool {
  0 <= row < part.row_count
    and 0 <= start < most_steps
    and 1 <= length <= most_steps - start
    and (part != :drums or length == 1)
}

// The first step after the note.
pub fn Note.end(self) -> Int { @start + @length }

// The chord that has this note as its root, without any note that would be above the top row.
pub fn Note.triad(self) -> List<Note> {
  rows = [@row, @row + 2, @row + 4].filter(row => row < @part.row_count)
  rows.map(row => Note { ..self, row })
}

// Whether one player would have to play both notes at once.
pub fn Note.clashes_with(self, other: Note) -> Bool {
  spec share_a_step = max(@start, other.start) < min(@start + @length, other.start + other.length)
  spec share_a_player = @part == other.part and (@part is :melody | :bass or @row == other.row)
  claim result == (share_a_step and share_a_player)

  @part == other.part
    and (@part.is_solo or @row == other.row)
    and @start < other.end()
    and other.start < @end()
}

// Whether this is `original`, whole or cut short. Only its length may differ, so it has the
// original's mark.
pub spec fn Note.is_left_of(self, original: Note) -> Bool {
  (@part, @row, @start) == (original.part, original.row, original.start)
    and @is_marked == original.is_marked
    and @length <= original.length
}

pub spec fn none_clash(notes: [Note]) -> Bool {
  every later in 0..notes.size {
    every earlier in 0..later { not notes[earlier].clashes_with(notes[later]) }
  }
}

pub type Band { pub readonly notes: List<Note>, pub readonly bars: BarCount = usual_bars }
  // Every note ends within the song.
  claim every note in @notes { note.end() <= @bars * steps_per_bar }
  // No two notes clash. So two melody notes never begin together, and each can have its opening.
  // allow(slow-guard): The test stops at the first clash, and only 5,120 notes fit without one.
  claim every later in 0..@notes.size {
    every earlier in 0..later { not @notes[earlier].clashes_with(@notes[later]) }
  }

// There are 20 players, and each can begin one note on a step.
pub proof fn has_few_notes(band: Band) {
  claim band.notes.size <= 5120

  pigeonhole_in_range(band.notes, note => player_of(note) * most_steps + note.start, 0, 5120)
}

spec fn player_of(note: Note) -> Int {
  match note.part {
    :melody => 0
    :bass => 1
    :drums => 2 + note.row
    :chords => 5 + note.row
  }
}

// A saved song names the mark by what it does, and is refused if that doesn't suit the part.
pub data SavedNote is Json {
  part: Part,
  row: Row,
  start: Step,
  length: Length = 1,
  is_protected: Bool = false,
  is_rescued: Bool = false,
}
  where is_playable(part, row, start, length)
    and (part == :melody or not is_protected)
    and (part != :melody or not is_rescued)

pub Note is StandIn {
  fn stand_in(self) -> SavedNote {
    SavedNote {
      part: @part,
      row: @row,
      start: @start,
      length: @length,
      is_protected: @is_protected(),
      is_rescued: @is_rescued(),
    }
  }

  fn from_stand_in(take saved: SavedNote) -> Note? {
    SavedNote { part, row, start, length, is_protected, is_rescued } = saved
    Note { part, row, start, length, is_marked: is_protected or is_rescued }
  }
}

// Saving a note and reading it again loses nothing, and nor does the reverse.
pub proof fn saved_form_is_exact(note: Note, saved: SavedNote) {
  claim Note.from_stand_in(note.stand_in()) == note
  claim Note.from_stand_in(saved) is some(it) and it.stand_in() == saved
}

pub Part is Json
pub Band is Json

pub fn Band.new(bars: BarCount = usual_bars) -> Band { Band { notes: [], bars } }

pub fn Band.step_count(self) -> Int { @bars * steps_per_bar }

// Places each note in turn, so where two clash, the earlier one gives way.
pub fn Band.of(notes: [Note], bars: BarCount = usual_bars) -> Band {
  var band = Band(bars: bars)
  for note in notes { band.place(note) }
  band
}

// Returns a band of just these notes, or none if any two of them clash, or one runs past the end.
pub fn Band.exactly(notes: [Note], bars: BarCount) -> Band? {
  spec all_fit = every note in notes { note.end() <= bars * steps_per_bar }
  claim (result is not none) == (none_clash(notes) and all_fit)
  claim if result is some(band) { band.notes == notes and band.bars == bars }

  if notes.any(note => note.end() > bars * steps_per_bar) { return none }
  for later, note in notes {
    if notes[..later].any(earlier => earlier.clashes_with(note)) { return none }
  }

  Band { notes, bars }
}

// A band of just these notes, for a caller that can prove what `exactly` would have to test.
pub fn Band.of_valid(take notes: List<Note>, bars: BarCount) -> Band {
  proved require none_clash(notes)
  proved require every note in notes { note.end() <= bars * steps_per_bar }

  Band { notes, bars }
}

// Adds a note. One that's still sounding is cut short, and one that would begin under it is
// removed.
pub fn Band.place(edit self, note: Note) {
  require note.end() <= @step_count()

  claim @notes.has(note) and @bars == old @bars
  claim every other in old @notes { other.clashes_with(note) or @notes.has(other) }

  // A note that's cut short plays right up to the new one, and keeps its mark.
  claim every other in old @notes {
    if other.clashes_with(note) and other.start < note.start {
      any left in @notes { left.is_left_of(other) and left.end() == note.start }
    }
  }

  // No other note appears.
  claim every it in @notes {
    it == note or any other in old @notes { it.is_left_of(other) }
  }

  var kept = @notes.filter(other => other.start < note.start or not other.clashes_with(note))
  for edit other in kept {
    if other.clashes_with(note) { other.length = note.start - other.start }
  }

  kept.push(note)
  @notes = kept
}

pub fn Band.replacing(self, removed: [Note], added: [Note]) -> Band {
  claim result.bars == @bars

  // Every note that's added is there, as it was given.
  claim if none_clash(added) and every note in removed { @notes.has(note) } {
    every note in added { result.notes.has(note) }
  }

  // A note that's in nobody's way is left alone. One that only runs into an added note stays too,
  // though it's cut short.
  claim every note in @notes {
    if not removed.has(note) and every it in added { not note.clashes_with(it) } {
      result.notes.has(note)
    }
  }

  claim every note in @notes {
    if not removed.has(note)
        and every it in added { not note.clashes_with(it) or note.start < it.start } {
      any left in result.notes { left.is_left_of(note) }
    }
  }

  // No other note appears, and none gains or loses its mark.
  claim every it in result.notes {
    (any note in added { it.is_left_of(note) })
      or any note in @notes { not removed.has(note) and it.is_left_of(note) }
  }

  if removed == added { return self }

  var band = Band { ..self, notes: @notes.filter(note => not removed.has(note)) }
  for note in added { band.place(note) }
  band
}

pub fn Band.clear(edit self, part: Part) {
  claim @notes == (old @notes).filter(note => note.part != part) and @bars == old @bars

  @notes.retain(note => note.part != part)
}

// Gives one note its mark, or takes that away.
pub fn Band.mark(edit self, chosen: Note, is_marked: Bool) {
  claim @notes.size == old @notes.size and @bars == old @bars
  claim every i, note in old @notes {
    @notes[i] == if note == chosen { Note { ..note, is_marked } } else { note }
  }

  for edit note in @notes {
    if note == chosen { note.is_marked = is_marked }
  }
}

// Protects every melody note, or none.
pub fn Band.mark_melody(edit self, is_marked: Bool) {
  claim @notes.size == old @notes.size and @bars == old @bars
  claim every i, note in old @notes {
    @notes[i] == if note.part == :melody { Note { ..note, is_marked } } else { note }
  }

  for edit note in @notes {
    if note.part == :melody { note.is_marked = is_marked }
  }
}

pub fn Band.notes_of(self, part: Part) -> List<Note> { @notes.filter(note => note.part == part) }

pub fn Band.note_at(self, part: Part, row: Int, step: Int) -> Note? {
  claim if result is some(note) { @notes.has(note) }
  claim every note in @notes {
    (result == note) == (note.part == part and note.row == row and note.start <= step < note.end())
  }

  @notes.first_where(
    note => note.part == part and note.row == row and note.start <= step < note.end()
  )
}
