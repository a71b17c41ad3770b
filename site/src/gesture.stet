// What a press or a drag on the grid does to the band.
import ./band { Band, Note, Part, Row, Step }

pub data Cell { row: Row, step: Step }

// With triads, a chord is drawn, moved, stretched and erased as one thing.
pub data Pen { part: Part, draws_triads: Bool = false }

type Grip = nothing | body(List<Note>) | end(List<Note>)

spec fn Grip.held(self) -> [Note] {
  match self {
    :nothing => []
    :body(notes) | :end(notes) => notes
  }
}

// Whether the notes all begin together, each on a row of its own.
spec fn is_chord(notes: [Note]) -> Bool {
  every later in 0..notes.size {
    every earlier in 0..later {
      notes[earlier].start == notes[later].start and notes[earlier].row != notes[later].row
    }
  }
}

// The band isn't changed until a gesture is over, so one that's interrupted is simply dropped.
pub type Gesture {
  pen: Pen,
  grip: Grip,
  from: Cell,
  pub readonly to: Cell,
  has_moved: Bool = false,
}
  // Only notes of the pen's part are held, and only chords are held several at a time.
  claim every note in @grip.held() { note.part == @pen.part }
  claim @pen.part == :chords or @grip.held().size <= 1
  claim is_chord(@grip.held())

// `is_right_half` says where in the cell the press was. A note's last half step is its end.
pub fn Gesture.new(band: Band, pen: Pen, cell: Cell, is_right_half: Bool = false) -> Gesture {
  claim result.pen == pen and result.from == cell and result.to == cell and not result.has_moved

  // It holds the note that was pressed, if there is one.
  claim match band.note_at(pen.part, cell.row, cell.step) {
    some(pressed) => result.grip.held().has(pressed)
    none => result.grip == :nothing
  }

  // Any others that it holds are in that note's chord.
  claim every note in result.grip.held() {
    band.notes.has(note)
      and band.note_at(pen.part, cell.row, cell.step) is some(pressed)
      and (note.start, note.length) == (pressed.start, pressed.length)
  }

  var grip = Grip.nothing
  if band.note_at(pen.part, cell.row, cell.step) is some(note) {
    held = pen.pick_up(band, note)
    is_end = is_right_half and cell.step == note.end() - 1 and pen.part != :drums
    grip = if is_end { :end(held) } else { :body(held) }
  }

  Gesture { pen, grip, from: cell, to: cell }
}

// `is_far` says that the pointer has gone too far for a click. It can do that without reaching
// another cell, since a drum's cell is tall and there are none beyond the grid's edge.
pub fn Gesture.move_to(edit self, cell: Cell, is_far: Bool = false) {
  claim self
    == Gesture { ..old self, to: cell, has_moved: old @has_moved or cell != @from or is_far }

  @to = cell
  if cell != @from or is_far { @has_moved = true }
}

// Returns the band as it will be if the gesture ends here.
pub fn Gesture.applied_to(self, band: Band) -> Band {
  claim result.bars == band.bars

  // A melody note that's drawn, moved or stretched is there afterward.
  claim if @pen.part == :melody
      and @grip == :nothing
      and max(@from.step, @to.step) < band.step_count() {
    result.notes.any(note => @writes(note, band.step_count()))
  }

  claim every held in @grip.held() {
    if held.part == :melody and band.notes.has(held) and @has_moved {
      result.notes.any(note => @writes(note, band.step_count()))
    }
  }

  // A note that's drawn isn't rescued.
  claim if @grip == :nothing {
    every note in result.notes {
      note.part == :melody
        or not note.is_marked
        or band.notes.any(original => note.is_left_of(original))
    }
  }

  // In any part, each note that's dragged is there afterward, with the mark that it had.
  claim if @has_moved and @fits(band) and every held in @grip.held() { band.notes.has(held) } {
    match @grip {
      :nothing => true
      :body(held) => any rows: Int {
        any steps: Int {
          every it in held {
            any note in result.notes { is_moved(it, rows, steps, band.step_count(), note) }
          }
        }
      }
      :end(held) => every it in held {
        any note in result.notes {
          is_stretched(it, @to.step - @from.step, band.step_count(), note)
        }
      }
    }
  }

  // Every other note is what's left of one that was there, with the mark that it had.
  claim every note in result.notes {
    band.notes.any(original => note.is_left_of(original))
      or note.part == @pen.part and (note.part != :melody or @writes(note, band.step_count()))
  }

  // A note that isn't held is never erased unless another has taken its place.
  claim if every held in @grip.held() { band.notes.has(held) } {
    every note in band.notes {
      @grip.held().has(note) or result.notes.has(note) or is_displaced(note, result)
    }
  }

  // The other parts are left alone.
  claim every note in band.notes { note.part == @pen.part or result.notes.has(note) }

  if not @fits(band) { return band }

  (rows, steps) = (@to.row - @from.row, @to.step - @from.step)
  match @grip {
    :nothing => band.replacing([], @drawn(band))
    :body(held) | :end(held) if not @has_moved => band.replacing(held, [])
    :body(held) => band.replacing(held, moved(held, rows, steps, band.step_count()))
    :end(held) => band.replacing(held, stretched(held, steps, band.step_count()))
  }
}

// Undo may shorten the song while a gesture is under way, and leave it beyond the end.
fn Gesture.fits(self, band: Band) -> Bool {
  match @grip {
    :nothing => max(@from.step, @to.step) < band.step_count()
    :body(held) | :end(held) => held.all(note => note.end() <= band.step_count())
  }
}

// Whether the band has another note where this one was, which may be this one cut short.
spec fn is_displaced(note: Note, band: Band) -> Bool {
  any other in band.notes { note.clashes_with(other) and other != note }
}

// Whether this is the melody note that the gesture puts down. A new one is protected. One that's
// held keeps the protection that it had, and goes as far as it was dragged or up to the grid's
// edge.
spec fn Gesture.writes(self, note: Note, step_count: Int) -> Bool {
  (rows, steps) = (@to.row - @from.row, @to.step - @from.step)
  match @grip {
    :nothing => note.part == :melody
      and note.is_marked
      and note.row == @from.row
      and note.start == min(@from.step, @to.step)
    :body(held) => held.any(it => is_moved(it, rows, steps, step_count, note))
    :end(held) => held.any(it => is_stretched(it, steps, step_count, note))
  }
}

spec fn is_moved(before: Note, rows: Int, steps: Int, step_count: Int, after: Note) -> Bool {
  (after.part, after.length, after.is_marked) == (before.part, before.length, before.is_marked)
    and after.row == max(0, min(before.row + rows, before.part.row_count - 1))
    and after.start == max(0, min(before.start + steps, step_count - before.length))
}

spec fn is_stretched(before: Note, steps: Int, step_count: Int, after: Note) -> Bool {
  (after.part, after.row, after.start) == (before.part, before.row, before.start)
    and after.is_marked == before.is_marked
    and after.length == max(1, min(before.length + steps, step_count - before.start))
}

// Whether it began on an empty cell.
pub fn Gesture.is_drawing(self) -> Bool { @grip == :nothing }

// Whether letting go now would erase what's held.
pub fn Gesture.is_erasing(self) -> Bool { @grip != :nothing and not @has_moved }

// Lengthens or shortens the note in a cell, if there is one.
pub fn stretch_at(band: Band, pen: Pen, cell: Cell, steps: Int) -> Band {
  // A note that's stretched keeps its mark, and so does every other note.
  claim if pen.part != :drums and band.note_at(pen.part, cell.row, cell.step) is some(held) {
    any note in result.notes { is_stretched(held, steps, band.step_count(), note) }
  }

  claim every note in result.notes {
    any original in band.notes {
      (note.part, note.row, note.start) == (original.part, original.row, original.start)
        and note.is_marked == original.is_marked
    }
  }

  // Nor is another note erased, unless the stretched one has taken its place.
  claim every note in band.notes {
    is_held = band.note_at(pen.part, cell.row, cell.step) is some(it)
      and (it.start, it.length) == (note.start, note.length)
    is_held or result.notes.has(note) or is_displaced(note, result)
  }

  claim every note in band.notes { note.part == pen.part or result.notes.has(note) }

  note = band.note_at(pen.part, cell.row, cell.step) else return band
  if pen.part == :drums { return band }

  held = pen.pick_up(band, note)
  band.replacing(held, stretched(held, steps, band.step_count()))
}

fn Pen.holds_chords(self) -> Bool { @part == :chords and @draws_triads }

fn Pen.pick_up(self, band: Band, note: Note) -> List<Note> {
  claim is_chord(result)

  if not @holds_chords() { return [note] }

  band.notes_of(:chords).filter(other => other.start == note.start and other.length == note.length)
}

// A new melody note is protected, since that's what keeps a tune recognizable.
fn Pen.write(self, row: Row, start: Step, length: Int) -> List<Note> {
  note = Note { part: @part, row, start, length, is_marked: @part == :melody }
  if @holds_chords() { note.triad() } else { [note] }
}

// A drag draws one note across its steps, or a drum hit on each of them.
fn Gesture.drawn(self, band: Band) -> List<Note> {
  (first, last) = (min(@from.step, @to.step), max(@from.step, @to.step))
  if @pen.part == :drums {
    List.filled_by(last - first + 1, i => Note { part: :drums, row: @from.row, start: first + i })
  } else if @has_moved {
    @pen.write(@from.row, first, last - first + 1)
  } else {
    @pen.write(@from.row, first, clicked_length(band, @pen.part, first))
  }
}

// A click draws a note of the usual length, but stops short of the part's next note.
fn clicked_length(band: Band, part: Part, start: Step) -> Int {
  usual = if part == :chords { 8 } else { 2 }
  later_starts = band.notes_of(part).map(note => Int(note.start)).filter(step => step > start)
  min(usual, (later_starts.min() else band.step_count()) - start)
}

// The notes move together, and stop when any of them reaches an edge.
fn moved(notes: [Note], rows: Int, steps: Int, step_count: Int) -> List<Note> {
  require every note in notes { note.end() <= step_count }

  claim result.size == notes.size
  claim every i, note in notes {
    (up, along) = (result[0].row - notes[0].row, result[0].start - notes[0].start)
    is_moved(note, up, along, step_count, result[i])
  }

  claim if notes.size == 1 { is_moved(notes[0], rows, steps, step_count, result[0]) }

  var up = rows, along = steps
  for done, note in notes {
    invariant if done == 0 { up == rows and along == steps }
    invariant if done == 1 {
      up == rows.clamp(-notes[0].row, notes[0].part.row_count - 1 - notes[0].row)
        and along == steps.clamp(-notes[0].start, step_count - notes[0].end())
    }

    up = up.clamp(-note.row, note.part.row_count - 1 - note.row)
    along = along.clamp(-note.start, step_count - note.end())
  }

  notes.map(note => Note { ..note, row: note.row + up, start: note.start + along })
}

fn stretched(notes: [Note], steps: Int, step_count: Int) -> List<Note> {
  notes.map(note => Note {
    ..note,
    length: (note.length + steps).clamp(1, step_count - note.start),
  })
}
