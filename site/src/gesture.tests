import ./band { BarCount, Length }
import ./helpers { fitted_band }

const bass_pen = Pen { part: :bass }
const triad_pen = Pen { part: :chords, draws_triads: true }

fn bass(row: Row, start: Step, length: Length) -> Note { Note { part: :bass, row, start, length } }

// Presses on the first (row, step), drags through the others, and lets go.
fn dragged(
  notes: [Note],
  pen: Pen,
  path: [(Int, Int)],
  is_right_half: Bool = false,
  bars: BarCount = 4,
) -> List<Note> {
  band = Band.of(notes, bars: bars)
  cells = path.map(((row, step)) => Cell { row, step })
  var gesture = Gesture(band, pen, cells[0], is_right_half: is_right_half)
  for cell in cells { gesture.move_to(cell) }
  gesture.applied_to(band).notes
}

test "a click draws a short note, which stops at the next note or the end of the song" {
  expect dragged([], bass_pen, [(3, 10)]) == [bass(3, 10, 2)]
  expect dragged([bass(0, 11, 1)], bass_pen, [(3, 10)]) == [bass(0, 11, 1), bass(3, 10, 1)]
  expect dragged([], bass_pen, [(3, 63)]) == [bass(3, 63, 1)]
}

test "a drag draws a note in either direction, on the row where it began" {
  expect dragged([], bass_pen, [(3, 10), (5, 14)]) == [bass(3, 10, 5)]
  expect dragged([], bass_pen, [(3, 10), (3, 8)]) == [bass(3, 8, 3)]
  expect dragged([], bass_pen, [(3, 10), (3, 12), (3, 10)]) == [bass(3, 10, 1)]
}

test "a drag along a drum's row is a roll" {
  expect dragged([], Pen { part: :drums }, [(1, 4), (1, 6)]).map(it => it.start) == [4, 5, 6]
}

test "a click erases a note, but a drag that comes back leaves the band as it was" {
  notes = [bass(3, 10, 4), bass(0, 20, 1)]
  expect dragged(notes, bass_pen, [(3, 13)], is_right_half: each(true, false)) == [bass(0, 20, 1)]
  expect dragged(notes, bass_pen, [(3, 12), (4, 20), (3, 12)]) == notes
}

test "a note is moved by its body and stretched by its end, and stops at the edges" {
  notes = [bass(3, 10, 4)]
  expect dragged(notes, bass_pen, [(3, 11), (5, 21)], is_right_half: true) == [bass(5, 20, 4)]
  expect dragged(notes, bass_pen, [(3, 10), (14, 63)]) == [bass(14, 60, 4)]
  expect dragged(notes, bass_pen, [(3, 13), (0, 0)]) == [bass(0, 0, 4)]
  expect dragged(notes, bass_pen, [(3, 13), (9, 15)], is_right_half: true) == [bass(3, 10, 6)]
  expect dragged(notes, bass_pen, [(3, 13), (3, 0)], is_right_half: true) == [bass(3, 10, 1)]
}

test "a triad is drawn, moved and erased whole, and keeps its shape at the top" {
  triad = dragged([], triad_pen, [(2, 0)])
  expect triad.map(it => (it.row, it.length)) == [(2, 8), (4, 8), (6, 8)]
  expect dragged(triad, triad_pen, [(2, 0), (14, 0)]).map(it => it.row) == [10, 12, 14]
  expect dragged(triad, triad_pen, [(4, 3)]).is_empty()
  expect dragged(triad, Pen { part: :chords }, [(4, 3)]).map(it => it.row) == [2, 6]
  expect dragged([], triad_pen, [(12, 0)]).map(it => it.row) == [12, 14]
}

test "a chord is moved, stretched or erased without the chords beside it" {
  (first, second) = (dragged([], triad_pen, [(2, 0)]), dragged([], triad_pen, [(2, 16)]))
  both = first + second
  expect dragged(both, triad_pen, [(2, 0)]) == second
  expect dragged(both, triad_pen, [(2, 0), (2, 4)])
    == second + first.map(it => Note { ..it, start: 4 })

  longer = second + first.map(it => Note { ..it, length: 9 })
  expect dragged(both, triad_pen, [(2, 7), (2, 8)], is_right_half: true) == longer
  expect stretch_at(Band.of(both), triad_pen, Cell { row: 2, step: 0 }, 1).notes == longer
}

test "no gesture touches another part" (
  notes: List<Note>,
  bars: BarCount,
  pen: Pen,
  cells: (Cell, Cell),
  is_right_half: Bool,
) {
  path = [cells.0, cells.1].map(cell => (cell.row % pen.part.row_count, cell.step % (16 * bars)))
  before = fitted_band(notes, bars).notes
  after = dragged(before, pen, path, is_right_half: is_right_half, bars: bars)
  expect after.filter(it => it.part != pen.part) == before.filter(it => it.part != pen.part)
}

test "the keys don't stretch a drum or an empty cell" {
  band = Band.of([Note { part: :drums, row: 0, start: 4 }, bass(3, 10, 2)])
  expect stretch_at(band, Pen { part: :drums }, Cell { row: 0, step: 4 }, 1) == band
  expect stretch_at(band, bass_pen, Cell { row: 3, step: 12 }, 1) == band
}

test "a note is drawn, moved and stretched up to the song's end, however long the song is" {
  bars = each(1..=16)
  (notes, last) = ([bass(3, 2, 4)], 16 * bars - 1)
  expect dragged([], bass_pen, [(3, last)], bars: bars) == [bass(3, last, 1)]
  expect dragged(notes, bass_pen, [(3, 2), (3, last)], bars: bars) == [bass(3, last - 3, 4)]
  expect stretch_at(Band.of(notes, bars: bars), bass_pen, Cell { row: 3, step: 2 }, 300).notes
    == [bass(3, 2, last - 1)]
}

test "a gesture in bars that the song no longer has changes nothing" {
  var gesture = Gesture(Band.of([bass(3, 10, 20)]), bass_pen, Cell { row: each(3, 4), step: 20 })
  gesture.move_to(Cell { row: 5, step: 2 })
  expect gesture.applied_to(Band(bars: 1)) == Band(bars: 1)
}

test "a note stays rescued when it's moved, stretched or cut short, and a new one isn't rescued" {
  held = Note { ..bass(3, 10, 4), is_marked: true }
  expect dragged([held], bass_pen, [(3, 10), (5, 20)]) == [Note { ..held, row: 5, start: 20 }]
  expect dragged([held], bass_pen, [(3, 13), (3, 15)], is_right_half: true)
    == [Note { ..held, length: 6 }]
  expect stretch_at(Band.of([held]), bass_pen, Cell { row: 3, step: 10 }, -1).notes
    == [Note { ..held, length: 3 }]
  expect dragged([held], bass_pen, [(0, 12)]) == [Note { ..held, length: 2 }, bass(0, 12, 2)]
}

test "a roll that's drawn over a rescued hit puts a new one in its place" {
  hit = Note { part: :drums, row: 1, start: 5, is_marked: true }
  expect dragged([hit], Pen { part: :drums }, [(1, 4), (1, 6)]).map(it => it.is_rescued())
    == [false, false, false]
}
