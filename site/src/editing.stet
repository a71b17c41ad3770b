// The state of the note grid: which part is open, and what the pointer and the keys are doing to
// it.
import ./band { Band, Note, Part, Step }
import ./following
import ./gesture { Cell, Gesture, Pen }
import ./history
import ./leeway { Leeway, Point }
import ./player
import ./presses
import ./strip { flatten }
import ./studio

pub var pen = Pen { part: :melody, draws_triads: true }

live step_count = studio.song.band.step_count()

// The cell that the keys act on.
pub var cursor = Cell { row: 0, step: 0 }

// A pointer that's down on the grid. `from` is where on the grid it landed.
data Stroke { pointer: Int, from: Point, gesture: Gesture }

var stroke: Stroke? = none
pub live is_pressed = @stroke is not none

// The strip as it will be if the gesture that's under way ends here. A note that's only being
// pressed stays in sight, since it may be about to be dragged.
pub live preview = if @stroke is some(it) and not it.gesture.is_erasing() {
  flatten(it.gesture.applied_to(studio.song.band), studio.song.settings)
} else {
  studio.strip
}

pub fn open_part(part: Part) {
  @pen.part = part
  @stroke = none
  move_cursor(0, 0)
}

pub fn set_triads(draws_triads: Bool) { @pen.draws_triads = draws_triads }

pub fn show_note(note: Note) {
  open_part(note.part)
  @cursor = Cell { row: note.row, step: note.start }
}

// Returns the nearest cell that the open part has.
fn nearest_cell(row: Int, step: Int) -> Cell {
  Cell { row: row.clamp(0, @pen.part.row_count - 1), step: step.clamp(0, @step_count - 1) }
}

fn steps_along(event: PointerEvent) -> F64 { event.x / event.width * F64(@step_count) }

fn cell_under(event: PointerEvent) -> Cell {
  rows_up = (1.0 - event.y / event.height) * F64(@pen.part.row_count)
  nearest_cell(rows_up.floor().to_int() else 0, steps_along(event).floor().to_int() else 0)
}

pub fn press_pointer(event: PointerEvent) {
  is_second_finger = @stroke is some(it) and it.pointer != event.id
  if event.button != 0 or event.ctrl or is_second_finger or presses.judge(event) == :stray {
    return
  }

  is_right_half = steps_along(event) - steps_along(event).floor() >= 0.5
  @cursor = cell_under(event)
  @stroke = Stroke {
    pointer: event.id,
    from: Point { x: event.x, y: event.y },
    gesture: Gesture(studio.song.band, @pen, @cursor, is_right_half: is_right_half),
  }
}

pub fn move_pointer(event: PointerEvent) {
  cell = cell_under(event)
  point = Point { x: event.x, y: event.y }
  wobble: Leeway = if event.touch or event.pen { :tap } else { :click }
  if edit @stroke is some(it) and it.pointer == event.id {
    it.gesture.move_to(cell, is_far: not wobble.allows(it.from, point))

    // This finger scrolls the grid. If the page is busy, the browser may not cancel it first.
    is_swipe = event.touch and not Leeway.resting_finger.allows(it.from, point)
    if is_swipe and it.gesture.is_drawing() { drop_gesture() }
  }
}

pub fn lift_pointer(event: PointerEvent) {
  if @stroke is some(it) and it.pointer == event.id {
    write(it.gesture.applied_to(studio.song.band))
    drop_gesture()
  }
}

pub fn drop_gesture() { @stroke = none }

// A gesture holds notes of the band that it began on, so it can't outlive that band.
task drop_stale_gesture {
  restart on studio.song.band

  drop_gesture()
}

task keep_cursor_in_song {
  restart on @step_count

  move_cursor(0, 0)
}

pub fn move_cursor(rows: Int, steps: Int) {
  @cursor = nearest_cell(@cursor.row + rows, @cursor.step + steps)
}

pub fn click_at_cursor() {
  write(Gesture(studio.song.band, @pen, @cursor).applied_to(studio.song.band))
}

pub fn stretch_at_cursor(steps: Int) {
  note = studio.song.band.note_at(@pen.part, @cursor.row, @cursor.step) else return
  write(gesture.stretch_at(studio.song.band, @pen, @cursor, steps))

  // The cursor goes to the note's start, where the note can't shrink out from under it.
  @cursor.step = note.start
}

// A shield goes by its step, since a drag that's under way may be showing its note changed.
pub fn protect(start: Step, is_protected: Bool) {
  following.stop()
  note = studio.song.band.notes_of(:melody).first_where(it => it.start == start) else return
  history.change(song => song.band.mark(note, is_protected))
}

pub fn protect_all(is_protected: Bool) {
  following.stop()
  history.change(song => song.band.mark_melody(is_protected))
}

pub fn clear_part() {
  part = @pen.part
  following.stop()
  history.change(song => song.band.clear(part))
}

fn write(band: Band) {
  newest = band.notes.last_where(note => not studio.song.band.notes.has(note))
  following.stop()
  history.change(song => song.band = copy band)
  if newest is some(note) { player.audition(note) }
}
