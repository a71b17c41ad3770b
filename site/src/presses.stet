// Tells which presses are stray: a touch that stops a glide, and the second half of a double click
// on something that the first half uncovered. A stray press makes no click, so only code that acts
// on the pointer itself has to ask.
import browser
import ./glide

const double_click_milliseconds = 500.0
const double_click_pixels = 30.0

// `point` is in the window, and is none for a press in a drop-down list, which the page can't see.
data Press { point: (F64, F64)? = none, control: Element? = none, is_stray: Bool = false }

var latest = Press {}
pub var is_stray_down = false

// The last press that ended and wasn't stray, and when it ended.
var first_half = Press {}
var lifted_at = 0.0

pub fn watch() {
  glide.watch()

  // A dialog keeps its `on.pointerdown` from the rest of the page, so this listens ahead of it.
  window.on_pointerdown(event => notice_press(event), capture: true)
  window.on_pointerup(_ => notice_lift(), capture: true)
  window.on_touchend(_ => @is_stray_down = false, capture: true)
  window.on_touchcancel(_ => @is_stray_down = false, capture: true)
  window.on_mousedown(event => drop_if_stray(event), capture: true)
  window.on_click(event => notice_click(event), capture: true)
  window.on_change(event => notice_pick(event), capture: true)
  window.on_pointermove(event => notice_move(event), capture: true)
}

// Takes the event of an `on.pointerdown`.
pub fn is_stray(event: PointerEvent) -> Bool { glide.was_stopped or is_on_uncovered(event) }

pub fn judge(event: PointerEvent) {
  @latest.is_stray = is_stray(event)
  @is_stray_down = @latest.is_stray
}

// Whether this is the second half of a double click, and what the first half pressed has gone from
// under it. One that has only been covered, as by a menu that it opened, is still there.
fn is_on_uncovered(event: PointerEvent) -> Bool {
  control = @first_half.control else return false
  (x, y) = @first_half.point else (event.client_x, event.client_y)
  event.time_stamp - @lifted_at <= double_click_milliseconds
    and (event.client_x - x).hypot(event.client_y - y) <= double_click_pixels
    and not control.is_same_node(@latest.control)
    and not document.elements_from_point(x, y).any(it => control.is_same_node(control_of(it)))
}

fn notice_press(event: MouseEvent) {
  @latest = Press {
    point: (event.client_x, event.client_y),
    control: control_of(event.target_element),
  }
}

fn notice_lift() {
  @is_stray_down = false
  if @latest.is_stray { return }

  // Rescue and Release uncover only the next row, and Stet already keeps a double click off that.
  is_in_row = @latest.control?.matches(".lists .small") else false
  end_first_half(if is_in_row { Press {} } else { @latest })
}

fn end_first_half(press: Press) {
  @first_half = press
  @lifted_at = window.performance.now()
}

fn drop_if_stray(event: Event) {
  if @latest.is_stray {
    event.prevent_default()
    event.stop_propagation()
  }
}

// A click that has no count comes from a key, or from a drop-down list as it closes.
fn notice_click(event: MouseEvent) {
  if event.detail == 0 { notice_pick(event) } else { drop_if_stray(event) }
}

fn notice_pick(event: Event) {
  opened = @latest.control else return
  if opened.matches("select") and opened.is_same_node(event.target_element) {
    end_first_half(Press { control: opened })
  }
}

// A press in a drop-down list was about where the pointer next turns up.
fn notice_move(event: MouseEvent) {
  if @first_half.point is none { @first_half.point = (event.client_x, event.client_y) }
}

// What's inside a control, such as a note on the grid, may come and go while the control stays.
fn control_of(element: Element?) -> Element? {
  it = try element
  it.closest("button, label, select, #cells") else it
}
