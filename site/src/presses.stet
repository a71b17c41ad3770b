// Judges each press of a mouse, a pen or a finger. It's stray if it stops a glide, or if it's the
// second half of a double click on something that the first half uncovered.
//
// A stray press makes no click, so buttons needn't ask. Three things act on the pointer itself, and
// do ask. If the press counts, the grid (editing.stet) makes it a click or a drag, a slider
// (slider.stet) makes it a tap or a drag, and the close-up (scope.stet) moves the roller. The
// distances that tell these apart are in leeway.stet.
import browser
import ./following
import ./leeway { Leeway, Point, in_window }

const double_click_milliseconds = 500.0

// A glide that shows no sign of life for this many milliseconds is over, even if nothing says so.
const longest_silence = 500.0

pub type Verdict = counts | stray

// `at` is in the window. `may_scroll` is false for a mouse, and once a finger has proved to be a
// tap. The verdict outlasts the lift, since the click comes after that.
data Press {
  at: Point = Point { x: 0.0, y: 0.0 },
  control: Element? = none,
  may_scroll: Bool = false,
  stopped_glide: Bool = false,
  is_down: Bool = false,
  verdict: Verdict = :counts,
}

// A press that has ended, and may yet be half of a double click. `at` is none for one in a
// drop-down list, which the page can't see.
data FirstHalf { control: Element, at: Point?, ended_at: F64 }

var latest = Press {}
var first_half: FirstHalf? = none

// When the latest glide ended, or will if nothing more is heard of it.
var glide_ends_at = 0.0

// The verdict on the press that's down, for a handler that has no pointer event to `judge`.
pub live held: Verdict? = if @latest.is_down { @latest.verdict } else { none }

// The page's <main>. A press is heard twice. First a listener on the window notes it, which nothing
// can keep from hearing. It's then judged in an `on.pointerdown`, since only that event has its
// time on the page's own clock, which a test controls. The help and the link's dialog keep that
// handler from the rest of the page, so a press in them always counts.
pub view Main(children: view(), ...main) {
  <main on.mount={listen()} on.pointerdown={_ = judge(event)} ...>children()</main>
}

fn listen() {
  window.on_pointerdown(event => notice_press(event), capture: true)
  window.on_pointermove(event => notice_move(event), capture: true)
  window.on_pointerup(event => notice_lift(event), capture: true)
  window.on_mousedown(event => drop_if_stray(event), capture: true)
  window.on_click(event => notice_click(event), capture: true)
  window.on_change(event => notice_pick(event), capture: true)

  // The browser cancels a pointer to scroll with it. Its touch goes on until the finger lifts, and
  // is canceled only if that's interrupted.
  window.on_pointercancel(event => prolong_glide(event), capture: true)
  window.on_scroll(event => prolong_glide(event), capture: true)
  window.on_scrollend(event => end_glide(event), capture: true)
  window.on_touchend(_ => @latest.is_down = false, capture: true)
  window.on_touchcancel(event => notice_interruption(event), capture: true)
}

fn notice_press(event: browser.PointerEvent) {
  may_scroll = event.pointer_type != "mouse"
  @latest = Press {
    at: point_of(event),
    control: control_of(event.target_element),
    may_scroll,
    stopped_glide: may_scroll and event.time_stamp < @glide_ends_at,
    is_down: true,
  }

  @glide_ends_at = 0.0
}

// Takes the event of an `on.pointerdown`. A control's own handler runs before that of `Main`, so it
// calls this too.
pub fn judge(event: PointerEvent) -> Verdict {
  @latest.verdict = if @latest.stopped_glide or is_on_uncovered(event) { :stray } else { :counts }
  @latest.verdict
}

fn notice_lift(event: MouseEvent) {
  @latest.is_down = false
  if @latest.may_scroll and Leeway.resting_finger.allows(@latest.at, point_of(event)) {
    @latest.may_scroll = false
    @glide_ends_at = 0.0
  }

  if @latest.verdict == :counts { remember_first_half(@latest.at) }
}

fn notice_interruption(event: Event) {
  @latest.is_down = false
  end_glide(event)
}

// A click that has no count comes from a key, or from a drop-down list as it closes.
fn notice_click(event: MouseEvent) {
  if event.detail == 0 { notice_pick(event) } else { drop_if_stray(event) }
}

fn drop_if_stray(event: Event) {
  if @latest.verdict == :stray {
    event.prevent_default()
    event.stop_propagation()
  }
}

// Glides.

fn prolong_glide(event: Event) {
  if is_from_finger(event) { @glide_ends_at = event.time_stamp + longest_silence }
}

// A busy page may hear of this before a touch that landed earlier, so it keeps the time.
fn end_glide(event: Event) {
  if is_from_finger(event) { @glide_ends_at = event.time_stamp }
}

// The grid also scrolls by itself, to follow the playhead.
fn is_from_finger(event: Event) -> Bool {
  @latest.may_scroll and not (following.is_on and event.target_element?.id == "scroller")
}

// Double clicks.

// Whether this is the second half of a double click, and what the first half pressed has gone from
// under it. One that has only been covered, as by a menu that it opened, is still there.
fn is_on_uncovered(event: PointerEvent) -> Bool {
  first = @first_half else return false
  at = first.at else in_window(event)
  event.time_stamp - first.ended_at <= double_click_milliseconds
    and Leeway.double_click.allows(at, in_window(event))
    and not first.control.is_same_node(@latest.control)
    and not document.elements_from_point(at.x, at.y)
      .any(it => first.control.is_same_node(control_of(it)))
}

// A control that has `data-own-double-click` deals with the second half by itself.
fn remember_first_half(at: Point?) {
  @first_half = if @latest.control is some(control)
      and not control.has_attribute("data-own-double-click") {
    FirstHalf { control, at, ended_at: window.performance.now() }
  } else {
    none
  }
}

fn notice_pick(event: Event) {
  opened = @latest.control else return
  if opened.matches("select") and opened.is_same_node(event.target_element) {
    remember_first_half(none)
  }
}

// A press in a drop-down list was about where the pointer next turns up.
fn notice_move(event: MouseEvent) {
  if edit @first_half is some(it) and it.at is none { it.at = point_of(event) }
}

fn point_of(event: MouseEvent) -> Point { Point { x: event.client_x, y: event.client_y } }

// What's inside a control, such as a note on the grid, may come and go while the control stays.
fn control_of(element: Element?) -> Element? {
  it = try element
  it.closest("button, label, select, #cells") else it
}
