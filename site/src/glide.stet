// Notices when a finger has left something gliding, and when the next touch stops that.
import browser
import ./following

// How many pixels a finger goes before the browser takes it for a swipe.
pub const swipe_pixels = 15.0

// A glide that shows no sign of life for this many milliseconds is over, even if nothing says so.
const longest_silence = 500.0

// Whether the latest press landed during a glide.
pub var was_stopped = false

// Where in the window the latest press began, unless it was a mouse's or has proved to be a tap.
var swiped_from: (F64, F64)? = none

// This is on the clock of an event's `time_stamp`.
var lasts_until = 0.0

pub fn watch() {
  window.on_pointerdown(event => notice_press(event), capture: true)
  window.on_pointerup(event => notice_lift(event), capture: true)

  // The browser cancels a pointer to scroll with it, and a touch only if that's interrupted.
  window.on_pointercancel(event => go_on_for(longest_silence, event), capture: true)
  window.on_touchcancel(event => go_on_for(0.0, event), capture: true)
  window.on_scroll(event => go_on_for(longest_silence, event), capture: true)
  window.on_scrollend(event => go_on_for(0.0, event), capture: true)
}

fn notice_press(event: browser.PointerEvent) {
  is_mouse = event.pointer_type == "mouse"
  @was_stopped = not is_mouse and event.time_stamp < @lasts_until
  @swiped_from = if is_mouse { none } else { (event.client_x, event.client_y) }
  @lasts_until = 0.0
}

fn notice_lift(event: browser.PointerEvent) {
  (x, y) = @swiped_from else return
  if (event.client_x - x).hypot(event.client_y - y) <= swipe_pixels {
    @swiped_from = none
    @lasts_until = 0.0
  }
}

fn go_on_for(time: F64, event: Event) {
  is_following = following.is_on and event.target_element?.id == "scroller"
  if @swiped_from is not none and not is_following { @lasts_until = event.time_stamp + time }
}
