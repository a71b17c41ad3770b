// Keeps a press that was meant for something else from reaching the page.
import browser
import ./following

// How many pixels a finger goes before the browser takes it for a swipe.
pub const swipe_pixels = 15.0

// A glide that shows no sign of life for this many milliseconds is over, even if nothing says so.
const glide_silence = 500.0

// Where in the window the latest press began.
var began_at = (0.0, 0.0)

// Whether the latest press was a finger's or a pen's, and hasn't turned out to be a tap.
var may_be_swipe = false

// Times are in milliseconds, as an event's `time_stamp` is.
var glides_until = 0.0

pub fn watch() {
  window.on_pointerdown(event => screen(event), capture: true)
  window.on_pointerup(event => notice_lift(event), capture: true)

  // The browser cancels a pointer to scroll with it, and a touch only if that's interrupted.
  window.on_pointercancel(event => glide_for(glide_silence, event), capture: true)
  window.on_touchcancel(event => glide_for(0.0, event), capture: true)
  window.on_scroll(event => glide_for(glide_silence, event), capture: true)
  window.on_scrollend(event => glide_for(0.0, event), capture: true)
}

fn screen(event: browser.PointerEvent) {
  if event.time_stamp < @glides_until { event.stop_propagation() }
  @began_at = (event.client_x, event.client_y)
  @may_be_swipe = event.pointer_type != "mouse"
  @glides_until = 0.0
}

fn notice_lift(event: browser.PointerEvent) {
  if distance(@began_at, event) <= swipe_pixels {
    @may_be_swipe = false
    @glides_until = 0.0
  }
}

fn distance(from: (F64, F64), event: MouseEvent) -> F64 {
  (event.client_x - from.0).hypot(event.client_y - from.1)
}

fn glide_for(time: F64, event: Event) {
  is_following = following.is_on and event.target_element?.id == "scroller"
  if @may_be_swipe and not is_following { @glides_until = event.time_stamp + time }
}
