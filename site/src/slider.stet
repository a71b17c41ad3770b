// A slider that sets part of the song. The browser moves one as soon as a finger lands, though that
// finger may be about to scroll. So what a finger does to it isn't saved until the finger lifts.
import browser
import ./history
import ./leeway { Leeway, Point, in_window }
import ./presses
import ./song { Dial }
import ./studio

// `from` is where in the window it landed, and `value` is where it has put the slider.
data Finger { from: Point, value: Int? = none, is_dragging: Bool = false }

pub view Slider(dial: Dial, ...input) {
  live current = studio.song.value_of(dial)

  var field: HTMLInputElement? = none
  var finger: Finger? = none

  // The browser goes on moving a slider for a finger that the page no longer hears as a pointer.
  var is_touched = false

  fn land(event: PointerEvent) {
    let_go()
    if presses.judge(event) == :stray { return }
    if event.touch or event.pen { @finger = Finger { from: in_window(event) } }
  }

  fn slide_to(value: Int) {
    if edit @finger is some(it) {
      it.value = value
    } else if not @is_touched {
      return history.turn(dial, value)
    }

    show_drag()
  }

  fn move(event: PointerEvent) {
    if edit @finger is some(it) and it.has_left(event) and it.is_sideways(event) {
      it.is_dragging = true
      show_drag()
    }
  }

  // If the page is busy, a finger may swipe and lift before the browser starts to scroll.
  fn lift(event: PointerEvent) {
    if @finger is some(it)
        and it.value is some(value)
        and (it.is_dragging or not it.has_left(event)) {
      history.turn(dial, value)
    }

    let_go()
  }

  fn let_go() {
    @finger = none
    studio.release_dial()
    place_knob()
  }

  fn show_drag() {
    if @finger is some(it) and it.is_dragging and it.value is some(value) {
      studio.hold_dial(dial, value)
    }

    place_knob()
  }

  fn place_knob() {
    if @field is some(it) { it.value = "{@current}" }
  }

  <input
    type="range"
    value={@current}
    on.mount={@field = element}
    on.input={slide_to(value)}
    on.pointerdown={land(event)}
    on.pointermove={move(event)}
    on.pointerup={lift(event)}
    on.pointercancel={let_go()}
    on.touchstart={@is_touched = true}
    on.touchend={@is_touched = false}
    on.touchcancel={@is_touched = false}
    ...
  />
}

fn Finger.has_left(self, event: PointerEvent) -> Bool {
  not Leeway.resting_finger.allows(@from, in_window(event))
}

fn Finger.is_sideways(self, event: PointerEvent) -> Bool {
  (event.client_x - @from.x).abs() > (event.client_y - @from.y).abs()
}
