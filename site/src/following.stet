// Scrolls the grid to keep the playhead in view, until the person scrolls or edits it.
import browser
import ./band { BarCount, steps_per_bar, steps_per_beat }

const beats_per_bar = steps_per_bar / steps_per_beat

pub var is_on = false

// How far the grid is scrolled if nobody else has moved it.
var expected_left = 0.0

pub fn start() {
  @is_on = true
  @expected_left = scroller().scroll_left
}

pub fn stop() { @is_on = false }

// A scroll event doesn't say who scrolled. The browser does so too, when a shorter song or another
// size of window leaves the grid past its end, and only by as much as that takes.
pub fn notice_scroll() {
  box = scroller()
  @expected_left = min(@expected_left, F64(box.scroll_width - box.client_width))

  // Those widths are rounded to the page's pixels, and scrolling is rounded to the screen's.
  rounding = 1.0 + 1.0 / window.device_pixel_ratio
  if (box.scroll_left - @expected_left).abs() > rounding { stop() }
}

// If the beat's bar isn't all in view, brings it to the left edge. On a phone a bar doesn't fit, so
// the beat takes its place. A jump leaves the cells still between times, so they can be clicked.
pub fn show(beat: Int, bars: BarCount) {
  (frame, names, cells) = (box_of("#scroller"), box_of("#scroller .left"), box_of("#cells"))
  (from, to) = (names.x + names.width, frame.x + frame.width)
  bar_width = cells.width / F64(bars)
  (index, width) = if bar_width <= to - from {
    (beat / beats_per_bar, bar_width)
  } else {
    (beat, bar_width / F64(beats_per_bar))
  }

  x = cells.x + F64(index) * width
  if x < from or x + width > to {
    // Scrolling an element into view would scroll the page too.
    scroller().scroll_to(left: (scroller().scroll_left + x - from).floor())
    @expected_left = scroller().scroll_left
  }
}

fn scroller() -> Element { document.element("#scroller") }

fn box_of(selector: Str) -> DOMRect { document.element(selector).get_bounding_client_rect() }
