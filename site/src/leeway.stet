// How far a pointer may go from where a press began, and still mean the same.

pub data Point { x: F64, y: F64 }

pub fn in_window(event: PointerEvent) -> Point { Point { x: event.client_x, y: event.client_y } }

// Past its leeway, a mouse's click or a tap on the grid is a drag, a resting finger is a swipe, as
// the browser also takes it to be, and a second press is no part of a double click.
pub table Leeway | pixels: F64 {
  click          | 5.0
  tap            | 10.0
  resting_finger | 15.0
  double_click   | 30.0
}

pub fn Leeway.allows(self, from: Point, to: Point) -> Bool {
  (to.x - from.x).hypot(to.y - from.y) <= @pixels
}

expect Leeway.click.allows(Point { x: 10.0, y: 20.0 }, Point { x: 7.0, y: 24.0 })
expect not Leeway.click.allows(Point { x: 10.0, y: 20.0 }, Point { x: 6.0, y: 24.0 })
