// The outlines in the picture of the sandwich, as SVG paths. Time runs from left to right.
import math
import ./band { BarCount, Note, Part, steps_per_bar }
import ./strip { Run, Strip }

pub const width = 1200.0
pub const height = 320.0
pub const left = 88.0
pub const length = 1024.0
pub const road = 264.0

// The sandwich has its full height this far in front of the roller.
const slope_length = 190.0

const note_thickness = 3.6

// A lost note is in the air while the roller goes this far.
const flight_length = 80.0

// A layer's edges are heights above the road. Its lower edge ripples, and hangs over the layer
// below.
pub data Layer { bottom: F64, top: F64, ripple: F64 = 0.0, ripple_length: F64 = 1.0 }

pub const bottom_bread = Layer { bottom: 0.0, top: 26.0 }
pub const top_bread = Layer { bottom: 180.0, top: 212.0 }

pub table layer_of(part: Part) -> Layer {
  :melody => Layer { bottom: 137.0, top: 182.0, ripple: 6.0, ripple_length: 32.0 }
  :chords => Layer { bottom: 93.0, top: 138.0, ripple: 5.0, ripple_length: 128.0 }
  :bass   => Layer { bottom: 50.0, top: 94.0, ripple: 4.0, ripple_length: 256.0 }
  :drums  => Layer { bottom: 22.0, top: 51.0, ripple: 3.0, ripple_length: 64.0 }
}

pub fn x_at(progress: F64) -> F64 { left + length * progress }

pub fn x_of_step(step: Int, bars: BarCount) -> F64 { x_at(F64(step) / F64(bars * steps_per_bar)) }

// How much of its height the sandwich keeps at `x`, from 0 under the roller up to 1.
pub fn plumpness(x: F64, roller: F64) -> F64 {
  along = ((x - roller) / slope_length).clamp(0.0, 1.0)
  along * along * (3.0 - 2.0 * along)
}

// Outlines an area as the roller has squashed it. `edges` gives its bottom and top at each x.
fn squashed(xs: [F64], roller: F64, edges: fn(F64) -> (F64, F64)) -> Text {
  if xs.is_empty() { return "" }

  upper = xs.map(x => point(x, road - edges(x).1 * plumpness(x, roller)))
  lower = xs.reversed().map(x => point(x, road - edges(x).0 * plumpness(x, roller)))
  "M{(upper + lower).join("L")}Z"
}

// Returns both ends, and the multiples of `spacing` between them. Those stay where they are as the
// roller moves, so an outline doesn't shimmer.
fn sample_points(from: F64, to: F64, spacing: F64) -> List<F64> {
  if from >= to { return [] }

  var xs: List<F64> = [from]
  var x = ((from / spacing).floor() + 1.0) * spacing
  while x < to {
    xs.push(x)
    x += spacing
  }

  xs + [to]
}

pub fn point(x: F64, y: F64) -> Text { "{x.to_fixed(1)} {y.to_fixed(1)}" }

pub fn layer_outline(layer: Layer, roller: F64) -> Text {
  xs = sample_points(max(left - 6.0, roller), left + length + 6.0, 4.0)
  squashed(xs, roller, x => (layer.bottom - layer.droop_at(x), layer.top))
}

fn Layer.droop_at(self, x: F64) -> F64 {
  @ripple * ((x - left) / @ripple_length * math.pi).sin().abs()
}

// The top slice of bread has rounded shoulders.
pub fn crust_outline(roller: F64) -> Text {
  (from, to) = (left - 10.0, left + length + 10.0)
  xs = sample_points(max(from, roller), to, 4.0)
  squashed(xs, roller, x => (top_bread.bottom, crust_height(min(x - from, to - x))))
}

fn crust_height(distance_from_end: F64) -> F64 {
  outward = max(1.0 - distance_from_end / 60.0, 0.0)
  top_bread.bottom + (top_bread.top - top_bread.bottom) * (1.0 - outward * outward).sqrt()
}

// The height of a note's middle, before it's squashed.
pub fn note_height(note: Note) -> F64 {
  layer = layer_of(note.part)
  room = layer.top - layer.bottom - 12.0
  layer.bottom + 4.0 + room * F64(note.row) / F64(note.part.row_count - 1)
}

pub fn note_outline(note: Note, bars: BarCount, roller: F64) -> Text {
  middle = note_height(note)
  from = max(x_of_step(note.start, bars) + 1.0, roller)
  xs = sample_points(from, x_of_step(note.end(), bars) - 1.0, 16.0)
  squashed(xs, roller, _ => (middle - note_thickness / 2.0, middle + note_thickness / 2.0))
}

pub fn x_of_slice(strip: Strip, slice: Int) -> F64 { x_at(F64(slice) / F64(strip.owners.size)) }

// A level line along a run of slices, for a thick stroke to follow.
pub fn run_line(strip: Strip, run: Run, y: F64) -> Text {
  "M{point(x_of_slice(strip, run.from), y)}H{x_of_slice(strip, run.to).to_fixed(1)}"
}

// One part's share of the flat strip.
pub fn ribbon(strip: Strip, part: Part, y: F64) -> Text {
  strip.runs().filter(run => run.note.part == part).map(run => run_line(strip, run, y)).join("")
}

pub data Crumb { x: F64, y: F64, degrees: F64 }

// A lost note squirts out when the roller reaches it, and lands on the road. Its flight depends
// only on where the roller is, so it can be played backward. Returns none if the roller hasn't got
// there.
pub fn crumb(note: Note, bars: BarCount, roller: F64) -> Crumb? {
  start = x_of_step(note.start, bars)
  if roller < start { return none }

  flown = min((roller - start) / flight_length, 1.0)
  scatter = F64((note.row * 5 + note.start * 3 + Int(note.part) * 7) % 11) / 10.0
  arc = 4.0 * flown * (1.0 - flown)
  Crumb {
    x: start + 24.0 * scatter * flown + (50.0 + 70.0 * scatter) * arc,
    y: road + (24.0 + 18.0 * scatter) * flown - (230.0 - 90.0 * scatter) * arc,
    degrees: (330.0 + 60.0 * scatter) * flown,
  }
}
