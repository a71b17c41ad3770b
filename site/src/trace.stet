// The outlines in the close-up of the strip, where higher notes are drawn higher.
import ./band { Note, Part }
import ./pitch { degrees_per_octave }
import ./shapes { point, run_line, x_of_slice }
import ./strip { Strip }

pub const height = 132.0

const lowest_pitch = 102.0
const degree_height = 3.3
const lowest_drum = 124.0
const drum_height = 6.0

// The drums are along the bottom, and the other parts share one scale above them.
pub fn y_of(note: Note) -> F64 {
  octaves_above_bass = match note.part {
    :drums => return lowest_drum - drum_height * F64(note.row)
    :bass => 0
    :chords => 1
    :melody => 2
  }

  lowest_pitch - degree_height * F64(octaves_above_bass * degrees_per_octave + note.row)
}

// The slices that one part won.
pub fn dashes(strip: Strip, part: Part) -> Text {
  runs = strip.runs().filter(run => run.note.part == part)
  runs.map(run => run_line(strip, run, y_of(run.note))).join("")
}

// The voice's leaps from each note straight to the next.
pub fn leaps(strip: Strip) -> Text {
  runs = strip.runs()
  var path = ""
  for i in 1..runs.size {
    (before, after) = (runs[i - 1], runs[i])
    if before.to != after.from { continue }
    path += "M{point(x_of_slice(strip, after.from), y_of(before.note))}V{y_of(after.note).to_fixed(1)}"
  }

  path
}
