// The songs that come with the page.
//
// A line of a score has a character for each step, with spaces between the bars. A digit or a
// letter from "a" to "e" begins a note on that row, "-" holds it, "." is a rest and "x" hits a
// drum. In the chords, each note is the root of a triad.
import ./band { Band, Note, Part }
import ./pitch { Drum, Tuning }
import ./settings { Settings }
import ./song { Song }

pub table Tune | title: Str {
  roadworks    | "Roadworks Ahead"
  korobeiniki  | "Korobeiniki"
  joy          | "Ode to Joy"
  rush_hour    | "Rush Hour"
}

pub fn Tune.song(self) -> Song {
  a_minor = Tuning { tonic: :a, scale: :minor }
  match self {
    :roadworks => Song { band: read_score(roadworks), tuning: a_minor, tempo: 116 }
    :korobeiniki => Song {
      band: read_score(korobeiniki),
      tuning: a_minor,
      tempo: 76,
      settings: Settings { slices_per_step: 8 },
    }
    :joy => Song { band: read_score(joy), tempo: 84 }
    :rush_hour => Song {
      band: read_score(rush_hour),
      tuning: Tuning { tonic: :d, scale: :dorian },
      tempo: 132,
      settings: Settings { bass: 3, slices_per_step: 4 },
    }
  }
}

const roadworks = """
  melody 4-----7-6-4-2--- 2-----5-4-2-0--- 2-----4-6---9--- 8-----6-3---1-3-
  chords 7-------7------- 5-------5------- 2-------2------- 6-------6-------
  bass   0-.7..0.0-..4-7- 5-.5..5.5-..2-5- 2-.9..2.2-..6-9- 6-.6..6.6-..3-1-
  kick   x.......x.x..... x.......x.x..... x.......x.x..... x.......x.......
  snare  ....x.......x... ....x.......x... ....x.......x... ....x.......x.xx
  hat    x.x...x.......x. x.x...x.......x. x.x...x.......x. x.x...x...x.....
  """

// A Russian folk song, which is better known from a game of falling blocks.
const korobeiniki = """
  melody 4-123-210-024-32 1--23-4-2-0-0--- .3-57-654--24-32 1-123-4-2-0-0---
  chords 4-------7------- 4-------7------- 3-------2------- 4-------7-------
  bass   .4.4.4...0...0.. .4...4.4.0.0...2 3.3..3...2...2.. .4...4.4.0.0.0..
  kick   x.......x....... x.......x....... x.......x....... x.......x.......
  snare  ....x.......x... ....x.......x... ....x.......x... ....x.......x.x.
  hat    ..........x..... ..x...........x. ..........x..... ...............x
  """

const joy = """
  melody 9-9-a-b-b-a-9-8- 7-7-8-9-9--88--- 9-9-a-b-b-a-9-8- 7-7-8-9-8--77---
  chords 7-------4------- 7-------4------- 7-------4------- 7-------4---7---
  bass   7---.7..4---.4.. 7---.7..4---.456 7---.7..4---.4.. 7---.7..4---.7..
  kick   x.......x....... x.......x....... x.......x....... x.......x...x...
  snare  ....x.......x... ....x.......x... ....x.......x... ....x.....x...x.
  hat    ...x...x...x...x ...x...x........ ...x...x...x...x ...x...x........
  """

// Everyone plays all the time, so a lot is lost.
const rush_hour = """
  melody 7-7.9-7-b---a-9- a-a.7-5-3---5-7- 7-7.9-7-b---c-d- b---a-8-6---8-6-
  chords ..7-..7-..7-.7-. ..a-..a-..a-.a-. ..7-..7-..7-.7-. ..6-..6-..6-.6-.
  bass   0077007700770467 33aa33aa33aa3753 0077007700770467 6666446633661146
  kick   x...x...x...x... x...x...x...x... x...x...x...x... x...x...x...x.x.
  snare  ....x.......x... ....x.......x..x ....x.......x... ....x....x..xxxx
  hat    x.x.x.x.x.x.x.x. x.x.x.x.x.x.x.x. x.x.x.x.x.x.x.x. x.x.x.x.x.x.x.x.
  """

fn read_score(score: Str) -> Band {
  var notes = List<Note>()
  for line in score.lines() {
    (name, some(bars)) = line.cut(' ') else panic("a line of a score begins with a name")
    marks = bars.replace(" ", "")
    notes += if Drum.from_name(name) is some(drum) {
      read_marks(:drums, marks.replace("x", "{Int(drum)}"))
    } else {
      read_marks(Part.from_name(name) else panic("no part is called {name}"), marks)
    }
  }

  Band.of(notes.flat_map(note => if note.part == :chords { note.triad() } else { [note] }))
}

fn read_marks(part: Part, marks: Str) -> List<Note> {
  var notes = List<Note>()
  for start, mark in marks.bytes {
    if mark.to_digit(16) is some(row) {
      notes.push(Note { part, row, start, is_marked: part == :melody })
    } else if mark == '-' {
      notes[notes.size - 1].length += 1
    }
  }

  notes
}

test "a score is read a step at a time" {
  expect read_score("bass  3-. a\nsnare .x").notes == [
    Note { part: :bass, row: 3, start: 0, length: 2 },
    Note { part: :bass, row: 10, start: 3 },
    Note { part: :drums, row: 1, start: 1 },
  ]
}

test "every tune has all four parts, through to its last bar" {
  band = each(Tune.all).song().band
  for part in Part.all { expect band.notes_of(part).any(note => note.start >= 48) }
}
