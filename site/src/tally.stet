// What became of each part and each lost note.
import ./band { Note, Part }
import ./strip { Strip }

pub data Tally { notes: Int, lost: Int, slices: Int }

pub fn tally(strip: Strip, part: Part) -> Tally {
  Tally {
    notes: strip.notes.count(note => note.part == part),
    lost: strip.lost.count(i => strip.notes[i].part == part),
    slices: strip.owners.count(owner => owner is some(i) and strip.notes[i].part == part),
  }
}

// The positions of the lost notes, in the order that they would have been played.
pub fn losses(strip: Strip) -> List<Size> {
  claim is_permutation(result, strip.lost)
  claim every at in 1..result.size {
    strip.notes[result[at - 1]].start <= strip.notes[result[at]].start
  }

  strip.lost.sorted_by(i => playing_order(strip.notes[i]))
}

// The rescued notes, heard or not, in the order that they're played.
pub fn rescues(strip: Strip) -> List<Note> {
  claim is_permutation(result, strip.notes.filter(note => note.is_marked and note.part != :melody))
  claim every at in 1..result.size { result[at - 1].start <= result[at].start }

  strip.notes.filter(note => note.is_rescued()).sorted_by(playing_order)
}

fn playing_order(note: Note) -> (Int, Int, Int) { (note.start, Int(note.part), note.row) }

// The note that took a lost note's first slice. It's none if the lost note's part is switched off.
pub fn rival_of(strip: Strip, note: Note) -> Note? {
  // So a note is said to be switched off only if it is.
  claim if strip.notes.has(note) {
    (result is none) == (strip.settings.priority(note.part) == 0)
  }

  claim if result is some(rival) {
    strip.owners[strip.settings.opening_slice(note)] is some(i) and rival == strip.notes[i]
  }

  if strip.settings.priority(note.part) == 0 { return none }

  strip.note_in(strip.settings.opening_slice(note))
}
