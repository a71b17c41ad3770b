// What became of each part and each lost note.
import ./band { Note, Part }
import ./strip { Strip }

pub data Tally { notes: Int, lost: Int, slices: Int }

pub fn tally(strip: Strip, part: Part) -> Tally {
  Tally {
    notes: strip.notes.count(note => note.part == part),
    lost: strip.lost.count(i => strip.notes[i].part == part),
    slices: strip.owners.count(owner => owner is some(i) and strip.notes[i].part == part),
  }
}

// The positions of the lost notes, in the order that they would have been played.
pub fn losses(strip: Strip) -> List<Size> {
  claim is_permutation(result, strip.lost)

  strip.lost.sorted_by(i => (strip.notes[i].start, Int(strip.notes[i].part), strip.notes[i].row))
}

// The note that took a lost note's first slice. It's none if the lost note's part is switched off.
pub fn rival_of(strip: Strip, note: Note) -> Note? {
  if strip.settings.priority(note.part) == 0 { return none }

  strip.note_in(strip.settings.opening_slice(note))
}
