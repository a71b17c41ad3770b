// The rules of the auction as README.md gives them, for the claims to use. They're written apart
// from the auction's code and call none of it, so that one slip can't change both.
//
// `i` and `j` are positions in `notes`, and the slice in question is the one that follows
// `earlier`.
import ./auction { Owner }
import ./band { Note }
import ./settings { Settings }

// Whether this is a melody note that has its mark, and the slice is its first.
pub spec fn opens_protected(note: Note, settings: Settings, slice: Int) -> Bool {
  note.part == :melody and note.is_marked and slice == note.start * settings.slices_per_step
}

pub spec fn has_rescue(note: Note) -> Bool {
  note.part is :chords | :bass | :drums and note.is_marked
}

// Whether this is a rescued note that's active, and has had no slice since it began.
pub spec fn awaits_rescue(i: Size, notes: [Note], settings: Settings, earlier: [Owner]) -> Bool {
  i < notes.size
    and has_rescue(notes[i])
    and settings.is_active(notes[i], earlier.size)
    and every slice in notes[i].start * settings.slices_per_step..earlier.size {
      earlier[slice] != i
    }
}

pub spec fn has_no_rescue(notes: [Note], settings: Settings, earlier: [Owner]) -> Bool {
  every i in 0..notes.size { not awaits_rescue(i, notes, settings, earlier) }
}

// Whether `winner` awaits its rescue, and no other note that does should go before it.
pub spec fn is_first_rescue(
  winner: Size,
  notes: [Note],
  settings: Settings,
  earlier: [Owner],
) -> Bool {
  awaits_rescue(winner, notes, settings, earlier) and every rival in 0..notes.size {
    if awaits_rescue(rival, notes, settings, earlier) {
      not is_rescued_before(notes[rival], notes[winner], settings)
    }
  }
}

spec fn is_rescued_before(note: Note, other: Note, settings: Settings) -> Bool {
  (mine, theirs) = (settings.end_slice(note), settings.end_slice(other))
  if mine != theirs { return mine < theirs }
  if note.part != other.part { height(note) > height(other) } else { note.row < other.row }
}

// Whether `winner` has a bid that no other note's beats.
pub spec fn is_best(winner: Size, notes: [Note], settings: Settings, earlier: [Owner]) -> Bool {
  winner < notes.size and every rival in 0..notes.size {
    if settings.is_active(notes[rival], earlier.size) and settings.priority(notes[rival].part) > 0 {
      not beats(rival, winner, notes, settings, earlier)
    }
  }
}

spec fn beats(i: Size, j: Size, notes: [Note], settings: Settings, earlier: [Owner]) -> Bool {
  require i < notes.size, j < notes.size

  (mine, theirs) = (strength(i, notes, settings, earlier), strength(j, notes, settings, earlier))
  if mine != theirs { return mine > theirs }
  if notes[i].part != notes[j].part { return height(notes[i]) > height(notes[j]) }
  if notes[i].part == :chords and last_heard(i, earlier) != last_heard(j, earlier) {
    return last_heard(i, earlier) < last_heard(j, earlier)
  }

  // The kick's row is the lowest, and then the snare's.
  notes[i].row < notes[j].row
}

pub spec fn strength(i: Size, notes: [Note], settings: Settings, earlier: [Owner]) -> Int {
  require i < notes.size

  settings.priority(notes[i].part) * weight(i, notes, settings, earlier)
}

pub spec fn weight(i: Size, notes: [Note], settings: Settings, earlier: [Owner]) -> Int {
  require i < notes.size

  note = notes[i]
  per_step = settings.slices_per_step
  step = earlier.size / per_step
  if note.part == :chords and not settings.flickers_chords and is_under_another(note, notes, step) {
    return 0
  }

  steps_held = step - note.start
  if steps_held == 0 {
    heard = earlier[note.start * per_step..].count(owner => owner == i)
    if heard == 0 or note.part is :bass | :drums and heard * 3 < per_step { return 10 }
  }

  is_tail = note.part is :melody | :bass and steps_held >= 2 and steps_held * 2 >= note.length
  if is_tail and settings.borrows_tails { 1 } else { 4 }
}

// Whether a chord note is written above this one in that step.
pub spec fn is_under_another(note: Note, notes: [Note], step: Int) -> Bool {
  any other in notes { is_above(other, note, step) }
}

spec fn is_above(other: Note, note: Note, step: Int) -> Bool {
  other.part == :chords
    and other.row > note.row
    and other.start <= step < other.start + other.length
}

spec fn height(note: Note) -> Int {
  match note.part {
    :melody => 4
    :chords => 3
    :bass => 2
    :drums => 1
  }
}

// It's -1 for a note that hasn't been heard yet.
pub spec fn last_heard(i: Size, earlier: [Owner]) -> Int {
  earlier.find_last_where(owner => owner == i) else -1
}

// Without flicker, a note that's under another can't win, since the chord's top note outbids it.
pub proof fn top_note_outbids(i: Size, notes: [Note], settings: Settings, earlier: [Owner]) {
  require i < notes.size, notes[i].part == :chords
  require not settings.flickers_chords, settings.chords > 0

  spec step = earlier.size / settings.slices_per_step
  claim if is_under_another(notes[i], notes, step) { not is_best(i, notes, settings, earlier) }

  if is_under_another(notes[i], notes, step) { has_top_note(notes[i], notes, step) }
}

proof fn has_top_note(note: Note, notes: [Note], step: Int) {
  require is_under_another(note, notes, step)
  decreases 15 - note.row

  claim any top in 0..notes.size {
    is_above(notes[top], note, step) and not is_under_another(notes[top], notes, step)
  }

  higher = notes.first_where(other => is_above(other, note, step)) else return
  if is_under_another(higher, notes, step) { has_top_note(higher, notes, step) }
}
