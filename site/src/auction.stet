// Decides who gets one slice. Each active note bids its part's priority times a weight, which
// depends on how far through the note it is, and the best bid wins. A protected opening wins
// whatever the others bid, and after that comes a rescued note that hasn't had a slice yet.
import ./band { Note }
import ./bidding_rules
import ./settings { Settings }

// A note is long enough to lend its tail once it has been held for this many steps.
const shortest_body = 2

// A slice's owner is a position in the band's notes, or none if the slice is silent.
pub type Owner = Size?

// The weights let a beginning interrupt the body of a part with twice its priority, and let a body
// take over the tail of a part with three times its priority.
pub table Reason | weight: Int | label: Str {
  beginning      | 10          | "beginning"
  body           | 4           | "holding on"
  tail           | 1           | "lending its tail"
  buried         | 0           | "under the chord's top note"
}

// What a note has to offer for a slice. The first two go ahead of any strength, so they have none.
// `end_slice` is the first slice in which the note is no longer active. `waited` counts the slices
// since a chord note was last heard, and is 0 for the other parts.
pub type Offer =
  | protected
  | rescued(end_slice: Int)
  | weighed(reason: Reason, strength: Int, waited: Int)

pub data Bid { owner: Size, note: Note, offer: Offer }

// The positions of the notes that are written in a step. Only those can bid for its slices, so a
// long song's other notes are passed over once for each step, and not for each slice.
pub fn entrants_in(notes: [Note], step: Int) -> List<Size> {
  claim are_entrants(result, notes, step)

  var found = List<Size>()
  for i, note in notes {
    if note.start <= step < note.end() { found.push(i) }
  }

  found
}

// Whether these are positions in `notes`, and leave out no note that's written in the step.
pub spec fn are_entrants(entrants: [Size], notes: [Note], step: Int) -> Bool {
  (every i in entrants { i < notes.size }) and every i, note in notes {
    if note.start <= step < note.end() { entrants.has(i) }
  }
}

// Returns the owner of the slice that follows `earlier`.
pub fn winner(notes: [Note], entrants: [Size], settings: Settings, earlier: [Owner]) -> Owner {
  spec is_complete = are_entrants(entrants, notes, earlier.size / settings.slices_per_step)
  claim if result is some(i) { i < notes.size and may_sound(i, notes[i], settings, earlier) }

  claim every i, note in notes {
    if is_complete and may_sound(i, note, settings, earlier) { result is not none }
  }

  claim every note in notes {
    if is_complete and is_protected_opening(note, settings, earlier.size) {
      result is some(i) and is_protected_opening(notes[i], settings, earlier.size)
    }
  }

  claim if is_complete
      and result is some(i)
      and not is_protected_opening(notes[i], settings, earlier.size) {
    bidding_rules.is_first_rescue(i, notes, settings, earlier)
      or bidding_rules.has_no_rescue(notes, settings, earlier)
        and bidding_rules.is_best(i, notes, settings, earlier)
  }

  collect_bids(notes, entrants, settings, earlier).min_by(rank)?.owner
}

// Returns the bids for the slice that follows `earlier`, with the best first.
pub fn bids(notes: [Note], entrants: [Size], settings: Settings, earlier: [Owner]) -> List<Bid> {
  claim is_permutation(result, collect_bids(notes, entrants, settings, earlier))
  claim every bid in result { rank(result[0]) <= rank(bid) }

  collect_bids(notes, entrants, settings, earlier).sorted_by(rank)
}

fn collect_bids(
  notes: [Note],
  entrants: [Size],
  settings: Settings,
  earlier: [Owner],
) -> List<Bid> {
  spec is_complete = are_entrants(entrants, notes, earlier.size / settings.slices_per_step)
  claim every bid in result {
    bid.owner < notes.size and may_sound(bid.owner, notes[bid.owner], settings, earlier)
  }

  claim if is_complete {
    result.is_empty() == every i, note in notes { not may_sound(i, note, settings, earlier) }
  }

  // Every note that may sound has a bid, of the strength that the rules give it.
  claim every i, note in notes {
    if is_complete and may_sound(i, note, settings, earlier) { result.any(bid => bid.owner == i) }
  }

  claim if is_complete {
    every bid in result { is_fair(bid, notes, settings, earlier) }
  }

  prove every i, note in notes {
    if is_complete and may_sound(i, note, settings, earlier) { entrants.has(i) }
  }

  var made = List<Bid>()
  for done, owner in entrants {
    invariant if is_complete {
      every bid in made { is_fair(bid, notes, settings, earlier) }
    }

    invariant every i in entrants[..done] {
      if may_sound(i, notes[i], settings, earlier) { made.any(bid => bid.owner == i) }
    }

    note = notes[owner]
    if not may_sound(owner, note, settings, earlier) { continue }
    made.push(Bid { owner, note, offer: offer_of(owner, notes, entrants, settings, earlier) })
  }

  made
}

// Whether a bid has the figures that the rules give its note.
spec fn is_fair(bid: Bid, notes: [Note], settings: Settings, earlier: [Owner]) -> Bool {
  bid.owner < notes.size
    and bid.note == notes[bid.owner]
    and (bid.offer is :protected) == bidding_rules.opens_protected(bid.note, settings, earlier.size)
    and (bid.offer is :rescued(_))
      == bidding_rules.awaits_rescue(bid.owner, notes, settings, earlier)
    and match bid.offer {
      :protected => true
      :rescued(end_slice) => end_slice == settings.end_slice(bid.note)
      :weighed(_, strength, waited) => strength
          == bidding_rules.strength(bid.owner, notes, settings, earlier)
        and waited
          == if bid.note.part == :chords {
            earlier.size - bidding_rules.last_heard(bid.owner, earlier)
          } else {
            0
          }
    }
}

// Where a bid stands. The fields are compared in turn, and the lowest goes first.
data Rank {
  // Protected openings are in tier 0, rescues in 1, and the rest in 2.
  tier: Int,

  // Of the rescued notes, the one that's about to lose its chance goes first.
  end_slice: Int = 0,

  // Of the rest, the strongest does.
  minus_strength: Int = 0,

  // A tie goes to the higher layer. Within a chord it goes to the note that has waited longest,
  // which is what makes a chord flicker, and then to the lowest.
  layer: Int,
  minus_waited: Int = 0,
  row: Int,
}

Rank is Ordered

fn rank(bid: Bid) -> Rank {
  (layer, row) = (Int(bid.note.part), bid.note.row)
  match bid.offer {
    :protected => Rank { tier: 0, layer, row }
    :rescued(end_slice) => Rank { tier: 1, end_slice, layer, row }
    :weighed(_, strength, waited) => Rank {
      tier: 2,
      minus_strength: -strength,
      layer,
      minus_waited: -waited,
      row,
    }
  }
}

pub fn is_protected_opening(note: Note, settings: Settings, slice: Int) -> Bool {
  note.is_protected() and slice == settings.opening_slice(note)
}

// Whether an active note is rescued, and hasn't had its slice yet.
fn is_owed_a_slice(owner: Size, note: Note, settings: Settings, earlier: [Owner]) -> Bool {
  note.is_rescued() and not earlier[settings.opening_slice(note)..].any(it => it == owner)
}

// Protection and rescue hold even when the part is switched off.
pub fn may_sound(owner: Size, note: Note, settings: Settings, earlier: [Owner]) -> Bool {
  settings.is_active(note, earlier.size)
    and (settings.priority(note.part) > 0
      or is_protected_opening(note, settings, earlier.size)
      or is_owed_a_slice(owner, note, settings, earlier))
}

fn offer_of(
  owner: Size,
  notes: [Note],
  entrants: [Size],
  settings: Settings,
  earlier: [Owner],
) -> Offer {
  note = notes[owner]
  slice = earlier.size
  if is_protected_opening(note, settings, slice) { return :protected }
  if is_owed_a_slice(owner, note, settings, earlier) { return :rescued(settings.end_slice(note)) }

  reason: Reason = if is_buried(note, notes, entrants, settings, slice) {
    :buried
  } else if is_beginning(owner, note, settings, earlier) {
    :beginning
  } else if is_in_tail(note, settings, slice) {
    :tail
  } else {
    :body
  }

  waited = if note.part == :chords { slices_since_heard(owner, earlier) } else { 0 }
  :weighed(reason, settings.priority(note.part) * reason.weight, waited)
}

// Without flicker, a chord is heard as its top note alone.
fn is_buried(note: Note, notes: [Note], entrants: [Size], settings: Settings, slice: Int) -> Bool {
  spec is_under = bidding_rules.is_under_another(note, notes, slice / settings.slices_per_step)
  claim if slice >= 0 and are_entrants(entrants, notes, slice / settings.slices_per_step) {
    result == (note.part == :chords and not settings.flickers_chords and is_under)
  }

  note.part == :chords
    and not settings.flickers_chords
    and entrants.any(
      i => notes[i].part == :chords
        and notes[i].row > note.row
        and settings.is_active(notes[i], slice)
    )
}

// A note is beginning through its first step, until it has been heard for long enough to register.
fn is_beginning(owner: Size, note: Note, settings: Settings, earlier: [Owner]) -> Bool {
  opening = settings.opening_slice(note)
  if earlier.size >= opening + settings.slices_per_step { return false }

  // Low sounds take longer for the ear to recognize.
  needed = if note.part is :bass | :drums { settings.slices_per_step.ceil_div(3) } else { 1 }
  earlier[opening..].count(it => it == owner) < needed
}

// The tail is the second half of a long melody or bass note. Chords have none, since they're what
// the tails are borrowed for.
fn is_in_tail(note: Note, settings: Settings, slice: Int) -> Bool {
  body_steps = max(shortest_body, note.length.ceil_div(2))
  settings.borrows_tails
    and note.part.is_solo
    and slice >= (note.start + body_steps) * settings.slices_per_step
}

fn slices_since_heard(owner: Size, earlier: [Owner]) -> Int {
  last = earlier.find_last_where(it => it == owner) else -1
  earlier.size - last
}
