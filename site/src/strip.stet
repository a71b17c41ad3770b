// The flattened strip: which note gets each slice, and which notes get none.
import ./auction { Bid, Owner }
import ./band { Band, BarCount, Note, steps_per_bar }
import ./bidding_rules {
  awaits_rescue, has_no_rescue, has_rescue, is_best, is_first_rescue, is_under_another,
  opens_protected,
}
import ./settings { Settings }

// A slice has room for one owner, so at most one note sounds in it.
pub type Strip {
  pub readonly notes: List<Note>,
  pub readonly bars: BarCount,
  pub readonly settings: Settings,
  pub readonly owners: List<Owner>,
  pub readonly lost: List<Size>,
}
  claim @owners.size == @settings.slice_count(@bars)
  claim every note in @notes { note.end() <= @bars * steps_per_bar }
  // What sounds in a slice is a note that's active at that moment.
  claim every slice, owner in @owners {
    if owner is some(i) { i < @notes.size and @settings.is_active(@notes[i], slice) }
  }
  // A protected melody note gets its opening slice.
  claim every i, note in @notes {
    if note.part == :melody and note.is_marked {
      @owners[note.start * @settings.slices_per_step] == i
    }
  }
  // Every note is either heard or listed as lost. None is both, and none is listed twice.
  claim every i in 0..@notes.size { @lost.has(i) != @owners.has(some(i)) }
  claim every i in @lost { i < @notes.size }
  claim every at in 1..@lost.size { @lost[at - 1] < @lost[at] }
  // The voice never rests while a part that's switched on has something to play.
  claim every slice, owner in @owners {
    every note in @notes {
      if @settings.priority(note.part) > 0 and @settings.is_active(note, slice) {
        owner is not none
      }
    }
  }
  // Nor does it rest while a rescued note is waiting for its slice.
  claim every slice, owner in @owners {
    owner is not none or has_no_rescue(@notes, @settings, @owners[..slice])
  }
  // A part that's switched off is never heard, apart from protected openings and rescues.
  claim every slice, owner in @owners {
    if owner is some(i) and @settings.priority(@notes[i].part) == 0 {
      opens_protected(@notes[i], @settings, slice)
        or awaits_rescue(i, @notes, @settings, @owners[..slice])
    }
  }
  // Every slice that isn't a protected opening goes to the first of the rescued notes that are
  // waiting, or to the best bid if none is.
  claim every slice, owner in @owners {
    if owner is some(i) {
      opens_protected(@notes[i], @settings, slice)
        or is_first_rescue(i, @notes, @settings, @owners[..slice])
        or has_no_rescue(@notes, @settings, @owners[..slice])
          and is_best(i, @notes, @settings, @owners[..slice])
    }
  }

// A rescued note gets at most one slice without bidding: once it has had one, it has to outbid the
// others for any more, and gets none while its part is switched off.
pub proof fn rescue_is_one_slice(strip: Strip, first: Size, later: Size, i: Size) {
  require first < later < strip.owners.size, strip.owners[first] == i, strip.owners[later] == i

  claim is_best(i, strip.notes, strip.settings, strip.owners[..later])
  claim strip.settings.priority(strip.notes[i].part) > 0
}

// A rescued note is lost only if there was no slice left: each of its slices went to a protected
// opening, or was another rescued note's first.
pub proof fn rescue_fails_only_for_lack_of_room(strip: Strip, i: Size, slice: Size) {
  require strip.lost.has(i), has_rescue(strip.notes[i])
  require strip.settings.is_active(strip.notes[i], slice)

  claim strip.owners[slice] is some(other)
    and (opens_protected(strip.notes[other], strip.settings, slice)
      or has_rescue(strip.notes[other]) and not strip.owners[..slice].has(some(other)))
}

// Without flicker, nothing of a chord is heard but its top note, and a rescued note's one slice.
pub proof fn only_top_note_is_heard(strip: Strip, slice: Size, i: Size) {
  require slice < strip.owners.size, strip.owners[slice] == i
  require strip.notes[i].part == :chords, not strip.settings.flickers_chords
  require not awaits_rescue(i, strip.notes, strip.settings, strip.owners[..slice])

  claim not is_under_another(strip.notes[i], strip.notes, slice / strip.settings.slices_per_step)

  bidding_rules.top_note_outbids(i, strip.notes, strip.settings, strip.owners[..slice])
}

pub fn flatten(band: Band, settings: Settings) -> Strip {
  claim result.notes == band.notes and result.bars == band.bars and result.settings == settings

  var owners = List<Owner>(), step = 0, entrants = auction.entrants_in(band.notes, 0)
  for slice in 0..settings.slice_count(band.bars) {
    invariant auction.are_entrants(entrants, band.notes, step)

    if slice / settings.slices_per_step != step {
      step = slice / settings.slices_per_step
      entrants = auction.entrants_in(band.notes, step)
    }

    owners.push(auction.winner(band.notes, entrants, settings, owners))
  }

  Strip {
    notes: band.notes,
    bars: band.bars,
    settings,
    lost: never_heard(band.notes.size, owners),
    owners,
  }
}

fn never_heard(note_count: Size, owners: [Owner]) -> List<Size> {
  claim every i in 0..note_count { result.has(i) != owners.has(some(i)) }
  claim every i in result { i < note_count }
  claim every at in 1..result.size { result[at - 1] < result[at] }

  var is_heard = List.filled(note_count, false)
  for done, owner in owners {
    invariant every i in 0..note_count { is_heard[i] == owners[..done].has(some(i)) }

    if owner is some(i) { is_heard[i] = true }
  }

  var lost = List<Size>()
  for i in 0..note_count {
    if not is_heard[i] { lost.push(i) }
  }

  lost
}

pub fn Strip.note_in(self, slice: Int) -> Note? { @notes[try @owners[slice]] }

// The bids that were made for a slice, with the best first.
pub fn Strip.bids(self, slice: Size) -> List<Bid> {
  entrants = auction.entrants_in(@notes, slice / @settings.slices_per_step)
  auction.bids(@notes, entrants, @settings, @owners[..slice])
}

// The slices from `from` up to `to`, which all belong to one note.
pub data Run { note: Note, from: Int, to: Int }

pub fn Strip.runs(self) -> List<Run> {
  // The runs, from which the strip is drawn, show every slice that has an owner and no other.
  claim every run in result {
    0 <= run.from < run.to <= @owners.size
      and every slice in run.from..run.to { @owners[slice] is some(i) and @notes[i] == run.note }
  }

  claim every slice, owner in @owners {
    owner is none or any run in result { run.from <= slice < run.to }
  }

  claim every at in 1..result.size { result[at - 1].to <= result[at].from }

  var runs = List<Run>()
  for slice, owner in @owners {
    note = @note_in(slice) else continue
    if slice > 0 and @owners[slice - 1] == owner {
      runs[runs.size - 1].to += 1
    } else {
      runs.push(Run { note, from: slice, to: slice + 1 })
    }
  }

  runs
}
