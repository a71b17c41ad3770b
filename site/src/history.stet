// Every change to the song comes through here, to be saved, and to be undone or redone.
import extra/undo
import ./band { Band }
import ./saving
import ./song { Dial, Song }

pub const undo_steps = 200

var steps = undo.History<Song>.new(max_steps: undo_steps)

// The dial that made the latest change, if one did.
var last_dial: Dial? = none

pub live can_undo = @steps.can_undo()
pub live can_redo = @steps.can_redo()

// This is a step to undo only if it changes something.
pub fn change(make_change: fn(edit Song)) {
  var changed = copy saving.song
  make_change(edit changed)
  commit(changed, is_new_step: changed != saving.song)
}

pub fn replace_song(other: Song) { change(song => song = copy other) }

// A slider sends a change for every notch that it passes, and they're undone together.
pub fn turn(dial: Dial, value: Int) {
  commit(saving.song.with_value(dial, value), is_new_step: @last_dial != dial, dial: dial)
}

// This is a step to undo even if it changes nothing, so that Undo after a Paste never takes back
// what came before it.
pub fn rearrange(band: Band) { commit(Song { ..saving.song, band }, is_new_step: true) }

pub fn step_back() {
  var earlier = copy saving.song
  if @steps.undo(edit earlier) { commit(earlier) }
}

pub fn step_forward() {
  var later = copy saving.song
  if @steps.redo(edit later) { commit(later) }
}

fn commit(changed: Song, is_new_step: Bool = false, dial: Dial? = none) {
  if is_new_step { @steps.record(saving.song) }
  saving.save(changed)
  @last_dial = dial
}

// Once another tab has changed the song, an undo here would erase its work.
pub fn forget() {
  @steps.clear()
  @last_dial = none
}
