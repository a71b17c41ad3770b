// The song that's open, its flattened strip, and its history. The song is saved at every change.
import storage
import extra/undo
import widgets/toasts
import ./band { Band }
import ./song { Setting, Song }
import ./strip { flatten }
import ./tunes { Tune }

pub const undo_steps = 200

var history = undo.History<Song>.new(max_steps: undo_steps)

// The slider that made the latest change, if one did.
var last_slider: Setting? = none

// Where a finger is holding a slider. That's seen and heard, but isn't saved or a step to undo.
var previewed: (Setting, Int)? = none

// Earlier versions of the page kept the song here. It's used until the first change is saved.
live saved_earlier = storage.slot("song", Tune.roadworks.song())

// Only this area outlasts a browser that's killed.
live saved =
  storage.slot("song", @saved_earlier.value, area: :unsent, on.outside_change: forget_history())

pub live song = match @previewed {
  some((setting, value)) => @saved.value.with_value(setting, value)
  none => @saved.value
}

pub live strip = flatten(@song.band, @song.settings)
pub live can_undo = @history.can_undo()
pub live can_redo = @history.can_redo()

var is_recovered = false

// What a crash took from the saved song is put back a moment after the page opens, and nothing says
// when there was nothing to put back. But storage answers in order, so any file will do to wait on.
task notice_recovery {
  _ = await Storage.get_file("song")
  @is_recovered = true
}

pub fn wait_for_recovery() { await until @is_recovered }

task report_unreadable_song {
  run while @saved.is_unreadable or @saved.found is none and @saved_earlier.is_unreadable

  notice = "Your saved song couldn't be read, so another is open in its place."
  toasts.show(notice, kind: :error, duration: 0s)
}

pub fn change(make_change: fn(edit Song)) {
  var changed = copy @saved.value
  @history.change(edit changed, make_change)
  save(changed)
}

// A slider sends a change for every notch that it passes, and they're undone together.
pub fn slide(setting: Setting, value: Int) {
  if @last_slider != setting { @history.record(@saved.value) }
  save(@saved.value.with_value(setting, value))
  @last_slider = setting
}

pub fn preview(setting: Setting, value: Int) { @previewed = (setting, value) }

pub fn end_preview() { @previewed = none }

// This is a step to undo even if it changes nothing, so that Undo after a Paste never takes back
// what came before it.
pub fn rearrange(band: Band) {
  @history.record(@saved.value)
  save(Song { ..@saved.value, band })
}

pub fn step_back() {
  var earlier = copy @saved.value
  if @history.undo(edit earlier) { save(earlier) }
}

pub fn step_forward() {
  var later = copy @saved.value
  if @history.redo(edit later) { save(later) }
}

fn save(changed: Song) {
  @saved.set(changed)
  @last_slider = none
}

// Once another tab has changed the song, an undo here would erase its work.
fn forget_history() {
  @history.clear()
  @last_slider = none
}

pub fn open(other: Song) { change(it => it = copy other) }

// Whether the open song differs in any way from those that the Tunes menu can bring back.
pub fn has_own_work() -> Bool {
  @saved.value != Song {} and not Tune.all.any(tune => tune.song() == @saved.value)
}
