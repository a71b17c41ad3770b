// The one song that the browser keeps, and its recovery after a crash. Only history.stet saves it.
import storage
import widgets/toasts
import ./history
import ./song { Song }
import ./tunes { Tune }

// Earlier versions of the page kept the song here. It's used until the first change is saved.
live earlier_slot = storage.slot("song", Tune.roadworks.song())

// Only this area outlasts a browser that's killed.
live slot =
  storage.slot("song", @earlier_slot.value, area: :unsent, on.outside_change: history.forget())

// Changes and Undo start from this. What's shown, heard or shared is `studio.song`.
pub live song = @slot.value

pub fn save(changed: Song) { @slot.set(changed) }

task report_unreadable_song {
  run while @slot.is_unreadable or @slot.found is none and @earlier_slot.is_unreadable

  notice = "Your saved song couldn't be read, so another is open in its place."
  toasts.show(notice, kind: :error, duration: 0s)
}

var is_recovered = false

// What a crash took from the saved song is put back a moment after the page opens, and nothing says
// when there was nothing to put back. Storage has been seen to answer in order, though that isn't
// promised, so any file will do to wait on.
task notice_recovery {
  _ = await Storage.get_file("song")
  @is_recovered = true
}

pub fn wait_for_recovery() { await until @is_recovered }

// Whether the song differs in any way from those that the Tunes menu can bring back.
pub fn has_own_work() -> Bool {
  @song != Song {} and not Tune.all.any(tune => tune.song() == @song)
}
