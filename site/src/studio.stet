// The song that's open, and its flattened strip.
import ./band { Note, step_count }
import ./song { Song }
import ./strip { flatten }
import ./tunes { Tune }

pub var song = Tune.roadworks.song()
pub live strip = flatten(@song.band, @song.settings)

pub fn change(make_change: fn(edit Song)) { make_change(edit @song) }

pub fn protect(note: Note, is_protected: Bool) {
  change(song => song.band.protect(note.start, note.start, is_protected))
}

pub fn protect_all(is_protected: Bool) { change(song => song.band.protect(0, step_count, is_protected)) }
