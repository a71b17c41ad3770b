// The song that's open, and its flattened strip.
import ./song { Song }
import ./strip { flatten }
import ./tunes { Tune }

pub var song = Tune.roadworks.song()
pub live strip = flatten(@song.band, @song.settings)

pub fn change(make_change: fn(edit Song)) { make_change(edit @song) }
