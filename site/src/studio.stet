// The song that's open, and its flattened strip.
import ./strip { flatten }
import ./tunes { Tune }

pub var song = Tune.roadworks.song()
pub live strip = flatten(@song.band, @song.settings)
