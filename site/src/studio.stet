// The song that's shown, heard and shared, and its flattened strip. It's the saved song, except
// while a finger holds a slider. To change it, see history.stet.
import ./saving
import ./song { Dial }
import ./strip { flatten }

// Where a finger is holding a slider, which isn't saved or a step to undo.
var held: (Dial, Int)? = none

pub live song = match @held {
  some((dial, value)) => saving.song.with_value(dial, value)
  none => saving.song
}

pub live strip = flatten(@song.band, @song.settings)

pub fn hold_dial(dial: Dial, value: Int) { @held = (dial, value) }

pub fn release_dial() { @held = none }
