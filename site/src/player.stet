// Where the roller is.
import ./studio

// How far through the song the roller has come, from 0 up to 1. It starts part of the way along, so
// that the first picture shows both the sandwich and the strip.
pub var progress = 0.34

live slice_count = studio.song.settings.slice_count()

// The slice that's under the roller.
pub live slice = (@progress * F64(@slice_count)).floor().to_int_clamped(0, @slice_count - 1)

pub fn move_to(slice: Int) { @progress = (F64(slice) + 0.5) / F64(@slice_count) }
