// Makes the sound, sample by sample.
import ./band { Note, Part }
import ./pitch { Drum, Tuning }
import ./song { Song }
import ./strip { Strip }

pub const sample_rate = 48_000

// A square wave is loud, so it swings over only a small part of the range.
pub const level: F32 = 0.125

// A drum changes its pitch this often, which is twice in a millisecond.
const samples_per_hop = 24

// The break before a repeated note lasts 10 ms, unless that's more than half of a slice.
const longest_break = sample_rate / 100

// One square wave. It keeps its phase from note to note, so a change of pitch doesn't click.
type Beeper { phase: u32 = 0 }

// Fills `sound` with the next samples of a note that has already been heard for `age` samples.
fn Beeper.play(edit self, note: Note, tuning: Tuning, age: Int, edit sound: [F32]) {
  claim every sample in sound { sample == level or sample == -level }
  claim if note.part != :drums {
    every i, sample in sound {
      sample == square_wave(stride_of(note, tuning), old @phase, i)
    }
  }

  if note.part != :drums { return @hold(stride_for(hertz(note, tuning, 0)), edit sound) }

  var from = 0
  while from < sound.size {
    hop = (age + from) / samples_per_hop
    to = min((hop + 1) * samples_per_hop - age, sound.size)
    @hold(stride_for(hertz(note, tuning, hop)), edit sound[from..to])
    from = to
  }
}

// Fills `sound` with one steady pitch.
fn Beeper.hold(edit self, stride: u32, edit sound: [F32]) {
  claim every i, sample in sound { sample == square_wave(stride, old @phase, i) }

  first = @phase
  for i in 0..sound.size { sound[i] = wave_at(first +% u32.wrap(i) *% stride, level) }
  @phase = first +% u32.wrap(sound.size) *% stride
}

fn wave_at(phase: u32, height: F32) -> F32 {
  if phase < 1 << 31 { height } else { -height }
}

// A sample of a steady square wave, which is up for the first half of each cycle.
spec fn square_wave(stride: Int, first_phase: Int, at: Int) -> F32 {
  if (first_phase + at * stride) % (1 << 32) < 1 << 31 { level } else { -level }
}

// Whether all that isn't silent is one steady square wave.
spec fn has_pitch(sound: [F32], stride: Int, first_phase: Int) -> Bool {
  every at, sample in sound {
    sample == 0.0 or sample == square_wave(stride, first_phase, at)
  }
}

spec fn stride_of(note: Note, tuning: Tuning) -> Int {
  stride_for(tuning.hertz(note.part, note.row))
}

// How far the phase moves in one sample, where a whole cycle is 2^32.
fn stride_for(hertz: F64) -> u32 {
  // At 48,000 samples a second, the wave is in tune to a ten-thousandth of a hertz.
  claim if 0.0 <= hertz <= 20_000.0 {
    (F64(result) * 48_000.0 / 4_294_967_296.0 - hertz).abs() <= 0.0001
  }

  u32((hertz / F64(sample_rate) * F64(1 << 32)).to_int_clamped(0, 1 << 31))
}

// The drums are the same square wave too. A kick is a dive, and the others jump about at random.
fn hertz(note: Note, tuning: Tuning, hop: Int) -> F64 {
  if note.part != :drums { return tuning.hertz(note.part, note.row) }

  match Drum.all[note.row] {
    :kick => 45.0 + 300.0 * (-F64(hop) / 30.0).exp()
    :snare => 150.0 + 2800.0 * noise(hop)
    :hat => 5000.0 + 9000.0 * noise(hop)
  }
}

// A number from 0 up to 1 that looks random, and is the same for every hit.
fn noise(hop: Int) -> F64 {
  mixed = u32.wrap(hop) *% 0x9e37_79b1
  F64(((mixed ^ (mixed >> 15)) *% 0x85eb_ca6b) >> 16) / 65536.0
}

// The sample at which a slice begins. Each is worked out afresh, so that rounding doesn't add up.
fn first_sample(song: Song, slice: Int) -> Int {
  // A beat has four steps, and a minute has 2,880,000 samples. No slice is a whole sample early.
  spec slices_per_minute = song.tempo * 4 * song.settings.slices_per_step
  claim if slice >= 0 {
    result * slices_per_minute <= slice * 2_880_000 < (result + 1) * slices_per_minute
  }

  slice * sample_rate * 15 / (song.tempo * song.settings.slices_per_step)
}

// How many of a slice's `count` samples are left silent at its end, because the next slice opens a
// note that sounds the same. The song loops, so its first slice follows its last.
fn break_size(flat: Strip, tuning: Tuning, slice: Int, count: Int) -> Int {
  next = if slice + 1 == flat.owners.size { 0 } else { slice + 1 }
  earlier = flat.note_in(slice) else return 0
  later = flat.note_in(next) else return 0
  is_repeat = next == flat.settings.opening_slice(later) and tuning.sound_alike(earlier, later)
  if is_repeat { min(longest_break, count / 2) } else { 0 }
}

// The song, flattened and played on one square wave.
pub fn one_voice(song: Song) -> List<F32> {
  // The speaker is only ever pushed, pulled or left alone, so nothing is mixed in.
  claim every sample in result { sample == level or sample == -level or sample == 0.0 }

  spec won = strip.flatten(song.band, song.settings)
  claim result.size == first_sample(song, won.owners.size)

  // A note that wins its opening slice never runs together with the same pitch or drum before it.
  // The slice before ends in 480 silent samples, or half of its samples if that's fewer.
  claim every i, note in won.notes {
    opening = song.settings.opening_slice(note)
    before = (if opening == 0 { won.owners.size } else { opening }) - 1
    if won.owners[opening] == i and won.owners[before] is some(earlier) {
      (from, to) = (first_sample(song, before), first_sample(song, before + 1))
      if song.tuning.sound_alike(won.notes[earlier], note) {
        every at in to - min(480, (to - from) / 2)..to { result[at] == 0.0 }
      }
    }
  }

  // A slice that has a note sounds from its first sample, and for at least half of its length.
  claim every slice, owner in won.owners {
    (from, to) = (first_sample(song, slice), first_sample(song, slice + 1))
    if owner is not none {
      every at in from..from + (to - from + 1) / 2 { result[at] != 0.0 }
    }
  }

  // A slice that has no note is silent. One that has is silent only in such a break.
  claim every slice, owner in won.owners {
    (from, to) = (first_sample(song, slice), first_sample(song, slice + 1))
    next = (slice + 1) % won.owners.size
    every at in from..to {
      match owner {
        none => result[at] == 0.0
        some(i) => result[at] != 0.0
          or at >= to - min(480, (to - from) / 2)
            and won.owners[next] is some(later)
            and next == song.settings.opening_slice(won.notes[later])
            and song.tuning.sound_alike(won.notes[i], won.notes[later])
      }
    }
  }

  // Apart from its break, a slice of melody, chord or bass is a square wave at its owner's pitch.
  claim every slice, owner in won.owners {
    if owner is some(i) and won.notes[i].part != :drums {
      sound = result[first_sample(song, slice)..first_sample(song, slice + 1)]
      any phase: u32 {
        has_pitch(sound, stride_of(won.notes[i], song.tuning), phase)
      }
    }
  }

  flat = strip.flatten(song.band, song.settings)
  spec var phases: [u32] = []
  var samples = List<F32>(), beeper = Beeper {}, ages = List.filled(flat.notes.size, 0)
  samples.reserve(first_sample(song, flat.owners.size))
  for slice, owner in flat.owners {
    invariant samples.size == first_sample(song, slice)
    invariant every done in 0..slice {
      (from, to) = (first_sample(song, done), first_sample(song, done + 1))
      break_from = to - break_size(flat, song.tuning, done, to - from)
      0 <= from <= to <= samples.size and every at in from..to {
        (samples[at] == 0.0) == (flat.owners[done] is none or at >= break_from)
      }
    }

    invariant phases.size == slice
    invariant every done in 0..slice {
      if flat.owners[done] is some(i) and flat.notes[i].part != :drums {
        sound = samples[first_sample(song, done)..first_sample(song, done + 1)]
        has_pitch(sound, stride_of(flat.notes[i], song.tuning), phases[done])
      }
    }

    spec phases += [beeper.phase]
    count = first_sample(song, slice + 1) - first_sample(song, slice)
    samples.grow_by(count, 0.0)
    if owner is some(i) {
      edit sound = samples[first_sample(song, slice)..]
      beeper.play(flat.notes[i], song.tuning, ages[i], edit sound)
      sound[count - break_size(flat, song.tuning, slice, count)..].fill(0.0)
      ages[i] += count
    }
  }

  samples
}

table loudness(part: Part) -> F32 {
  :melody => 0.7
  :chords => 0.25
  :bass   => 0.55
  :drums  => 0.5
}

// The song as it was written, with a square wave for every note.
pub fn whole_band(song: Song) -> List<F32> {
  var samples = List.filled(first_sample(song, song.slice_count()), F32(0.0))

  // A fade is slow to work out, so a part's notes of one length share theirs.
  var fades = Map<(Part, Int), List<F32>>()
  for note in song.band.notes {
    from = first_sample(song, song.settings.opening_slice(note))
    to = first_sample(song, song.settings.end_slice(note))
    shape = (note.part, to - from)
    if not fades.has(shape) { fades[shape] = fade(to - from, loudness(note.part)) }
    mix_in(note, song.tuning, fades[shape], edit samples[from..to])
  }

  samples
}

// A note by itself.
pub fn one_note(note: Note, tuning: Tuning, count: Size) -> List<F32> {
  var samples = List.filled(count, F32(0.0))
  mix_in(note, tuning, fade(count, 1.0), edit samples)
  samples
}

// The wave's height in each sample of a note. It falls, so that two of one pitch don't run
// together.
fn fade(count: Size, gain: F32) -> List<F32> {
  var heights = List.filled(count, F32(0.0))
  for i in 0..count {
    heights[i] = level * F32(1.0 - 0.6 * F64(i) / F64(count)) * gain
  }

  heights
}

// Adds a note that lasts for all of `mix`.
fn mix_in(note: Note, tuning: Tuning, heights: [F32], edit mix: [F32]) {
  require heights.size == mix.size

  if note.part == :drums {
    var hit = List.filled(mix.size, F32(0.0)), beeper = Beeper {}
    beeper.play(note, tuning, 0, edit hit)
    for i, height in heights {
      mix[i] += if hit[i] > 0.0 { height } else { -height }
    }
  } else {
    // Held notes come to millions of samples, so they're made and mixed in one pass.
    stride = stride_for(hertz(note, tuning, 0))
    for i, height in heights { mix[i] += wave_at(u32.wrap(i) *% stride, height) }
  }
}
