// How the steamroller is set, and where a note falls once time has been sliced.
import json { Json }
import ./band { BarCount, Note, Part, steps_per_bar }

pub const top_priority = 10
pub const most_slices_per_step = 8

// A part whose priority is 0 is switched off.
pub type Priority = Int where 0 <= it <= top_priority
pub type SlicesPerStep = Int where 1 <= it <= most_slices_per_step

pub data Settings is Json {
  melody: Priority = 9,
  chords: Priority = 4,
  bass: Priority = 6,
  drums: Priority = 7,
  slices_per_step: SlicesPerStep = 6,
  flickers_chords: Bool = true,
  borrows_tails: Bool = true,
}

pub fn Settings.priority(self, part: Part) -> Priority {
  match part {
    :melody => @melody
    :chords => @chords
    :bass => @bass
    :drums => @drums
  }
}

pub fn Settings.set_priority(edit self, part: Part, priority: Priority) {
  claim every other: Part {
    @priority(other) == if other == part { priority } else { old @priority(other) }
  }

  match part {
    :melody => @melody = priority
    :chords => @chords = priority
    :bass => @bass = priority
    :drums => @drums = priority
  }
}

pub fn Settings.slice_count(self, bars: BarCount) -> Int { bars * steps_per_bar * @slices_per_step }

pub fn Settings.opening_slice(self, note: Note) -> Int {
  // It's the first slice of the note's first step.
  claim result >= 0 and result / @slices_per_step == note.start and result % @slices_per_step == 0

  note.start * @slices_per_step
}

// The first slice after the note. A drum that came late would spoil the beat, so a hit lasts for
// only the first half of its step.
pub fn Settings.end_slice(self, note: Note) -> Int {
  claim @opening_slice(note) < result <= note.end() * @slices_per_step

  if note.part == :drums {
    @opening_slice(note) + (@slices_per_step + 1) / 2
  } else {
    note.end() * @slices_per_step
  }
}

pub fn Settings.is_active(self, note: Note, slice: Int) -> Bool {
  // A note is active only in the steps where it's written, and all through them unless it's a drum.
  spec is_written_here =
    slice >= 0 and note.start <= slice / @slices_per_step < note.start + note.length
  claim if result { is_written_here }
  claim if note.part != :drums { result == is_written_here }

  // A drum is active in the slices that begin in the first half of its step.
  claim if note.part == :drums {
    result == (is_written_here and slice % @slices_per_step * 2 < @slices_per_step)
  }

  @opening_slice(note) <= slice < @end_slice(note)
}
