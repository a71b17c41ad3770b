// Cuts bars out of a band, and puts them in. A copy of some bars is a short band of its own.
import ./band { Band, Note, Part, Row, most_bars, none_clash, steps_per_bar }

// A bar's position in the song, from 0.
pub type Bar = Int where 0 <= it < most_bars

// The bars from `first` to `last`, with both of those.
pub data Bars { first: Bar, last: Bar } where first <= last

pub fn Bars.count(self) -> Int { @last - @first + 1 }

pub fn Bars.has(self, bar: Int) -> Bool { @first <= bar <= @last }

// The first step of the bars, and the first after them.
fn Bars.steps(self) -> (Int, Int) { (@first * steps_per_bar, (@last + 1) * steps_per_bar) }

// All that a note has, apart from its time.
pub data Voice { part: Part, row: Row, is_marked: Bool }

// Whether one note of this voice is held from step `first` through step `last`. Asked of one step,
// it says what's played there, and asked of two, whether they're one note. So the claims below
// settle every note of their results.
pub spec fn holds(notes: [Note], voice: Voice, first: Int, last: Int) -> Bool {
  any note in notes {
    note.part == voice.part
      and note.row == voice.row
      and note.is_marked == voice.is_marked
      and note.start <= first <= last < note.end()
  }
}

// A copy of just the steps that lie in these bars.
pub fn excerpt(band: Band, bars: Bars) -> Band {
  require bars.last < band.bars

  claim result.bars == bars.last - bars.first + 1
  claim every voice: Voice {
    every first: Int {
      every last: Int {
        skipped = 16 * bars.first
        holds(result.notes, voice, first, last)
          == (first >= 0
            and last < 16 * result.bars
            and holds(band.notes, voice, first + skipped, last + skipped))
      }
    }
  }

  (from, to) = bars.steps()
  Band.of_valid(pieces(band.notes, from, to, -from), bars.count())
}

// Puts `added` in after the band's first `bar` bars. A note that's held over that line becomes two.
pub fn inserted(band: Band, bar: Int, added: Band) -> Band {
  require 0 <= bar <= band.bars, band.bars + added.bars <= most_bars

  claim result.bars == band.bars + added.bars
  claim every voice: Voice {
    every first: Int {
      every last: Int {
        (line, gap) = (16 * bar, 16 * added.bars)
        holds(result.notes, voice, first, last)
          == (last < line and holds(band.notes, voice, first, last)
            or holds(added.notes, voice, first - line, last - line)
            or first >= line + gap and holds(band.notes, voice, first - gap, last - gap))
      }
    }
  }

  (at, size) = (bar * steps_per_bar, added.step_count())
  notes = pieces(band.notes, 0, at, 0)
    + pieces(added.notes, 0, size, at)
    + pieces(band.notes, at, band.step_count(), size)
  Band.of_valid(notes, band.bars + added.bars)
}

// Closes the gap, so a note that's held right across it is still one note.
pub fn deleted(band: Band, bars: Bars) -> Band {
  require bars.last < band.bars, bars.count() < band.bars

  claim result.bars == band.bars - (bars.last - bars.first + 1)
  claim every voice: Voice {
    every first: Int {
      every last: Int {
        holds(result.notes, voice, first, last) == holds(
          band.notes,
          voice,
          step_before_delete(first, bars),
          step_before_delete(last, bars),
        )
      }
    }
  }

  (from, to) = bars.steps()
  notes = band.notes.filter_map(note => remainder(note, from, to))
  Band.of_valid(notes, band.bars - bars.count())
}

pub spec fn step_before_delete(step: Int, bars: Bars) -> Int {
  if step < 16 * bars.first { step } else { step + 16 * (bars.last - bars.first + 1) }
}

// Puts `copied` in place of what these parts have from `bar` on, and lengthens the song if need be.
pub fn pasted(band: Band, bar: Bar, copied: Band, parts: [Part]) -> Band {
  require bar < band.bars, bar + copied.bars <= most_bars

  claim result.bars == max(band.bars, bar + copied.bars)
  claim every voice: Voice {
    every first: Int {
      every last: Int {
        (from, to) = (16 * bar, 16 * (bar + copied.bars))
        is_spared = not parts.has(voice.part) or last < from or first >= to
        holds(result.notes, voice, first, last)
          == if is_spared {
            holds(band.notes, voice, first, last)
          } else {
            holds(copied.notes, voice, first - from, last - from)
          }
      }
    }
  }

  (at, size) = (bar * steps_per_bar, copied.step_count())
  under = band.notes.filter(note => parts.has(note.part))
  over = copied.notes.filter(note => parts.has(note.part))
  notes = band.notes.filter(note => not parts.has(note.part))
    + pieces(under, 0, at, 0)
    + pieces(over, 0, size, at)
    + pieces(under, at + size, band.step_count(), 0)
  Band.of_valid(notes, max(band.bars, bar + copied.bars))
}

// What the notes have from step `from` up to step `to`, moved along by `shift` steps.
fn pieces(notes: [Note], from: Int, to: Int, shift: Int) -> List<Note> {
  claim if none_clash(notes) { none_clash(result) }
  claim every it in result { from + shift <= it.start and it.end() <= to + shift }
  claim every it in result { notes.any(note => note.part == it.part) }
  claim every voice: Voice {
    every first: Int {
      every last: Int {
        holds(result, voice, first, last)
          == (from + shift <= first
            and last < to + shift
            and holds(notes, voice, first - shift, last - shift))
      }
    }
  }

  notes.filter_map(note => piece(note, from, to, shift))
}

fn piece(note: Note, from: Int, to: Int, shift: Int) -> Note? {
  spanning(note, max(note.start, from) + shift, min(note.end(), to) + shift)
}

// What's left of a note once the steps from `from` up to `to` have been taken out of the song.
fn remainder(note: Note, from: Int, to: Int) -> Note? {
  spanning(note, closed_up(note.start, from, to), closed_up(note.end(), from, to))
}

fn closed_up(step: Int, from: Int, to: Int) -> Int { min(step, from) + max(step - to, 0) }

fn spanning(note: Note, start: Int, end: Int) -> Note? {
  if start < end { Note { ..note, start, length: end - start } } else { none }
}
