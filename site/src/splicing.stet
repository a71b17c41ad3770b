// Cuts bars out of a band, and puts them in. A copy of some bars is a short band of its own.
import ./band { Band, Note, Part, most_bars, steps_per_bar }

// A bar's position in the song, from 0.
pub type Bar = Int where 0 <= it < most_bars

// The bars from `first` to `last`, with both of those.
pub data Bars { first: Bar, last: Bar } where first <= last

pub fn Bars.count(self) -> Int { @last - @first + 1 }

pub fn Bars.has(self, bar: Int) -> Bool { @first <= bar <= @last }

// The first step of the bars, and the first after them.
fn Bars.steps(self) -> (Int, Int) { (@first * steps_per_bar, (@last + 1) * steps_per_bar) }

// A copy of just the steps that lie in these bars.
pub fn excerpt(band: Band, bars: Bars) -> Band {
  require bars.last < band.bars

  (from, to) = bars.steps()
  Band.of_valid(pieces(band.notes, from, to, -from), bars.count())
}

// Puts `added` in after the band's first `bar` bars. A note that's held over that line becomes two.
pub fn inserted(band: Band, bar: Int, added: Band) -> Band {
  require 0 <= bar <= band.bars, band.bars + added.bars <= most_bars

  (at, size) = (bar * steps_per_bar, added.step_count())
  notes = pieces(band.notes, 0, at, 0)
    + pieces(added.notes, 0, size, at)
    + pieces(band.notes, at, band.step_count(), size)
  Band.of_valid(notes, band.bars + added.bars)
}

// Closes the gap, so a note that's held right across it is still one note.
pub fn deleted(band: Band, bars: Bars) -> Band {
  require bars.last < band.bars, bars.count() < band.bars

  (from, to) = bars.steps()
  notes = band.notes.filter_map(note => remainder(note, from, to))
  Band.of_valid(notes, band.bars - bars.count())
}

// Puts `copied` in place of what these parts have from `bar` on, and lengthens the song if need be.
pub fn pasted(band: Band, bar: Bar, copied: Band, parts: [Part]) -> Band {
  require bar < band.bars, bar + copied.bars <= most_bars

  (at, size) = (bar * steps_per_bar, copied.step_count())
  under = band.notes.filter(note => parts.has(note.part))
  over = copied.notes.filter(note => parts.has(note.part))
  notes = band.notes.filter(note => not parts.has(note.part))
    + pieces(under, 0, at, 0)
    + pieces(over, 0, size, at)
    + pieces(under, at + size, band.step_count(), 0)
  Band.of_valid(notes, max(band.bars, bar + copied.bars))
}

// What the notes have from step `from` up to step `to`, moved along by `shift` steps.
fn pieces(notes: [Note], from: Int, to: Int, shift: Int) -> List<Note> {
  notes.filter_map(note => piece(note, from, to, shift))
}

fn piece(note: Note, from: Int, to: Int, shift: Int) -> Note? {
  spanning(note, max(note.start, from) + shift, min(note.end(), to) + shift)
}

// What's left of a note once the steps from `from` up to `to` have been taken out of the song.
fn remainder(note: Note, from: Int, to: Int) -> Note? {
  spanning(note, closed_up(note.start, from, to), closed_up(note.end(), from, to))
}

fn closed_up(step: Int, from: Int, to: Int) -> Int { min(step, from) + max(step - to, 0) }

fn spanning(note: Note, start: Int, end: Int) -> Note? {
  if start < end { Note { ..note, start, length: end - start } } else { none }
}
