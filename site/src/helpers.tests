import json
import random
import test_tabs { BrowserTab, css, open_blank_tab, open_tab, wait }
import ./band { Band, BarCount, Length, Note, Part, Row, Step }
import ./pitch { Tuning }
import ./song { Song }
import ./speaker { Speaker }

// It makes no sound, and is always three quarters of the way through its loop.
pub data FakeSpeaker {}

pub FakeSpeaker is Speaker {
  fn start_loop(self, _samples: [F32], _bars: BarCount) -> Bool { true }
  fn swap_loop(self, _samples: [F32], _bars: BarCount) {}
  fn seek(self, _place: F64) {}
  fn place(self) -> F64 { 0.75 }
  fn stop(self) {}
  fn play_once(self, _samples: [F32]) {}
}

pub fn note(part: Part, row: Row, start: Step, length: Length = 1) -> Note {
  Note { part, row, start, length }
}

// Brings a generated note, which may be anywhere in 16 bars, into a song of this length.
pub fn fitted(note: Note, bars: BarCount) -> Note {
  start = note.start % (16 * bars)
  Note { ..note, start, length: min(note.length, 16 * bars - start) }
}

pub fn fitted_band(notes: [Note], bars: BarCount) -> Band {
  Band.of(notes.map(note => fitted(note, bars)), bars: bars)
}

// Up to 150 notes from all over the grid, of any length. A generated list seldom has enough notes
// for them to meet unless they're kept close together, so these come from a seed.
pub fn scattered_band(seed: u64, bars: BarCount) -> Band {
  steps = 16 * bars
  var rng = random.new(seed), band = Band(bars: bars)
  for _ in 0..rng.below(151) {
    part = Part.all[rng.below(4)]
    (row, start) = (rng.below(part.row_count), rng.below(steps))
    longest = if part == :drums { 1 } else { min([2, 8, 16, steps][rng.below(4)], steps - start) }
    length = 1 + rng.below(longest)
    is_marked = rng.below(if part == :melody { 2 } else { 4 }) == 0
    band.place(Note { part, row, start, length, is_marked })
  }

  band
}

// Every player has a note on every step.
pub fn fullest_band(bars: BarCount) -> Band {
  var notes = List<Note>()
  for start in 0..16 * bars {
    notes.push(Note { part: :melody, row: start % 15, start, is_marked: start % 3 == 0 })
    notes.push(Note { part: :bass, row: 14 - start % 15, start })
    for row in 0..15 { notes.push(Note { part: :chords, row, start }) }
    for row in 0..3 { notes.push(Note { part: :drums, row, start }) }
  }

  Band.exactly(notes, bars) else panic("no two of these clash")
}

// The first and the last sample of each silence.
pub fn silences(samples: [F32]) -> List<(Int, Int)> {
  var found = List<(Int, Int)>()
  for at, sample in samples {
    if sample != 0.0 { continue }
    if at > 0 and samples[at - 1] == 0.0 {
      found[found.size - 1].1 = at
    } else {
      found.push((at, at))
    }
  }

  found
}

pub fn roller_x(tab: BrowserTab) -> F64 {
  transform = tab.attribute(css("#steamroller"), "transform") else panic("there's no roller")
  (x, _) = transform.replace("translate(", "").cut(' ')
  x.to_float() else panic("the roller's transform has another form")
}

// A kick, a snare and a hat on the first step, with 2 slices a step.
pub const three_drums = "/#song=AXgAAAkEBgcCAQEAA2AAAWEAAWIAAQ"

// The page hears this as another tab's change.
pub fn store_song(tab: BrowserTab, song: Song) { tab.store(:unsent, "song", json.encode(song)) }

pub fn open_song(song: Song) -> BrowserTab {
  tab = open_tab("/")
  store_song(tab, song)
  tab
}

pub fn open_band(band: Band) -> BrowserTab { open_song(Song { band }) }

pub fn open_phone() -> BrowserTab {
  tab = open_blank_tab()
  tab.add_touch_screen()
  tab.resize(390, 844)
  tab.visit("/")
  tab
}

pub fn copy_link(tab: BrowserTab) -> Text {
  tab.click("Copy a link")
  wait(1s)
  tab.copied() else panic("nothing was copied")
}

// Opens a link in another browser, which has no song of its own.
pub fn open_as_friend(link: Str) -> BrowserTab {
  (_, some(fragment)) = link.cut('#') else panic("the link has no song")
  open_tab("/#{fragment}", browser: "friend")
}

pub fn lost_count(tab: BrowserTab) -> Text { tab.texts(css("#lost-count"))[0] }

pub fn note_count(tab: BrowserTab) -> Text {
  lost_count(tab).cut_text(" of ").1 else panic("the count has another form")
}

pub fn lost_notes(tab: BrowserTab) -> List<Text> { rows(tab, ".lost") }

pub fn rescued_notes(tab: BrowserTab) -> List<Text> { rows(tab, ".rescues") }

fn rows(tab: BrowserTab, list: Str) -> List<Text> {
  if tab.count(css("{list} li")) == 0 { [] } else { tab.texts(css("{list} li .plain")) }
}

pub fn choose_tune(tab: BrowserTab, title: Str) {
  tab.click("Tunes")
  tab.click(title)
}

pub fn choose_bars(tab: BrowserTab, first: Int, last: Int) {
  tab.type("First chosen bar", "{first}")
  tab.type("Last chosen bar", "{last}")
}

pub fn on_bars(tab: BrowserTab, first: Int, last: Int, command: Str) {
  choose_bars(tab, first, last)
  tab.click(command)
}

pub fn wav_samples(tab: BrowserTab) -> List<u8> {
  tab.click("Save as WAV")
  file = tab.downloads().last() else panic("nothing was saved")
  file.body[44..44 + Int(file.body.le32(40) else panic("it has no header"))]
}

pub fn drawn_bars(tab: BrowserTab) -> Int { tab.count(css(".ruler > *")) }

// Where the middle of a cell's left half is, on a grid of 15 rows. Add 0.5 to `step` for its right
// half.
pub fn cell_position(tab: BrowserTab, row: Int, step: F64) -> (F64, F64) {
  box = tab.bounding_box(css("#cells"))
  ((step + 0.25) * box.width / F64(16 * drawn_bars(tab)), (14.5 - F64(row)) * box.height / 15.0)
}

pub fn point_at_cell(tab: BrowserTab, row: Int, step: F64) {
  (x, y) = cell_position(tab, row, step)
  tab.point_at(css("#cells"), x, y)
}

pub fn click_cell(tab: BrowserTab, row: Int, step: F64) {
  point_at_cell(tab, row, step)
  tab.pointer_down()
  tab.pointer_up()
}

pub fn drag(tab: BrowserTab, from: (Int, F64), to: (Int, F64)) {
  point_at_cell(tab, from.0, from.1)
  tab.pointer_down()
  point_at_cell(tab, to.0, to.1)
  tab.pointer_up()
}

// Measures the notes on the screen, and gives each one's row, first step and length.
pub fn drawn_notes(tab: BrowserTab) -> List<(Int, Int, Int)> {
  if tab.count(css(".note")) == 0 { return [] }

  grid = tab.bounding_box(css("#cells"))
  (step_width, row_height) = (grid.width / F64(16 * drawn_bars(tab)), grid.height / 15.0)
  tab.bounding_boxes(css(".note")).map(
    box => (
      14 - nearest((box.y - grid.y) / row_height),
      nearest((box.x - grid.x) / step_width),
      nearest(box.width / step_width),
    )
  )
}

fn nearest(x: F64) -> Int { x.round().to_int() else panic("a box isn't finite") }

// A second telling of a row's pitch, which climbs the scale by tones and semitones from A4.
pub fn model_hertz(tuning: Tuning, part: Part, row: Int) -> F64 {
  intervals = match tuning.scale {
    :major => [2, 2, 1, 2, 2, 2, 1]
    :minor => [2, 1, 2, 2, 1, 2, 2]
    :dorian => [2, 1, 2, 2, 2, 1, 2]
    :harmonic => [2, 1, 2, 2, 1, 3, 1]
  }

  var semitones = ("C D EF G A B".find_bytes(tuning.tonic.label) else panic("it's a white key")) - 9
  if part != :melody {
    semitones -= if part == :chords { 12 } else { 24 }
  }

  for degree in 0..row { semitones += intervals[degree % 7] }
  440.0 * (2.0).pow(F64(semitones) / 12.0)
}
