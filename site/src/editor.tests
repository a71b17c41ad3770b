import math
import test_tabs { BrowserTab, css, open_blank_tab, open_tab, role }
import ./band { Band, Note }
import ./helpers {
  FakeSpeaker, cell_position, click_cell, drag, drawn_notes, note_count, open_band, point_at_cell,
  store_song,
}
import ./song { Song }
import ./speaker { Speaker }
import ./synth
import ./tunes { Tune }

with test_tabs, Speaker = FakeSpeaker {}

fn open_cleared(part: Part) -> BrowserTab {
  tab = open_tab("/")
  tab.resize(1280, 1000)
  tab.click(role(:tab, part.label))
  tab.click("Clear {part.name}")
  tab
}

test "the grid shows the open part's notes, and marks the lost ones" {
  tab = open_tab("/")
  expect drawn_notes(tab)[..5] == [(4, 0, 6), (7, 6, 2), (6, 8, 2), (4, 10, 2), (2, 12, 4)]
  expect tab.count(css(".note.lost")) == 0
  tab.click(role(:tab, "Drums"))
  expect tab.texts(css(".names.left span")) == ["Hat", "Snare", "Kick"]
  expect tab.count(css(".note")) == 37 and tab.count(css(".note.lost")) == 4
}

// Of its 36 slices, the first note gets the opening, six after the chord's one, and four after a
// hat.
test "a note is shaded in just the slices that it won" {
  tab = open_tab("/")
  note = tab.bounding_box(css(".note:first-of-type"))
  slice = (note.width - 2.0) / 36.0
  shaded = tab.bounding_boxes(css(".note:first-of-type .heard"))
  expect shaded.map(box => (((box.x - note.x - 1.0) / slice).round(), (box.width / slice).round()))
    == [(0.0, 1.0), (6.0, 6.0), (14.0, 4.0)]
}

test "a click writes a note and sounds it, and another click erases it" {
  tab = open_cleared(:bass)
  expect tab.is_disabled("Clear bass")
  click_cell(tab, 3, 10.0)
  expect drawn_notes(tab) == [(3, 10, 2)]
  expect note_count(tab) == "81 notes"
  click_cell(tab, 3, 11.0)
  expect drawn_notes(tab).is_empty()
  expect Speaker.play_once.calls.size == 1
  written = Note { part: :bass, row: 3, start: 10, length: 2 }
  expect Speaker.play_once.calls[0].args.samples
    == synth.one_note(written, Tune.roadworks.song().tuning, 6000)
}

test "a note that's written during play doesn't sound beside the one voice" {
  tab = open_cleared(:bass)
  tab.click("Steamroll it")
  click_cell(tab, 3, 10.0)
  expect Speaker.play_once.calls.is_empty() and Speaker.swap_loop.calls.size == 1
}

test "a note is drawn, moved and stretched by dragging, even past the grid's edge" {
  tab = open_cleared(:melody)
  drag(tab, (2, 4.0), (2, 7.0))
  expect drawn_notes(tab) == [(2, 4, 4)]
  drag(tab, (2, 5.0), (9, 51.0))
  expect drawn_notes(tab) == [(9, 50, 4)]
  drag(tab, (9, 53.5), (9, 66.0))
  expect drawn_notes(tab) == [(9, 50, 14)]
}

test "a note that ends the song stays when its end is pulled past the grid's edge" {
  tab = open_cleared(:melody)
  click_cell(tab, 2, 62.0)
  drag(tab, (2, 63.5), (2, 68.0))
  expect drawn_notes(tab) == [(2, 62, 2)]
}

// A drum's row is as tall as five of the others, so both drags stay on the kick's.
test "a kick stays when it's dragged off the grid, or not as far as the snare" {
  tab = open_cleared(:drums)
  click_cell(tab, 0, 8.0)
  drag(tab, (2, 8.0), (each(-2, 4), 8.0))
  expect tab.count(css(".note")) == 1
}

type Side = first | middle | last

// Presses on a lone note of one step, `across` its width, moves by some pixels and lets go. Returns
// whether the note is still there.
fn survives_press(
  part: Part,
  place: (Side, Side),
  across: F64,
  offset: (F64, F64),
  is_finger: Bool,
) -> Bool {
  (row, start) = (Int(place.0) * (part.row_count - 1) / 2, Int(place.1) * 63 / 2)
  tab = open_band(Band.of([Note { part, row, start }]))
  tab.resize(1280, 1200)
  tab.click(role(:tab, part.label))
  (grid, note) = (tab.bounding_box(css("#cells")), tab.bounding_box(css(".note")))
  (x, y) = (note.x - grid.x + across * note.width, note.y - grid.y + note.height / 2.0)
  if is_finger {
    tab.finger_down(css("#cells"), x, y)
    tab.finger_move(css("#cells"), x + offset.0, y + offset.1)
    tab.finger_up()
  } else {
    tab.point_at(css("#cells"), x, y)
    tab.pointer_down()
    tab.point_at(css("#cells"), x + offset.0, y + offset.1)
    tab.pointer_up()
  }

  tab.count(css(".note")) == 1
}

test "no drag erases its note, wherever the note is and whichever way it goes" (
  part: Part,
  place: (Side, Side),
  is_by_its_end: Bool,
  direction: u8,
  extra_pixels: u8,
  is_finger: Bool,
) {
  set_time_limit(120s)
  pixels = F64(extra_pixels % 64) + if is_finger { 20.0 } else { 6.0 }
  angle = F64(direction % 8) * math.pi / 4.0
  offset = (pixels * angle.cos(), pixels * angle.sin())
  expect survives_press(part, place, if is_by_its_end { 0.75 } else { 0.25 }, offset, is_finger)
}

test "six pixels with a mouse are a drag, even within one cell" {
  expect survives_press(:melody, (:first, :first), 0.25, (6.0, 0.0), false)
}

test "a click or a tap that wobbles still erases its note" {
  (offset, is_finger) = each(((2.0, -3.0), false), ((3.0, 7.0), true))
  expect not survives_press(each(Part.melody, :drums), (:first, :last), 0.5, offset, is_finger)
}

test "a note that's dragged across others leaves them alone, and Escape drops the drag" {
  tab = open_tab("/")
  before = drawn_notes(tab)
  point_at_cell(tab, 4, 1.0)
  tab.pointer_down()
  point_at_cell(tab, 4, 9.0)
  expect drawn_notes(tab).size == before.size - 3
  tab.press("escape")
  tab.pointer_up()
  expect drawn_notes(tab) == before
}

test "a drag is dropped if another tab changes the band under it" {
  tab = open_tab("/")
  point_at_cell(tab, 4, 1.0)
  tab.pointer_down()
  point_at_cell(tab, 6, 2.0)
  store_song(tab, Song {})
  tab.pointer_up()
  expect drawn_notes(tab).is_empty()
}

test "a touch that's interrupted changes nothing, and a second finger is ignored" {
  tab = open_cleared(:bass)
  (x, y) = cell_position(tab, 3, 10.0)
  tab.finger_down(css("#cells"), x, y)
  tab.cancel_touch()
  expect drawn_notes(tab).is_empty()

  tab.finger_down(css("#cells"), x, y)
  tab.finger_down(css("#cells"), x + 200.0, y, finger: 2)
  tab.finger_up(finger: 2)
  tab.finger_up()
  expect drawn_notes(tab) == [(3, 10, 2)]
}

test "chords are drawn whole, or a note at a time" {
  tab = open_cleared(:chords)
  click_cell(tab, 0, 0.0)
  tab.click("Single notes")
  click_cell(tab, 2, 3.0)
  click_cell(tab, 6, 0.0)
  expect drawn_notes(tab) == [(0, 0, 8), (4, 0, 8), (6, 0, 8)]
}

test "notes can be written with the keys alone" {
  tab = open_cleared(:melody)
  tab.focus("Melody notes")
  for key in ["left", "down", "up", "up", "right", "enter", "shift+right"] { tab.press(key) }
  expect drawn_notes(tab) == [(2, 1, 3)]
  expect tab.texts(css("#cursor-status")) == ["C5, bar 1, beat 1¼: a note of 3 steps, heard"]
  tab.press("enter")
  expect tab.texts(css("#cursor-status")) == ["C5, bar 1, beat 1¼: empty"]
}

test "the keys shorten a note from its last step, and ignore an empty cell and a held Ctrl" {
  tab = open_cleared(:melody)
  drag(tab, (0, 1.0), (0, 4.0))
  tab.focus("Melody notes")
  for key in ["left", "shift+right"] { tab.press(key) }
  for _ in 0..4 { tab.press("right") }
  for key in ["ctrl+enter", "shift+left", "shift+left"] { tab.press(key) }
  expect drawn_notes(tab) == [(0, 1, 2)]
}

test "the cursor stays on the grid when a part with fewer rows opens" {
  tab = open_tab("/")
  tab.focus("Melody notes")
  for _ in 0..9 { tab.press("up") }
  tab.click(role(:tab, "Drums"))
  expect tab.texts(css("#cursor-status")) == ["Hat, bar 1, beat 1: a note of 1 step, lost"]
}

test "a melody that's switched off keeps just the notes that are protected" {
  tab = open_tab("/")
  tab.type("Melody priority", "0")
  expect tab.is_disabled("Protect all")
  tab.click("Protect none")
  expect tab.texts(css(".part-melody .tally")) == ["0 slices · 0 of 19 notes heard"]

  tab.click("Protect bar 1, beat 2½")
  tab.click("Rescue bar 2, beat 1")
  expect tab.texts(css(".part-melody .tally")) == ["2 slices · 2 of 19 notes heard"]
  expect tab.count(css(".shields [aria-pressed=true]")) == 2 and tab.count(css(".note.lost")) == 17

  tab.click("Protect bar 2, beat 1")
  expect tab.is_visible("Rescue bar 2, beat 1") and not tab.is_visible("Rescue bar 1, beat 2½")
  tab.click("Protect all")
  expect tab.texts(css(".part-melody .tally")) == ["19 slices · 19 of 19 notes heard"]
}

test "a new melody note is protected, and a moved one stays as it was" {
  tab = open_cleared(:melody)
  click_cell(tab, 2, 0.0)
  expect tab.attribute("Protect bar 1, beat 1", "aria-pressed") == "true"
  tab.click("Protect bar 1, beat 1")
  drag(tab, (2, 0.0), (5, 16.0))
  expect tab.attribute("Protect bar 2, beat 1", "aria-pressed") == "false"
}

test "on a phone, the grid scrolls to keep the cursor in sight" {
  tab = open_tab("/")
  tab.resize(390, 800)
  tab.focus("Melody notes")
  for _ in 0..20 { tab.press("right") }
  cursor = tab.bounding_box(css("#cursor"))
  expect 60.0 < cursor.x < 370.0 and 0.0 < cursor.y < 800.0
}

test "on a phone, a swipe scrolls the grid and writes nothing" {
  tab = open_cleared(:bass)
  tab.resize(390, 2400)
  left = tab.bounding_box(css("#cells")).x
  tab.finger_down(css("#cells"), 250.0, 100.0)
  tab.finger_move(css("#cells"), 50.0, 100.0)
  tab.finger_up()
  expect tab.bounding_box(css("#cells")).x < left and drawn_notes(tab).is_empty()
}

// Halfway through the first bar, the chord's lowest note gets one slice and the other two get none.
test "a chord note isn't shaded for the slices of the others in its chord" {
  tab = open_tab("/")
  tab.click(role(:tab, "Chords"))
  expect tab.count(css(".note.lost")) == 4 and tab.count(css(".note.lost .heard")) == 0
  expect tab.count(css(".note:nth-of-type(4) .heard")) == 1
}

test "the grid's playhead lines up with the roller" {
  tab = open_tab("/")
  tab.type("Roller position", "96")
  expect (tab.bounding_box(css(".playhead")).x - tab.bounding_box(css(".needle")).x).abs() < 3.0
}

test "the right button doesn't write a note" {
  tab = open_cleared(:bass)
  tab.right_click("Bass notes")
  expect drawn_notes(tab).is_empty()
}

// Whether each melody note's shield is on, from left to right.
fn shields(tab: BrowserTab) -> List<Bool> {
  List.filled_by(
    tab.count(css(".shields button")),
    i => tab.attribute(css(".shields button:nth-of-type({i + 1})"), "aria-pressed") == "true",
  )
}

// The melody has a note on the song's first step and on its last, and three more in a row.
fn open_unprotected_melody() -> BrowserTab {
  open_band(Band.of([0, 4, 5, 6, 63].map(start => Note { part: :melody, row: 0, start })))
}

test "a shield or a rescue protects its own note, and not those on the steps beside it" {
  tab = open_unprotected_melody()
  tab.type("Melody priority", "0")
  tab.click(each("Protect bar 1, beat 2¼", "Rescue bar 1, beat 2¼"))
  expect shields(tab) == [false, false, true, false, false]
  tab.click("Protect all")
  expect shields(tab) == [true, true, true, true, true]
  tab.click("Protect bar 1, beat 2¼")
  expect shields(tab) == [true, true, false, true, true]
  tab.click("Protect none")
  expect shields(tab) == [false, false, false, false, false]
}

test "a shield that's pressed while a finger drags its note protects that note where it was" {
  tab = open_unprotected_melody()
  (from, to) = (cell_position(tab, 0, 4.0), cell_position(tab, 5, 4.0))
  tab.finger_down(css("#cells"), from.0, from.1)
  tab.finger_move(css("#cells"), to.0, to.1)
  expect drawn_notes(tab).has((5, 4, 1))
  tab.fire_event("Protect bar 1, beat 2", "click")
  tab.finger_up()
  expect drawn_notes(tab).has((0, 4, 1)) and shields(tab) == [false, true, false, false, false]
}

test "a note keeps its shield, on or off, as it's stretched, moved and cut short" {
  set_time_limit(120s)
  is_protected = each(true, false)
  tab = open_cleared(:melody)
  click_cell(tab, 2, 0.0)
  if not is_protected { tab.click("Protect none") }
  drag(tab, (2, 1.5), (2, 7.0))
  expect drawn_notes(tab) == [(2, 0, 8)] and shields(tab) == [is_protected]
  tab.press_in("Melody notes", "shift+left")
  expect drawn_notes(tab) == [(2, 0, 7)] and shields(tab) == [is_protected]
  drag(tab, (2, 0.0), (5, 16.0))
  expect drawn_notes(tab) == [(5, 16, 7)] and shields(tab) == [is_protected]
  click_cell(tab, 9, 20.0)
  expect drawn_notes(tab) == [(5, 16, 4), (9, 20, 2)] and shields(tab) == [is_protected, true]
}

test "the drums' legend offers a roll to a mouse, and not to a finger" {
  is_touch = each(true, false)
  tab = open_blank_tab()
  if is_touch { tab.add_touch_screen() }
  tab.visit("/")
  tab.click(role(:tab, "Drums"))
  expect tab.is_visible("With a mouse, drag along a row for a roll.") == not is_touch
}
