import test_tabs { BrowserTab, css, open_tab, role, wait }
import ./band { Band }
import ./helpers {
  FakeSpeaker, choose_tune, click_cell, copy_link, drag, drawn_notes, lost_count, lost_notes,
  note_count, on_bars, open_as_friend, open_band, rescued_notes, three_drums, wav_samples,
}
import ./speaker { Speaker }

with test_tabs, Speaker = FakeSpeaker {}

// C3, E3 and G3 for one beat, with a kick and a hat, 2 slices a step and no flicker.
const chord_and_drums = "/#song=AXgAAAkEBgcCAAEABSAABCIABCQABGAAAWIAAQ"

fn open_tune(title: Str) -> BrowserTab {
  tab = open_tab("/")
  choose_tune(tab, title)
  tab
}

fn slice_counts(tab: BrowserTab) -> List<Text> {
  tab.texts(css(".tally")).map(tally => Text(tally.cut(' ').0))
}

// Slices are numbered from 1, as on the page.
fn bids(tab: BrowserTab, slice: Int) -> List<Text> {
  tab.type("Roller position", "{slice - 1}")
  tab.texts(css(".inspector li"))
}

fn winners(tab: BrowserTab, first: Int, last: Int) -> List<Text> {
  List.filled_by(last - first + 1, i => {
    tab.type("Roller position", "{first + i - 1}")
    tab.texts(css(".winner strong"))[0]
  })
}

// On each downbeat of Roadworks Ahead, the melody and the kick fill the hat's three slices. Halfway
// through the first two bars there's one slice left for a chord, and no tail follows to make up for
// it.
test "the list names each lost note, where it was and what it was under" {
  tab = open_tab("/")
  expect lost_count(tab) == "8 of 104 notes"
  expect lost_notes(tab) == [
    "Hat bar 1, beat 1 · under Melody E5",
    "Chord C5 bar 1, beat 3 · under Melody G5",
    "Chord E5 bar 1, beat 3 · under Melody G5",
    "Hat bar 2, beat 1 · under Melody C5",
    "Chord A4 bar 2, beat 3 · under Melody E5",
    "Chord C5 bar 2, beat 3 · under Melody E5",
    "Hat bar 3, beat 1 · under Melody C5",
    "Hat bar 4, beat 1 · under Melody B5",
  ]
}

test "choosing a lost note opens its part, and parks the roller on its first slice" {
  tab = open_tab("/")
  tab.click("Hat bar 3, beat 1 · under Melody C5")
  expect tab.value("Roller position") == "192"
  expect tab.texts(css("#cursor-status")) == ["Hat, bar 3, beat 1: a note of 1 step, lost"]
}

test "an empty song says what to do, and one note survives" {
  tab = open_tab("/")
  choose_tune(tab, "An empty song")
  expect tab.is_visible("There's nothing to squeeze yet. Draw some notes.")
  tab.press_in("Melody notes", "enter")
  expect note_count(tab) == "1 note"
  expect tab.is_visible("Everyone survived! Every note gets at least one slice.")
}

test "a rescued bass note takes one slice from a hat, and Release gives it back" {
  set_time_limit(120s)
  tab = open_tune("Rush Hour")
  before = wav_samples(tab)
  expect lost_count(tab) == "87 of 201 notes" and not tab.is_visible("Rescued")
  expect tab.texts(css(".lost li .small")) == List.filled(87, Text("Rescue"))

  tab.click("Rescue Bass D3 at bar 1, beat 3½")
  expect lost_count(tab) == "86 of 201 notes" and slice_counts(tab)[2..] == ["17", "44"]
  expect winners(tab, 41, 42) == ["Bass D3", "Hat"]
  expect bids(tab, 41)[..2] == ["Bass D3 rescued", "Hat beginning, 70"]
  expect bids(tab, 42).has("Bass D3 beginning, 30")
  expect tab.is_visible("Rescued") and wav_samples(tab) != before

  tab.click("Release Bass D3 at bar 1, beat 3½")
  expect not tab.is_visible("Rescued") and wav_samples(tab) == before
}

test "a rescue outlasts a slider at 0, Duplicate, Protect none, a reload and a link" {
  set_time_limit(120s)
  tab = open_tune("Rush Hour")
  tab.click("Rescue Bass D3 at bar 1, beat 3½")
  tab.type("Bass priority", "0")
  expect slice_counts(tab)[2] == "1" and winners(tab, 41, 41) == ["Bass D3"]
  expect lost_count(tab) == "94 of 201 notes"

  tab.click("Undo")
  on_bars(tab, 1, 1, "Duplicate")
  both: List<Text> = ["Bass D3 bar 1, beat 3½", "Bass D3 bar 2, beat 3½"]
  expect rescued_notes(tab) == both and lost_count(tab) == "106 of 250 notes"
  for button in ["Protect none", "Protect all"] {
    tab.click(button)
    expect rescued_notes(tab) == both
  }

  tab.reload()
  friend = open_as_friend(copy_link(tab))
  expect rescued_notes(tab) == both and rescued_notes(friend) == both
}

test "a rescue may squeeze out another note, which can be rescued too" {
  tab = open_tune("Korobeiniki")
  tab.click("Rescue Chord A4 at bar 3, beat 1")
  expect winners(tab, 257, 257) == ["Chord A4"]
  expect lost_notes(tab) == ["Chord F4 bar 3, beat 1 · under Chord A4"]
  tab.click("Rescue Chord F4 at bar 3, beat 1")
  expect winners(tab, 257, 260) == ["Chord F4", "Chord A4", "Kick", "Kick"]
  expect tab.is_visible("Everyone survived! Every note gets at least one slice.")
}

test "a rescued note that gets no slice is in both lists, until there's room for it" {
  tab = open_tab(three_drums)
  expect lost_notes(tab) == ["Snare bar 1, beat 1 · under Kick", "Hat bar 1, beat 1 · under Kick"]
  tab.click("Rescue Hat at bar 1, beat 1")
  expect lost_notes(tab) == ["Kick bar 1, beat 1 · under Hat", "Snare bar 1, beat 1 · under Hat"]

  tab.click("Rescue Snare at bar 1, beat 1")
  stranded = "Hat bar 1, beat 1 · no slice left"
  expect lost_notes(tab) == ["Kick bar 1, beat 1 · under Snare", stranded]
  expect rescued_notes(tab) == ["Snare bar 1, beat 1", stranded]
  expect tab.count(css(".lost li .small")) == 1 and tab.is_visible("Rescue Kick at bar 1, beat 1")
  expect bids(tab, 1) == ["Snare rescued", "Hat rescued", "Kick beginning, 70"]

  // It isn't the slider that keeps the hat out.
  tab.type("Drums priority", "0")
  expect lost_notes(tab) == ["Kick bar 1, beat 1 · switched off", stranded]
  tab.click("Undo")

  tab.type("Slices in a step", "4")
  expect winners(tab, 1, 2) == ["Snare", "Hat"]
  expect lost_notes(tab) == ["Kick bar 1, beat 1 · under Snare"]
  expect rescued_notes(tab) == ["Snare bar 1, beat 1", "Hat bar 1, beat 1"]
}

test "without flicker a rescued chord note has one slice, which it puts off for a rescued hat" {
  set_time_limit(120s)
  tab = open_tab(chord_and_drums)
  tab.click("Rescue Chord C3 at bar 1, beat 1")
  expect winners(tab, 1, 8) == ["Chord C3"] + List.filled(7, Text("Chord G3"))
  expect tab.texts(css(".lost strong")) == ["Chord E3", "Kick", "Hat"]
  tab.click("Rescue Hat at bar 1, beat 1")
  expect winners(tab, 1, 8) == ["Hat", "Chord C3"] + List.filled(6, Text("Chord G3"))
}

test "a pasted hat is rescued, and one that's drawn again isn't" {
  tab = open_tab(three_drums)
  tab.resize(1280, 1000)
  tab.click("Rescue Hat at bar 1, beat 1")
  tab.click(role(:tab, "Drums"))
  on_bars(tab, 1, 1, "Copy")
  on_bars(tab, 3, 3, "Paste drums only")
  expect rescued_notes(tab) == ["Hat bar 1, beat 1", "Hat bar 3, beat 1"]
  for notes in [5, 6] {
    click_cell(tab, 12, 0.0)
    expect tab.count(css(".note")) == notes and rescued_notes(tab) == ["Hat bar 3, beat 1"]
  }
}

test "one note of a chord stays rescued as the chord is moved, stretched and split" {
  tab = open_tab(chord_and_drums)
  tab.resize(1280, 1000)
  tab.click("Rescue Chord E3 at bar 1, beat 1")
  tab.click(role(:tab, "Chords"))
  drag(tab, (0, 0.0), (0, 16.0))
  drag(tab, (0, 19.5), (0, 39.0))
  expect drawn_notes(tab) == [(0, 16, 24), (2, 16, 24), (4, 16, 24)]
  on_bars(tab, 2, 2, "Insert after")
  expect rescued_notes(tab) == ["Chord E3 bar 2, beat 1", "Chord E3 bar 4, beat 1"]
}

test "Rescue and Release are each one step to undo" {
  tab = open_tab(three_drums)
  for button in ["Rescue Hat", "Rescue Snare", "Release Hat"] {
    tab.click("{button} at bar 1, beat 1")
  }

  for count in [1, 2, 1, 0] {
    expect rescued_notes(tab).size == count
    tab.click("Undo")
  }

  expect lost_count(tab) == "8 of 104 notes"
}

test "a second Enter doesn't rescue or release the note that has moved up into the row" {
  tab = open_tab(chord_and_drums)
  tab.press_in("Rescue Chord C3 at bar 1, beat 1", "enter")
  tab.press("enter")
  expect rescued_notes(tab) == ["Chord C3 bar 1, beat 1"]
  tab.click("Rescue Chord E3 at bar 1, beat 1")
  tab.press_in("Release Chord C3 at bar 1, beat 1", "enter")
  tab.press("enter")
  expect rescued_notes(tab) == ["Chord E3 bar 1, beat 1"]
}

test "a double click doesn't rescue the note that has moved up into the row" {
  tab = open_tab(chord_and_drums)
  tab.double_click("Rescue Chord C3 at bar 1, beat 1")
  expect rescued_notes(tab) == ["Chord C3 bar 1, beat 1"]
}

test "a double click doesn't release the note that has moved up into the row" {
  tab = open_tab(three_drums)
  for drum in ["Hat", "Snare"] { tab.click("Rescue {drum} at bar 1, beat 1") }
  wait(1s)
  tab.double_click("Release Snare at bar 1, beat 1")
  expect rescued_notes(tab) == ["Hat bar 1, beat 1"]
}

test "clearing a part takes its rescues too, and one Undo brings them back" {
  tab = open_tab(three_drums)
  tab.click("Rescue Hat at bar 1, beat 1")
  tab.click(role(:tab, "Drums"))
  tab.click("Clear drums")
  expect not tab.is_visible("Rescued")
  tab.click("Undo")
  expect note_count(tab) == "3 notes" and rescued_notes(tab) == ["Hat bar 1, beat 1"]
}

test "Rescued is in playing order, has no melody note, and points out a note that's chosen" {
  tab = open_band(Band.of([
    Note { part: :bass, row: 0, start: 20, is_marked: true },
    Note { part: :melody, row: 0, start: 0, is_marked: true },
    Note { part: :drums, row: 0, start: 4, is_marked: true },
    Note { part: :chords, row: 0, start: 4, is_marked: true },
  ]))
  expect rescued_notes(tab)
    == ["Chord C3 bar 1, beat 2", "Kick bar 1, beat 2", "Bass C2 bar 2, beat 2"]
  tab.click("Bass C2 bar 2, beat 2")
  expect tab.is_visible("Bass notes") and tab.texts(css(".winner")) == ["Bass C2 rescued"]
}

test "Rescued lies under Squeezed out, and doesn't move the grid" {
  tab = open_tab("/")
  tab.resize(each(390, 900, 1280), 2400)
  before = tab.bounding_box(css("#cells"))
  tab.click("Rescue Hat at bar 1, beat 1")
  (lost, rescued) = (tab.bounding_box(css("section.lost")), tab.bounding_box(css(".rescues")))
  expect rescued.y >= lost.y + lost.height and tab.bounding_box(css("#cells")) == before
  expect not tab.overflows_horizontally(css("html, .lists ul"))
}
