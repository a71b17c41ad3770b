import test_tabs { BrowserTab, css, open_tab, role }
import ./helpers {
  FakeSpeaker, choose_bars, choose_tune, copy_link, drag, drawn_bars, drawn_notes, lost_count,
  lost_notes, on_bars, open_as_friend, point_at_cell, wav_samples,
}
import ./speaker { Speaker }

with test_tabs, Speaker = FakeSpeaker {}

// The song's bars, its slices, and how many of its notes are lost.
fn counts(tab: BrowserTab) -> Text {
  slices = tab.texts(css("#thickness"))[0].cut(' ').0
  "{drawn_bars(tab)} bars, {slices} slices, {lost_count(tab)}"
}

fn unavailable(tab: BrowserTab) -> List<Text> { tab.texts(css(".commands [aria-disabled=true]")) }

test "Roadworks doubles to 8 bars and to 16, which a reload and a link both keep" {
  set_time_limit(4m)
  tab = open_tab("/")
  on_bars(tab, 1, 4, "Duplicate")
  expect counts(tab) == "8 bars, 768 slices, 16 of 208 notes" and wav_samples(tab).size == 794_482
  on_bars(tab, 1, 8, "Duplicate")
  expect counts(tab) == "16 bars, 1,536 slices, 32 of 416 notes"
  expect wav_samples(tab).size == 1_588_965

  last_lost = "Hat bar 16, beat 1 · under Melody B5"
  expect lost_notes(tab).last() == last_lost
  tab.click(last_lost)
  (bar, window) = (tab.bounding_box("Bar 16"), tab.bounding_box(css(".scroller")))
  expect tab.is_visible("Drums notes") and bar.x + bar.width <= window.x + window.width

  friend = open_as_friend(copy_link(tab))
  tab.reload()
  expect counts(tab) == "16 bars, 1,536 slices, 32 of 416 notes" and counts(friend) == counts(tab)
  expect friend.stored(:unsent, "song") == tab.stored(:unsent, "song")
}

test "a command that's unavailable says why, and does nothing" {
  set_time_limit(120s)
  tab = open_tab("/")
  expect tab.texts(css(".why")) == ["Paste, Paste melody only: nothing is copied yet."]
  expect unavailable(tab) == ["Paste", "Paste melody only"]
  for last in [4, 8] { on_bars(tab, 1, last, "Duplicate") }
  on_bars(tab, 1, 2, "Copy")
  expect tab.texts(css("#copied")) == ["2 bars copied."]
  choose_bars(tab, 15, 15)
  expect unavailable(tab) == ["Insert before", "Insert after", "Duplicate"]
  choose_bars(tab, 16, 16)
  expect unavailable(tab)[3..] == ["Paste", "Paste melody only"]
  choose_bars(tab, 1, 16)
  expect tab.texts(css(".why")) == [
    "Insert before, Insert after, Duplicate: would make more than 16 bars.",
    "Delete: would leave no bars.",
  ]
  for command in unavailable(tab) { tab.press_in(command, "enter") }
  tab.click("Undo")
  expect counts(tab) == "8 bars, 768 slices, 16 of 208 notes"
}

test "Roadworks cut to one bar has no room past it, and one Undo brings it all back" {
  set_time_limit(120s)
  tab = open_tab("/")
  tab.resize(1280, 1200)
  on_bars(tab, 2, 4, "Delete")
  expect counts(tab) == "1 bars, 96 slices, 3 of 26 notes" and wav_samples(tab).size == 99_310
  expect unavailable(tab).has("Delete")
  drag(tab, (2, 13.0), (2, 17.0))
  drag(tab, (2, 15.5), (2, 17.0))
  expect drawn_notes(tab).last() == (2, 12, 4)
  tab.click("Undo")
  expect counts(tab) == "4 bars, 384 slices, 8 of 104 notes" and tab.is_disabled("Undo")
}

test "a paste lengthens the song, and one of the drums alone leaves the other parts as they were" {
  set_time_limit(120s)
  tab = open_tab("/")
  on_bars(tab, 1, 2, "Copy")
  expect tab.is_disabled("Undo")
  on_bars(tab, 4, 4, "Paste")
  expect counts(tab) == "5 bars, 480 slices, 13 of 129 notes"
  tab.click("Undo")
  before = other_parts(tab)
  tab.click(role(:tab, "Drums"))
  tab.click("Paste drums only")
  expect counts(tab) == "5 bars, 480 slices, 8 of 112 notes" and tab.count(css(".note")) == 45
  expect other_parts(tab) == before
}

fn other_parts(tab: BrowserTab) -> List<List<(Int, Int, Int)>> {
  ["Melody", "Chords", "Bass"].map(part => {
    tab.click(role(:tab, part))
    drawn_notes(tab)
  })
}

test "the held note in an older link is split, shortened and copied, and keeps its shield" {
  set_time_limit(3m)
  tab = open_tab("/#song=AXgAAAkEBgcGAQEAARAMGA")
  expect tab.attribute("Protect bar 1, beat 4", "aria-pressed") == "true"
  is_protected = each(true, false)
  if not is_protected { tab.click("Protect bar 1, beat 4") }
  on_bars(tab, 4, 4, "Copy")
  cases: List<(Int, Int, Text, Int, List<(Int, Int, Int)>)> = [
    (1, 1, "Insert after", 5, [(0, 12, 4), (0, 32, 20)]),
    (1, 1, "Insert before", 5, [(0, 28, 24)]),
    (2, 2, "Delete", 3, [(0, 12, 8)]),
    (1, 1, "Delete", 3, [(0, 0, 20)]),
    (2, 2, "Paste", 4, [(0, 12, 4), (0, 32, 4)]),
    (2, 2, "Duplicate", 5, [(0, 12, 20), (0, 32, 16), (0, 48, 4)]),
    (1, 3, "Duplicate", 7, [(0, 12, 24), (0, 60, 24)]),
    (4, 4, "Paste", 4, [(0, 12, 24)]),
  ]
  for (first, last, command, length, notes) in cases {
    on_bars(tab, first, last, command)
    expect drawn_bars(tab) == length and drawn_notes(tab) == notes
    expect tab.count(css(".shields [aria-pressed={is_protected}]")) == notes.size
    tab.click("Undo")
    expect drawn_bars(tab) == 4 and drawn_notes(tab) == [(0, 12, 24)]
  }
}

test "a copy outlasts a change to its bars and another song, but not a reload" {
  set_time_limit(120s)
  tab = open_tab("/")
  tab.click("Copy")
  tab.click("Clear melody")
  choose_tune(tab, "An empty song")
  tab.click("Replace")
  on_bars(tab, 2, 2, "Paste")
  expect counts(tab) == "4 bars, 384 slices, 3 of 26 notes"
  expect drawn_notes(tab) == [(4, 16, 6), (7, 22, 2), (6, 24, 2), (4, 26, 2), (2, 28, 4)]
  tab.click("Delete")
  expect counts(tab) == "3 bars, 288 slices, 0 of 0 notes"
  tab.reload()
  expect unavailable(tab) == ["Paste", "Paste melody only"]
}

test "five empty bars are a song of your own" {
  tab = open_tab("/")
  choose_tune(tab, "An empty song")
  on_bars(tab, 4, 4, "Insert after")
  choose_tune(tab, "Ode to Joy")
  expect tab.is_visible("Replace your song with Ode to Joy?")
}

test "a note that fills a song of one bar has a break before it comes round again" {
  set_time_limit(120s)
  tab = open_tab("/")
  tab.resize(1280, 1200)
  choose_tune(tab, "An empty song")
  on_bars(tab, 2, 4, "Delete")
  drag(tab, (2, 0.0), (2, 15.0))
  samples = wav_samples(tab)
  expect samples.size == 96_000
  expect not samples[..95_520].has(128) and samples[95_520..].all(it => it == 128)
}

test "a drag is dropped if Undo takes its bar away" {
  tab = open_tab("/")
  tab.resize(1280, 1200)
  before = drawn_notes(tab)
  on_bars(tab, 4, 4, "Duplicate")
  point_at_cell(tab, each(8, 9), 65.0)
  tab.pointer_down()
  point_at_cell(tab, 9, 66.0)
  expect drawn_notes(tab).any(note => note.0 == 9 and note.1 == 65)
  tab.press("ctrl+z")
  tab.pointer_up()
  expect drawn_notes(tab) == before and tab.is_enabled("Redo")
}

test "the ruler stays put as the reasons come and go" {
  set_time_limit(120s)
  tab = open_tab("/")
  tab.resize(each(340, 390, 700, 1280), 2400)
  top = tab.bounding_box("Bar 1").y
  for last in [4, 8] { on_bars(tab, 1, last, "Duplicate") }
  choose_bars(tab, 1, 16)
  expect tab.count(css(".why")) == 3 and tab.bounding_box("Bar 1").y == top
}
