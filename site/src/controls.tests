import test_tabs { BrowserTab, css, open_tab }
import ./helpers { lost_count, lost_notes, open_phone }

with test_tabs

// The figures here were worked out from the score of "Roadworks Ahead", which has 19 melody notes,
// 24 chord notes, 24 bass notes and 37 drum hits.

fn switch_off(tab: BrowserTab, parts: [Str]) {
  for part in parts { tab.type("{part} priority", "0") }
}

// On each downbeat the melody and the kick fill the hat's three slices. Halfway through the first
// two bars there's one slice left for a chord, and no tail follows to make up for it.
test "the list names each lost note, where it was and what it was under" {
  tab = open_tab("/")
  expect lost_count(tab) == "8 of 104 notes"
  expect lost_notes(tab) == [
    "Hat bar 1, beat 1 · under Melody E5",
    "Chord C5 bar 1, beat 3 · under Melody G5",
    "Chord E5 bar 1, beat 3 · under Melody G5",
    "Hat bar 2, beat 1 · under Melody C5",
    "Chord A4 bar 2, beat 3 · under Melody E5",
    "Chord C5 bar 2, beat 3 · under Melody E5",
    "Hat bar 3, beat 1 · under Melody C5",
    "Hat bar 4, beat 1 · under Melody B5",
  ]
}

test "a lost note lies on the road once the roller has passed it" {
  tab = open_tab("/")
  expect tab.count(css(".crumb.part-drums")) == 2 and tab.count(css(".crumb.part-chords")) == 2
  tab.type("Roller position", "383")
  expect tab.count(css(".crumb.part-drums")) == 4 and tab.count(css(".crumb.part-chords")) == 4
}

test "with every part switched off, only the protected openings are left" {
  tab = open_tab("/")
  switch_off(tab, ["Melody", "Chords", "Bass", "Drums"])
  expect tab.texts(css(".tally")) == [
    "19 slices · 19 of 19 notes heard",
    "0 slices · 0 of 24 notes heard",
    "0 slices · 0 of 24 notes heard",
    "0 slices · 0 of 37 notes heard",
  ]
  expect tab.texts(css(".setting")) == ["off", "off", "off", "off", "6"]
  expect lost_notes(tab).size == 85
  expect lost_notes(tab)[0] == "Chord A4 bar 1, beat 1 · switched off"
}

test "chords that are left alone take every slice but the openings, and lose notes without flicker" {
  tab = open_tab("/")
  switch_off(tab, ["Melody", "Bass", "Drums"])
  expect tab.texts(css(".part-chords .tally")) == ["365 slices · 24 of 24 notes heard"]
  tab.click("Flicker through chords")
  expect tab.texts(css(".part-chords .tally")) == ["365 slices · 8 of 24 notes heard"]
}

// The melody never rests. Its tails come to 3 steps of four notes and 2 steps of five more.
test "the chords get the melody's tails only while those may be borrowed" {
  tab = open_tab("/")
  switch_off(tab, ["Bass", "Drums"])
  tab.type("Chords priority", "3")
  expect tab.texts(css(".part-melody .tally")) == ["252 slices · 19 of 19 notes heard"]
  tab.click("Borrow the tails of long notes")
  expect tab.texts(css(".part-melody .tally")) == ["384 slices · 19 of 19 notes heard"]
}

test "thicker slices are fewer" {
  tab = open_tab("/")
  expect tab.texts(css("#thickness")) == ["384 in all, each 22 ms thin"]
  tab.type("Slices in a step", "1")
  expect tab.texts(css("#thickness")) == ["64 in all, each 129 ms thin"]
}

test "choosing a lost note opens its part, and parks the roller on its first slice" {
  tab = open_tab("/")
  tab.click("Hat bar 3, beat 1 · under Melody C5")
  expect tab.value("Roller position") == "192"
  expect tab.texts(css("#cursor-status")) == ["Hat, bar 3, beat 1: a note of 1 step, lost"]
}

fn page_top(tab: BrowserTab) -> F64 { tab.bounding_box(css(".masthead")).y }

test "a swipe up from a slider's left end scrolls the page, and leaves the song, Undo and Redo" {
  set_time_limit(120s)
  tab = open_phone()
  for button in ["Duplicate", "Undo"] { tab.click(button) }
  for (slider, value) in [("Bass priority", "6"), ("Slices in a step", "6"), ("Tempo", "116")] {
    tab.finger_down(slider, 3.0, 11.0)
    top = page_top(tab)
    tab.finger_move(slider, 3.0, -189.0)
    tab.finger_up()
    expect page_top(tab) < top and tab.value(slider) == value
  }

  expect lost_count(tab) == "8 of 104 notes" and tab.is_disabled("Undo")
  tab.click("Redo")
  expect tab.texts(css("#bar-count")) == ["of 5"]
}

test "a tap sets a slider, and a sideways drag shows as it goes" {
  set_time_limit(120s)
  tab = open_phone()
  knob = 0.6 * tab.bounding_box("Bass priority").width
  tab.finger_down("Bass priority", 3.0, 11.0)
  tab.finger_up()
  expect tab.value("Bass priority") == "0" and lost_count(tab) == "28 of 104 notes"
  tab.click("Undo")
  expect tab.value("Bass priority") == "6" and tab.is_disabled("Undo")

  tab.finger_down("Bass priority", knob, 11.0)
  tab.finger_move("Bass priority", 3.0, 11.0)
  expect tab.value("Bass priority") == "0" and lost_count(tab) == "28 of 104 notes"
  tab.finger_up()
  tab.reload()
  expect lost_count(tab) == "28 of 104 notes"
}

// Each is the points that a finger goes through, in pixels from where it landed.
const swipes: List<List<(F64, F64)>> = [
  [(0.0, -120.0)],
  [(0.0, 120.0)],
  [(-50.0, -70.0)],
  [(12.0, 0.0), (0.0, 120.0)],
  [(0.0, -60.0), (-90.0, -60.0)],
]

fn sliders_and_song(tab: BrowserTab) -> (List<Text>, Text?) {
  labels = ["Melody", "Chords", "Bass", "Drums"].map(part => "{part} priority")
  values = (labels + ["Slices in a step", "Tempo"]).map(label => tab.value(label))
  (values + tab.texts(css(".setting, .tally, #tempo")), tab.stored(:unsent, "song"))
}

test "no swipe that scrolls the page changes anything, even for a moment, wherever it starts" {
  set_time_limit(120s)
  slider = each("Melody priority", "Drums priority", "Slices in a step", "Tempo")
  tab = open_phone()
  for button in ["Duplicate", "Undo"] { tab.click(button) }
  before = sliders_and_song(tab)
  for (across, y) in [(0.1, 11.0), (0.5, 2.0), (0.95, 13.0)] {
    x = across * tab.bounding_box(slider).width
    for swipe in swipes {
      tab.scroll_by(slider, 0.0, tab.bounding_box(slider).y - 420.0)
      tab.finger_down(slider, x, y)
      expect sliders_and_song(tab) == before
      top = page_top(tab)
      for (right, down) in swipe { tab.finger_move(slider, x + right, y + down) }
      expect page_top(tab) != top and sliders_and_song(tab) == before
      tab.finger_up()
    }
  }

  expect sliders_and_song(tab) == before and tab.is_disabled("Undo") and tab.is_enabled("Redo")
}

test "a sideways drag that the browser takes over leaves the song, Undo and Redo as they were" {
  set_time_limit(120s)
  tab = open_phone()
  for button in ["Duplicate", "Undo"] { tab.click(button) }
  before = sliders_and_song(tab)
  tab.finger_down("Bass priority", 100.0, 11.0)
  tab.finger_move("Bass priority", 3.0, 11.0)
  expect lost_count(tab) == "28 of 104 notes"
  tab.cancel_touch()
  expect sliders_and_song(tab) == before and tab.is_disabled("Undo") and tab.is_enabled("Redo")
}

test "drags of one slider in a row are one step to undo, by mouse or by finger" {
  set_time_limit(120s)
  is_finger = each(true, false)
  tab = open_phone()
  width = tab.bounding_box("Bass priority").width
  for (from, to, value) in [(0.6, 0.02, "0"), (0.02, 0.98, "10")] {
    if is_finger {
      tab.finger_down("Bass priority", from * width, 11.0)
      tab.finger_move("Bass priority", to * width, 11.0)
      tab.finger_up()
    } else {
      tab.point_at("Bass priority", from * width, 11.0)
      tab.pointer_down()
      tab.point_at("Bass priority", to * width, 11.0)
      tab.pointer_up()
    }

    expect tab.value("Bass priority") == value
  }

  tab.press_in("Bass priority", "left")
  expect tab.value("Bass priority") == "9"
  tab.click("Undo")
  expect tab.value("Bass priority") == "6" and tab.is_disabled("Undo")
}
