import test_tabs { css, open_tab }

with test_tabs

test "the first slice goes to the protected melody, and every bid is shown in order" {
  tab = open_tab("/")
  tab.type("Melody priority", "1")
  tab.type("Roller position", "0")
  expect tab.texts(css("#slice")) == ["Slice 1, in bar 1, beat 1"]
  expect tab.texts(css(".inspector li")) == [
    "Melody E5 protected opening",
    "Kick beginning, 70",
    "Hat beginning, 70",
    "Bass A2 beginning, 60",
    "Chord A4 beginning, 40",
    "Chord C5 beginning, 40",
    "Chord E5 beginning, 40",
  ]
  expect tab.texts(css(".winner")) == ["Melody E5 protected opening"]
}

// The three slices before this one went to C5, E5 and A4, so C5 has waited longest.
test "in the tail of a melody note, a chord outbids it" {
  tab = open_tab("/")
  tab.type("Roller position", "30")
  expect tab.texts(css("#slice")) == ["Slice 31, in bar 1, beat 2¼"]
  expect tab.texts(css(".inspector li")) == [
    "Chord C5 holding on, 16",
    "Chord E5 holding on, 16",
    "Chord A4 holding on, 16",
    "Melody E5 lending its tail, 9",
  ]
}

test "a slice that nobody wants is said to be silent" {
  tab = open_tab("/")
  for part in ["Melody", "Chords"] { tab.type("{part} priority", "0") }
  tab.type("Roller position", "30")
  expect tab.is_visible("Nobody bids for this slice, so it's silent.")
}

test "the roller stays on a real slice when there are fewer of them" {
  tab = open_tab("/")
  tab.type("Roller position", "383")
  tab.type("Slices in a step", "1")
  expect tab.texts(css("#slice")) == ["Slice 64, in bar 4, beat 4¾"]
  tab.type("Slices in a step", "8")
  expect tab.value("Roller position") == "511"
}
