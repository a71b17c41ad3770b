import test_tabs { BrowserTab, css, open_tab }
import ./helpers { lost_notes }

with test_tabs

// The figures here were worked out from the score of "Roadworks Ahead", which has 19 melody notes,
// 24 chord notes, 24 bass notes and 37 drum hits.

fn switch_off(tab: BrowserTab, parts: [Str]) {
  for part in parts { tab.type("{part} priority", "0") }
}

test "with every part switched off, only the protected openings are left" {
  tab = open_tab("/")
  switch_off(tab, ["Melody", "Chords", "Bass", "Drums"])
  expect tab.texts(css(".tally")) == [
    "19 slices · 19 of 19 notes heard",
    "0 slices · 0 of 24 notes heard",
    "0 slices · 0 of 24 notes heard",
    "0 slices · 0 of 37 notes heard",
  ]
  expect tab.texts(css(".setting")) == ["off", "off", "off", "off", "6"]
  expect lost_notes(tab).size == 85
  expect lost_notes(tab)[0] == "Chord A4 bar 1, beat 1 · switched off"
}

test "chords that are left alone take every slice but the openings, and lose notes without flicker" {
  tab = open_tab("/")
  switch_off(tab, ["Melody", "Bass", "Drums"])
  expect tab.texts(css(".part-chords .tally")) == ["365 slices · 24 of 24 notes heard"]
  tab.click("Flicker through chords")
  expect tab.texts(css(".part-chords .tally")) == ["365 slices · 8 of 24 notes heard"]
}

// The melody never rests. Its tails come to 3 steps of four notes and 2 steps of five more.
test "the chords get the melody's tails only while those may be borrowed" {
  tab = open_tab("/")
  switch_off(tab, ["Bass", "Drums"])
  tab.type("Chords priority", "3")
  expect tab.texts(css(".part-melody .tally")) == ["252 slices · 19 of 19 notes heard"]
  tab.click("Borrow the tails of long notes")
  expect tab.texts(css(".part-melody .tally")) == ["384 slices · 19 of 19 notes heard"]
}

test "thicker slices are fewer" {
  tab = open_tab("/")
  expect tab.texts(css("#thickness")) == ["384 in all, each 22 ms thin"]
  tab.type("Slices in a step", "1")
  expect tab.texts(css("#thickness")) == ["64 in all, each 129 ms thin"]
}
