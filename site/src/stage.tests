import test_tabs { BrowserTab, css, open_tab }
import ./band { Band, BarCount, Note }
import ./helpers { open_song }
import ./settings { Settings }
import ./song { Song }

with test_tabs

// A slice is 4 wide here, and the song begins at x = 88. The melody has slice 0 and slices 2 to 7,
// the kick has slice 1, and the hat is lost. The bass has slices 128 to 131.
fn open_small_song(bars: BarCount = 4) -> BrowserTab {
  notes = [
    Note { part: :melody, row: 6, start: 0, length: 2, is_marked: true },
    Note { part: :drums, row: 0, start: 0 },
    Note { part: :drums, row: 2, start: 0 },
    Note { part: :bass, row: 0, start: 32 },
  ]
  open_song(Song { band: Band.of(notes, bars: bars), settings: Settings { slices_per_step: 4 } })
}

fn outline(tab: BrowserTab, selector: Str) -> Text { tab.attribute(css(selector), "d") else "" }

test "the strip on the road has each part's slices, and shows only as far as the roller" {
  tab = open_small_song()
  expect outline(tab, ".ribbon .part-melody") == "M88.0 271.0H92.0M96.0 271.0H120.0"
  expect outline(tab, ".ribbon .part-drums") == "M92.0 271.0H96.0"
  expect outline(tab, ".ribbon .part-bass") == "M600.0 271.0H616.0"
  expect outline(tab, ".ribbon .part-chords") == ""
  tab.type("Roller position", "10")
  expect tab.attribute(css("#rolled rect"), "width") == "130"
}

test "the close-up has the same slices at their pitches, and follows the sliders" {
  tab = open_small_song()
  expect outline(tab, ".dashes.part-melody") == "M88.0 36.0H92.0M96.0 36.0H120.0"
  expect outline(tab, ".dashes.part-bass") == "M600.0 102.0H616.0"
  expect outline(tab, ".leaps") == "M92.0 36.0V124.0M96.0 124.0V36.0"
  tab.type("Drums priority", "0")
  expect outline(tab, ".dashes.part-melody") == "M88.0 36.0H120.0"
  expect outline(tab, ".dashes.part-drums") == "" and outline(tab, ".leaps") == ""
}

test "the sandwich holds the notes that are still ahead of the roller, each in its own layer" {
  tab = open_small_song()
  tab.type("Roller position", "10")
  expect outline(tab, ".part-bass .notes").starts_with("M601.0 208.2L608.0 208.2L615.0 208.2")
  for part in ["melody", "chords", "drums"] { expect outline(tab, ".part-{part} .notes") == "" }
  expect outline(tab, ".needle") == "M130.0 0V132"
}

test "the pictures show the whole of a longer song" {
  tab = open_small_song(bars: 8)
  tab.type("Roller position", "10")
  expect outline(tab, ".ribbon .part-bass") == "M344.0 271.0H352.0"
  expect outline(tab, ".dashes.part-bass") == "M344.0 102.0H352.0"
  expect outline(tab, ".part-bass .notes").starts_with("M345.0 208.2L351.0 208.2")
  expect tab.count(css(".bar-line")) == 9
  expect outline(tab, ".bar-line:nth-of-type(3)") == "M344 0V132"
}

test "a lost note lies on the road once the roller has passed it" {
  tab = open_tab("/")
  expect tab.count(css(".crumb.part-drums")) == 2 and tab.count(css(".crumb.part-chords")) == 2
  tab.type("Roller position", "383")
  expect tab.count(css(".crumb.part-drums")) == 4 and tab.count(css(".crumb.part-chords")) == 4
}
