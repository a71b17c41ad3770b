import test_tabs { css, open_tab, role }
import ./helpers { FakeSpeaker, lost_count, rescued_notes, roller_x }

with test_tabs

test "the page opens on a sandwich of four parts, with the roller partway along" {
  tab = open_tab("/")
  expect tab.texts(css(".filling text")) == ["Drums", "Bass", "Chords", "Melody"]
  expect tab.attribute(css("#steamroller"), "transform") == "translate(436.2 264)"
}

test "the example in README.md gives the counts that it says" with Speaker = FakeSpeaker {} {
  set_time_limit(120s)
  tab = open_tab("/")
  expect lost_count(tab) == "8 of 104 notes"
  for button in ["Steamroll it", "Hear the whole band"] { tab.click(button) }
  tab.type("Bass priority", "0")
  expect lost_count(tab) == "28 of 104 notes"
  tab.click("Undo")
  expect lost_count(tab) == "8 of 104 notes"
  tab.click("Rescue Hat at bar 1, beat 1")
  expect lost_count(tab) == "7 of 104 notes" and rescued_notes(tab) == ["Hat bar 1, beat 1"]
}

test "the roller goes where it's dragged, and the arrow keys move it a slice at a time" {
  tab = open_tab("/")
  box = tab.bounding_box(css(".scrubber"))
  tab.point_at("Roller position", 10.0, 40.0)
  tab.pointer_down()
  tab.point_at("Roller position", box.width * 0.75, 40.0)
  tab.pointer_up()
  expect (roller_x(tab) - 856.0).abs() < 3.0

  tab.press("home")
  tab.press("right")
  expect roller_x(tab) == 92.0
  expect tab.attribute("Roller position", "aria-valuetext") == "Slice 2 of 384"
}

test "nothing is cut off on a phone" {
  tab = open_tab("/")
  tab.resize(each(340, 390), 800)
  tab.click(role(:tab, each("Melody", "Chords")))
  expect not tab.overflows_horizontally(
    css("html, .dashboard, .panel header, .panel footer, .padded, .bar-tools")
  )
}

test "the grid keeps its place on a phone when the lost list grows or the song plays"
    with Speaker = FakeSpeaker {} {
  tab = open_tab("/")
  tab.resize(390, 2400)
  before = tab.bounding_box(css("#cells"))
  tab.type("Slices in a step", "1")
  expect tab.bounding_box(css("#cells")) == before

  // It only scrolls sideways, to the playhead in bar 4.
  tab.click("Steamroll it")
  var scrolled = copy before
  scrolled.x -= before.width * 0.75
  expect tab.bounding_box(css("#cells")) == scrolled
}

test "a monkey can't break it" with Speaker = FakeSpeaker {} {
  set_time_limit(3m)
  open_tab("/").run_random_steps(60)
}
