import test_tabs { css, open_tab }
import ./helpers { roller_x }

with test_tabs

test "the page opens on a sandwich of four parts, with the roller partway along" {
  tab = open_tab("/")
  expect tab.texts(css(".filling text")) == ["Drums", "Bass", "Chords", "Melody"]
  expect tab.attribute(css("#steamroller"), "transform") == "translate(436.2 264)"
}

test "the roller goes where it's dragged, and the arrow keys move it a slice at a time" {
  tab = open_tab("/")
  box = tab.bounding_box(css(".scrubber"))
  tab.point_at("Roller position", 10.0, 40.0)
  tab.pointer_down()
  tab.point_at("Roller position", box.width * 0.75, 40.0)
  tab.pointer_up()
  expect (roller_x(tab) - 856.0).abs() < 3.0

  tab.press("home")
  tab.press("right")
  expect roller_x(tab) == 92.0
  expect tab.attribute("Roller position", "aria-valuetext") == "Slice 2 of 384"
}
