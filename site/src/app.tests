import test_tabs { css, open_tab }

with test_tabs

test "the page opens on a sandwich of four parts, with the roller partway along" {
  tab = open_tab("/")
  expect tab.texts(css(".filling text")) == ["Drums", "Bass", "Chords", "Melody"]
  expect tab.attribute(css("#steamroller"), "transform") == "translate(436.2 264)"
}
