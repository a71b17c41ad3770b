import test_tabs { css }
import ./band { Band }
import ./helpers { FakeSpeaker, click_cell, drawn_notes, open_band, store_song }
import ./song { Song }
import ./speaker { Speaker }

with test_tabs, Speaker = FakeSpeaker {}

// The widths are those that four bars had before there could be more.
test "the grid scrolls rather than make its cells narrower" {
  set_time_limit(120s)
  (window, four_bars) = each((1280, 788.5), (900, 732.2), (390, 1408.0))
  bars = each(1, 4, 5, 16)
  tab = open_band(Band(bars: bars))
  tab.resize(window, 2400)
  width = tab.bounding_box(css("#cells")).width * 4.0 / F64(bars)
  expect if bars < 4 { width >= four_bars } else { width.round_to(1) == four_bars }
  expect tab.overflows_horizontally(css(".scroller")) == (bars > 4 or window == 390)
  expect not tab.overflows_horizontally(css("html"))
}

test "a click on a grid that has been scrolled lands in its own cell" {
  tab = open_band(Band(bars: 16))
  tab.resize(1280, 1200)
  tab.scroll_by(css(".scroller"), 9000.0, 0.0)
  click_cell(tab, 3, 255.0)
  expect drawn_notes(tab) == [(3, 255, 1)]
}

test "the cursor stays in a song that gets shorter" {
  tab = open_band(Band())
  tab.focus("Melody notes")
  for _ in 0..17 { tab.press("right") }
  store_song(tab, Song { band: Band(bars: 1) })
  expect tab.texts(css("#cursor-status")) == ["C4, bar 1, beat 4¾: empty"]
  for key in ["right", "enter"] { tab.press(key) }
  expect drawn_notes(tab) == [(0, 15, 1)]
}

// The kick and the snare leave no slice for a hat.
test "choosing a lost note brings it into view, with all of its bar if there's room" {
  hits = [31, 144].flat_map(start => List.filled_by(3, row => Note { part: :drums, row, start }))
  tab = open_band(Band.of(hits, bars: 16))
  window = each(1600, 390)
  tab.resize(window, 700)
  for (place, step) in [("bar 10, beat 1", 144), ("bar 2, beat 4¾", 31)] {
    tab.click("Hat {place} · under Kick")
    (cells, names) = (tab.bounding_box("Drums notes"), tab.bounding_box(css(".names.left")))
    (from, to) = if window == 390 {
      (step, step + 1)
    } else {
      (step / 16 * 16, step / 16 * 16 + 16)
    }

    expect cells.x + cells.width * F64(from) / 256.0 >= names.x + names.width
    expect cells.x + cells.width * F64(to) / 256.0
      <= names.x + tab.bounding_box(css(".scroller")).width
    expect 0.0 <= cells.y and cells.y + cells.height <= 700.0
  }
}

test "a rescued note is marked on the grid, heard or not, and a screen reader is told" {
  hits = List.filled_by(3, row => Note { part: :drums, row, start: 0, is_marked: row > 0 })
  tab = open_band(Band.of(hits))
  tab.type("Slices in a step", "2")
  tab.click(css(".lost .plain", text: "Hat bar 1, beat 1 · no slice left"))
  expect tab.count(css(".note.rescued")) == 2 and tab.count(css(".note.rescued.lost")) == 1
  expect tab.texts(css("#cursor-status")) == ["Hat, bar 1, beat 1: a rescued note of 1 step, lost"]
  tab.click("Release Hat at bar 1, beat 1")
  expect tab.count(css(".note.rescued")) == 1 and tab.count(css(".note.rescued.lost")) == 0
}
