import test_tabs { BrowserTab, css, open_tab, role, wait }
import ./band { Band, BarCount }
import ./helpers {
  click_cell, drawn_bars, drawn_notes, on_bars, open_band, point_at_cell, store_song,
}
import ./song { Song }
import ./speaker { Speaker }

with test_tabs, Speaker = PlacedSpeaker {}

// It makes no sound, and stays wherever it's put.
shared type PlacedSpeaker { at: F64 = 0.0 }

PlacedSpeaker is Speaker {
  fn start_loop(self, _samples: [F32], _bars: BarCount) -> Bool { true }
  fn swap_loop(self, _samples: [F32], _bars: BarCount) {}
  fn seek(edit self, place: F64) { @at = place }
  fn place(self) -> F64 { @at }
  fn stop(edit self) { @at = 0.0 }
  fn play_once(self, _samples: [F32]) {}
}

// Has the speaker say that it's at this step, and lets the page draw that.
fn play_to(tab: BrowserTab, step: F64) {
  Speaker.seek(step / F64(16 * drawn_bars(tab)))
  wait(20ms)
}

fn is_in_view(tab: BrowserTab, x: F64) -> Bool {
  (names, frame) = (tab.bounding_box(css(".names.left")), tab.bounding_box(css(".scroller")))
  names.x + names.width <= x <= frame.x + frame.width
}

fn shows_playhead(tab: BrowserTab) -> Bool {
  is_in_view(tab, tab.bounding_box(css(".playhead")).x + 1.0)
}

fn grid_x(tab: BrowserTab) -> F64 { tab.bounding_box(css("#cells")).x }

// Eight bars of Roadworks Ahead, playing their first.
fn open_playing() -> BrowserTab {
  tab = open_tab("/")
  tab.resize(1280, 1100)
  on_bars(tab, 1, 4, "Duplicate")
  tab.click("Steamroll it")
  tab
}

test "the grid follows the playhead round the song, until a note is added" {
  set_time_limit(120s)
  tab = open_playing()
  for step in [85.0, 1.0] {
    play_to(tab, step)
    expect shows_playhead(tab)
  }

  click_cell(tab, 12, 2.0)
  play_to(tab, 85.0)
  expect drawn_notes(tab).last() == (12, 2, 2) and not shows_playhead(tab)
  expect is_in_view(tab, (tab.bounding_boxes(css(".note")).last() else panic("it's drawn")).x)
}

test "the playhead is in view all through each beat, in any window, and the page isn't scrolled" {
  set_time_limit(120s)
  tab = open_band(Band(bars: 5))
  tab.resize(each(340, 700, 1280), 500)
  tab.click("Hear the whole band")
  top = tab.bounding_box(css(".masthead"))
  for beat in 0..=20 {
    for steps in [0.0, 3.99] {
      play_to(tab, F64(beat % 20 * 4) + steps)
      expect shows_playhead(tab)
    }
  }

  expect tab.bounding_box(css(".masthead")) == top
}

type Meddling = scroll | scroll_and_return | pick_far_bar | key | press(button: Str)

test "once it's scrolled or edited, the grid stays put until the music is started again" {
  set_time_limit(120s)
  meddling = each(
    Meddling.scroll,
    :scroll_and_return,
    :pick_far_bar,
    :key,
    :press("Protect bar 1, beat 1"),
    :press("Protect none"),
    :press("Clear melody"),
    :press("Insert after"),
  )
  tab = open_playing()
  match meddling {
    :scroll => tab.scroll_by(css(".scroller"), 20.0, 0.0)
    :scroll_and_return => for x in [20.0, -20.0] { tab.scroll_by(css(".scroller"), x, 0.0) }
    :pick_far_bar => tab.type("Last chosen bar", "5")
    :key => tab.press_in("Melody notes", "enter")
    :press(button) => tab.click(button)
  }

  left = grid_x(tab)
  tab.click("Hear the whole band")
  tab.click(role(:tab, "Bass"))
  play_to(tab, 120.0)
  expect grid_x(tab) == left and not shows_playhead(tab)

  for button in ["Stop", "Steamroll it"] { tab.click(button) }
  for step in [0.0, 120.0] {
    play_to(tab, step)
    expect shows_playhead(tab)
  }
}

test "the grid goes on following after whatever doesn't scroll or edit it" {
  set_time_limit(120s)
  tab = open_playing()
  play_to(tab, 120.0)
  tab.type("Bass priority", "3")
  for button in ["Undo", "Bar 7", "Copy", "Hear the whole band"] { tab.click(button) }
  for verb in ["Rescue", "Release"] { tab.click("{verb} Hat at bar 1, beat 1") }
  tab.click(role(:tab, "Drums"))
  expect shows_playhead(tab)

  // Each of these leaves the grid past its end, so the browser scrolls it.
  tab.resize(900, 1100)
  store_song(tab, Song { band: Band(bars: 6) })
  for step in [90.0, 1.0, 90.0] {
    play_to(tab, step)
    expect shows_playhead(tab)
  }
}

test "a melody note's Rescue isn't an edit of the grid, though its shield is" {
  set_time_limit(120s)
  shield = "Protect bar 1, beat 1"
  tab = open_tab("/")
  tab.resize(1400, 1100)
  on_bars(tab, 1, 4, "Duplicate")
  tab.click("Protect none")
  tab.type("Melody priority", "0")
  tab.click("Steamroll it")
  tab.click("Rescue bar 1, beat 1")
  play_to(tab, 120.0)
  expect tab.attribute(shield, "aria-pressed") == "true" and shows_playhead(tab)

  // A click would scroll the shield into view, which stops the following by itself.
  left = grid_x(tab)
  tab.fire_event(shield, "click")
  play_to(tab, 1.0)
  expect tab.attribute(shield, "aria-pressed") == "false"
  expect grid_x(tab) == left and not shows_playhead(tab)
}

test "the grid holds still under a press, and follows again if that's dropped" {
  set_time_limit(120s)
  tab = open_playing()
  point_at_cell(tab, 12, 2.0)
  tab.pointer_down()
  play_to(tab, 85.0)
  expect not shows_playhead(tab)
  tab.press("escape")
  expect shows_playhead(tab)
}

test "the grid doesn't follow a roller that's moved while the music is stopped" {
  set_time_limit(120s)
  tab = open_playing()
  tab.click("Stop")
  tab.type("Roller position", "700")
  expect not shows_playhead(tab)
}
