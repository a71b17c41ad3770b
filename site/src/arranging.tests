import test_tabs { BrowserTab, css, open_blank_tab, open_tab }
import ./helpers { FakeSpeaker, store_song }
import ./song { Song }
import ./speaker { Speaker }

with test_tabs, Speaker = FakeSpeaker {}

fn chosen_bars(tab: BrowserTab) -> Text {
  tab.texts(css(".ruler [aria-pressed=true]")).join(" ").replace("Bar ", "")
}

test "a click chooses a bar, and with Shift a run in either direction" {
  tab = open_tab("/")
  expect chosen_bars(tab) == "1"
  tab.click("Bar 3")
  expect chosen_bars(tab) == "3"
  tab.key_down("shift")
  tab.click("Bar 4")
  expect chosen_bars(tab) == "3 4"
  tab.click("Bar 1")
  expect chosen_bars(tab) == "1 2 3"
  expect tab.value("First chosen bar") == "1" and tab.value("Last chosen bar") == "3"
}

test "the arrows choose a bar, and with Shift a run" {
  tab = open_tab("/")
  tab.press_in("Melody notes", "shift+tab")
  for key in ["left", "right", "shift+right"] { tab.press(key) }
  expect chosen_bars(tab) == "2 3" and tab.is_focused("Bar 3")
  for key in ["end", "right"] { tab.press(key) }
  expect chosen_bars(tab) == "4"
  tab.press("shift+home")
  expect chosen_bars(tab) == "1 2 3 4"
}

test "a finger taps a bar, and picks a run's ends, which never cross" {
  tab = open_blank_tab()
  tab.add_touch_screen()
  tab.visit("/")
  tab.tap("Bar 2")
  tab.type("Last chosen bar", "3")
  expect chosen_bars(tab) == "2 3"
  tab.type("First chosen bar", "4")
  expect chosen_bars(tab) == "4"
  tab.type("Last chosen bar", "1")
  expect chosen_bars(tab) == "1"
}

test "the choice stays within a song that gets shorter" {
  tab = open_tab("/")
  tab.click("Bar 3")
  tab.press("shift+right")
  store_song(tab, Song { band: Band(bars: 2) })
  expect chosen_bars(tab) == "2" and tab.value("Last chosen bar") == "2"
  tab.click("Insert after")
  expect chosen_bars(tab) == "2"
}
