import test_tabs { BrowserTab, css, open_tab }
import ./band { Band }
import ./helpers { FakeSpeaker, note, open_song }
import ./song { Song }
import ./speaker { Speaker }

with test_tabs, Speaker = FakeSpeaker {}

fn play_buttons(tab: BrowserTab) -> List<Text> { tab.texts(css(".transport button")) }

// The song is fast and has only a melody, so that it's quick to synthesize.
fn open_short_song() -> BrowserTab {
  open_song(Song { band: Band.of([note(:melody, 0, 0)]), tempo: 180 })
}

test "Space plays and stops, even when it's held, and B plays the band" {
  tab = open_short_song()
  tab.key_down("space")
  tab.key_repeat("space")
  tab.key_up("space")
  expect play_buttons(tab) == ["Stop", "Hear the whole band"]
  tab.press("b")
  expect play_buttons(tab) == ["Steamroll it", "Stop"]
  tab.press("space")
  expect play_buttons(tab) == ["Steamroll it", "Hear the whole band"]
}

test "Space on a switch or a button does only what that control does" {
  tab = open_short_song()
  tab.press_in("Flicker through chords", "space")
  expect not tab.is_checked("Flicker through chords") and not tab.is_visible("Stop")
  tab.press_in("Steamroll it", "space")
  expect tab.is_visible("Stop")
}

test "the keys undo and redo" {
  tab = open_tab("/")
  tab.type("Tempo", "100")
  tab.press("ctrl+z")
  expect tab.value("Tempo") == "116"
  tab.press("ctrl+shift+z")
  expect tab.value("Tempo") == "100"
}
