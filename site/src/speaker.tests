import test_tabs { becomes_true, open_tab, wait }
import ./helpers { roller_x }

test "the browser's own audio clock drives the roller from the top" with test_tabs {
  tab = open_tab("/")
  tab.click("Steamroll it")
  expect becomes_true(60s, () => 90.0 < roller_x(tab) < 400.0)
  tab.type("Roller position", "288")
  expect becomes_true(60s, () => 860.0 < roller_x(tab))
}

// The audio clock runs in real time, so the song is made slow, and is far from coming round again.
test "a change to the song doesn't lose its place" with test_tabs {
  tab = open_tab("/")
  tab.type("Tempo", "60")
  tab.click("Steamroll it")
  tab.type("Roller position", "48")
  tab.type("Bass priority", "0")
  wait(50ms)
  expect roller_x(tab) > 216.0
}
