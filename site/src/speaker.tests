import test_tabs { becomes_true, open_tab }
import ./helpers { roller_x }

test "the browser's own audio clock drives the roller from the top" with test_tabs {
  tab = open_tab("/")
  tab.click("Steamroll it")
  expect becomes_true(60s, () => 90.0 < roller_x(tab) < 400.0)
  tab.type("Roller position", "288")
  expect becomes_true(60s, () => 860.0 < roller_x(tab))
}
