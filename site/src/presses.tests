import test_tabs { BrowserTab, css, open_tab, role, wait }
import ./helpers { lost_count, open_phone }

with test_tabs

fn open_sized(width: Int, height: Int) -> BrowserTab {
  tab = open_tab("/")
  tab.resize(width, height)
  tab
}

// Brings the target into view, and returns where its middle is in the window.
fn find(tab: BrowserTab, target: Str) -> (F64, F64) {
  tab.hover(target)
  box = tab.bounding_box(target)
  (box.x + box.width / 2.0, box.y + box.height / 2.0)
}

// Presses whatever is at this point of the window.
fn press_at(tab: BrowserTab, point: (F64, F64), is_finger: Bool) {
  page = css(if tab.count(css("dialog")) > 0 { "dialog" } else { "html" })
  box = tab.bounding_box(page)
  (x, y) = (point.0 - box.x, point.1 - box.y)
  if is_finger {
    tab.finger_down(page, x, y)
    tab.finger_up()
  } else {
    tab.point_at(page, x, y)
    tab.pointer_down()
    tab.pointer_up()
  }
}

fn is_untouched(tab: BrowserTab) -> Bool {
  lost_count(tab) == "8 of 104 notes" and tab.is_disabled("Undo")
}

test "a double click on Done only closes the help" {
  set_time_limit(120s)
  (width, height) = each((1920, 950), (1440, 800))
  tab = open_sized(width, height)
  tab.click("How it works")
  tab.double_click("Done")
  expect not tab.is_visible(role(:dialog)) and is_untouched(tab)
}

test "a double tap on Done only closes the help" {
  set_time_limit(120s)
  tab = open_phone()
  tab.tap("How it works")
  done = find(tab, "Done")
  for _ in 0..2 {
    press_at(tab, done, true)
    wait(100ms)
  }

  expect not tab.is_visible(role(:dialog)) and is_untouched(tab)
  expect tab.value("Slices in a step") == "6"
}

test "a double click on a lost note only shows it" {
  set_time_limit(120s)
  tab = open_sized(1024, 700)
  tab.double_click("Hat bar 1, beat 1 · under Melody E5")
  expect is_untouched(tab)
  expect tab.texts(css("#cursor-status")) == ["Hat, bar 1, beat 1: a note of 1 step, lost"]
  expect 0.0 < tab.bounding_box(css("#cursor")).y < 700.0
}

test "both halves of a double click on Duplicate count" {
  set_time_limit(120s)
  tab = open_sized(1280, 800)
  tab.double_click("Duplicate")
  expect tab.texts(css("#bar-count")) == ["of 6"]
}

test "two quick clicks on the grid each write a note" {
  set_time_limit(120s)
  tab = open_tab("/#song=AXgAAAkEBgcCAQEAA2AAAWEAAWIAAQ")
  tab.click(role(:tab, "Drums"))
  for step in [4.5, 5.5] {
    tab.point_at(css("#cells"), step / 64.0 * tab.bounding_box(css("#cells")).width, 40.0)
    tab.pointer_down()
    tab.pointer_up()
    wait(100ms)
  }

  expect lost_count(tab).ends_with(" of 5 notes")
}
