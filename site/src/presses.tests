import test_tabs { BrowserTab, css, open_tab, role, wait }
import ./helpers { choose_tune, lost_count, note_count, open_phone, three_drums }

with test_tabs

fn open_sized(width: Int, height: Int) -> BrowserTab {
  tab = open_tab("/")
  tab.resize(width, height)
  tab
}

// Brings the target into view, and returns where its middle is in the window.
fn find(tab: BrowserTab, target: Str) -> (F64, F64) {
  tab.hover(target)
  middle(tab, target)
}

fn middle(tab: BrowserTab, target: Str) -> (F64, F64) {
  box = tab.bounding_box(target)
  (box.x + box.width / 2.0, box.y + box.height / 2.0)
}

// Presses whatever is at this point of the window.
fn press_at(tab: BrowserTab, point: (F64, F64), is_finger: Bool) {
  page = css(if tab.count(css("dialog")) > 0 { "dialog" } else { "html" })
  box = tab.bounding_box(page)
  (x, y) = (point.0 - box.x, point.1 - box.y)
  if is_finger {
    tab.finger_down(page, x, y)
    tab.finger_up()
  } else {
    tab.point_at(page, x, y)
    tab.pointer_down()
    tab.pointer_up()
  }
}

fn is_untouched(tab: BrowserTab) -> Bool {
  lost_count(tab) == "8 of 104 notes" and tab.is_disabled("Undo")
}

test "a double click on Done only closes the help" {
  set_time_limit(120s)
  (width, height) = each((1920, 950), (1440, 800))
  tab = open_sized(width, height)
  tab.click("How it works")
  tab.double_click("Done")
  expect not tab.is_visible(role(:dialog)) and is_untouched(tab)
}

test "a double tap on Done only closes the help" {
  set_time_limit(120s)
  tab = open_phone()
  tab.tap("How it works")
  done = find(tab, "Done")
  for _ in 0..2 {
    press_at(tab, done, true)
    wait(100ms)
  }

  expect not tab.is_visible(role(:dialog)) and is_untouched(tab)
  expect tab.value("Slices in a step") == "6"
}

test "a double click on a lost note only shows it" {
  set_time_limit(120s)
  tab = open_sized(1024, 700)
  tab.double_click("Hat bar 1, beat 1 · under Melody E5")
  expect is_untouched(tab)
  expect tab.texts(css("#cursor-status")) == ["Hat, bar 1, beat 1: a note of 1 step, lost"]
  expect 0.0 < tab.bounding_box(css("#cursor")).y < 700.0
}

test "both halves of a double click on Duplicate count" {
  set_time_limit(120s)
  tab = open_sized(1280, 800)
  tab.double_click("Duplicate")
  expect tab.texts(css("#bar-count")) == ["of 6"]
}

test "two quick clicks on the grid each write a note" {
  set_time_limit(120s)
  tab = open_tab(three_drums)
  tab.click(role(:tab, "Drums"))
  for step in [4.5, 5.5] {
    tab.point_at(css("#cells"), step / 64.0 * tab.bounding_box(css("#cells")).width, 40.0)
    tab.pointer_down()
    tab.pointer_up()
    wait(100ms)
  }

  expect note_count(tab) == "5 notes"
}

type Cover = help | backdrop | cancel | replace | menu_item | beside_menu | lost_note | rescued_note

// Returns a point where a press takes the cover away.
fn put_up(tab: BrowserTab, cover: Cover) -> (F64, F64) {
  tab.click("Rescue Hat at bar 1, beat 1")
  wait(1s)
  match cover {
    :help | :backdrop => tab.click("How it works")
    :cancel | :replace => choose_tune(tab, "Ode to Joy")
    :menu_item | :beside_menu => tab.click("Tunes")
    :lost_note | :rescued_note => {}
  }

  wait(1s)
  match cover {
    :help => find(tab, "Done")
    :backdrop => (4.0, 300.0)
    :cancel => find(tab, "Cancel")
    :replace => find(tab, "Replace")
    :menu_item => find(tab, "An empty song")
    :beside_menu => middle(tab, "Melody priority")
    :lost_note => find(tab, css(".lost li:first-child .plain"))
    :rescued_note => find(tab, css(".rescues .plain"))
  }
}

test "the second half does nothing to whatever the first has uncovered, even if it strays a little" {
  set_time_limit(120s)
  cover = Cover.all[each(0..8)]
  is_finger = each(true, false)
  tab = if is_finger { open_phone() } else { open_sized(1024, 700) }
  point = put_up(tab, cover)
  press_at(tab, point, is_finger)
  wait(400ms)
  before = (tab.screen(), tab.stored(:unsent, "song"))
  press_at(tab, (point.0 + 18.0, point.1 - 12.0), is_finger)
  expect (tab.screen(), tab.stored(:unsent, "song")) == before
}

test "a press counts if it's over half a second after the last, or over 30 pixels from it" {
  set_time_limit(120s)
  (pause, right, counts) = each((480ms, 29.0, false), (520ms, 0.0, true), (0ms, 31.0, true))
  is_finger = each(true, false)
  tab = open_sized(1920, 950)
  tab.click("How it works")
  done = find(tab, "Done")
  press_at(tab, done, is_finger)
  wait(pause)
  press_at(tab, (done.0 + right, done.1), is_finger)
  expect tab.is_enabled("Undo") == counts
}

test "quick presses on two buttons that are side by side both count" {
  set_time_limit(120s)
  tab = open_sized(1280, 950)
  box = tab.bounding_box("Duplicate")
  for x in [-12.0, 8.0] { press_at(tab, (box.x + x, box.y + 12.0), false) }
  expect tab.texts(css("#bar-count")) == ["of 6"]
}

test "a key still works straight after a second half" {
  set_time_limit(120s)
  tab = open_sized(1920, 950)
  tab.click("How it works")
  tab.double_click("Done")
  tab.press_in("Duplicate", "enter")
  expect tab.texts(css("#bar-count")) == ["of 5"]
}

test "a double tap on Rescue rescues one note" {
  set_time_limit(120s)
  tab = open_phone()
  rescue = find(tab, "Rescue Hat at bar 1, beat 1")
  for _ in 0..2 {
    press_at(tab, rescue, true)
    wait(100ms)
  }

  expect tab.count(css(".rescues li")) == 1
}

test "a quick press in a menu that has just opened counts, however near its button" {
  set_time_limit(120s)
  tab = open_sized(1280, 800)
  choose_tune(tab, "Ode to Joy")
  wait(1s)
  box = tab.bounding_box("Tunes")
  for y in [-4.0, 16.0] { press_at(tab, (box.x + 30.0, box.y + box.height + y), false) }
  expect lost_count(tab) == "8 of 104 notes"
}
