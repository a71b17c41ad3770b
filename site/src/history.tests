import test_tabs { open_tab, role }
import ./helpers { FakeSpeaker, note_count }
import ./speaker { Speaker }

with test_tabs, Speaker = FakeSpeaker {}

test "a slider's notches are one step to undo, and Redo brings them back" {
  tab = open_tab("/")
  expect tab.is_disabled("Undo") and tab.is_disabled("Redo")
  tab.click("Clear melody")
  for priority in ["5", "4", "3"] { tab.type("Bass priority", priority) }
  tab.click("Undo")
  expect tab.value("Bass priority") == "6" and note_count(tab) == "85 notes"
  tab.click("Redo")
  expect tab.value("Bass priority") == "3"

  tab.type("Bass priority", "9")
  tab.click("Undo")
  expect tab.value("Bass priority") == "3"
  for _ in 0..2 { tab.click("Undo") }
  expect note_count(tab) == "104 notes" and tab.is_disabled("Undo")
}

test "another change parts two moves of one slider" {
  tab = open_tab("/")
  tab.type("Bass priority", "3")
  tab.click("Flicker through chords")
  tab.type("Bass priority", "1")
  for after_undo in [("3", false), ("3", true), ("6", true)] {
    tab.click("Undo")
    expect tab.value("Bass priority") == after_undo.0
    expect tab.is_checked("Flicker through chords") == after_undo.1
  }

  expect tab.is_disabled("Undo")
}

test "each slider is its own step to undo" {
  tab = open_tab("/")
  sliders = ["Bass priority", "Drums priority", "Slices in a step", "Tempo"]
  for i, slider in sliders { tab.type(slider, ["1", "2", "3", "99"][i]) }
  for values in ["1 2 3 116", "1 2 6 116", "1 7 6 116", "6 7 6 116"] {
    tab.click("Undo")
    expect sliders.map(slider => tab.value(slider)).join(" ") == values
  }
}

test "a change in another tab arrives, and can't be erased by Undo" {
  first = open_tab("/")
  first.click("Clear melody")
  second = open_tab("/")
  second.click(role(:tab, "Bass"))
  second.click("Clear bass")
  expect note_count(first) == "61 notes" and first.is_disabled("Undo")
}

test "a slider that goes on after another tab's change is undone back to that change" {
  first = open_tab("/")
  first.type("Bass priority", "5")
  open_tab("/").type("Bass priority", "2")
  first.type("Bass priority", "9")
  first.click("Undo")
  expect first.value("Bass priority") == "2" and first.is_disabled("Undo")
}
