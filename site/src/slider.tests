import test_tabs { BrowserTab, css }
import ./helpers { FakeSpeaker, lost_count, open_phone }
import ./speaker { Speaker }
import ./synth
import ./tunes { Tune }

with test_tabs

fn page_top(tab: BrowserTab) -> F64 { tab.bounding_box(css(".masthead")).y }

test "a swipe up from a slider's left end scrolls the page, and leaves the song, Undo and Redo" {
  set_time_limit(120s)
  tab = open_phone()
  for button in ["Duplicate", "Undo"] { tab.click(button) }
  for (slider, value) in [("Bass priority", "6"), ("Slices in a step", "6"), ("Tempo", "116")] {
    tab.finger_down(slider, 3.0, 11.0)
    top = page_top(tab)
    tab.finger_move(slider, 3.0, -189.0)
    tab.finger_up()
    expect page_top(tab) < top and tab.value(slider) == value
  }

  expect lost_count(tab) == "8 of 104 notes" and tab.is_disabled("Undo")
  tab.click("Redo")
  expect tab.texts(css("#bar-count")) == ["of 5"]
}

test "a tap sets a slider, and a sideways drag shows as it goes" {
  set_time_limit(120s)
  tab = open_phone()
  knob = 0.6 * tab.bounding_box("Bass priority").width
  tab.finger_down("Bass priority", 3.0, 11.0)
  tab.finger_up()
  expect tab.value("Bass priority") == "0" and lost_count(tab) == "28 of 104 notes"
  tab.click("Undo")
  expect tab.value("Bass priority") == "6" and tab.is_disabled("Undo")

  tab.finger_down("Bass priority", knob, 11.0)
  tab.finger_move("Bass priority", 3.0, 11.0)
  expect tab.value("Bass priority") == "0" and lost_count(tab) == "28 of 104 notes"
  tab.finger_up()
  tab.reload()
  expect lost_count(tab) == "28 of 104 notes"
}

test "a finger's drag is heard as it goes, and isn't saved until it lifts"
    with Speaker = FakeSpeaker {} {
  set_time_limit(120s)
  tab = open_phone()
  tab.click("Steamroll it")
  tab.finger_down("Bass priority", 0.6 * tab.bounding_box("Bass priority").width, 11.0)
  tab.finger_move("Bass priority", 3.0, 11.0)
  var without_bass = Tune.roadworks.song()
  without_bass.settings.bass = 0
  expect Speaker.swap_loop.calls.last()?.args.samples == synth.one_voice(without_bass)
  tab.reload()
  expect tab.value("Bass priority") == "6" and lost_count(tab) == "8 of 104 notes"
}

// Each is the points that a finger goes through, in pixels from where it landed.
const swipes: List<List<(F64, F64)>> = [
  [(0.0, -120.0)],
  [(0.0, 120.0)],
  [(-50.0, -70.0)],
  [(12.0, 0.0), (0.0, 120.0)],
  [(0.0, -60.0), (-90.0, -60.0)],
]

fn sliders_and_song(tab: BrowserTab) -> (List<Text>, Text?) {
  labels = ["Melody", "Chords", "Bass", "Drums"].map(part => "{part} priority")
  values = (labels + ["Slices in a step", "Tempo"]).map(label => tab.value(label))
  (values + tab.texts(css(".setting, .tally, #tempo")), tab.stored(:unsent, "song"))
}

test "no swipe that scrolls the page changes anything, even for a moment, wherever it starts" {
  set_time_limit(120s)
  slider = each("Melody priority", "Drums priority", "Slices in a step", "Tempo")
  tab = open_phone()
  for button in ["Duplicate", "Undo"] { tab.click(button) }
  before = sliders_and_song(tab)
  for (across, y) in [(0.1, 11.0), (0.5, 2.0), (0.95, 13.0)] {
    x = across * tab.bounding_box(slider).width
    for swipe in swipes {
      tab.scroll_by(slider, 0.0, tab.bounding_box(slider).y - 420.0)
      tab.finger_down(slider, x, y)
      expect sliders_and_song(tab) == before
      top = page_top(tab)
      for (right, down) in swipe { tab.finger_move(slider, x + right, y + down) }
      expect page_top(tab) != top and sliders_and_song(tab) == before
      tab.finger_up()
    }
  }

  expect sliders_and_song(tab) == before and tab.is_disabled("Undo") and tab.is_enabled("Redo")
}

test "a sideways drag that the browser takes over leaves the song, Undo and Redo as they were" {
  set_time_limit(120s)
  tab = open_phone()
  for button in ["Duplicate", "Undo"] { tab.click(button) }
  before = sliders_and_song(tab)
  tab.finger_down("Bass priority", 100.0, 11.0)
  tab.finger_move("Bass priority", 3.0, 11.0)
  expect lost_count(tab) == "28 of 104 notes"
  tab.cancel_touch()
  expect sliders_and_song(tab) == before and tab.is_disabled("Undo") and tab.is_enabled("Redo")
}

test "drags of one slider in a row are one step to undo, by mouse or by finger" {
  set_time_limit(120s)
  is_finger = each(true, false)
  tab = open_phone()
  width = tab.bounding_box("Bass priority").width
  for (from, to, value) in [(0.6, 0.02, "0"), (0.02, 0.98, "10")] {
    if is_finger {
      tab.finger_down("Bass priority", from * width, 11.0)
      tab.finger_move("Bass priority", to * width, 11.0)
      tab.finger_up()
    } else {
      tab.point_at("Bass priority", from * width, 11.0)
      tab.pointer_down()
      tab.point_at("Bass priority", to * width, 11.0)
      tab.pointer_up()
    }

    expect tab.value("Bass priority") == value
  }

  tab.press_in("Bass priority", "left")
  expect tab.value("Bass priority") == "9"
  tab.click("Undo")
  expect tab.value("Bass priority") == "6" and tab.is_disabled("Undo")
}
