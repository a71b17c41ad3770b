import test_tabs { css, open_tab, role }
import ./band { BarCount, Note }
import ./helpers {
  FakeSpeaker, choose_tune, copy_link, fitted_band, lost_count, note_count, open_song,
}
import ./pitch { Tuning }
import ./settings { Settings }
import ./song { Tempo }
import ./speaker { Speaker }
import ./tunes { Tune }

with test_tabs, Speaker = FakeSpeaker {}

test "a tune opens at once, unless it would replace a song of your own" {
  tab = open_tab("/")
  choose_tune(tab, "Ode to Joy")
  expect tab.texts(css("#tempo")) == ["84 bpm"]

  tab.click("Clear melody")
  choose_tune(tab, "Rush Hour")
  expect tab.is_visible("Replace your song with Rush Hour?")
  tab.press("escape")
  expect note_count(tab) == "75 notes"

  choose_tune(tab, "Rush Hour")
  tab.click("Replace")
  expect tab.texts(css("#tempo")) == ["132 bpm"]
  tab.click("Undo")
  expect note_count(tab) == "75 notes"
}

test "a tune with one note changed counts as your own" {
  tab = open_tab("/")
  tab.click("Protect bar 1, beat 1")
  choose_tune(tab, "An empty song")
  expect tab.is_visible("Replace your song with an empty song?")
  tab.click("Cancel")
  expect note_count(tab) == "104 notes"
}

test "an empty song in another key counts as your own" {
  tab = open_tab("/")
  choose_tune(tab, "An empty song")
  tab.type("Key", "D")
  choose_tune(tab, "Ode to Joy")
  expect tab.is_visible("Replace your song with Ode to Joy?")
}

// Each of a song's fields, so that one can be changed while the rest stay as they were.
type Change =
  | notes(List<Note>)
  | bars(BarCount)
  | tuning(Tuning)
  | tempo(Tempo)
  | settings(Settings)

test "a song is replaced without a question just if the Tunes menu can bring it back" (
  began_as: Tune?,
  change: Change?,
) {
  set_time_limit(120s)
  on_menu = Tune.all.map(tune => tune.song()) + [Song {}]
  var mine = began_as.map(tune => tune.song()) else Song {}
  match change {
    some(:notes(notes)) => mine.band = fitted_band(notes, 4)
    some(:bars(bars)) => mine.band = fitted_band(mine.band.notes, bars)
    some(:tuning(tuning)) => mine.tuning = tuning
    some(:tempo(tempo)) => mine.tempo = tempo
    some(:settings(settings)) => mine.settings = settings
    none => {}
  }

  tab = open_song(mine)
  choose_tune(tab, "Ode to Joy")
  expect tab.is_visible("Replace your song with Ode to Joy?") == not on_menu.has(mine)
}

test "a link asks before it replaces notes of your own" {
  tab = open_tab("/")
  tab.click("Clear melody")
  other = open_tab("/#song={link.encode(Tune.joy.song())}")
  expect other.is_visible("Replace your song with the one in this link?")
  (answer, tempo) = each(("Cancel", "116 bpm"), ("Replace", "84 bpm"))
  other.click(answer)
  expect other.texts(css("#tempo")) == [tempo]
}

test "a link asks before it replaces a tune that you've given your own key, tempo and sliders" {
  tab = open_tab("/")
  tab.type("Key", "F")
  tab.type("Tempo", "170")
  tab.type("Bass priority", "3")
  other = open_tab("/#song={link.encode(Tune.joy.song())}")
  expect tab.texts(css("#tempo")) == ["170 bpm"]
  expect other.is_visible("Replace your song with the one in this link?")
}

test "a link to the song that's open asks nothing, and leaves nothing to undo" {
  tab = open_tab("/")
  tab.click("Clear melody")
  (_, some(fragment)) = copy_link(tab).cut('#') else panic("the link has no song")
  tab.reload()
  tab.visit("/#{fragment}")
  expect not tab.is_visible(role(:dialog)) and note_count(tab) == "85 notes"
  expect tab.is_disabled("Undo") and tab.address() == "/"
}

// The first link is cut short, and the second has two melody notes that overlap.
test "a damaged link says so, and leaves the song alone" {
  tab = open_tab("/#song={each("AXgFAQkE", "AXgAAAkEBgcGAQEAAhIABBQCBA")}")
  expect tab.is_visible("That link is damaged, so its song couldn't be opened.")
  expect lost_count(tab) == "8 of 104 notes"
}

test "the question warns that a change in another tab ends the chance to undo" {
  tab = open_tab("/")
  tab.click("Clear melody")
  choose_tune(tab, "Ode to Joy")
  question = tab.texts(css("dialog"))[0]
  tab.click("Replace")
  open_tab("/").type("Bass priority", "3")
  expect tab.is_disabled("Undo")
  expect question.contains("another tab")
}

// What may happen after a song has been replaced.
type Sequel = changes(count: Int) | change_elsewhere | reload | look_elsewhere | play

test "Undo brings a replaced song back, unless the question warned of what happened since" {
  set_time_limit(5m)
  sequel =
    each(Sequel.changes(199), :changes(200), :change_elsewhere, :reload, :look_elsewhere, :play)
  tab = open_tab("/")
  choose_tune(tab, "An empty song")
  tab.type("Tempo", "99")
  choose_tune(tab, "An empty song")
  question = tab.texts(css("dialog"))[0]
  tab.click("Replace")
  match sequel {
    :changes(count) => {
      tab.focus("Melody notes")
      for _ in 0..count { tab.press("enter") }
    }
    :change_elsewhere => open_tab("/").type("Bass priority", "3")
    :reload => tab.reload()
    :look_elsewhere => open_tab("/").close()
    :play => tab.click("Steamroll it")
  }

  was_warned = match sequel {
    :changes(count) => question.contains("make {count} more changes")
    :change_elsewhere => question.contains("change the song in another tab")
    :reload => question.contains("leave this page")
    :look_elsewhere | :play => false
  }

  while tab.is_enabled("Undo") and tab.value("Tempo") != "99" { tab.press("ctrl+z") }
  expect (tab.value("Tempo") == "99") == not was_warned
}
