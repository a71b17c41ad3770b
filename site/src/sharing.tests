import test_tabs { css, open_tab, role, wait }
import ./copier { Copier }
import ./helpers { FakeSpeaker, choose_tune, copy_link, open_as_friend, silences }
import ./speaker { Speaker }
import ./tunes { Tune }

with test_tabs

const copied_notice = "The link is copied. The whole song is in it."

data RefusingCopier {}

RefusingCopier is Copier {
  fn write(self, _text: Str) -> Copier.write { :refused }
}

test "a friend who opens the link gets the song, and keeps their changes to it" {
  tab = open_tab("/")
  tab.click("Clear melody")
  tab.type("Tempo", "99")
  address = copy_link(tab)
  expect tab.is_visible(copied_notice) and not tab.is_visible(role(:dialog, "The song's link"))

  friend = open_as_friend(address)
  expect friend.texts(css("#tempo")) == ["99 bpm"] and friend.is_disabled("Clear melody")
  expect friend.address() == "/"
  friend.type("Tempo", "140")
  friend.reload()
  expect friend.texts(css("#tempo")) == ["140 bpm"]
}

// With every part off, all that's left is 19 protected openings. At 160 beats a minute the song
// lasts six seconds, and a slice is 750 samples.
test "the WAV file has the strip as the sliders have left it" {
  set_time_limit(120s)
  tab = open_tab("/")
  for part in ["Melody", "Chords", "Bass", "Drums"] { tab.type("{part} priority", "0") }
  tab.type("Tempo", "160")
  tab.click("Save as WAV")
  expect tab.downloads().map(file => file.name) == ["steamrolled.wav"]
  samples = tab.downloads()[0].body[44..]
  expect samples.size == 6 * 48_000
  expect samples.count(sample => sample != 128) == 19 * 750
}

test "the speaker and the WAV file have the same breaks" with Speaker = FakeSpeaker {} {
  set_time_limit(120s)
  tab = open_tab("/")
  choose_tune(tab, "Ode to Joy")
  tab.click("Save as WAV")
  tab.click("Steamroll it")
  played = silences(Speaker.start_loop.calls[0].args.samples)
  saved = silences(tab.downloads()[0].body[44..].map(byte => F32(Int(byte) - 128)))
  expect played.size == 9 and played[0] == (16_662, 17_141)
  expect saved == played
}

test "the WAV file is the one voice, sample for sample, in the key that's chosen" {
  set_time_limit(120s)
  tab = open_tab("/")
  tab.type("Key", "F")
  tab.type("Tempo", "180")
  tab.click("Save as WAV")
  var song = Tune.roadworks.song()
  song.tuning.tonic = :f
  song.tempo = 180
  expect tab.downloads()[0].body == wav.encode(synth.one_voice(song), 48_000)
}

test "a browser that won't copy the link shows it instead, and it opens the song"
    with Copier = RefusingCopier {} {
  tab = open_tab("/")
  tab.type("Tempo", "99")
  tab.click("Copy a link")
  wait(1s)
  expect tab.is_visible(role(:dialog, "The song's link")) and not tab.is_visible(copied_notice)
  address = tab.value(css("dialog input"))
  expect Copier.write.calls.map(call => call.args.text) == [address]

  friend = open_as_friend(address)
  expect friend.texts(css("#tempo, #lost-count")) == ["8 of 104 notes", "99 bpm"]
}

test "the dialog that shows a link closes, and has the new link the next time"
    with Copier = RefusingCopier {} {
  tab = open_tab("/")
  tab.click("Copy a link")
  wait(1s)
  if each(true, false) { tab.click("Done") } else { tab.press("escape") }
  expect not tab.is_visible(role(:dialog, "The song's link"))

  choose_tune(tab, "Ode to Joy")
  tab.click("Copy a link")
  wait(1s)
  expect tab.value(css("dialog input")).ends_with("/#song={link.encode(Tune.joy.song())}")
}
