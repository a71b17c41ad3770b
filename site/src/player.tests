import test_tabs { css, open_tab, wait }
import ./band { Band }
import ./helpers { FakeSpeaker, roller_x, store_song }
import ./song { Song }
import ./tunes { Tune }

with test_tabs, Speaker = FakeSpeaker {}

test "the speaker gets the one voice, and the roller follows it until Stop" {
  tab = open_tab("/")
  tab.click("Steamroll it")
  wait(100ms)
  expect Speaker.start_loop.calls.size == 1
  expect Speaker.start_loop.calls[0].args.samples == synth.one_voice(Tune.roadworks.song())
  expect roller_x(tab) == 856.0 and tab.count(css(".moving")) == 1

  tab.click("Stop")
  expect Speaker.stop.calls.size == 1
  expect roller_x(tab) == 856.0 and tab.count(css(".moving")) == 0
}

test "switching to the whole band keeps the place, and sends the roller away" {
  set_time_limit(120s)
  tab = open_tab("/")
  tab.click("Steamroll it")
  tab.click("Hear the whole band")
  expect Speaker.start_loop.calls.size == 1 and Speaker.swap_loop.calls.size == 1
  expect Speaker.swap_loop.calls[0].args.samples == synth.whole_band(Tune.roadworks.song())
  expect tab.count(css("#steamroller")) == 0 and tab.count(css(".toothpick")) == 1
  expect tab.texts(css(".transport button")) == ["Steamroll it", "Stop"]
}

test "a slider is heard at once while the song plays, and makes no sound otherwise" {
  tab = open_tab("/")
  tab.type("Drums priority", "0")
  expect Speaker.swap_loop.calls.is_empty()

  tab.click("Steamroll it")
  tab.type("Bass priority", "10")
  var song = Tune.roadworks.song()
  song.settings.drums = 0
  song.settings.bass = 10
  expect Speaker.swap_loop.calls.size == 1
  expect Speaker.swap_loop.calls[0].args.samples == synth.one_voice(song)
}

test "a new key or tempo is heard at once, in the mix that's playing" {
  set_time_limit(120s)
  is_flat = each(true, false)
  tab = open_tab("/")
  tab.click(if is_flat { "Steamroll it" } else { "Hear the whole band" })
  tab.type("Tempo", "180")
  tab.type("Key", "F")
  var song = Tune.roadworks.song()
  song.tempo = 180
  song.tuning.tonic = :f
  expect Speaker.swap_loop.calls.size == 2
  expect Speaker.swap_loop.calls[1].args.samples
    == if is_flat { synth.one_voice(song) } else { synth.whole_band(song) }
}

test "moving the roller while it plays moves the sound too" {
  tab = open_tab("/")
  tab.click("Steamroll it")
  tab.type("Roller position", "1")
  expect Speaker.seek.calls.map(call => call.args.place) == [1.5 / 384.0]
}

test "a browser that has no sound says so" {
  tab = open_tab("/")
  Speaker.start_loop.answer_next(false)
  tab.click("Steamroll it")
  expect tab.is_visible("This browser can't make sound.") and tab.is_visible("Steamroll it")
}

test "choosing a lost note stops the song, so that the bids show" {
  tab = open_tab("/")
  tab.click("Steamroll it")
  tab.click("Hat bar 2, beat 1 · under Melody C5")
  expect Speaker.stop.calls.size == 1
  expect tab.texts(css("#slice")) == ["Slice 97, in bar 2, beat 1"]
}

test "a parked roller keeps its bar and beat when the length changes, or goes back to the top" {
  tab = open_tab("/")
  tab.type("Roller position", "200")
  for (bars, slice) in [(8, "200"), (3, "200"), (2, "0"), (4, "0")] {
    store_song(tab, Song { band: Band(bars: bars) })
    expect tab.value("Roller position") == slice
  }
}

test "the speaker gets the whole of a new length, in the mix that's playing" {
  tab = open_tab("/")
  tab.click(each("Steamroll it", "Hear the whole band"))
  store_song(tab, Song { band: Band(bars: 5), tempo: 180 })
  expect Speaker.start_loop.calls[0].args.bars == 4
  expect Speaker.swap_loop.calls.map(call => (call.args.samples.size, call.args.bars))
    == [(320_000, 5)]
}
