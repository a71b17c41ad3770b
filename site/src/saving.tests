import test_tabs { TabStorageArea, css, open_blank_tab, open_tab }
import ./helpers { FakeSpeaker, lost_count, note_count, rescued_notes }
import ./speaker { Speaker }

with test_tabs, Speaker = FakeSpeaker {}

test "the notes, the key, the tempo and the sliders outlast a reload" {
  tab = open_tab("/")
  tab.click("Clear melody")
  tab.type("Key", "F")
  tab.type("Scale", "major")
  tab.type("Tempo", "150")
  tab.type("Bass priority", "2")
  tab.reload()
  expect note_count(tab) == "85 notes" and tab.value("Bass priority") == "2"
  expect tab.texts(css(".names.left span"))[11..] == ["B♭4", "A4", "G4", "F4"]
  expect tab.texts(css("#tempo, #thickness")) == ["384 in all, each 17 ms thin", "150 bpm"]
}

test "a song that an earlier version of the page saved still opens, and can be changed" {
  tab = open_blank_tab()
  tab.store(:local, "song", `{"tempo":99,"band":{"notes":[{"part":"bass","row":0,"start":0}]}}`)
  tab.visit("/")
  expect note_count(tab) == "1 note" and tab.value("Tempo") == "99"
  tab.type("Tempo", "150")
  tab.reload()
  expect note_count(tab) == "1 note" and tab.value("Tempo") == "150"
}

test "a saved song that breaks the rules isn't used" {
  note = `{"part":"melody","row":0,"start":0,"is_protected":true}`
  too_long = `{"part":"bass","row":0,"start":63,"length":2}`
  (notes, expected) =
    each((note, "1 note"), ("{note},{note}", "104 notes"), (too_long, "104 notes"))
  tab = open_tab("/")
  tab.store(each(TabStorageArea.unsent, :local), "song", "\{\"band\":\{\"notes\":[{notes}]}}")
  tab.reload()
  expect note_count(tab) == expected
}

test "a saved song that leaves everything out is the empty song" {
  tab = open_tab("/")
  tab.store(:unsent, "song", `{}`)
  expect note_count(tab) == "0 notes" and tab.value("Tempo") == "120"
}

test "a saved song has the length that it gives, or four bars, and its notes have to fit" {
  (band, slices) = each(
    (`{"notes":[]}`, "64"),
    (`{"notes":[],"bars":1}`, "16"),
    (`{"notes":[{"part":"bass","row":0,"start":255}],"bars":16}`, "256"),
    (`{"notes":[{"part":"bass","row":0,"start":16}],"bars":1}`, "384"),
    (`{"notes":[],"bars":0}`, "384"),
    (`{"notes":[],"bars":17}`, "384"),
  )
  tab = open_tab("/")
  tab.store(:unsent, "song", "\{\"settings\":\{\"slices_per_step\":1},\"band\":{band}}")
  tab.reload()
  expect tab.texts(css("#thickness"))[0].starts_with("{slices} in all")
  expect tab.is_visible(unreadable_notice) == (slices == "384")
}

test "a saved note is protected only in the melody, and rescued only in another part" {
  (part, mark, is_read) = each(
    ("bass", "is_rescued", true),
    ("bass", "is_protected", false),
    ("melody", "is_rescued", false),
  )
  text = `{"band":{"notes":[{"part":"PART","row":0,"start":0,"MARK":true}]}}`
  tab = open_tab("/")
  tab.store(:unsent, "song", text.replace("PART", part).replace("MARK", mark))
  tab.reload()
  expect tab.is_visible(unreadable_notice) == not is_read
  if is_read {
    expect rescued_notes(tab) == ["Bass C2 bar 1, beat 1"]
  } else {
    expect rescued_notes(tab).is_empty() and lost_count(tab) == "8 of 104 notes"
  }
}

// The link has a melody note and a bass note that are marked, and then one of each that isn't.
test "a song is saved in the form that earlier versions of the page read" {
  tab = open_tab("/#song=AXgAAAkEBgcGAQEABBAAAlAAAQECAUICAw")
  expect tab.stored(:unsent, "song")
    == `{"band":{"notes":[`
      + `{"part":"melody","row":0,"start":0,"length":2,"is_protected":true,"is_rescued":false},`
      + `{"part":"bass","row":0,"start":0,"length":1,"is_protected":false,"is_rescued":true},`
      + `{"part":"melody","row":1,"start":2,"length":1,"is_protected":false,"is_rescued":false},`
      + `{"part":"bass","row":2,"start":2,"length":3,"is_protected":false,"is_rescued":false}`
      + `],"bars":4},"tuning":{"tonic":"c","scale":"major"},"tempo":120,`
      + `"settings":{"melody":9,"chords":4,"bass":6,"drums":7,"slices_per_step":6,`
      + `"flickers_chords":true,"borrows_tails":true}}`
}

const unreadable_notice = "Your saved song couldn't be read, so another is open in its place."

test "a saved song that can't be read is said to be so" {
  tab = open_tab("/")
  tab.store(:unsent, "song", `{"tempo":999}`)
  tab.reload()
  expect tab.is_visible(unreadable_notice)
}

test "whatever was saved, and wherever, the page opens it or says that it can't" {
  set_time_limit(3m)
  whole = `{"tempo":99,"band":{"notes":[{"part":"bass","row":0,"start":0}]}}`
  text =
    each(whole, whole[..30], "", "[]", whole.replace("bass", "tuba"), whole.replace("0}", "64}"))
  tab = open_tab("/")
  tab.store(each(TabStorageArea.unsent, :local), "song", text)
  if each(true, false) { tab.reload() }
  expect tab.is_visible(unreadable_notice) == (tab.value("Tempo") != "99")

  // Once there's a song of their own again, there's nothing to tell.
  tab.type("Tempo", "150")
  tab.reload()
  expect tab.value("Tempo") == "150" and not tab.is_visible(unreadable_notice)
}

test "the page goes on working when the browser's storage is full" {
  tab = open_tab("/")
  tab.set_storage_full(true)
  tab.click("Clear melody")
  expect note_count(tab) == "85 notes"
}
