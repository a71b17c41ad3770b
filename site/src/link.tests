import ./tunes { Tune }

test "a song reads back from its link" (
  notes: List<Note>,
  tuning: Tuning,
  tempo: Tempo,
  settings: Settings,
) {
  song = Song { band: Band.of(notes), tuning, tempo, settings }
  expect decode(encode(song)) == song
}

test "a song of more than 255 notes reads back" {
  notes = List.filled_by(320, i => Note { part: :chords, row: i / 64, start: i % 64 })
  expect decode(encode(Song { band: Band.of(notes) }))?.band.notes == notes
}

test "links that have been shared go on working" {
  expect decode("AXgFAQkEBgcGAQAAARIEAg") == Song {
    band: Band.of([Note { part: :melody, row: 2, start: 4, length: 2, is_protected: true }]),
    tuning: Tuning { tonic: :a, scale: :minor },
    settings: Settings { borrows_tails: false },
  }
}

test "a link that's cut short anywhere is refused" {
  code = encode(Tune.joy.song())
  for size in 0..code.size { expect decode(code[..size]) is none }
}

test "a wrong byte anywhere gives a song or none, and never a panic" (at: u8, byte: u8) {
  var bytes = codec.from_base64("AXgFAQkEBgcGAQAAARIEAg") else panic("it's base64")
  bytes[at % 16] = byte
  if decode(codec.base64_url(bytes)) is some(song) { expect song.band.notes.size == 1 }
}
