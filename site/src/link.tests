import ./helpers { fitted_band, fullest_band }
import ./tunes { Tune }

test "a song reads back from its link" (
  notes: List<Note>,
  bars: BarCount,
  tuning: Tuning,
  tempo: Tempo,
  settings: Settings,
) {
  song = Song { band: fitted_band(notes, bars), tuning, tempo, settings }
  expect decode(encode(song)) == song
}

test "a song of more than 255 notes reads back" {
  notes = List.filled_by(320, i => Note { part: :chords, row: i / 64, start: i % 64 })
  expect decode(encode(Song { band: Band.of(notes) }))?.band.notes == notes
}

test "links that have been shared go on working" {
  expect decode("AXgFAQkEBgcGAQAAARIEAg") == Song {
    band: Band.of([Note { part: :melody, row: 2, start: 4, length: 2, is_marked: true }]),
    tuning: Tuning { tonic: :a, scale: :minor },
    settings: Settings { borrows_tails: false },
  }
}

test "a link that's cut short anywhere is refused" {
  code = encode(Tune.joy.song())
  for size in 0..code.size { expect decode(code[..size]) is none }
}

test "a wrong byte anywhere gives a song or none, and never a panic" (at: u8, byte: u8) {
  var bytes = codec.from_base64("AXgFAQkEBgcGAQAAARIEAg") else panic("it's base64")
  bytes[at % 16] = byte
  if decode(codec.base64_url(bytes)) is some(song) { expect song.band.notes.size == 1 }
}

// Spells a link by hand, since no Song can hold notes that clash. A note's first byte is its part
// times 32, plus 16 if it's protected or rescued, plus its row. Its start and its length follow.
fn link_with(notes: [[u8; 3]], mark: u8 = 1) -> Text {
  var bytes: List<u8> = [mark, 120, 0, 0, 9, 4, 6, 7, 6, 1, 1]
  bytes.put_be16(u16(notes.size))
  for note in notes { bytes.extend(note) }
  codec.base64_url(bytes)
}

// The claims number each case by its place in its table, so they'd all hold if a table were
// reordered, though every link that had been shared would then open as another song.
test "each key, scale and part keeps its number in a link" {
  var bytes = codec.from_base64(link_with([[0, 0, 1], [32, 0, 1], [64, 0, 1], [96, 0, 1]]))
    else panic("it's base64")
  (bytes[2], bytes[3]) = (u8(each(0..7)), u8(each(0..4)))
  song = decode(codec.base64_url(bytes)) else panic("it's a whole song")
  expect song.tuning.tonic == [Letter.c, :d, :e, :f, :g, :a, :b][bytes[2]]
  expect song.tuning.scale == [Scale.major, :minor, :dorian, :harmonic][bytes[3]]
  expect song.band.notes.map(note => note.part) == [:melody, :chords, :bass, :drums]
}

test "the bit that protects a melody note rescues any other" {
  code = link_with([[16, 0, 1], [48, 0, 1], [80, 0, 1], [112, 0, 1], [97, 0, 1]])
  song = decode(code) else panic("it's a whole song")
  expect song.band.notes.map(note => note.is_protected()) == [true, false, false, false, false]
  expect song.band.notes.map(note => note.is_rescued()) == [false, true, true, true, false]
  expect encode(song) == code
}

test "a link whose notes clash is refused" {
  expect decode(link_with([[18, 0, 4], [20, 2, 4]])) is none  // One melody note runs into another.
  expect decode(link_with([[20, 2, 4], [18, 0, 4]])) is none
  expect decode(link_with([[18, 0, 4], [18, 0, 4]])) is none
  expect decode(link_with([[64, 60, 4], [18, 0, 4], [65, 63, 1]])) is none  // Two are in the bass.
  expect decode(link_with([[34, 0, 8], [34, 7, 1]])) is none  // Two are on one row of the chords.
  expect decode(link_with([[96, 5, 1], [96, 5, 1]])) is none  // The kick is hit twice at once.
}

test "a link whose notes only touch, or have different players, opens with all of them" {
  notes: List<[u8; 3]> = [[18, 0, 4], [20, 4, 4], [34, 0, 8], [35, 0, 8], [96, 5, 1], [97, 5, 1]]
  expect decode(link_with(notes))?.band.notes.map(it => (it.start, it.length))
    == [(0, 4), (4, 4), (0, 8), (0, 8), (5, 1), (5, 1)]
}

test "a link with a switch that's neither on nor off is refused" {
  var bytes = codec.from_base64("AXgFAQkEBgcGAQAAARIEAg") else panic("it's base64")
  bytes[each(9, 10)] = 2
  expect decode(codec.base64_url(bytes)) is none
}

test "the fullest band reads back" {
  song = Song { band: fullest_band(each(4, 16)) }
  expect decode(encode(song)) == song
}

test "the link that the four-bar page gave for Roadworks is still its link" {
  code = "AXQFAQkEBgcGAQEAaBQABhcGAhYIAhQKAhIMBBIQBhUWAhQYAhIaAhAcBBIgBhQmAhYoBBksBBgwBhY2AhM4BBE8"
    + "AhM-AicACCkACCsACCcICCkICCsICCUQCCcQCCkQCCUYCCcYCCkYCCIgCCQgCCYgCCIoCCQoCCYoCCYwCCgwCCow"
    + "CCY4CCg4CCo4CEAAAkcDAUAGAUAIAkQMAkcOAkUQAkUTAUUWAUUYAkIcAkUeAkIgAkkjAUImAUIoAkYsAkkuAkYw"
    + "AkYzAUY2AUY4AkM8AkE-AmAAAWAIAWAKAWAQAWAYAWAaAWAgAWAoAWAqAWAwAWA4AWEEAWEMAWEUAWEcAWEkAWEs"
    + "AWE0AWE8AWE-AWE_AWIAAWICAWIGAWIOAWIQAWISAWIWAWIeAWIgAWIiAWImAWIuAWIwAWIyAWI2AWI6AQ"
  expect decode(code) == Tune.roadworks.song() and encode(Tune.roadworks.song()) == code
}

test "a link's first byte gives its length, or else it's refused" {
  mark = each(0..256)
  expected: Int? = match mark {
    1 => 4
    17..=19 | 21..=32 => mark - 16
    else => none
  }

  expect decode(link_with([], mark: u8(mark))).map(song => Int(song.band.bars)) == expected
}

test "a note may last all 16 bars, but a link whose note runs past its end is refused" {
  expect decode(link_with([[64, 0, 0]], mark: 32))?.band.notes
    == [Note { part: :bass, row: 0, start: 0, length: 256 }]
  expect decode(link_with([[64, 1, 0]], mark: 32)) is none
  expect decode(link_with([[64, 0, 0]])) is none
  expect decode(link_with([[64, 63, 2]])) is none
  expect decode(link_with([[64, 16, 1]], mark: 17)) is none
}
