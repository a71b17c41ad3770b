// Packs a song into text that's short enough for a link.
import codec
import ./band { Band, BarCount, Note, Part, is_playable }
import ./pitch { Letter, Scale, Tuning }
import ./settings { Priority, Settings, SlicesPerStep }
import ./song { Song, Tempo }

pub const prefix = "song="

// A link's first byte gives the song's length. It's 1 for four bars, as it was when there was no
// other length, so that an older page still opens those. Otherwise it's 16 more than the count of
// bars.
const four_bars_mark = 1
const bars_mark_offset = 16

// The header's last two bytes count the notes, so that a link that's cut short is noticed.
const header_size = 13
const note_size = 3

pub fn encode(song: Song) -> Text { codec.base64_url(pack(song)) }

// Returns none if the text isn't a whole song, or if any of its notes clash.
pub fn decode(code: Str) -> Song? {
  claim never panics

  // Nothing in a link is dropped or changed: the song that opens is one that has just these bytes.
  claim if result is some(song) {
    codec.from_base64(code) is some(bytes) and spells(bytes, song)
  }

  unpack(try codec.from_base64(code))
}

// A song opens from its link just as it was.
pub proof fn reads_back(song: Song) { claim decode(encode(song)) == song }

// The format, which can't change without breaking the links that have been shared.
spec fn spells(bytes: [u8], song: Song) -> Bool {
  (set, notes) = (song.settings, song.band.notes)
  bytes.size == 13 + 3 * notes.size
    and bytes[0] == (if song.band.bars == 4 { 1 } else { 16 + song.band.bars })
    and bytes[1] == song.tempo
    and bytes[2] == Int(song.tuning.tonic)
    and bytes[3] == Int(song.tuning.scale)
    and spells_settings(bytes[4..11], set)
    and bytes[11] * 256 + bytes[12] == notes.size
    and every i, note in notes {
      spells_note(bytes[13 + 3 * i], bytes[14 + 3 * i], bytes[15 + 3 * i], note)
    }
}

spec fn spells_settings(bytes: [u8], set: Settings) -> Bool {
  bytes.size == 7
    and bytes[0] == set.melody
    and bytes[1] == set.chords
    and bytes[2] == set.bass
    and bytes[3] == set.drums
    and bytes[4] == set.slices_per_step
    and bytes[5] == (if set.flickers_chords { 1 } else { 0 })
    and bytes[6] == (if set.borrows_tails { 1 } else { 0 })
}

spec fn spells_note(first: Int, start: Int, length: Int, note: Note) -> Bool {
  mark = if note.is_marked { 16 } else { 0 }
  first == Int(note.part) * 32 + mark + note.row
    and start == note.start
    and length == (if note.length == 256 { 0 } else { note.length })
}

fn pack(song: Song) -> List<u8> {
  claim spells(result, song)
  claim never panics

  proof band.has_few_notes(song.band)
  set = song.settings
  var numbers: List<Int> = [
    bars_mark(song.band.bars),
    song.tempo,
    Int(song.tuning.tonic),
    Int(song.tuning.scale),
  ]
  numbers += [set.melody, set.chords, set.bass, set.drums, set.slices_per_step]
  numbers += [bit(set.flickers_chords), bit(set.borrows_tails)]
  numbers += [song.band.notes.size / 256, song.band.notes.size % 256]
  spec header = numbers
  for done, note in song.band.notes {
    invariant numbers.size == 13 + 3 * done and numbers[..13] == header
    invariant every i in 0..done {
      spells_note(numbers[13 + 3 * i], numbers[14 + 3 * i], numbers[15 + 3 * i], song.band.notes[i])
    }

    numbers += [
      Int(note.part) * 32 + bit(note.is_marked) * 16 + note.row,
      note.start,
      note.length % 256,
    ]
  }

  numbers.map(number => u8(number))
}

fn bars_mark(bars: BarCount) -> Int {
  if bars == 4 { four_bars_mark } else { bars_mark_offset + bars }
}

fn bit(is_set: Bool) -> Int {
  if is_set { 1 } else { 0 }
}

fn unpack(bytes: [u8]) -> Song? {
  claim if result is some(song) { spells(bytes, song) }
  claim every song: Song {
    if spells(bytes, song) { result == song }
  }

  if bytes.size < header_size { return none }
  if bytes.size != header_size + note_size * Int(try bytes.be16(header_size - 2)) { return none }

  var notes = List<Note>()
  for at in header_size..bytes.size by note_size {
    notes.push(try read_note(bytes[at..at + note_size]))
  }

  Song {
    band: try Band.exactly(notes, try read_bars(bytes[0])),
    tempo: try Tempo.of(bytes[1]),
    tuning: Tuning { tonic: try Letter.all.get(bytes[2]), scale: try Scale.all.get(bytes[3]) },
    settings: try read_settings(bytes[4..]),
  }
}

fn read_bars(mark: u8) -> BarCount? {
  if mark == four_bars_mark { return 4 }

  bars = try BarCount.of(Int(mark) - bars_mark_offset)
  if bars == 4 { none } else { bars }
}

fn read_settings(bytes: [u8]) -> Settings? {
  Settings {
    melody: try Priority.of(bytes[0]),
    chords: try Priority.of(bytes[1]),
    bass: try Priority.of(bytes[2]),
    drums: try Priority.of(bytes[3]),
    slices_per_step: try SlicesPerStep.of(bytes[4]),
    flickers_chords: try read_bit(bytes[5]),
    borrows_tails: try read_bit(bytes[6]),
  }
}

fn read_bit(byte: u8) -> Bool? {
  if byte <= 1 { byte == 1 } else { none }
}

fn read_note(packed: [u8]) -> Note? {
  part = try Part.all.get(packed[0] / 32)
  (row, start) = (Int(packed[0] % 16), Int(packed[1]))

  // A note that lasts for all of 16 bars is one step too long for a byte.
  length = if packed[2] == 0 { 256 } else { Int(packed[2]) }
  if not is_playable(part, row, start, length) { return none }

  Note { part, row, start, length, is_marked: packed[0] % 32 >= 16 }
}
