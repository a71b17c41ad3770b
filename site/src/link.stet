// Packs a song into text that's short enough for a link.
import codec
import ./band { Band, Note, Part, is_playable }
import ./pitch { Letter, Scale, Tuning }
import ./settings { Priority, Settings, SlicesPerStep }
import ./song { Song, Tempo }

pub const prefix = "song="

const version = 1

// The header's last two bytes count the notes, so that a link that's cut short is noticed.
const header_size = 13
const note_size = 3

pub fn encode(song: Song) -> Text {
  set = song.settings
  var numbers: List<Int> = [version, song.tempo, Int(song.tuning.tonic), Int(song.tuning.scale)]
  numbers += [set.melody, set.chords, set.bass, set.drums, set.slices_per_step]
  numbers += [bit(set.flickers_chords), bit(set.borrows_tails)]
  numbers += [song.band.notes.size / 256, song.band.notes.size % 256]
  for note in song.band.notes {
    numbers += [
      Int(note.part) * 32 + bit(note.is_protected) * 16 + note.row,
      note.start,
      note.length,
    ]
  }

  codec.base64_url(numbers.map(number => u8(number)))
}

fn bit(is_set: Bool) -> Int {
  if is_set { 1 } else { 0 }
}

// Returns none if the text isn't a whole song, or if any of its notes clash.
pub fn decode(code: Str) -> Song? {
  bytes = try codec.from_base64(code)
  if bytes.size < header_size or bytes[0] != version { return none }
  if bytes.size != header_size + note_size * Int(try bytes.be16(header_size - 2)) { return none }

  var notes = List<Note>()
  for packed in bytes[header_size..].chunks(note_size) { notes.push(try read_note(packed)) }

  Song {
    band: try Band.exactly(notes),
    tempo: try Tempo.of(bytes[1]),
    tuning: Tuning { tonic: try Letter.all.get(bytes[2]), scale: try Scale.all.get(bytes[3]) },
    settings: try read_settings(bytes[4..]),
  }
}

fn read_settings(bytes: [u8]) -> Settings? {
  Settings {
    melody: try Priority.of(bytes[0]),
    chords: try Priority.of(bytes[1]),
    bass: try Priority.of(bytes[2]),
    drums: try Priority.of(bytes[3]),
    slices_per_step: try SlicesPerStep.of(bytes[4]),
    flickers_chords: bytes[5] != 0,
    borrows_tails: bytes[6] != 0,
  }
}

fn read_note(packed: [u8]) -> Note? {
  part = try Part.all.get(packed[0] / 32)
  is_protected = packed[0] % 32 >= 16
  (row, start, length) = (Int(packed[0] % 16), Int(packed[1]), Int(packed[2]))
  if not is_playable(part, row, start, length) or is_protected and part != :melody { return none }

  Note { part, row, start, length, is_protected }
}
