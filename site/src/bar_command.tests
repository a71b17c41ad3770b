import ./band { BarCount, Note }
import ./helpers { scattered_band }

// Bars by their numbers on the page.
fn bars(first: Int, last: Int) -> Bars { Bars { first: first - 1, last: last - 1 } }

fn spans(band: Band) -> List<(Int, Int)> {
  band.notes.map(note => (Int(note.start), Int(note.length))).sorted()
}

test "a note that's held over two bar lines is split, shortened and copied with its protection" {
  is_protected = each(true, false)
  band = Band.of([Note { part: :melody, row: 0, start: 12, length: 24, is_marked: is_protected }])
  cases: List<(BarCommand, Bars, Int, List<(Int, Int)>)> = [
    (:insert_after, bars(1, 1), 5, [(12, 4), (32, 20)]),
    (:insert_before, bars(1, 2), 5, [(28, 24)]),
    (:delete, bars(2, 2), 3, [(12, 8)]),
    (:delete, bars(1, 1), 3, [(0, 20)]),
    (:paste, bars(2, 2), 4, [(12, 4), (32, 4)]),
    (:paste_only(:drums), bars(2, 2), 4, [(12, 24)]),
    (:duplicate, bars(2, 2), 5, [(12, 20), (32, 16), (48, 4)]),
    (:duplicate, bars(1, 3), 7, [(12, 24), (60, 24)]),
  ]
  for (command, chosen, length, notes) in cases {
    after = command.applied_to(band, chosen, splicing.excerpt(band, bars(4, 4)))
      else panic("it's available")
    expect after.bars == length and spans(after) == notes
    expect after.notes.all(note => note.is_protected() == is_protected)
  }
}

test "two notes of one pitch that Delete brings together aren't joined" {
  band = Band.of([12, 28].map(start => Note { part: :bass, row: 0, start, length: 8 }))
  after = BarCommand.delete.applied_to(band, bars(2, 2), none) else panic("it's available")
  expect spans(after) == [(12, 4), (16, 4)]
}

// A second telling of the commands, in which a part is a list of steps to cut and join. Each step
// names the notes that sound in it, and neighbors are one note if they name the same one.
data Source { note: Note, is_copy: Bool }

fn steps_of(band: Band, part: Part, is_copy: Bool) -> List<List<Source>> {
  sources = band.notes_of(part).map(note => Source { note, is_copy })
  List.filled_by(
    16 * band.bars,
    step => sources.filter(it => it.note.start <= step < it.note.end()),
  )
}

fn rests(count: Int) -> List<List<Source>> { List.filled(count, List<Source>()) }

fn model_steps(
  command: BarCommand,
  band: Band,
  chosen: Bars,
  copied: Band?,
  part: Part,
) -> List<List<Source>>? {
  steps = steps_of(band, part, false)
  (from, to) = (16 * chosen.first, 16 * chosen.last + 16)
  match command {
    :insert_before => steps[..from] + rests(16) + steps[from..]
    :insert_after => steps[..to] + rests(16) + steps[to..]
    :duplicate => steps[..to] + steps_of(band, part, true)[from..to] + steps[to..]
    :delete => steps[..from] + steps[to..]
    :paste | :paste_only(_) => {
      var longer = copy steps
      for at, step in steps_of(try copied, part, true) {
        if from + at == longer.size { longer += rests(1) }
        if command == :paste or command == :paste_only(part) { longer[from + at] = step }
      }

      longer
    }
  }
}

fn notes_in(steps: [List<Source>]) -> List<Note> {
  var notes = List<Note>()
  for start, step in steps {
    for source in step {
      if start > 0 and steps[start - 1].has(source) { continue }
      length = steps[start..].find_where(later => not later.has(source)) else (steps.size - start)
      notes.push(Note { ..source.note, start, length })
    }
  }

  notes
}

fn in_order(notes: [Note]) -> List<Note> { notes.sorted_by(note => (note.start, note.row)) }

test "every command agrees with a model that goes step by step" (
  song: (u64, BarCount),
  clipboard: (u64, BarCount)?,
  ends: (u8, u8),
  open_part: Part,
) {
  set_time_limit(120s)
  band = scattered_band(song.0, song.1)
  copied = clipboard.map(it => scattered_band(it.0, it.1))
  (one, other) = (ends.0 % band.bars, ends.1 % band.bars)
  chosen = Bars { first: min(one, other), last: max(one, other) }
  for command in [
    BarCommand.insert_before,
    :insert_after,
    :duplicate,
    :delete,
    :paste,
    :paste_only(open_part),
  ] {
    after = command.applied_to(band, chosen, copied)
    for part in Part.all {
      steps = model_steps(command, band, chosen, copied, part) else []
      expect (after is not none) == (16 <= steps.size <= 256)
      if after is some(it) {
        expect 16 * it.bars == steps.size
        expect in_order(it.notes_of(part)) == in_order(notes_in(steps))
      }
    }
  }
}
