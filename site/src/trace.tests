import ./band { Band }
import ./settings { Settings }
import ./strip { flatten }

// With four slices to a step, a slice is 4 wide. The kick takes slice 1 from the melody, which has
// the rest of slices 0 to 7. After a rest, the bass has slices 12 to 15.
fn example() -> Strip {
  notes = [
    Note { part: :melody, row: 6, start: 0, length: 2, is_marked: true },
    Note { part: :drums, row: 0, start: 0 },
    Note { part: :bass, row: 10, start: 3 },
  ]
  flatten(Band.of(notes), Settings { slices_per_step: 4 })
}

test "each part's dashes are where it's heard" {
  expect dashes(example(), :melody) == "M88.0 36.0H92.0M96.0 36.0H120.0"
  expect dashes(example(), :drums) == "M92.0 124.0H96.0"
  expect dashes(example(), :bass) == "M136.0 69.0H152.0"
  expect dashes(example(), :chords) == ""
}

test "the voice leaps to the kick and back, but not across a rest" {
  expect leaps(example()) == "M92.0 36.0V124.0M96.0 124.0V36.0"
}
