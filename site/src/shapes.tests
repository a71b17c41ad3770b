const low_bass = Note { part: :bass, row: 0, start: 32, length: 1 }

test "a note that's well ahead of the roller has its full height" {
  expect note_outline(low_bass, 0.0)
    == "M601.0 208.2L608.0 208.2L615.0 208.2L615.0 211.8L608.0 211.8L601.0 211.8Z"
}

test "a note that the roller has passed is gone from the sandwich" {
  expect note_outline(low_bass, 615.0) == ""
}

test "the sandwich slopes down to the road under the roller" {
  expect [290.0, 300.0, 395.0, 490.0, 900.0].map(x => plumpness(x, 300.0))
    == [0.0, 0.0, 0.5, 1.0, 1.0]
}
