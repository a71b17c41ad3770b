const low_bass = Note { part: :bass, row: 0, start: 32, length: 1 }

test "a note that's well ahead of the roller has its full height" {
  expect note_outline(low_bass, 4, 0.0)
    == "M601.0 208.2L608.0 208.2L615.0 208.2L615.0 211.8L608.0 211.8L601.0 211.8Z"
}

test "a note that the roller has passed is gone from the sandwich" {
  expect note_outline(low_bass, 4, 615.0) == ""
}

test "the sandwich slopes down to the road under the roller" {
  expect [290.0, 300.0, 395.0, 490.0, 900.0].map(x => plumpness(x, 300.0))
    == [0.0, 0.0, 0.5, 1.0, 1.0]
}

test "a crumb flies up from where its note began, and lands on the road there" {
  expect crumb(low_bass, 4, 599.0) is none
  expect crumb(low_bass, 4, 600.0) == Crumb { x: 600.0, y: road, degrees: 0.0 }
  expect crumb(low_bass, 4, 640.0) is some(flying) and flying.y < road - 100.0
  expect crumb(low_bass, 4, 1100.0) is some(landed)
    and 600.0 <= landed.x <= 624.0
    and road < landed.y < height
}

test "a longer song fits the same sandwich" {
  expect note_outline(low_bass, 16, 0.0) == "M217.0 208.2L219.0 208.2L219.0 211.8L217.0 211.8Z"
  expect crumb(low_bass, 16, 215.0) is none
  expect crumb(low_bass, 16, 216.0) == Crumb { x: 216.0, y: road, degrees: 0.0 }
}
