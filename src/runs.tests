fn between(top: Millimetres, bottom: Millimetres) -> Interval { Interval { top, bottom } }

fn sound_length(recovered: Millimetres, pieces: [Millimetres]) -> Int? {
  Run.measure("A", between(0, 3000), recovered, pieces)?.sound
}

test "runs that only touch don't overlap" {
  expect not between(0, 3000).overlaps(between(3000, 6000))
  expect not between(3000, 6000).overlaps(between(0, 3000))
}

test "one shared millimetre is an overlap, and so is a run inside another" {
  expect between(0, 3001).overlaps(between(3000, 6000))
  expect between(0, 3000).overlaps(between(10, 20))
  expect between(10, 20).overlaps(between(0, 3000))
}

test "a piece counts from 100 mm up" {
  expect sound_length(3000, [99, 100, 101]) == 201
  expect sound_length(3000, []) == 0
}

test "pieces may add up to the recovered length, but no more, however short they are" {
  expect sound_length(500, [450, 50]) == 450
  expect sound_length(500, [450, 51]) is none
  expect sound_length(Int.max_value(), [Int.max_value(), Int.max_value()]) is none
}
