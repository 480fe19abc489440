import ./samples { Side, lettered }

test "a turn takes the front row to the right side" {
  model = quarter_turn(lettered(3, 2))
  expect (model.width, model.depth) == (2, 3)
  expect List.filled_by(3, y => model.cube(Vector { x: 1, y, z: 0 })) == ['A', 'B', 'C']
}

test "four turns change nothing" (width: Side, depth: Side) {
  model = lettered(width, depth)
  expect quarter_turn(turn(model, 3)) == model
}
