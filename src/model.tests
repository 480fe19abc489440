type Side = Int where 1 <= it <= 4

// No two cells of a model this small have the same letter.
fn lettered(width: Side, depth: Side) -> Model {
  Model(width, depth, 2, cell => Material.of(65 + cell.x + 4 * cell.y + 32 * cell.z))
}

test "a cell holds what it was given, and there's air all around" {
  model = lettered(3, 2)
  expect model.cube(Vector { x: 2, y: 1, z: 1 }) == 'g'
  (x, y, z) = each((-1, 1, 0), (3, 0, 0), (0, -1, 1), (0, 2, 0), (0, 0, -1), (0, 0, 2))
  expect model.cube(Vector { x, y, z }) is none
}

test "a turn takes the front row to the right side" {
  model = lettered(3, 2).turned()
  expect (model.width, model.depth) == (2, 3)
  expect List.filled_by(3, y => model.cube(Vector { x: 1, y, z: 0 })) == ['A', 'B', 'C']
}

test "four turns change nothing" (width: Side, depth: Side) {
  model = lettered(width, depth)
  expect model.turned().turned().turned().turned() == model
}
