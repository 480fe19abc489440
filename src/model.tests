type Side = Int where 1 <= it <= 4

// No two cells of a model this small have the same letter.
fn lettered(width: Side, depth: Side) -> Model {
  Model(width, depth, 2, cell => Material.of(65 + cell.x + 4 * cell.y + 32 * cell.z))
}

test "a cell holds what it was given, and there's air all around" {
  model = lettered(3, 2)
  expect model.cube(Vector { x: 2, y: 1, z: 1 }) == 'g'
  (x, y, z) = each((-1, 1, 0), (3, 0, 0), (0, -1, 1), (0, 2, 0), (0, 0, -1), (0, 0, 2))
  expect model.cube(Vector { x, y, z }) is none
}

test "a turn takes the front row to the right side" {
  model = lettered(3, 2).turned()
  expect (model.width, model.depth) == (2, 3)
  expect List.filled_by(3, y => model.cube(Vector { x: 1, y, z: 0 })) == ['A', 'B', 'C']
}

test "four turns change nothing" (width: Side, depth: Side) {
  model = lettered(width, depth)
  expect model.turned().turned().turned().turned() == model
}

type Place = Int where 0 <= it <= 3

test "a model stores only the smallest extent around its cubes, however it's turned" (
  places: List<(Place, Place, Place)>,
) {
  if places.is_empty() { return }
  var model = Model(4, 6, 5, cell => {
    if places.any(place => cell == Vector { x: place.0, y: place.1, z: place.2 }) {
      'a'
    } else {
      none
    }
  })

  for _ in 0..4 {
    cells = model.cube_list().map(cube => cube.cell)
    expect cells.size == Set.of(places).size
    Extent { low, high } = model.extent
    expect cells.any(cell => cell.x == low.x) and cells.any(cell => cell.x == high.x - 1)
    expect cells.any(cell => cell.y == low.y) and cells.any(cell => cell.y == high.y - 1)
    expect cells.any(cell => cell.z == low.z) and cells.any(cell => cell.z == high.z - 1)
    model = model.turned()
  }
}
