import ./samples { lettered }
import ./turning { turn }

test "a cell holds what it was given, and there's air all around" {
  model = lettered(3, 2)
  expect model.cube(Vector { x: 2, y: 1, z: 1 }) == 'g'
  (x, y, z) = each((-1, 1, 0), (3, 0, 0), (0, -1, 1), (0, 2, 0), (0, 0, -1), (0, 0, 2))
  expect model.cube(Vector { x, y, z }) is none
}

type Place = Int where 0 <= it <= 3

test "a model stores only the smallest extent around its cubes, however it's turned" (
  places: List<(Place, Place, Place)>,
) {
  if places.is_empty() { return }
  var model = Model(4, 6, 5, cell => {
    if places.any(place => cell == Vector { x: place.0, y: place.1, z: place.2 }) {
      'a'
    } else {
      none
    }
  })

  for _ in 0..4 {
    cells = model.cube_list().map(cube => cube.cell)
    expect cells.size == Set.of(places).size
    Extent { low, high } = model.extent
    expect cells.any(cell => cell.x == low.x) and cells.any(cell => cell.x == high.x - 1)
    expect cells.any(cell => cell.y == low.y) and cells.any(cell => cell.y == high.y - 1)
    expect cells.any(cell => cell.z == low.z) and cells.any(cell => cell.z == high.z - 1)
    model = turn(model, 1)
  }
}
