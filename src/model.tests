import ./samples { CellOf4, lettered, model_with, vector_of }
import ./turning { turn }

test "a cell holds what it was given, and there's air all around" {
  model = lettered(3, 2)
  expect model.cube(Vector { x: 2, y: 1, z: 1 }) == 'g'
  (x, y, z) = each((-1, 1, 0), (3, 0, 0), (0, -1, 1), (0, 2, 0), (0, 0, -1), (0, 0, 2))
  expect model.cube(Vector { x, y, z }) is none
}

test "a model stores only the smallest extent around its cubes, however it's turned" (
  listed: List<CellOf4>,
) {
  if listed.is_empty() { return }
  var model = model_with((4, 6, 5), listed.map(cell => vector_of(cell)))
  for _ in 0..4 {
    cells = model.cube_list().map(cube => cube.cell)
    expect cells.size == Set.of(listed).size
    Extent { low, high } = model.extent
    expect cells.any(cell => cell.x == low.x) and cells.any(cell => cell.x == high.x - 1)
    expect cells.any(cell => cell.y == low.y) and cells.any(cell => cell.y == high.y - 1)
    expect cells.any(cell => cell.z == low.z) and cells.any(cell => cell.z == high.z - 1)
    model = turn(model, 1)
  }
}
