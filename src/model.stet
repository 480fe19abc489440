// A model is a box of cells, each of which is a cube of some material or is air.
import ./palette { Material }

// x runs from left to right, y from the front to the back, and z up from the ground.
pub data Vector { x: Int, y: Int, z: Int }

pub fn Vector.plus(self, other: Vector) -> Vector {
  Vector { x: @x + other.x, y: @y + other.y, z: @z + other.z }
}

pub fn Vector.times(self, factor: Int) -> Vector {
  Vector { x: @x * factor, y: @y * factor, z: @z * factor }
}

pub fn Vector.minus(self, other: Vector) -> Vector {
  Vector { x: @x - other.x, y: @y - other.y, z: @z - other.z }
}

pub fn Vector.dot(self, other: Vector) -> Int { @x * other.x + @y * other.y + @z * other.z }

// Rounds down, so a point over the size of a cube is the cell that it's in.
pub fn Vector.over(self, divisor: Int) -> Vector {
  Vector { x: @x.floor_div(divisor), y: @y.floor_div(divisor), z: @z.floor_div(divisor) }
}

pub type Model {
  pub readonly width: Size,
  pub readonly depth: Size,
  pub readonly height: Size,
  cubes: List<Material?>,
}
  claim @cubes.size == @height * @depth * @width

pub fn Model.new(
  width: Size,
  depth: Size,
  height: Size,
  cube_at: fn(Vector) -> Material?,
) -> Model {
  claim result.width == width and result.depth == depth and result.height == height
  claim every cell: Vector {
    if result.encloses(cell) { result.cube(cell) == cube_at(cell) }
  }

  cubes = List.filled_by(height * depth * width, at => {
    row = at / width
    cube_at(Vector { x: at % width, y: row % depth, z: row / depth })
  })

  prove every cell: Vector {
    if 0 <= cell.x < width and 0 <= cell.y < depth and 0 <= cell.z < height {
      cubes[(cell.z * depth + cell.y) * width + cell.x] == cube_at(cell)
    }
  } by {
    splits(cell.z, cell.y, height, depth)
    splits(cell.z * depth + cell.y, cell.x, height * depth, width)
  }

  Model { width, depth, height, cubes }
}

// A place in a grid gives back the row and the column that it was made from.
proof fn splits(row: Int, column: Int, rows: Int, columns: Int) {
  require 0 <= row < rows, 0 <= column < columns
  claim 0 <= row * columns + column < rows * columns
  claim (row * columns + column) / columns == row and (row * columns + column) % columns == column
}

pub spec fn Model.encloses(self, cell: Vector) -> Bool {
  0 <= cell.x < @width and 0 <= cell.y < @depth and 0 <= cell.z < @height
}

// Everything outside the box is air.
pub fn Model.cube(self, cell: Vector) -> Material? {
  claim never panics
  claim if result is not none { @encloses(cell) }

  is_inside = 0 <= cell.x < @width and 0 <= cell.y < @depth and 0 <= cell.z < @height
  if is_inside { @cubes[(cell.z * @depth + cell.y) * @width + cell.x] } else { none }
}

// Turns the model a quarter turn about its middle, so that its front faces right.
pub fn Model.turned(self) -> Model {
  claim result.is_turn_of(self)

  Model(@depth, @width, @height, cell => @cube(Vector {
    ..cell,
    x: cell.y,
    y: @depth - 1 - cell.x,
  }))
}

pub spec fn Model.is_turn_of(self, before: Model) -> Bool {
  @width == before.depth
    and @depth == before.width
    and @height == before.height
    and every cell: Vector {
      if before.encloses(cell) {
        @cube(Vector { x: before.depth - 1 - cell.y, y: cell.x, z: cell.z }) == before.cube(cell)
      }
    }
}
