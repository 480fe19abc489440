// A model is a box of cells, each of which is a cube of some material or is air.
import ./palette { Material }

// x runs from left to right, y from the front to the back, and z up from the ground.
pub data Vector { x: Int, y: Int, z: Int }

pub fn Vector.plus(self, other: Vector) -> Vector {
  Vector { x: @x + other.x, y: @y + other.y, z: @z + other.z }
}

pub fn Vector.times(self, factor: Int) -> Vector {
  Vector { x: @x * factor, y: @y * factor, z: @z * factor }
}

pub fn Vector.minus(self, other: Vector) -> Vector {
  Vector { x: @x - other.x, y: @y - other.y, z: @z - other.z }
}

pub fn Vector.dot(self, other: Vector) -> Int { @x * other.x + @y * other.y + @z * other.z }

// Rounds down, so a point over the size of a cube is the cell that it's in.
pub fn Vector.over(self, divisor: Int) -> Vector {
  Vector { x: @x.floor_div(divisor), y: @y.floor_div(divisor), z: @z.floor_div(divisor) }
}

pub type Model {
  pub readonly width: Size,
  pub readonly depth: Size,
  pub readonly height: Size,
  cubes: List<Material?>,
}

pub fn Model.new(
  width: Size,
  depth: Size,
  height: Size,
  cube_at: fn(Vector) -> Material?,
) -> Model {
  var cubes = List<Material?>()
  for z in 0..height {
    for y in 0..depth {
      for x in 0..width { cubes.push(cube_at(Vector { x, y, z })) }
    }
  }

  Model { width, depth, height, cubes }
}

// Everything outside the box is air.
pub fn Model.cube(self, cell: Vector) -> Material? {
  is_inside = 0 <= cell.x < @width and 0 <= cell.y < @depth and 0 <= cell.z < @height
  if is_inside { @cubes[(cell.z * @depth + cell.y) * @width + cell.x] } else { none }
}

// Turns the model a quarter turn about its middle, so that its front faces right.
pub fn Model.turned(self) -> Model {
  Model(@depth, @width, @height, cell => @cube(Vector {
    ..cell,
    x: cell.y,
    y: @depth - 1 - cell.x,
  }))
}
