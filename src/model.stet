// A model is a box of cells, each of which is a cube of some material or is air.
import ./palette { Material }

// x runs from left to right, y from the front to the back, and z up from the ground.
pub data Vector { x: Int, y: Int, z: Int }

pub fn Vector.plus(self, other: Vector) -> Vector {
  Vector { x: @x + other.x, y: @y + other.y, z: @z + other.z }
}

pub fn Vector.times(self, factor: Int) -> Vector {
  Vector { x: @x * factor, y: @y * factor, z: @z * factor }
}

pub fn Vector.minus(self, other: Vector) -> Vector {
  Vector { x: @x - other.x, y: @y - other.y, z: @z - other.z }
}

pub fn Vector.dot(self, other: Vector) -> Int { @x * other.x + @y * other.y + @z * other.z }

// Rounds down, so a point over the size of a cube is the cell that it's in.
pub fn Vector.over(self, divisor: Int) -> Vector {
  Vector { x: @x.floor_div(divisor), y: @y.floor_div(divisor), z: @z.floor_div(divisor) }
}

pub data Cube { cell: Vector, material: Material }

pub type Model {
  pub readonly width: Size,
  pub readonly depth: Size,
  pub readonly height: Size,
  cubes: List<Material?>,
}
  claim @cubes.size == @height * @depth * @width

pub fn Model.new(
  width: Size,
  depth: Size,
  height: Size,
  cube_at: fn(Vector) -> Material?,
) -> Model {
  claim result.width == width and result.depth == depth and result.height == height
  claim every cell: Vector {
    if result.encloses(cell) { result.cube(cell) == cube_at(cell) }
  }

  var cubes = List<Material?>()
  for z in 0..height {
    invariant cubes.size == z * depth * width
    invariant every at, cube in cubes { cube == cube_at(cell_of(at, width, depth)) }

    for y in 0..depth {
      invariant cubes.size == (z * depth + y) * width
      invariant every at, cube in cubes { cube == cube_at(cell_of(at, width, depth)) }

      for x in 0..width {
        invariant cubes.size == (z * depth + y) * width + x
        invariant every at, cube in cubes { cube == cube_at(cell_of(at, width, depth)) }

        proof finds_cell(Vector { x, y, z }, width, depth, height)
        cubes.push(cube_at(Vector { x, y, z }))
      }
    }
  }

  prove every cell: Vector {
    if 0 <= cell.x < width and 0 <= cell.y < depth and 0 <= cell.z < height {
      cubes[(cell.z * depth + cell.y) * width + cell.x] == cube_at(cell)
    }
  } by {
    finds_cell(cell, width, depth, height)
  }

  Model { width, depth, height, cubes }
}

// The cell whose cube is at this place in the list.
spec fn cell_of(at: Size, width: Size, depth: Size) -> Vector {
  opaque
  if width == 0 or depth == 0 { return Vector { x: 0, y: 0, z: 0 } }
  Vector { x: at % width, y: at / width % depth, z: at / width / depth }
}

proof fn finds_cell(cell: Vector, width: Size, depth: Size, height: Size) {
  require 0 <= cell.x < width, 0 <= cell.y < depth, 0 <= cell.z < height

  spec at = (cell.z * depth + cell.y) * width + cell.x
  claim 0 <= at < height * depth * width
  claim if at <= 1 << 56 { cell_of(at, width, depth) == cell }
}

pub spec fn Model.encloses(self, cell: Vector) -> Bool {
  0 <= cell.x < @width and 0 <= cell.y < @depth and 0 <= cell.z < @height
}

// Everything outside the box is air.
pub fn Model.cube(self, cell: Vector) -> Material? {
  claim never panics
  claim if result is not none { @encloses(cell) }

  is_inside = 0 <= cell.x < @width and 0 <= cell.y < @depth and 0 <= cell.z < @height
  if is_inside { @cubes[(cell.z * @depth + cell.y) * @width + cell.x] } else { none }
}

pub fn Model.set(edit self, cell: Vector, material: Material) {
  require 0 <= cell.x < @width, 0 <= cell.y < @depth, 0 <= cell.z < @height
  claim @width == old @width and @depth == old @depth and @height == old @height
  claim every other: Vector {
    @cube(other) == if other == cell { material } else { (old self).cube(other) }
  }

  @cubes[(cell.z * @depth + cell.y) * @width + cell.x] = material
}

// Each cell that isn't air, with its material.
pub fn Model.cube_list(self) -> List<Cube> {
  claim every listed in result { @cube(listed.cell) == listed.material }
  claim every cell: Vector {
    if @cube(cell) is not none {
      any listed in result { listed.cell == cell }
    }
  }

  var found = List<Cube>()
  for at, cube in @cubes {
    invariant every cell: Vector {
      if @cube(cell) is not none and (cell.z * @depth + cell.y) * @width + cell.x < at {
        any listed in found { listed.cell == cell }
      }
    }

    if cube is some(material) {
      cell = Vector { x: at % @width, y: at / @width % @depth, z: at / @width / @depth }
      found.push(Cube { cell, material })
    }
  }

  found
}

// Turns the model a quarter turn about its middle, so that its front faces right.
pub fn Model.turned(self) -> Model {
  claim result.is_turn_of(self)

  Model(@depth, @width, @height, cell => @cube(Vector {
    ..cell,
    x: cell.y,
    y: @depth - 1 - cell.x,
  }))
}

pub spec fn Model.is_turn_of(self, before: Model) -> Bool {
  @width == before.depth
    and @depth == before.width
    and @height == before.height
    and every cell: Vector {
      if before.encloses(cell) {
        @cube(Vector { x: before.depth - 1 - cell.y, y: cell.x, z: cell.z }) == before.cube(cell)
      }
    }
}
