// A model is a grid of cells, each of which is a cube of some material or is air.
import ./extent { Extent, no_cells }
import ./palette { Material }
import ./vector { Vector }

pub data Cube { cell: Vector, material: Material }

// Only the extent is stored and drawn, so the air around it takes no memory or time.
pub type Model {
  pub readonly width: Size,
  pub readonly depth: Size,
  pub readonly height: Size,
  pub readonly extent: Extent,  // Every cube is inside it.
  cubes: List<Material?>,
}
  claim @extent.high.x <= @width and @extent.high.y <= @depth and @extent.high.z <= @height
  claim @cubes.size == @extent.size().z * @extent.size().y * @extent.size().x

// Its extent is the smallest that holds its cubes.
pub fn Model.new(
  width: Size,
  depth: Size,
  height: Size,
  cube_at: fn(Vector) -> Material?,
) -> Model {
  claim result.width == width and result.depth == depth and result.height == height
  claim every cell: Vector {
    if result.has_cell(cell) { result.cube(cell) == cube_at(cell) }
  }

  var extent = no_cells
  for z in 0..height {
    invariant every cell: Vector {
      if comes_before(cell, Vector { x: 0, y: 0, z }, width, depth) {
        extent.holds(cell) or cube_at(cell) is none
      }
    }

    for y in 0..depth {
      invariant every cell: Vector {
        if comes_before(cell, Vector { x: 0, y, z }, width, depth) {
          extent.holds(cell) or cube_at(cell) is none
        }
      }

      for x in 0..width {
        invariant every cell: Vector {
          if comes_before(cell, Vector { x, y, z }, width, depth) {
            extent.holds(cell) or cube_at(cell) is none
          }
        }

        cell = Vector { x, y, z }
        if not extent.holds(cell) and cube_at(cell) is not none { extent = extent.including(cell) }
      }
    }
  }

  Model.within(extent, width, depth, height, cube_at)
}

// The cell is in the grid, and a loop by layer and then by row gets to it before `next`.
spec fn comes_before(cell: Vector, next: Vector, width: Size, depth: Size) -> Bool {
  0 <= cell.x < width
    and 0 <= cell.y < depth
    and 0 <= cell.z
    and (cell.z < next.z
      or (cell.z == next.z and (cell.y < next.y or (cell.y == next.y and cell.x < next.x))))
}

// A model that's air outside this extent.
pub fn Model.within(
  extent: Extent,
  width: Size,
  depth: Size,
  height: Size,
  cube_at: fn(Vector) -> Material?,
) -> Model {
  require extent.high.x <= width, extent.high.y <= depth, extent.high.z <= height
  claim result.width == width and result.depth == depth and result.height == height
  claim result.extent == extent
  claim every cell: Vector {
    if extent.holds(cell) { result.cube(cell) == cube_at(cell) }
  }

  size = extent.size()
  cubes = list_cells(size.x, size.y, size.z, offset => cube_at(extent.low.plus(offset)))
  prove every cell: Vector {
    if extent.holds(cell) { cubes[extent.slot_of(cell)] == cube_at(cell) }
  } by {
    spec offset = Vector {
      x: cell.x - extent.low.x,
      y: cell.y - extent.low.y,
      z: cell.z - extent.low.z,
    }

    prove extent.low.plus(offset) == cell
    prove extent.slot_of(cell) == (offset.z * size.y + offset.y) * size.x + offset.x
    prove cubes[(offset.z * size.y + offset.y) * size.x + offset.x]
      == cube_at(extent.low.plus(offset))
  }

  Model { width, depth, height, extent, cubes }
}

fn list_cells(
  width: Size,
  depth: Size,
  height: Size,
  cube_at: fn(Vector) -> Material?,
) -> List<Material?> {
  claim result.size == height * depth * width
  claim every cell: Vector {
    if 0 <= cell.x < width and 0 <= cell.y < depth and 0 <= cell.z < height {
      result[(cell.z * depth + cell.y) * width + cell.x] == cube_at(cell)
    }
  } by {
    finds_cell(cell, width, depth, height)
  }

  var cubes = List<Material?>()
  for z in 0..height {
    invariant cubes.size == z * depth * width
    invariant every at, cube in cubes { cube == cube_at(cell_of(at, width, depth)) }

    for y in 0..depth {
      invariant cubes.size == (z * depth + y) * width
      invariant every at, cube in cubes { cube == cube_at(cell_of(at, width, depth)) }

      for x in 0..width {
        invariant cubes.size == (z * depth + y) * width + x
        invariant every at, cube in cubes { cube == cube_at(cell_of(at, width, depth)) }

        proof finds_cell(Vector { x, y, z }, width, depth, height)
        cubes.push(cube_at(Vector { x, y, z }))
      }
    }
  }

  cubes
}

// The cell whose cube is at this slot in the list.
spec fn cell_of(at: Size, width: Size, depth: Size) -> Vector {
  opaque
  if width == 0 or depth == 0 { return Vector { x: 0, y: 0, z: 0 } }
  Vector { x: at % width, y: at / width % depth, z: at / width / depth }
}

proof fn finds_cell(cell: Vector, width: Size, depth: Size, height: Size) {
  require 0 <= cell.x < width, 0 <= cell.y < depth, 0 <= cell.z < height

  spec at = (cell.z * depth + cell.y) * width + cell.x
  claim 0 <= at < height * depth * width
  claim if at <= 1 << 56 { cell_of(at, width, depth) == cell }
}

proof fn has_own_slot(model: Model, a: Vector, b: Vector) {
  require model.extent.holds(a), model.extent.holds(b), a != b
  claim model.extent.slot_of(a) != model.extent.slot_of(b)

  size = model.extent.size()
  finds_cell(a.minus(model.extent.low), size.x, size.y, size.z)
  finds_cell(b.minus(model.extent.low), size.x, size.y, size.z)
}

pub spec fn Model.has_cell(self, cell: Vector) -> Bool {
  0 <= cell.x < @width and 0 <= cell.y < @depth and 0 <= cell.z < @height
}

// Everything outside the extent is air.
pub fn Model.cube(self, cell: Vector) -> Material? {
  claim never panics
  claim if result is not none { @has_cell(cell) and @extent.holds(cell) }

  if @extent.holds(cell) { @cubes[@extent.slot_of(cell)] } else { none }
}

pub fn Model.set(edit self, cell: Vector, material: Material) {
  require @extent.holds(cell)
  claim @width == old @width and @depth == old @depth and @height == old @height
  claim every other: Vector {
    @cube(other) == if other == cell { material } else { (old self).cube(other) }
  }

  prove every other: Vector {
    if @extent.holds(other) and other != cell { @extent.slot_of(other) != @extent.slot_of(cell) }
  } by {
    has_own_slot(self, cell, other)
  }

  @cubes[@extent.slot_of(cell)] = material
}

// Each cell that isn't air, with its material.
pub fn Model.cube_list(self) -> List<Cube> {
  claim every listed in result { @cube(listed.cell) == listed.material }
  claim every cell: Vector {
    if @cube(cell) is not none {
      any listed in result { listed.cell == cell }
    }
  }

  size = @extent.size()
  var found = List<Cube>()
  for at, cube in @cubes {
    invariant every cell: Vector {
      if @cube(cell) is not none and @extent.slot_of(cell) < at {
        any listed in found { listed.cell == cell }
      }
    }

    if cube is some(material) {
      offset = Vector { x: at % size.x, y: at / size.x % size.y, z: at / size.x / size.y }
      cell = @extent.low.plus(offset)
      prove @extent.holds(cell) and @extent.slot_of(cell) == at
      prove every other: Vector {
        if @extent.holds(other) and other != cell { @extent.slot_of(other) != at }
      } by {
        has_own_slot(self, cell, other)
      }

      found.push(Cube { cell, material })
    }
  }

  found
}

// Turns the model a quarter turn about its middle, so that its front faces right.
pub fn Model.turned(self) -> Model {
  claim result.is_turn_of(self)

  Extent { low, high } = @extent
  extent = Extent {
    low: Vector { ..low, x: @depth - high.y, y: low.x },
    high: Vector { ..high, x: @depth - low.y, y: high.x },
  }

  Model.within(extent, @depth, @width, @height, cell => @cube(Vector {
    ..cell,
    x: cell.y,
    y: @depth - 1 - cell.x,
  }))
}

pub spec fn Model.is_turn_of(self, before: Model) -> Bool {
  @width == before.depth
    and @depth == before.width
    and @height == before.height
    and every cell: Vector {
      if before.has_cell(cell) {
        @cube(Vector { x: before.depth - 1 - cell.y, y: cell.x, z: cell.z }) == before.cube(cell)
      }
    }
}
