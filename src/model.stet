// A model is a grid of cells, each of which is a cube of some material or is air.
import ./extent { Extent }
import ./palette { Material }
import ./vector { Vector }

pub data Cube { cell: Vector, material: Material }

// Only the extent is stored and drawn, so the air around it takes no memory or time.
pub type Model {
  pub readonly width: Size,
  pub readonly depth: Size,
  pub readonly height: Size,
  pub readonly extent: Extent,  // Every cube is inside it.
  cubes: List<Material?>,
}
  claim @extent.high.x <= @width and @extent.high.y <= @depth and @extent.high.z <= @height
  claim @cubes.size == @extent.slot_count()

// Its extent is the smallest that holds its cubes.
pub fn Model.new(
  width: Size,
  depth: Size,
  height: Size,
  cube_at: fn(Vector) -> Material?,
) -> Model {
  claim result.width == width and result.depth == depth and result.height == height
  claim every cell: Vector {
    if result.has_cell(cell) { result.cube(cell) == cube_at(cell) }
  }

  extent = Extent.around(width, depth, height, cell => cube_at(cell) is not none)
  Model.within(extent, width, depth, height, cube_at)
}

// A model that's air outside this extent.
pub fn Model.within(
  extent: Extent,
  width: Size,
  depth: Size,
  height: Size,
  cube_at: fn(Vector) -> Material?,
) -> Model {
  require extent.high.x <= width, extent.high.y <= depth, extent.high.z <= height
  claim result.width == width and result.depth == depth and result.height == height
  claim result.extent == extent
  claim every cell: Vector {
    if extent.holds(cell) { result.cube(cell) == cube_at(cell) }
  }

  Model { width, depth, height, extent, cubes: extent.map(cube_at) }
}

pub spec fn Model.has_cell(self, cell: Vector) -> Bool {
  0 <= cell.x < @width and 0 <= cell.y < @depth and 0 <= cell.z < @height
}

// Everything outside the extent is air.
pub fn Model.cube(self, cell: Vector) -> Material? {
  claim never panics
  claim if result is not none { @has_cell(cell) and @extent.holds(cell) }

  if @extent.holds(cell) { @cubes[@extent.slot_of(cell)] } else { none }
}

pub fn Model.set(edit self, cell: Vector, material: Material) {
  require @extent.holds(cell)
  claim @width == old @width and @depth == old @depth and @height == old @height
  claim every other: Vector {
    @cube(other) == if other == cell { material } else { (old self).cube(other) }
  }

  proof @extent.has_own_slot(cell)
  @cubes[@extent.slot_of(cell)] = material
}

// Each cell that isn't air, with its material.
pub fn Model.cube_list(self) -> List<Cube> {
  claim every listed in result { @cube(listed.cell) == listed.material }
  claim every cell: Vector {
    if @cube(cell) is not none {
      any listed in result { listed.cell == cell }
    }
  }

  var found = List<Cube>()
  for at, cube in @cubes {
    invariant every cell: Vector {
      if @cube(cell) is not none and @extent.slot_of(cell) < at {
        any listed in found { listed.cell == cell }
      }
    }

    if cube is some(material) {
      cell = @extent.cell_in(at)
      proof @extent.has_own_slot(cell)
      found.push(Cube { cell, material })
    }
  }

  found
}
