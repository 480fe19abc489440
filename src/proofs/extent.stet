// What the loops over an extent have done so far, and why each cell has a slot of its own.
part of extent

// It holds every cube that a scan of the grid, by layer and then by row, meets before (x, y, z).
spec fn Extent.holds_cubes_before(
  self,
  x: Int,
  y: Int,
  z: Int,
  width: Size,
  depth: Size,
  has_cube: fn(Vector) -> Bool,
) -> Bool {
  every cell: Vector {
    if 0 <= cell.x < width
        and 0 <= cell.y < depth
        and 0 <= cell.z
        and (cell.z < z or (cell.z == z and (cell.y < y or (cell.y == y and cell.x < x)))) {
      @holds(cell) or not has_cube(cell)
    }
  }
}

pub spec fn Extent.slot_count(self) -> Int {
  (@high.z - @low.z) * (@high.y - @low.y) * (@high.x - @low.x)
}

// How many of its cells a loop by layer and then by row visits before (x, y, z).
spec fn Extent.slots_before(self, x: Int, y: Int, z: Int) -> Int {
  ((z - @low.z) * (@high.y - @low.y) + (y - @low.y)) * (@high.x - @low.x) + (x - @low.x)
}

// The cell that has this slot. For a slot that no cell has, any answer will do.
spec fn Extent.cell_of(self, slot: Int) -> Vector {
  opaque
  (width, depth) = (@high.x - @low.x, @high.y - @low.y)
  if width == 0 or depth == 0 or slot < 0 { return @low }
  (x, y, z) = (@low.x + slot % width, @low.y + slot / width % depth, @low.z + slot / width / depth)
  if z < @high.z { Vector { x, y, z } } else { @low }
}

proof fn Extent.finds_cell(self, cell: Vector) {
  require @holds(cell)

  spec slot = @slots_before(cell.x, cell.y, cell.z)
  claim 0 <= slot < @slot_count()
  claim @cell_of(slot) == cell

  spec row = (cell.z - @low.z) * (@high.y - @low.y) + (cell.y - @low.y)
  divides_back(row, cell.x - @low.x, @high.x - @low.x)
  divides_back(cell.z - @low.z, cell.y - @low.y, @high.y - @low.y)
}

proof fn divides_back(whole: Int, rest: Int, divisor: Int) {
  require whole >= 0, 0 <= rest < divisor
  claim (whole * divisor + rest) / divisor == whole and (whole * divisor + rest) % divisor == rest
}

pub proof fn Extent.has_own_slot(self, cell: Vector) {
  require @holds(cell)
  claim every other: Vector {
    if @holds(other) and other != cell {
      @slots_before(other.x, other.y, other.z) != @slots_before(cell.x, cell.y, cell.z)
    }
  } by {
    @finds_cell(cell)
    @finds_cell(other)
  }
}
