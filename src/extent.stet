// The cells around a model's cubes, and the order in which they're stored.
part proofs/extent

import ./vector { Vector }

// The part of a grid that may have cubes, from `low` up to but not including `high`.
pub data Extent { low: Vector, high: Vector }
  where 0 <= low.x <= high.x, 0 <= low.y <= high.y, 0 <= low.z <= high.z

const no_cells = Extent { low: Vector { x: 0, y: 0, z: 0 }, high: Vector { x: 0, y: 0, z: 0 } }

// The smallest extent that holds each cell of a grid that has a cube.
pub fn Extent.around(
  width: Size,
  depth: Size,
  height: Size,
  has_cube: fn(Vector) -> Bool,
) -> Extent {
  claim every cell: Vector {
    if 0 <= cell.x < width and 0 <= cell.y < depth and 0 <= cell.z < height and has_cube(cell) {
      result.holds(cell)
    }
  }

  var extent = no_cells
  for z in 0..height {
    invariant extent.holds_cubes_before(0, 0, z, width, depth, has_cube)

    for y in 0..depth {
      invariant extent.holds_cubes_before(0, y, z, width, depth, has_cube)

      for x in 0..width {
        invariant extent.holds_cubes_before(x, y, z, width, depth, has_cube)

        cell = Vector { x, y, z }
        if not extent.holds(cell) and has_cube(cell) { extent = extent.including(cell) }
      }
    }
  }

  extent
}

pub fn Extent.holds(self, cell: Vector) -> Bool {
  @low.x <= cell.x < @high.x and @low.y <= cell.y < @high.y and @low.z <= cell.z < @high.z
}

pub spec fn Extent.encloses(self, other: Extent) -> Bool {
  every cell: Vector {
    if other.holds(cell) { @holds(cell) }
  }
}

fn Extent.size(self) -> Vector { @high.minus(@low) }

pub fn Extent.moved_by(self, shift: Vector) -> Extent {
  Extent { low: @low.plus(shift), high: @high.plus(shift) }
}

// The smallest extent that holds this one's cells and one more.
pub fn Extent.including(self, cell: Vector) -> Extent {
  next = cell.plus(Vector { x: 1, y: 1, z: 1 })
  if @low == @high { return Extent { low: cell, high: next } }
  Extent {
    low: Vector { x: min(@low.x, cell.x), y: min(@low.y, cell.y), z: min(@low.z, cell.z) },
    high: Vector { x: max(@high.x, next.x), y: max(@high.y, next.y), z: max(@high.z, next.z) },
  }
}

// Where a cell comes in a list of them all, by layer and then by row.
pub fn Extent.slot_of(self, cell: Vector) -> Int {
  require @holds(cell)

  (x, y, z) = (cell.x - @low.x, cell.y - @low.y, cell.z - @low.z)
  (z * (@high.y - @low.y) + y) * (@high.x - @low.x) + x
}

pub fn Extent.cell_in(self, slot: Size) -> Vector {
  proved require slot < @slot_count()
  claim @holds(result) and @slots_before(result.x, result.y, result.z) == slot

  size = @size()
  prove 0 <= slot / size.x < size.z * size.y
  @low.plus(Vector { x: slot % size.x, y: slot / size.x % size.y, z: slot / size.x / size.y })
}

// Lists a value for each cell, in that cell's slot.
pub fn Extent.map<T>(self, value_at: fn(Vector) -> T) -> List<T> {
  claim result.size == @slot_count()
  claim every cell: Vector {
    if @holds(cell) {
      result[@slots_before(cell.x, cell.y, cell.z)] == value_at(cell)
    }
  } by {
    @finds_cell(cell)
  }

  var values = List<T>()
  for z in @low.z..@high.z {
    invariant values.size == @slots_before(@low.x, @low.y, z)
    invariant every slot, value in values { value == value_at(@cell_of(slot)) }

    for y in @low.y..@high.y {
      invariant values.size == @slots_before(@low.x, y, z)
      invariant every slot, value in values { value == value_at(@cell_of(slot)) }

      for x in @low.x..@high.x {
        invariant values.size == @slots_before(x, y, z)
        invariant every slot, value in values { value == value_at(@cell_of(slot)) }

        proof @finds_cell(Vector { x, y, z })
        values.push(value_at(Vector { x, y, z }))
      }
    }
  }

  values
}
