// The cells around a model's cubes, and the order in which they're stored.
import ./vector { Vector }

// The part of a grid that may have cubes, from `low` up to but not including `high`.
pub data Extent { low: Vector, high: Vector }
  where 0 <= low.x <= high.x, 0 <= low.y <= high.y, 0 <= low.z <= high.z

pub const no_cells = Extent { low: Vector { x: 0, y: 0, z: 0 }, high: Vector { x: 0, y: 0, z: 0 } }

pub fn Extent.holds(self, cell: Vector) -> Bool {
  @low.x <= cell.x < @high.x and @low.y <= cell.y < @high.y and @low.z <= cell.z < @high.z
}

pub spec fn Extent.encloses(self, other: Extent) -> Bool {
  every cell: Vector {
    if other.holds(cell) { @holds(cell) }
  }
}

pub fn Extent.size(self) -> Vector { @high.minus(@low) }

pub fn Extent.moved_by(self, shift: Vector) -> Extent {
  Extent { low: @low.plus(shift), high: @high.plus(shift) }
}

// The smallest extent that holds this one's cells and one more.
pub fn Extent.including(self, cell: Vector) -> Extent {
  next = cell.plus(Vector { x: 1, y: 1, z: 1 })
  if @low == @high { return Extent { low: cell, high: next } }
  Extent {
    low: Vector { x: min(@low.x, cell.x), y: min(@low.y, cell.y), z: min(@low.z, cell.z) },
    high: Vector { x: max(@high.x, next.x), y: max(@high.y, next.y), z: max(@high.z, next.z) },
  }
}

// Where a cell comes in a list of them all, by layer and then by row.
pub fn Extent.slot_of(self, cell: Vector) -> Int {
  require @holds(cell)

  (x, y, z) = (cell.x - @low.x, cell.y - @low.y, cell.z - @low.z)
  (z * (@high.y - @low.y) + y) * (@high.x - @low.x) + x
}
