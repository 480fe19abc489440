// What a put ought to do. This works back from the host to the piece, where the code works forward.
part of pose

// A cell that's counted from the front left corner of a base. Unlike a Vector, it has no limit.
pub spec data Spot { x: Int, y: Int, z: Int }

spec fn spot_at(cell: Vector) -> Spot { Spot { x: cell.x, y: cell.y, z: cell.z } }

spec fn fills(cubes: [Cube], spot: Spot) -> Bool {
  any cube in cubes { spot_at(cube.cell) == spot }
}

pub spec fn Pose.cube_at(self, spot: Spot) -> Material? {
  (x, y, z) = (spot.x + @corner.x, spot.y + @corner.y, spot.z)
  is_inside = 0 <= x < @grid.width and 0 <= y < @grid.depth and 0 <= z < @grid.height
  if is_inside { @grid.cube(Vector { x, y, z }) } else { none }
}

// The spot of this piece that lands on a spot of its host.
spec fn Pose.source(self, placement: Placement, spot: Spot) -> Spot {
  (x, y, z) = (spot.x - placement.at.x, spot.y - placement.at.y, spot.z - placement.at.z)
  match placement.facing {
    :south => Spot { x, y, z }
    :east => Spot { x: y, y: @base_depth - 1 - x, z }
    :north => Spot { x: @base_width - 1 - x, y: @base_depth - 1 - y, z }
    :west => Spot { x: @base_width - 1 - y, y: x, z }
  }
}

pub spec fn Pose.brings(self, placement: Placement, spot: Spot) -> Material? {
  material = try @cube_at(@source(placement, spot))
  if placement.paint.has(material) { placement.paint[material] } else { material }
}

// A side of this cell is more than 128 cubes from the middle of the base.
spec fn Pose.is_too_far(self, spot: Spot) -> Bool {
  2 * spot.x < @base_width - 256
    or 2 * (spot.x + 1) > @base_width + 256
    or 2 * spot.y < @base_depth - 256
    or 2 * (spot.y + 1) > @base_depth + 256
    or spot.z + 1 > 128
}

// However differently two poses overhang one base, a cube at the same place on it is drawn at the
// same place from the anchor, in every facing.
pub proof fn the_rest_stays_still(
  a: Pose,
  b: Pose,
  in_a: Vector,
  in_b: Vector,
  scale: Scale,
  facing: Facing,
) {
  require a.has_base_of(b), a.spot_of(in_a) == b.spot_of(in_b)
  claim Scene { model: a.grid, scale, facing }.block(in_a)
    == Scene { model: b.grid, scale, facing }.block(in_b)
}

// Where a cell of the grid is on the base.
spec fn Pose.spot_of(self, cell: Vector) -> Spot {
  Spot { x: cell.x - @corner.x, y: cell.y - @corner.y, z: cell.z }
}

pub spec fn Pose.has_base_of(self, other: Pose) -> Bool {
  @base_width == other.base_width and @base_depth == other.base_depth
}
