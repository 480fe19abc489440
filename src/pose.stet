// A pose is one frame of a model or part: cubes on a base, which they may overhang.
part proofs/pose

import ./camera { Scale }
import ./model { Cube, Model }
import ./palette { Material }
import ./projection { Scene }
import ./vector { Vector }
import ./view { Facing }

// How many cubes from the anchor a put may reach, along each axis.
const max_reach = 128

// The way that a piece's front is turned. East is to the right as layers are typed.
pub type Heading = south | east | north | west

pub type Paint = Map<Material, Material>

// `at` goes from the front left corner of the host's base to that of the piece's turned base.
pub data Placement { facing: Heading, at: Vector, paint: Paint } where at.z >= 0

pub data TooFar {}

// The grid overhangs opposite sides of the base equally, so its middle, where a view's anchor goes,
// is always the base's middle.
pub type Pose {
  pub readonly base_width: Size,
  pub readonly base_depth: Size,
  pub readonly grid: Model,
  corner: Vector,  // The grid's cell at the front left corner of the base.
}
  claim @corner.x >= 0 and @corner.y >= 0 and @corner.z == 0
  claim @grid.width == @base_width + 2 * @corner.x and @grid.depth == @base_depth + 2 * @corner.y

// A typed grid stands on a base of its own size.
pub fn Pose.new(take grid: Model) -> Pose {
  Pose { base_width: grid.width, base_depth: grid.depth, grid, corner: Vector { x: 0, y: 0, z: 0 } }
}

// The base alone, with no cubes.
pub fn Pose.turned_base(self, facing: Heading) -> Pose {
  claim every spot: Spot { result.cube_at(spot) is none }

  (width, depth) = match facing {
    :south | :north => (@base_width, @base_depth)
    :east | :west => (@base_depth, @base_width)
  }

  Pose(Model(width, depth, 0, _ => none))
}

pub fn Pose.put(edit self, piece: Pose, placement: Placement) {
  claim @has_base_of(old self)

  // Each of the piece's cubes replaces what was there, and nothing else changes.
  claim if succeeds {
    every spot: Spot {
      @cube_at(spot) == (piece.brings(placement, spot) else (old self).cube_at(spot))
    }
  }

  claim fails == any spot: Spot {
    piece.brings(placement, spot) is not none and (old self).is_too_far(spot)
  }

  cubes = piece.placed_cubes(placement)
  if not cubes.all(cube => @is_in_reach(cube.cell)) { fail TooFar {} }
  @make_room(cubes)
  for at, cube in cubes {
    invariant every spot: Spot {
      @cube_at(spot)
        == if fills(cubes[..at], spot) {
          piece.brings(placement, spot)
        } else {
          (old self).cube_at(spot)
        }
    }

    @grid.set(cube.cell.plus(@corner), cube.material)
  }
}

// Their cells are counted from the corner of the host's base.
fn Pose.placed_cubes(self, placement: Placement) -> List<Cube> {
  claim every cube in result { @brings(placement, spot_at(cube.cell)) == cube.material }
  claim every spot: Spot {
    if @brings(placement, spot) is not none { fills(result, spot) }
  }

  @grid.cube_list().map(cube => Cube {
    cell: @turned_cell(cube.cell, placement.facing).plus(placement.at),
    material: placement.paint.get(cube.material) else cube.material,
  })
}

// Where a cell of the grid is after a turn, from the front left corner of the turned base.
fn Pose.turned_cell(self, cell: Vector, facing: Heading) -> Vector {
  Vector { x, y, z } = cell.minus(@corner)
  (from_right, from_back) = (@base_width - 1 - x, @base_depth - 1 - y)
  match facing {
    :south => Vector { x, y, z }
    :east => Vector { x: from_back, y: x, z }
    :north => Vector { x: from_right, y: from_back, z }
    :west => Vector { x: y, y: from_right, z }
  }
}

fn Pose.is_in_reach(self, cell: Vector) -> Bool {
  // These are in half cubes, from the anchor to the cube's middle.
  (x, y) = (2 * cell.x + 1 - @base_width, 2 * cell.y + 1 - @base_depth)
  max(x.abs(), y.abs()) < 2 * max_reach and cell.z < max_reach
}

// Grows the grid and its extent just enough to hold these cubes, whose cells are counted from the
// base's corner.
fn Pose.make_room(edit self, cubes: [Cube]) {
  claim @has_base_of(old self)
  claim every spot: Spot { @cube_at(spot) == (old self).cube_at(spot) }

  var corner = @corner, height = @grid.height
  for Cube { cell, .. } in cubes {
    corner.x = max(corner.x, max(-cell.x, cell.x + 1 - @base_width))
    corner.y = max(corner.y, max(-cell.y, cell.y + 1 - @base_depth))
    height = max(height, cell.z + 1)
  }

  shift = corner.minus(@corner)
  var extent = @grid.extent.moved_by(shift)
  for Cube { cell, .. } in cubes {
    invariant extent.encloses(@grid.extent.moved_by(shift))

    extent = extent.including(cell.plus(corner))
  }

  if corner == @corner and extent == @grid.extent { return }
  grid = Model.within(
    extent,
    @base_width + 2 * corner.x,
    @base_depth + 2 * corner.y,
    height,
    cell => @grid.cube(cell.minus(shift)),
  )
  @grid = grid
  @corner = corner
}
