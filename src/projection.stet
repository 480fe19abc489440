// Which pixels a view ought to cover. This is only for claims. It projects each cube forward from
// the ground point, and shares no rays, canvas or turning with the code that draws.
//
// A pixel (x, y) is counted right and down from the anchor.
import ./camera { Scale, rise, slant }
import ./model { Model }
import ./vector { Vector }
import ./view { Facing }

// Unlike an Int in an `every`, these have no limit.
pub spec data Pixel { x: Int, y: Int }

pub spec data Scene { model: Model, scale: Scale, facing: Facing }

pub spec fn Scene.covers(self, x: Int, y: Int) -> Bool {
  opaque
  any cell: Vector { @model.cube(cell) is not none and @block(cell).covers(x, y) }
}

// The pixel is on a cube, or beside one that is, where the outline goes.
pub spec fn Scene.touches(self, x: Int, y: Int) -> Bool {
  @covers(x, y) or @covers(x - 1, y) or @covers(x + 1, y) or @covers(x, y - 1) or @covers(x, y + 1)
}

// The ground at this pixel is in the shadow of a cube.
pub spec fn Scene.shades(self, x: Int, y: Int) -> Bool {
  opaque
  any cell: Vector { @model.cube(cell) is not none and @block(cell).shades(x, y) }
}

// Where a cube's middle is, as the viewer sees it. The sizes and distances are in sixteenths of a
// pixel, and `away` is over the ground, which the screen shows at half its length.
pub spec data Block { is_diagonal: Bool, edge: Int, rise: Int, right: Int, away: Int, level: Int }

pub spec fn Scene.block(self, cell: Vector) -> Block {
  // Every facing measures from the same point: the middle of the grid, under its bottom layer.
  // These are in half cubes.
  (x, y, level) = (2 * cell.x + 1 - @model.width, 2 * cell.y + 1 - @model.depth, 2 * cell.z + 1)
  (is_diagonal, right, away) = match @facing {
    :south => (false, x, y)
    :south_east => (true, x - y, x + y)
    :east => (false, -y, x)
    :north_east => (true, -x - y, x - y)
    :north => (false, -x, -y)
    :north_west => (true, y - x, -x - y)
    :west => (false, y, -x)
    :south_west => (true, x + y, y - x)
  }

  edge = if is_diagonal { 2 * slant(@scale) } else { 8 * @scale }
  Block { is_diagonal, edge, rise: 8 * rise(@scale), right: edge * right, away: edge * away, level }
}

// A pixel whose middle is exactly on the line between two cubes belongs to just one of them.
spec fn is_within(offset: Int, reach: Int) -> Bool { -reach <= offset < reach }

// A cube is a hexagon from a corner, and a rectangle from the front.
pub spec fn Block.covers(self, x: Int, y: Int) -> Bool {
  across = 16 * x + 8 - @right
  down = 2 * (16 * y + 8 + @level * @rise) + @away
  if @is_diagonal {
    is_within(-across, 2 * @edge)
      and is_within(down + across, 2 * @rise + 2 * @edge)
      and is_within(down - across, 2 * @rise + 2 * @edge)
  } else {
    is_within(-across, @edge) and is_within(down, 2 * @rise + @edge)
  }
}

// A cube's shadow is its footprint, drawn out to the right and away. Each cube of height draws it
// out by 5/9 of an edge, or by 7/9 in a diagonal view.
pub spec fn Block.shades(self, x: Int, y: Int) -> Bool {
  fall = @edge * if @is_diagonal { 7 } else { 5 }
  across = 9 * (16 * x + 8 - @right) - @level * fall
  back = 9 * (-2 * (16 * y + 8) - @away) - @level * fall
  if @is_diagonal {
    is_within(back - across, 18 * @edge) and is_within(back + across, 18 * @edge + 2 * fall)
  } else {
    is_within(back - across, 18 * @edge)
      and is_within(-across, 9 * @edge + fall)
      and is_within(back, 9 * @edge + fall)
  }
}

// These say what the artist would notice first, in case the shapes above were wrong.

// The pixel that a cube's middle falls in is never clear, though it may show another cube.
pub proof fn no_cube_vanishes(scene: Scene, cell: Vector) {
  require scene.model.cube(cell) is not none

  spec block = scene.block(cell)
  spec x = block.right.floor_div(16)
  spec y = (-block.away - 2 * block.level * block.rise).floor_div(32)
  claim scene.touches(x, y)
}

// A post on the middle of the grid stands on the anchor, whichever way the model faces.
pub proof fn middle_stays_still(scene: Scene, cell: Vector) {
  require 2 * cell.x + 1 == scene.model.width, 2 * cell.y + 1 == scene.model.depth
  claim scene.block(cell).right == 0 and scene.block(cell).away == 0
}

// The row of pixels through the cube's middle runs from `first` to `last`.
spec fn Block.runs(self, first: Int, last: Int) -> Bool {
  y = (-@away - 2 * @level * @rise).floor_div(32)
  not @covers(first - 1, y) and @covers(first, y) and @covers(last, y) and not @covers(last + 1, y)
}

// How far that row is to the right of where the cube really is.
spec fn Block.drift(self, first: Int, last: Int) -> Int { 8 * (first + last + 1) - @right }

// Rounding to pixels never makes a cube jump a whole pixel sideways between two facings.
pub proof fn no_cube_jumps(
  scene: Scene,
  facing: Facing,
  cell: Vector,
  a: (Int, Int),
  b: (Int, Int),
) {
  spec before = scene.block(cell)
  spec after = Scene { ..scene, facing }.block(cell)

  require before.runs(a.0, a.1), after.runs(b.0, b.1)

  claim (after.drift(b.0, b.1) - before.drift(a.0, a.1)).abs() < 16
}
