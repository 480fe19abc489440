import ./palette { Palette }
import ./samples { SmallScale }
import ./turning { turn }
import ./view { Content, Facing }

fn block(width: Size, depth: Size, material: Material) -> Pose {
  Pose(Model(width, depth, 1, _ => material))
}

fn placed(x: Int, y: Int, z: Int, facing: Heading = :south) -> Placement {
  Placement { facing, at: Vector { x, y, z }, paint: Map() }
}

test "an overhang grows the grid on both sides" {
  var host = block(2, 1, 'a')
  host.put(block(1, 1, 'b'), placed(3, -1, 1))
  expect host.grid == Model(6, 3, 2, cell => match (cell.x, cell.y, cell.z) {
    (2 | 3, 1, 0) => 'a'
    (5, 0, 1) => 'b'
    else => none
  })
}

test "a piece and its overhang turn as a view's model does" {
  var piece = block(3, 2, 'a')
  piece.put(block(2, 1, 'b'), placed(-1, -2, 0))
  var wanted = piece.grid
  for facing in Heading.all {
    var host = piece.turned_base(facing)
    host.put(piece, placed(0, 0, 0, facing))
    expect host.grid == wanted
    wanted = turn(wanted, 1)
  }
}

test "a cube's far side may reach 128 from the anchor, and no further" {
  // The anchor of an odd base is in the middle of a cell, so the last cube reaches 127.5.
  (side, low, high) = each((1, -127, 127), (2, -127, 128), (3, -126, 128))
  n = each(low - 1, low, high, high + 1)
  expect fits(block(side, 9, 'a'), placed(n, 0, 127)) == (low <= n <= high)
  expect fits(block(9, side, 'a'), placed(0, n, 0)) == (low <= n <= high)
  expect not fits(block(side, side, 'a'), placed(0, 0, 128))
}

fn fits(take host: Pose, placement: Placement) -> Bool {
  host.put(block(1, 1, 'b'), placement) catch _ { return false }
  true
}

type Near = Int where -6 <= it <= 6

test "a put on a base of air stores only its own cubes" (
  x: Near,
  y: Near,
  z: Near,
  heading: Heading,
) {
  var host = Pose(Model(5, 4, 3, _ => none))
  host.put(block(2, 1, 'b'), placed(x, y, z.abs(), heading))
  size = host.grid.extent.high.minus(host.grid.extent.low)
  expect size.x * size.y * size.z == 2
}

test "a put moves no pixel of the rest of the model" (
  x: Near,
  y: Near,
  z: Near,
  heading: Heading,
  scale: SmallScale,
  facing: Facing,
) {
  alone = block(3, 2, 'a')
  var host = copy alone
  host.put(block(2, 1, 'b'), placed(x, y, z.abs() + 1, heading))
  rest = Model(host.grid.width, host.grid.depth, host.grid.height, cell => {
    if host.grid.cube(cell) == 'a' { 'a' } else { none }
  })

  palette = Palette { ramps: Map.of_pairs([('a', [0, 1, 2, 3, 4])]), ground_shadow: 9 }
  expect Content.whole_views.draw(rest, palette, scale, facing)
    == Content.whole_views.draw(alone.grid, palette, scale, facing)
}
