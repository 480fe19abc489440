import ./catalog { Catalog }
import ./model { Vector }
import ./sketches { sketch_of }

// With this ramp, a pixel's color is how many steps down it is. The material b is all 9.
const shades = """
  material a 000007 000004 000003 000002 000001 000000
  material b 000009
  """

// Semicolons separate the model's layers, and spaces separate their rows.
fn view_of(layers: Str, scale: Scale, facing: Facing, ground_shadow: Color? = none) -> Sprite {
  var catalog = Catalog { palette: Palette { ground_shadow } }
  catalog.read("{shades}\nmodel m\nlayer\n" + layers.replace(";", " layer ").replace(" ", "\n"))
  draw(catalog.models["m"], catalog.palette, scale, facing)
}

// Where each pixel of this color is, counted from the anchor.
fn places_of(color: Color, sprite: Sprite) -> List<(Int, Int)> {
  var places = List<(Int, Int)>()
  for y, row in sprite.picture.rows {
    for x, pixel in row {
      if pixel == color { places.push((x - sprite.anchor_x, y - sprite.anchor_y)) }
    }
  }

  places
}

test "a cube from the front" {
  cube = view_of("a", 4, :south)
  expect (cube.anchor_x, cube.anchor_y) == (2, 4)
  expect sketch_of(cube.picture) == """
    0000
    0000
    1111
    1111
    1111
    """
}

test "a cube from a corner" {
  cube = view_of("a", 6, :south_east)
  expect (cube.anchor_x, cube.anchor_y) == (4, 7)
  expect sketch_of(cube.picture) == """
    ...00...
    .000000.
    10000002
    11100222
    11112222
    11112222
    11112222
    .111222.
    ...12...
    """
}

test "a shadow falls on the ground behind and to the right, if it has a color" {
  expect sketch_of(view_of("a;a", 4, :south, ground_shadow: 8).picture) == """
    0000.....
    0000.....
    1111.....
    1111.....
    1111.....
    111188888
    111188888
    111188...
    """
}

test "a floating cube shadows the floor below it, and not the floor nearer the sun" {
  floor = view_of("aaaa aaaa;.... ....;.... .b..", 4, :south)
  expect sketch_of(floor.picture) == """
    ....9999........
    ....9999........
    ....9999........
    ....9999........
    0000999900000000
    0000001111111000
    0000001111111000
    0000001111000000
    1111111111111111
    1111111111111111
    1111111111111111
    """
}

test "a floor is darker where it meets a wall" {
  // The wall is on the right, so its shadow falls away from the floor.
  expect sketch_of(view_of("aab;..b", 6, :south).picture).lines()[5] == "000000000011999999"
}

test "a flat wall has no crevices between its cubes" {
  wall = view_of("aaa aaa;aaa aaa", each(3, 4, 6), :south)
  expect wall.picture.rows.all(row => row.all(pixel => pixel == row[0]))
}

test "the front faces the way that the view's name says" {
  (facing, right, down) = each(
    (Facing.south, 0, 1),
    (Facing.south_east, 1, 1),
    (Facing.east, 1, 0),
    (Facing.north_east, 1, -1),
    (Facing.north, 0, -1),
    (Facing.north_west, -1, -1),
    (Facing.west, -1, 0),
    (Facing.south_west, -1, 1),
  )
  middle = places_of(9, view_of("... .b. ...", 6, facing))[0]
  front = places_of(9, view_of("... ... .b.", 6, facing))[0]
  expect ((front.0 - middle.0).sign(), (front.1 - middle.1).sign()) == (right, down)
}

test "a post in the middle stays still while an arm swings around it" {
  facing = each(Facing.all)
  scale: Scale = each(1, 2, 3, 4, 5, 6)
  post = "..... ..a.. .....;".repeat(3)
  lopsided = view_of("..... ..aaa ....a;{post}..... ..b.. .....", scale, facing)
  alone = view_of("a;a;a;a;b", scale, if facing.angle == :straight { :south } else { :south_east })
  expect places_of(9, lopsided) == places_of(9, alone)
}

type Side = Int where 1 <= it <= 4
type Place = Int where 0 <= it <= 3
type SmallScale = Int where 1 <= it <= 7

test "air around a model, or above it, moves and cuts nothing" (
  size: (Side, Side, Side),
  holes: List<(Place, Place, Place)>,
  scale: SmallScale,
  facing: Facing,
) {
  palette = Palette { ramps: Map.of_pairs([('a', [0, 1, 2, 3, 4, 5, 6, 7, 8])]), ground_shadow: 9 }
  model = Model(size.0, size.1, size.2, cell => {
    if holes.any(hole => cell == Vector { x: hole.0, y: hole.1, z: hole.2 }) { none } else { 'a' }
  })

  padded = Model(size.0 + 2, size.1 + 4, size.2 + 1, cell => {
    model.cube(cell.minus(Vector { x: 1, y: 2, z: 0 }))
  })

  (tight, loose) = (draw(model, palette, scale, facing), draw(padded, palette, scale, facing))
  expect tight.picture == loose.picture
  if tight.picture.width > 0 { expect tight == loose }
}
