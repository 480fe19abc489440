import ./samples { CellOf4, Side, SmallScale, model_of, model_without, typed_model, vector_of }
import ./sketches { sketch_of }

// A pixel of the material a has the color of how many steps down it is, and its outline is 7. The
// material b is all 9, with an outline of 6.
const no_shadow = Palette {
  ramps: Map.of_pairs([('a', [7, 4, 3, 2, 1, 0]), ('b', [6, 9, 9, 9, 9])]),
}

const with_shadow = Palette { ..no_shadow, ground_shadow: 8 }

fn view_of(layers: Str, scale: Scale, facing: Facing, palette: Palette = no_shadow) -> Sprite {
  Content.whole_views.draw(typed_model(layers), palette, scale, facing)
}

fn shadow_of(model: Model, scale: Scale, facing: Facing) -> Sprite {
  Content.shadows_only.draw(model, with_shadow, scale, facing)
}

// Where each pixel of this color is, counted from the anchor.
fn pixels_of(color: Color, sprite: Sprite) -> List<(Int, Int)> {
  var pixels = List<(Int, Int)>()
  for y, row in sprite.picture.rows {
    for x, pixel in row {
      if pixel == color { pixels.push((x - sprite.anchor_x, y - sprite.anchor_y)) }
    }
  }

  pixels
}

// The middle column of a view from the front, from top to bottom.
fn profile_of(layers: Str) -> Text {
  sketch_of(view_of(layers, 4, :south).picture).lines().map(row => row[3..4]).join("")
}

// The row that's this many pixels above the anchor.
fn row_above(sprite: Sprite, pixels: Int) -> Text {
  sketch_of(sprite.picture).lines()[sprite.anchor_y - pixels]
}

// Shading.

test "a cube from the front" {
  cube = view_of("layer;a", 4, :south)
  expect (cube.anchor_x, cube.anchor_y) == (3, 5)
  expect sketch_of(cube.picture) == """
    .7777.
    700007
    700007
    711117
    711117
    711117
    .7777.
    """
}

test "a cube from a corner" {
  cube = view_of("layer;a", 6, :south_east)
  expect (cube.anchor_x, cube.anchor_y) == (5, 8)
  expect sketch_of(cube.picture) == """
    ....77....
    ..770077..
    .70000007.
    7100000027
    7111002227
    7111122227
    7111122227
    7111122227
    .71112227.
    ..771277..
    ....77....
    """
}

test "a floating cube shadows the floor below it, and not the floor nearer the sun" {
  floor = view_of("layer;aaaa;aaaa;layer;....;....;layer;....;.b..", 4, :south)
  expect sketch_of(floor.picture) == """
    .....6666.........
    ....699996........
    ....699996........
    ....699996........
    .7776999967777777.
    700069999611100007
    700000011111100007
    700000011111000007
    700000000000000007
    711111111111111117
    711111111111111117
    711111111111111117
    .7777777777777777.
    """
}

test "a shadow reaches the last column of a face, whose middle is on the face's edge" {
  posts = view_of("layer x4;..a;.a.", 5, :south)
  expect row_above(posts, 5) == "711111322227"
  for pixels in 1..=9 { expect row_above(posts, pixels).ends_with("27") }
}

test "a floor is darker where it meets a wall" {
  // The wall is on the right, so its shadow falls away from the floor.
  expect sketch_of(view_of("layer;aab;layer;..b", 6, :south).picture).lines()[6]
    == "70000000000119999996"
}

test "a flat wall has no crevices between its cubes" {
  wall = view_of("layer x2;aaa;aaa", each(3, 4, 6), :south)
  expect wall.picture.rows.all(row => row[1..row.size - 1].all(pixel => pixel == row[1]))
}

// Outlines.

test "a drop behind an edge is outlined, but a step up and a change of material aren't" {
  expect profile_of("layer;a;a;a;a;layer;.;.;.;a") == "7007001111117"
  expect profile_of("layer;a;a;layer;a;.") == "700112101117"
  expect profile_of("layer;a;b") == "700999996"
}

test "at every scale, a drop of one cube is outlined and a narrow groove isn't" {
  (layers, inner_outlines) =
    each(("layer;a;a;a;a;a;a;layer;.;.;.;.;.;a", 1), ("layer;a;a;.;a;a", 0))
  picture = view_of(layers, each(1..=32), :south).picture
  expect picture.rows.count(row => row[1] == 7) == 2 + inner_outlines
}

test "a stud's top is outlined on its left and right" {
  stud = view_of("layer;aaa;aaa;aaa;aaa;layer;...;...;...;.a.", 4, :south)
  expect [5, 4, 3, 2].map(pixels => row_above(stud, pixels))
    == ["70000777700007", "70007000070007", "70007000070007", "70001111121007"]
}

test "from a corner, both back edges of a block are outlined in its own darkest shade" {
  expect sketch_of(view_of("layer;aaa;aaa;aaa;layer;...;...;b..", 6, :south_east).picture) == """
    ............77............
    ..........770077..........
    ........7700000077........
    ......77000066000077......
    ....770000669966000077....
    ..7700000099999900000077..
    .700000009999999900000007.
    71000000099999999000000027
    71110000099999999100002227
    71111100099999999111222227
    71111111199999999222222227
    71111111119999992222222227
    .711111111119922222222227.
    ..7711111111122222222277..
    ....771111111222222277....
    ......77111112222277......
    ........7711122277........
    ..........771277..........
    ............77............
    """
}

test "a flat top has no outline inside it at any scale" {
  (scale, facing) = (each(1..=32), each(Facing.south, Facing.south_east))
  for row in sketch_of(view_of("layer;aa;aa", scale, facing).picture).lines() {
    expect not row.trim_chars(ascii_set(".7")).contains("7")
  }
}

// The slow way to see a model from the front, with no rays. Returns how far over the ground the
// nearest cube is at a pixel's middle, in quarter pixels up the screen, and that cube's material.
fn seen_at(model: Model, scale: Scale, x: Int, y: Int) -> (Int, Material)? {
  (middle, tall) = (-4 * y - 2, 4 * camera.rise(scale))
  met = model.cube_list().filter_map(cube => {
    left = (2 * cube.cell.x - model.width) * scale
    front = (2 * cube.cell.y - model.depth) * scale
    away = max(front, middle - (cube.cell.z + 1) * tall)
    is_met = left < 2 * x + 1 <= left + 2 * scale
      and away <= front + 2 * scale
      and away < middle - cube.cell.z * tall
    if is_met { (away, cube) } else { none }
  })

  (away, cube) = try met.min_by(((away, cube)) => (away, cube.cell.y))
  (away, cube.material)
}

// The colors that a pixel's outline may have, which are several if its nearest neighbors tie.
fn outlines_at(model: Model, scale: Scale, x: Int, y: Int) -> List<Color> {
  own = seen_at(model, scale, x, y)
  in_front = [(-1, 0), (1, 0), (0, -1), (0, 1)].filter_map(((right, down)) => {
    neighbor = try seen_at(model, scale, x + right, y + down)

    // Flat ground is already a pixel further from one row to the next.
    drop = 4 * camera.rise(scale) + 4 * down.abs()
    if own is some((away, _)) and away - neighbor.0 < drop { none } else { neighbor }
  })

  in_front
    .filter(neighbor => in_front.all(other => neighbor.0 <= other.0))
    .map(neighbor => if neighbor.1 == 'a' { 7 } else { 6 })
}

fn expect_outlined(model: Model, scale: Scale, facing: Facing) {
  palette = Palette { ramps: Map.of_pairs([('a', [7, 0, 0, 0, 0, 0]), ('b', [6, 0, 0, 0, 0, 0])]) }
  (sprite, turned) =
    (Content.whole_views.draw(model, palette, scale, facing), turn(model, facing.quarter_turns))
  for y, row in sprite.picture.rows {
    for x, pixel in row {
      wanted = outlines_at(turned, scale, x - sprite.anchor_x, y - sprite.anchor_y)
      expect if pixel is some(color) and color != 0 { wanted.has(color) } else { wanted.is_empty() }
    }
  }
}

type Straight = Facing where it.angle == :straight

test "a straight view is outlined just where a neighbor is nearer by a drop of one cube" (
  cubes: List<(CellOf4, Bool)>,
  scale: SmallScale,
  facing: Straight,
) {
  listed = cubes.map(((cell, is_a)) => (vector_of(cell), Material.of(if is_a { 'a' } else { 'b' })))
  expect_outlined(model_of((4, 5, 4), listed, the_rest: none), scale, facing)
}

test "at every scale, stairs from the side are outlined between their treads" {
  stairs = Model(2, 3, 2, cell => if cell.z <= cell.x { Material.of("ab"[cell.z]) } else { none })
  expect_outlined(stairs, each(1..=32), each(Facing.south, Facing.north))
}

// Shadows on the ground.

test "a shadow falls on the ground behind and to the right, if it has a color" {
  expect sketch_of(view_of("layer x2;a", 4, :south, with_shadow).picture) == """
    .7777....
    700007...
    700007...
    711117...
    711117...
    711117888
    711117888
    71111788.
    711117...
    .7777....
    """
}

test "a shadow that's drawn alone includes the ground under and behind the model" {
  shadow = shadow_of(Model(1, 1, 2, _ => 'a'), 4, :south)
  expect (shadow.anchor_x, shadow.anchor_y) == (2, 3)
  expect sketch_of(shadow.picture) == """
    ...88888
    .8888888
    8888888.
    88888...
    """
}

test "a shadow that falls between the middles of pixels is empty, on any grid" {
  speck = Model(1, 1, each(4, 9), cell => if cell.z == 3 { 'a' } else { none })
  expect shadow_of(speck, 1, each(Facing.all))
    == Sprite { picture: Picture.clear(0, 0), anchor_x: 0, anchor_y: 0 }
}

// The color of each visible pixel, counted from the anchor, after drawing these in turn.
fn screen_after(sprites: [Sprite]) -> Map<(Int, Int), Color> {
  var screen = Map<(Int, Int), Color>()
  for sprite in sprites {
    for y, row in sprite.picture.rows {
      for x, pixel in row {
        if pixel is some(color) { screen[(x - sprite.anchor_x, y - sprite.anchor_y)] = color }
      }
    }
  }

  screen
}

test "a shadow with its model over it is the whole view, and paint doesn't change it" (
  size: (Side, Side, Side),
  holes: List<CellOf4>,
  scale: SmallScale,
  facing: Facing,
) {
  palette = Palette { ramps: Map.of_pairs([('a', [0, 1, 2, 3, 4]), ('b', [9])]), ground_shadow: 9 }
  model = model_without(size, holes.map(hole => vector_of(hole)))
  shadow = Content.shadows_only.draw(model, palette, scale, facing)
  expect screen_after([shadow, Content.models_only.draw(model, palette, scale, facing)])
    == screen_after([Content.whole_views.draw(model, palette, scale, facing)])

  repainted = Model(size.0, size.1, size.2, cell => model.cube(cell).map(_ => 'b'))
  expect Content.shadows_only.draw(repainted, palette, scale, facing) == shadow
}

// Facings and the anchor.

test "the front faces the way that the view's name says" {
  (facing, right, down) = each(
    (Facing.south, 0, 1),
    (Facing.south_east, 1, 1),
    (Facing.east, 1, 0),
    (Facing.north_east, 1, -1),
    (Facing.north, 0, -1),
    (Facing.north_west, -1, -1),
    (Facing.west, -1, 0),
    (Facing.south_west, -1, 1),
  )
  middle = pixels_of(9, view_of("layer;...;.b.;...", 6, facing))[0]
  front = pixels_of(9, view_of("layer;...;...;.b.", 6, facing))[0]
  expect ((front.0 - middle.0).sign(), (front.1 - middle.1).sign()) == (right, down)
}

test "a post in the middle stays still while an arm swings around it" {
  facing = each(Facing.all)
  scale: Scale = each(1, 2, 3, 4, 5, 6)
  post = "layer x3;.....;..a..;.....;layer;.....;..b..;....."
  lopsided = view_of("layer;.....;..aaa;....a;{post}", scale, facing)
  alone = view_of(
    "layer x4;a;layer;b",
    scale,
    if facing.angle == :straight { :south } else { :south_east },
  )
  expect pixels_of(9, lopsided) == pixels_of(9, alone)
}

test "a turning post doesn't jump sideways when its sides run through the middles of pixels" {
  // Twice the distance from the anchor to the middle of each view.
  offsets = Facing.all.map(facing => {
    post = view_of("layer x2;a", 5, facing)
    post.picture.width - 2 * post.anchor_x
  })

  expect offsets == List.filled(8, offsets[0])
}

test "air around a model, or above it, moves and cuts nothing" (
  size: (Side, Side, Side),
  holes: List<CellOf4>,
  scale: SmallScale,
  facing: Facing,
) {
  model = model_without(size, holes.map(hole => vector_of(hole)))
  padded = Model(size.0 + 2, size.1 + 4, size.2 + 1, cell => {
    model.cube(cell.minus(Vector { x: 1, y: 2, z: 0 }))
  })

  expect Content.whole_views.draw(model, with_shadow, scale, facing)
    == Content.whole_views.draw(padded, with_shadow, scale, facing)
  expect shadow_of(model, scale, facing) == shadow_of(padded, scale, facing)
}

// How many pixels are drawn before trimming.

test "a mast with no ground shadow is drawn on a narrow picture" {
  mast = Model(1, 1, 100, _ => 'a')
  expect draw_model(mast, Camera(mast, 4, :straight), no_shadow).picture.width <= 7
}

fn expect_little_trimmed(drawn: Sprite) {
  kept = drawn.trimmed()
  expect drawn.picture.width <= kept.picture.width + 4
  expect drawn.picture.height() <= kept.picture.height() + 4
}

type Height = Int where 1 <= it <= 30

test "a solid model is drawn on little more than the pixels that are kept" (
  size: (Side, Side, Height),
  scale: SmallScale,
  angle: Angle,
) {
  model = Model(size.0, size.1, size.2, _ => 'a')
  expect_little_trimmed(draw_model(model, Camera(model, scale, angle), no_shadow))
  expect_little_trimmed(draw_shadow(model, Camera(model, scale, angle), 9))
}

type Air = Int where 0 <= it <= 12

test "the air around a model adds no pixels to draw" (
  size: (Side, Side, Side),
  before: (Air, Air, Air),
  after: (Air, Air, Air),
  scale: SmallScale,
  facing: Facing,
) {
  (width, depth, height) = (before.0 + size.0, before.1 + size.1, before.2 + size.2)
  block = Model(size.0, size.1, size.2, _ => 'a')
  padded = Model(width + after.0, depth + after.1, height + after.2, cell => {
    block.cube(cell.minus(vector_of(before)))
  })

  model = turn(padded, facing.quarter_turns)
  expect_little_trimmed(draw_model(model, Camera(model, scale, facing.angle), no_shadow))

  // A shadow may be too thin to keep any pixel, so this compares it with the bare block's.
  canvases = [turn(block, facing.quarter_turns), model].map(
    cubes => Camera(cubes, scale, facing.angle).shadow_canvas(cubes)
  )
  expect canvases[1].width <= canvases[0].width + 1 and canvases[1].height <= canvases[0].height + 1
}
