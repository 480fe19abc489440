// Why the camera agrees with projection.stet.
part of camera

// The frame is large enough, because every cube and its shadow are within reach of the ground
// point, and the frame spans that reach.

// How far a model's box and its shadow go from the anchor, in ninths of the units of a Block.
spec data Reach { left: Int, right: Int, lid: Int, shadow: Int, down: Int }

spec fn Camera.reach(self, model: Model, has_shadow: Bool) -> Reach {
  block = @scene(model).block(Vector { x: 0, y: 0, z: 0 })
  (width, depth) = (9 * block.edge * model.width, 9 * block.edge * model.depth)
  (across, back) = if block.is_diagonal { (width + depth, width + depth) } else { (width, depth) }
  casting_layers = if has_shadow { model.height } else { 0 }
  shadow = 2 * block.edge * casting_layers * if block.is_diagonal { 7 } else { 5 }
  lid = 36 * block.rise * model.height
  Reach { left: across, right: across + shadow, lid: back + lid, shadow: back + shadow, down: back }
}

spec fn Reach.has(self, x: Int, y: Int) -> Bool {
  -@left <= 9 * (16 * x + 8) <= @right and -max(@lid, @shadow) <= 18 * (16 * y + 8) <= @down
}

// The middles of the frame's outermost pixels are out of reach.
spec fn Frame.spans(self, reach: Reach) -> Bool {
  9 * (16 * @left + 8) < -reach.left
    and 9 * (16 * (@left + @width - 1) + 8) > reach.right
    and 18 * (16 * @top + 8) < -max(reach.lid, reach.shadow)
    and 18 * (16 * (@top + @height - 1) + 8) > reach.down
}

proof fn stays_in_reach(camera: Camera, model: Model, cell: Vector, x: Int, y: Int) {
  require model.encloses(cell)
  claim if camera.scene(model).block(cell).covers(x, y) {
    camera.reach(model, false).has(x, y)
  } by {
    cases camera.scale
  }

  claim if camera.scene(model).block(cell).shades(x, y) { camera.reach(model, true).has(x, y) }
}

proof fn spanning_surrounds(
  frame: Frame,
  camera: Camera,
  model: Model,
  has_shadow: Bool,
  x: Int,
  y: Int,
) {
  require frame.spans(camera.reach(model, has_shadow))
  require camera.scene(model).marks(x, y, has_shadow)
  claim frame.surrounds(x, y)

  scene = camera.scene(model)
  prove every cell: Vector {
    if model.cube(cell) is not none
        and (scene.block(cell).covers(x, y) or (has_shadow and scene.block(cell).shades(x, y))) {
      camera.reach(model, has_shadow).has(x, y)
    }
  } by {
    stays_in_reach(camera, model, cell, x, y)
  }
}

// Each side of the reach is met by one of these. The shadow's bounds were rounded by under a unit.
spec fn Reach.is_spanned_by(self, base: Bounds, lid: Bounds, shadow: Bounds) -> Bool {
  144 * base.left <= -@left
    and 288 * (base.bottom + 1) > @down
    and 288 * lid.top <= -@lid
    and 288 * shadow.top - 144 < -@shadow
    and 144 * (shadow.right + 1) + 72 > @right
}

// What pixel_of works out for a point at the top of so many layers, with the scale canceled.
spec fn Camera.falls_in(self, x: Int, y: Int, layers: Int, column: Int, row: Int) -> Bool {
  (across, back) = (x - @pivot.x, y - @pivot.y)
  (sideways, away, pixel) = match @angle {
    :straight => (across, back, 256)
    :diagonal => (across - back, across + back, 1024)
  }

  column == sideways.floor_div(pixel)
    and row == (-away).floor_div(2 * pixel) - layers * rise(@scale)
}

proof fn scale_cancels(camera: Camera, point: Vector, layers: Int, column: Int, row: Int) {
  spec x = point.x - camera.pivot.x
  spec y = point.y - camera.pivot.y

  require point.z == layers * camera.units
  require column == (x * camera.right.x + y * camera.right.y).floor_div(8 * camera.units)
  require row
    == (-x * camera.up.x - y * camera.up.y - point.z * camera.up.z).floor_div(8 * camera.units)

  claim camera.falls_in(point.x, point.y, layers, column, row) by { cases camera.scale }
}

// What base_moved_by works out, with the scale canceled.
spec fn Camera.bounds_base(self, offset: Vector, layers: Int, bounds: Bounds) -> Bool {
  opaque
  (x, y, lift) = (offset.x, offset.y, layers * rise(@scale))
  (across, back, sideways, away, pixel) = match @angle {
    :straight => (@pivot.x, @pivot.y, x, y, 256)
    :diagonal => (@pivot.x + @pivot.y, @pivot.x + @pivot.y, x - y, x + y, 1024)
  }

  bounds.left == (sideways - across).floor_div(pixel)
    and bounds.right == (sideways + across).floor_div(pixel)
    and bounds.top == (-away - back).floor_div(2 * pixel) - lift
    and bounds.bottom == (back - away).floor_div(2 * pixel) - lift
}

proof fn bounds_span_reach(
  camera: Camera,
  model: Model,
  has_shadow: Bool,
  fall: Vector,
  base: Bounds,
  lid: Bounds,
  shadow: Bounds,
) {
  spec casting_height = if has_shadow { camera.corner.z } else { 0 }

  require camera.is_aimed_at(model)
  require fall.x == (-camera.sun.x * casting_height).floor_div(9),
    fall.y == (-camera.sun.y * casting_height).floor_div(9)
  require camera.bounds_base(Vector { x: 0, y: 0, z: 0 }, 0, base)
  require camera.bounds_base(Vector { x: 0, y: 0, z: camera.corner.z }, model.height, lid)
  require camera.bounds_base(fall, 0, shadow)

  claim camera.reach(model, has_shadow).is_spanned_by(base, lid, shadow)
}

// A pixel's two rays, from the viewer and to the sun, meet at this point on the ground.
spec fn Camera.sees_ground(self, x: Int, y: Int, point: Vector) -> Bool {
  (across, away) = (2 * x + 1, -(2 * y + 1))
  point.z == 0 and match @angle {
    :straight => point.x == @pivot.x + 128 * across - 1 and point.y == @pivot.y + 256 * away
    :diagonal => point.x == @pivot.x + 256 * (2 * away + across)
      and point.y == @pivot.y + 256 * (2 * away - across)
  }
}

proof fn finds_shadow(camera: Camera, model: Model, cell: Vector, x: Int, y: Int, point: Vector) {
  require camera.is_aimed_at(model), model.encloses(cell), camera.sees_ground(x, y, point)
  claim camera.sunward(point).passes(cell) == camera.scene(model).block(cell).shades(x, y)

  rays.from_ground(camera.sunward(point), cell)
  shadow_lines_up(camera, model, cell, x, y, point)
}

proof fn shadow_lines_up(
  camera: Camera,
  model: Model,
  cell: Vector,
  x: Int,
  y: Int,
  point: Vector,
) {
  require camera.is_aimed_at(model), camera.sees_ground(x, y, point)
  claim camera.sunward(point).rises_through(cell)
      == camera.scene(model).block(cell).shades(x, y) by {
    cases camera.angle
  }
}

proof fn is_under_cube(camera: Camera, model: Model, cell: Vector, x: Int, y: Int, point: Vector) {
  require camera.is_aimed_at(model),
    camera.sees_ground(x, y, point),
    camera.sunward(point).starts_in(cell)
  claim camera.scene(model).block(cell).covers(x, y - 1) by { cases camera.scale }
}

spec fn Camera.aims(self, ray: Ray, ground: Vector, steps_back: Int) -> Bool {
  ray.direction == @sight
    and ray.units == @units
    and ray.origin.x == ground.x - @sight.x * steps_back
    and ray.origin.y == ground.y - @sight.y * steps_back
    and ray.origin.z == -@sight.z * steps_back
}

proof fn finds_cubes(camera: Camera, x: Int, y: Int, ground: Vector, steps_back: Int, ray: Ray) {
  require camera.sees_ground(x, y, ground), camera.aims(ray, ground, steps_back)
  require ray.origin.z > camera.corner.z
  claim every model: Model, cell: Vector {
    if camera.is_aimed_at(model) and model.encloses(cell) {
      ray.passes(cell) == camera.scene(model).block(cell).covers(x, y) and not ray.starts_in(cell)
    }
  } by {
    rays.from_above(ray, cell)
    cube_lines_up(camera, model, cell, x, y, ground, steps_back, ray)
  }
}

proof fn cube_lines_up(
  camera: Camera,
  model: Model,
  cell: Vector,
  x: Int,
  y: Int,
  ground: Vector,
  steps_back: Int,
  ray: Ray,
) {
  require camera.is_aimed_at(model),
    camera.sees_ground(x, y, ground),
    camera.aims(ray, ground, steps_back)
  claim ray.lines_up_with(cell) == camera.scene(model).block(cell).covers(x, y) by {
    cases camera.scale
  }
}
