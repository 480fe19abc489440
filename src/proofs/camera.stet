// Why the camera agrees with projection.stet.
part of camera

// A canvas is large enough, because every cube is between the extent's floor and its lid, and so is
// every cube's shadow between theirs.

// How far the sides of a footprint are to the right of the anchor, or away from it.
spec data Sides { left: Int, right: Int, near: Int, far: Int }

// From a diagonal, the outermost parts of a footprint are its corners.
spec fn Camera.sides(self, left: Int, right: Int, near: Int, far: Int) -> Sides {
  match @angle {
    :straight => Sides { left, right, near, far }
    :diagonal => Sides {
      left: left - far,
      right: right - near,
      near: left + near,
      far: right + far,
    }
  }
}

// Where the middles of some pixels may be, in ninths of the units of a Block.
spec data Reach { left: Int, right: Int, top: Int, bottom: Int }

spec fn Reach.has(self, x: Int, y: Int) -> Bool {
  @left <= 9 * (16 * x + 8) <= @right and @top <= 18 * (16 * y + 8) <= @bottom
}

// The extent's footprint, drawn out from one height to another. Each layer goes this far right and
// up.
spec fn Camera.reach(self, model: Model, across: Int, up: Int, floor: Int, lid: Int) -> Reach {
  Extent { low, high } = model.extent
  (width, depth, edge) = (model.width, model.depth, 9 * @edge())
  sides = @sides(2 * low.x - width, 2 * high.x - width, 2 * low.y - depth, 2 * high.y - depth)
  Reach {
    left: edge * sides.left + across * floor,
    right: edge * sides.right + across * lid,
    top: -edge * sides.far - up * lid,
    bottom: -edge * sides.near - up * floor,
  }
}

spec fn Camera.edge(self) -> Int {
  if @angle == :straight { 8 * @scale } else { 2 * slant(@scale) }
}

spec fn Camera.cube_reach(self, model: Model) -> Reach {
  @reach(model, 0, 288 * rise(@scale), model.extent.low.z, model.extent.high.z)
}

// How far each layer of height draws a shadow out.
spec fn Camera.fall(self) -> Int {
  2 * @edge() * if @angle == :straight { 5 } else { 7 }
}

spec fn Camera.shadow_reach(self, model: Model) -> Reach {
  @reach(model, @fall(), @fall(), model.extent.low.z, model.extent.high.z)
}

proof fn stays_in_reach(camera: Camera, model: Model, cell: Vector, x: Int, y: Int) {
  require model.extent.holds(cell)
  claim if camera.scene(model).block(cell).covers(x, y) { camera.cube_reach(model).has(x, y) }

  claim if camera.scene(model).block(cell).shades(x, y) { camera.shadow_reach(model).has(x, y) }
}

// The middles of the pixels outside these bounds are out of reach.
spec fn Reach.is_spanned_by(self, floor: Bounds, lid: Bounds) -> Bool {
  9 * (16 * floor.left - 8) < @left
    and 9 * (16 * lid.right + 24) > @right
    and 18 * (16 * lid.top - 8) < @top
    and 18 * (16 * floor.bottom + 24) > @bottom
}

spec fn is_between(floor: Bounds, lid: Bounds, pixel: Pixel) -> Bool {
  floor.left <= pixel.x <= lid.right and lid.top <= pixel.y <= floor.bottom
}

proof fn surrounds_cubes(camera: Camera, model: Model, floor: Bounds, lid: Bounds) {
  require camera.is_aimed_at(model)
  require camera.is_bounded(camera.moved_sides(model.extent, 0, 0), model.extent.low.z, floor)
  require camera.is_bounded(camera.moved_sides(model.extent, 0, 0), model.extent.high.z, lid)
  claim every pixel: Pixel {
    if camera.scene(model).covers(pixel.x, pixel.y) { is_between(floor, lid, pixel) }
  }

  prove camera.cube_reach(model).is_spanned_by(floor, lid)
  prove every pixel: Pixel, cell: Vector {
    if model.extent.holds(cell) and camera.scene(model).block(cell).covers(pixel.x, pixel.y) {
      is_between(floor, lid, pixel)
    }
  } by {
    stays_in_reach(camera, model, cell, pixel.x, pixel.y)
  }
}

// The sides of the footprint's shadow from so many layers up, rounded down to a unit.
spec fn Camera.shadow_sides(self, extent: Extent, layers: Int) -> Sides {
  height = layers * @units
  @moved_sides(extent, (-@sun.x * height).floor_div(9), (-@sun.y * height).floor_div(9))
}

// The sides fall short of the reach by less than a unit.
spec fn Camera.rounds(self, reach: Reach, sides: Sides) -> Bool {
  ratio = @units_per_pixel() / 16
  0 <= ratio * reach.left - 9 * sides.left < 9
    and 0 <= ratio * reach.right - 9 * sides.right < 9
    and 0 <= -ratio * reach.top - 9 * sides.far < 9
    and 0 <= -ratio * reach.bottom - 9 * sides.near < 9
}

proof fn shadow_is_spanned(camera: Camera, model: Model, layers: Int, bounds: Bounds) {
  spec reach = camera.reach(model, camera.fall(), camera.fall(), layers, layers)
  spec sides = camera.shadow_sides(model.extent, layers)

  require camera.is_aimed_at(model), camera.is_bounded(sides, 0, bounds)

  claim reach.is_spanned_by(bounds, bounds)

  // The footprint and its fall are exact in both measures, so only the rounding differs.
  (ratio, exact) = (camera.units_per_pixel() / 16, camera.moved_sides(model.extent, 0, 0))
  footprint = camera.reach(model, 0, 0, 0, 0)
  prove camera.units == 2 * ratio * camera.edge()
  prove ratio * footprint.left == 9 * exact.left and ratio * footprint.right == 9 * exact.right
  prove -ratio * footprint.top == 9 * exact.far and -ratio * footprint.bottom == 9 * exact.near
  prove ratio * camera.fall() * layers == -camera.sun.x * layers * camera.units
  prove camera.rounds(reach, sides)
}

proof fn surrounds_shadow(camera: Camera, model: Model, floor: Bounds, lid: Bounds) {
  require camera.is_aimed_at(model)
  require camera.is_bounded(camera.shadow_sides(model.extent, model.extent.low.z), 0, floor)
  require camera.is_bounded(camera.shadow_sides(model.extent, model.extent.high.z), 0, lid)
  claim every pixel: Pixel {
    if camera.scene(model).shades(pixel.x, pixel.y) { is_between(floor, lid, pixel) }
  }

  shadow_is_spanned(camera, model, model.extent.low.z, floor)
  shadow_is_spanned(camera, model, model.extent.high.z, lid)
  prove every pixel: Pixel, cell: Vector {
    if model.extent.holds(cell) and camera.scene(model).block(cell).shades(pixel.x, pixel.y) {
      is_between(floor, lid, pixel)
    }
  } by {
    stays_in_reach(camera, model, cell, pixel.x, pixel.y)
  }
}

// What pixel_of works out for a point at the top of so many layers, with the scale canceled.
spec fn Camera.falls_in(self, x: Int, y: Int, layers: Int, column: Int, row: Int) -> Bool {
  (across, back) = (x - @pivot.x, y - @pivot.y)
  (sideways, away, pixel) = match @angle {
    :straight => (across, back, 256)
    :diagonal => (across - back, across + back, 1024)
  }

  column == sideways.floor_div(pixel)
    and row == (-away).floor_div(2 * pixel) - layers * rise(@scale)
}

proof fn scale_cancels(camera: Camera, point: Vector, layers: Int, column: Int, row: Int) {
  spec x = point.x - camera.pivot.x
  spec y = point.y - camera.pivot.y

  require point.z == layers * camera.units
  require column == (x * camera.right.x + y * camera.right.y).floor_div(8 * camera.units)
  require row
    == (-x * camera.up.x - y * camera.up.y - point.z * camera.up.z).floor_div(8 * camera.units)

  claim camera.falls_in(point.x, point.y, layers, column, row) by { cases camera.scale }
}

// The sides of the extent's footprint, in units, once it has moved by x and y.
spec fn Camera.moved_sides(self, extent: Extent, x: Int, y: Int) -> Sides {
  (left, right) = (extent.low.x * @units + x - @pivot.x, extent.high.x * @units + x - @pivot.x)
  (near, far) = (extent.low.y * @units + y - @pivot.y, extent.high.y * @units + y - @pivot.y)
  @sides(left, right, near, far)
}

spec fn Camera.units_per_pixel(self) -> Int {
  if @angle == :straight { 256 } else { 1024 }
}

// What footprint_moved_by works out, with the scale canceled.
spec fn Camera.is_bounded(self, sides: Sides, layers: Int, bounds: Bounds) -> Bool {
  opaque
  pixel = @units_per_pixel()
  bounds.left == sides.left.floor_div(pixel)
    and bounds.right == sides.right.floor_div(pixel)
    and bounds.top == (-sides.far).floor_div(2 * pixel) - layers * rise(@scale)
    and bounds.bottom == (-sides.near).floor_div(2 * pixel) - layers * rise(@scale)
}

// A pixel's two rays, from the viewer and to the sun, meet at this point on the ground.
spec fn Camera.sees_ground(self, x: Int, y: Int, point: Vector) -> Bool {
  (across, away) = (2 * x + 1, -(2 * y + 1))
  point.z == 0 and match @angle {
    :straight => point.x == @pivot.x + 128 * across - 1 and point.y == @pivot.y + 256 * away
    :diagonal => point.x == @pivot.x + 256 * (2 * away + across)
      and point.y == @pivot.y + 256 * (2 * away - across)
  }
}

proof fn finds_shadow(camera: Camera, model: Model, cell: Vector, x: Int, y: Int, point: Vector) {
  require camera.is_aimed_at(model), model.has_cell(cell), camera.sees_ground(x, y, point)
  claim camera.sunward(point).passes(cell) == camera.scene(model).block(cell).shades(x, y)

  rays.from_ground(camera.sunward(point), cell)
  shadow_lines_up(camera, model, cell, x, y, point)
}

proof fn shadow_lines_up(
  camera: Camera,
  model: Model,
  cell: Vector,
  x: Int,
  y: Int,
  point: Vector,
) {
  require camera.is_aimed_at(model), camera.sees_ground(x, y, point)
  claim camera.sunward(point).rises_through(cell)
      == camera.scene(model).block(cell).shades(x, y) by {
    cases camera.scale
  }
}

spec fn Camera.aims(self, ray: Ray, ground: Vector, steps_back: Int) -> Bool {
  ray.direction == @sight
    and ray.units == @units
    and ray.origin.x == ground.x - @sight.x * steps_back
    and ray.origin.y == ground.y - @sight.y * steps_back
    and ray.origin.z == -@sight.z * steps_back
}

proof fn finds_cubes(camera: Camera, x: Int, y: Int, ground: Vector, steps_back: Int, ray: Ray) {
  require camera.sees_ground(x, y, ground), camera.aims(ray, ground, steps_back)
  require ray.origin.z > camera.corner.z
  claim every model: Model, cell: Vector {
    if camera.is_aimed_at(model) and model.has_cell(cell) {
      ray.passes(cell) == camera.scene(model).block(cell).covers(x, y) and not ray.starts_in(cell)
    }
  } by {
    rays.from_above(ray, cell)
    cube_lines_up(camera, model, cell, x, y, ground, steps_back, ray)
  }
}

proof fn cube_lines_up(
  camera: Camera,
  model: Model,
  cell: Vector,
  x: Int,
  y: Int,
  ground: Vector,
  steps_back: Int,
  ray: Ray,
) {
  require camera.is_aimed_at(model),
    camera.sees_ground(x, y, ground),
    camera.aims(ray, ground, steps_back)
  claim ray.lines_up_with(cell) == camera.scene(model).block(cell).covers(x, y) by {
    cases camera.scale
  }
}
