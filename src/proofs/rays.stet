// Why stepping finds a cube if the ray meets any: the cell that it has stepped to is always on the
// ray, and every cube on the ray is still ahead of it.
part of rays

spec fn Axis.follows(self, track: Track) -> Bool {
  track.pace > 0
    and track.units > 0
    and @step == track.speed.sign()
    and track.leads(track.start(), @cell)
    and if track.speed == 0 {
      @next_crossing == Int.max_value()
    } else {
      @next_crossing == track.leaves(@cell) and @period == track.units * track.pace
    }
}

// It has made the crossings that come before this time, and no others.
spec fn Axis.is_at(self, track: Track, time: Int) -> Bool {
  time <= @next_crossing and (@cell == track.start() or track.enters(@cell) < time)
}

spec fn lies_ahead(ray: Ray, target: Vector, x: Int, y: Int, z: Int) -> Bool {
  ray.along_x().leads(x, target.x)
    and ray.along_y().leads(y, target.y)
    and ray.along_z().leads(z, target.z)
    and (x != target.x or y != target.y or z != target.z)
}

// The axis that leaves its cell soonest takes a step, and z goes before y, and y before x.
spec fn is_next(ray: Ray, from: Vector, to: Vector) -> Bool {
  x = ray.along_x()
  y = ray.along_y()
  z = ray.along_z()
  if (x.speed == 0 or z.leaves(from.z) <= x.leaves(from.x))
      and (y.speed == 0 or z.leaves(from.z) <= y.leaves(from.y)) {
    to.x == from.x and to.y == from.y and to.z == from.z + z.speed.sign()
  } else if y.speed != 0 and (x.speed == 0 or y.leaves(from.y) <= x.leaves(from.x)) {
    to.x == from.x and to.y == from.y + y.speed.sign() and to.z == from.z
  } else {
    to.x == from.x + x.speed.sign() and to.y == from.y and to.z == from.z
  }
}

proof fn paces_are_positive(ray: Ray) {
  claim ray.along_x().pace > 0
  claim ray.along_y().pace > 0
  claim ray.along_z().pace > 0
}

proof fn time_goes_on(track: Track, a: Int, b: Int) {
  require track.pace > 0, track.units > 0
  claim track.enters(a) < track.leaves(a) and track.enters(b) < track.leaves(b)
  claim if a != b and track.leads(a, b) { track.leaves(a) <= track.enters(b) }
  claim if a != b and track.leads(b, a) { track.leaves(b) <= track.enters(a) }
  claim if track.speed != 0 and b == a + track.speed.sign() { track.leaves(a) == track.enters(b) }
}

proof fn step_stays_on_ray(ray: Ray, from: Vector, to: Vector) {
  require ray.passes(from), is_next(ray, from, to)
  claim ray.passes(to) and not ray.starts_in(to)

  time_goes_on(ray.along_x(), from.x, to.x)
  time_goes_on(ray.along_y(), from.y, to.y)
  time_goes_on(ray.along_z(), from.z, to.z)
}

proof fn step_skips_nothing(ray: Ray, from: Vector, to: Vector, target: Vector) {
  require ray.passes(from), is_next(ray, from, to)
  require ray.passes(target), lies_ahead(ray, target, from.x, from.y, from.z)
  claim target == to or lies_ahead(ray, target, to.x, to.y, to.z)

  time_goes_on(ray.along_x(), from.x, target.x)
  time_goes_on(ray.along_y(), from.y, target.y)
  time_goes_on(ray.along_z(), from.z, target.z)
}

// Before this time, the axis isn't at any cell from `low` up to `high`.
spec fn Track.arrives(self, low: Int, high: Int, time: Int) -> Bool {
  time == 0
    or (not (low <= @start() < high) and every cell in low..high {
      if @leads(@start(), cell) { time <= @enters(cell) }
    })
}

proof fn skipped_only_air(
  ray: Ray,
  model: Model,
  target: Vector,
  x: Axis,
  y: Axis,
  z: Axis,
  time: Int,
) {
  require ray.strikes(model, target)
  require x.follows(ray.along_x()), x.is_at(ray.along_x(), time)
  require y.follows(ray.along_y()), y.is_at(ray.along_y(), time)
  require z.follows(ray.along_z()), z.is_at(ray.along_z(), time)
  require ray.along_x().arrives(model.extent.low.x, model.extent.high.x, time)
    or ray.along_y().arrives(model.extent.low.y, model.extent.high.y, time)
    or ray.along_z().arrives(model.extent.low.z, model.extent.high.z, time)
  claim lies_ahead(ray, target, x.cell, y.cell, z.cell)

  tx = ray.along_x()
  ty = ray.along_y()
  tz = ray.along_z()
  time_goes_on(tx, x.cell, target.x)
  time_goes_on(ty, y.cell, target.y)
  time_goes_on(tz, z.cell, target.z)

  // If the time is 0, no axis has moved yet.
  starts_at_zero(tx, x.cell)
  starts_at_zero(ty, y.cell)  // Likewise.
  starts_at_zero(tz, z.cell)  // Likewise.
}

proof fn starts_at_zero(track: Track, cell: Int) {
  require track.pace > 0, track.units > 0, track.leads(track.start(), cell)
  claim cell == track.start() or track.enters(cell) >= 0
}

// The whole line of a ray that goes down, back and not to the left runs through the cell.
pub spec fn Ray.lines_up_with(self, cell: Vector) -> Bool {
  (x, y, z) =
    (cell.x * @units - @origin.x, cell.y * @units - @origin.y, @origin.z - (cell.z + 1) * @units)
  (right, back, down) = (@direction.x, @direction.y, -@direction.z)
  z * back <= (y + @units) * down
    and y * down < (z + @units) * back
    and if right == 0 {
      x <= 0 < x + @units
    } else {
      z * right <= (x + @units) * down
        and x * down < (z + @units) * right
        and y * right <= (x + @units) * back
        and x * back < (y + @units) * right
    }
}

// It doesn't matter how far above a cell such a ray starts.
pub proof fn from_above(ray: Ray, cell: Vector) {
  require ray.direction.x >= 0, ray.direction.y > 0, ray.direction.z < 0
  require ray.origin.z > (cell.z + 1) * ray.units
  claim ray.passes(cell) == ray.lines_up_with(cell) and not ray.starts_in(cell)

  (x, y, z) = (ray.along_x(), ray.along_y(), ray.along_z())
  (right, back, down) = (max(ray.direction.x, 1), ray.direction.y, -ray.direction.z)
  prove x.pace == back * down and y.pace == right * down and z.pace == right * back
  prove z.enters(cell.z) > 0 and cell.z < z.start()
  prove ray.passes(cell)
    == (z.enters(cell.z) <= y.leaves(cell.y)
      and y.enters(cell.y) < z.leaves(cell.z)
      and if x.speed == 0 {
        cell.x == x.start()
      } else {
        z.enters(cell.z) <= x.leaves(cell.x)
          and x.enters(cell.x) < z.leaves(cell.z)
          and y.enters(cell.y) <= x.leaves(cell.x)
          and x.enters(cell.x) < y.leaves(cell.y)
      })

  same_order(z, cell.z, y, cell.y, right)
  if x.speed > 0 {
    same_order(z, cell.z, x, cell.x, back)
    same_order(y, cell.y, x, cell.x, down)
  }
}

// How far an axis has to go to enter a cell.
spec fn Track.gap(self, cell: Int) -> Int {
  if @speed > 0 { cell * @units - @origin } else { @origin - (cell + 1) * @units }
}

// Two axes' times can be compared without the third one's speed, which is a factor of both.
proof fn same_order(first: Track, a: Int, second: Track, b: Int, factor: Int) {
  require factor > 0
  require first.pace == factor * second.speed.abs(), second.pace == factor * first.speed.abs()
  claim (first.enters(a) <= second.leaves(b))
    == (first.gap(a) * second.speed.abs() <= (second.gap(b) + second.units) * first.speed.abs())
  claim (second.enters(b) < first.leaves(a))
    == (second.gap(b) * first.speed.abs() < (first.gap(a) + first.units) * second.speed.abs())
}

// The whole line of a ray that goes up, left and not to the back runs through the cell.
pub spec fn Ray.rises_through(self, cell: Vector) -> Bool {
  (x, y, z) =
    (@origin.x - (cell.x + 1) * @units, @origin.y - (cell.y + 1) * @units, cell.z * @units)
  (left, front, up) = (-@direction.x, -@direction.y, @direction.z)
  z * left <= (x + @units) * up
    and x * up < (z + @units) * left
    and if front == 0 {
      y < 0 <= y + @units
    } else {
      z * front <= (y + @units) * up
        and y * up < (z + @units) * front
        and y * left <= (x + @units) * front
        and x * front < (y + @units) * left
    }
}

// No cell that's above the ground lies behind such a ray, if it starts on the ground.
pub proof fn from_ground(ray: Ray, cell: Vector) {
  require ray.direction.x < 0, ray.direction.y <= 0, ray.direction.z > 0
  require ray.origin.z == 0, cell.z >= 0
  claim ray.passes(cell) == ray.rises_through(cell)

  (x, y, z) = (ray.along_x(), ray.along_y(), ray.along_z())
  (left, front, up) = (-ray.direction.x, max(-ray.direction.y, 1), ray.direction.z)
  prove x.pace == front * up and y.pace == left * up and z.pace == left * front
  prove z.start() == 0 and z.enters(cell.z) >= 0 and z.leaves(cell.z) > 0
  prove if cell.z == 0 { z.enters(cell.z) == 0 }
  falls_from_start(x, cell.x)
  same_order(z, cell.z, x, cell.x, front)
  if y.speed < 0 {
    falls_from_start(y, cell.y)
    same_order(z, cell.z, y, cell.y, left)
    same_order(y, cell.y, x, cell.x, up)
  }
}

proof fn falls_from_start(track: Track, cell: Int) {
  require track.pace > 0, track.units > 0, track.speed < 0
  claim track.leads(track.start(), cell) == (track.leaves(cell) >= 0)
  claim if cell == track.start() { track.enters(cell) < 0 }
}
