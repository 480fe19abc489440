// Steps a ray through a model, a cell at a time. It's all in whole numbers, so that rounding can't
// roughen an edge or make two views of a symmetric model differ.
part proofs/rays

import ./extent { Extent }
import ./model { Model }
import ./palette { Material }
import ./vector { Vector }

// Points are measured from the model's front left bottom corner, with `units` to a cube's edge.
pub data Ray { origin: Vector, direction: Vector, units: Int } where units >= 2, direction.z != 0

pub data Hit {
  material: Material,
  normal: Vector,  // The way that the struck face looks.
  point: Vector,   // One unit off that face, and at least one inside its edges.
}

// A ray's progress along one axis.
type Axis {
  cell: Int,
  step: Int,
  low: Int,  // The model's cubes are from this cell up to, but not including, `high`.
  high: Int,
  next_crossing: Int,  // The time at which the ray leaves this cell.
  period: Int,         // The time that it takes to cross a whole cell.
}

// The ray moves by its direction once in `ticks`, which every speed has to divide.
fn Axis.new(origin: Int, speed: Int, low: Int, high: Int, units: Int, ticks: Int) -> Axis {
  cell = origin.floor_div(units)
  if speed == 0 {
    return Axis { cell, step: 0, low, high, next_crossing: Int.max_value(), period: 0 }
  }

  pace = ticks / speed.abs()
  distance = if speed > 0 { (cell + 1) * units - origin } else { origin - cell * units }
  Axis { cell, step: speed.sign(), low, high, next_crossing: distance * pace, period: units * pace }
}

fn Axis.is_past_model(self) -> Bool {
  (@cell < @low and @step <= 0) or (@cell >= @high and @step >= 0)
}

// The time at which the ray comes within the model's extent on this axis, if it's heading for it.
fn Axis.arrival(self) -> Int {
  claim every track: Track {
    if @follows(track) and @cell == track.start() { track.arrives(@low, @high, result) }
  }

  if @cell < @low and @step > 0 { return @next_crossing + (@low - 1 - @cell) * @period }
  if @cell >= @high and @step < 0 { return @next_crossing + (@cell - @high) * @period }
  0
}

// Makes all the crossings before this time at once.
fn Axis.skip_to(edit self, time: Int) {
  claim every track: Track {
    if (old self).follows(track) and (old self).cell == track.start() {
      @follows(track) and @is_at(track, time)
    }
  }

  if @next_crossing >= time { return }
  crossings = (time - @next_crossing).ceil_div(@period)
  @cell += crossings * @step
  @next_crossing += crossings * @period
}

// Moves into the next cell, and returns the time at which that happens.
fn Axis.cross(edit self) -> Int {
  claim every track: Track {
    if (old self).follows(track) and track.speed != 0 { @follows(track) }
  }

  @cell += @step
  replace(edit @next_crossing, @next_crossing + @period)
}

// Returns the first cube that the ray enters. The cell that it starts in doesn't count.
//
// A ray that passes exactly through an edge crosses one axis at a time, so it can't slip between
// two cubes that share that edge.
pub fn trace(model: Model, ray: Ray) -> Hit? {
  // It never slips past a cube, and never finds one that isn't in its way.
  claim (result is not none) == any cell: Vector { ray.strikes(model, cell) }

  Ray { origin, direction, units } = ray
  Extent { low, high } = model.extent
  ticks = max(direction.x.abs(), 1) * max(direction.y.abs(), 1) * direction.z.abs()
  var x = Axis(origin.x, direction.x, low.x, high.x, units, ticks)
  var y = Axis(origin.y, direction.y, low.y, high.y, units, ticks)
  var z = Axis(origin.z, direction.z, low.z, high.z, units, ticks)
  proof paces_are_positive(ray)
  prove x.follows(ray.along_x()) and y.follows(ray.along_y()) and z.follows(ray.along_z())
  prove x.cell == ray.along_x().start()
    and y.cell == ray.along_y().start()
    and z.cell == ray.along_z().start()

  // There's only air until the ray has reached the model's extent on all three axes.
  arrival = max(x.arrival(), max(y.arrival(), z.arrival()))
  x.skip_to(arrival)
  y.skip_to(arrival)
  z.skip_to(arrival)
  prove x.follows(ray.along_x()) and y.follows(ray.along_y()) and z.follows(ray.along_z())
  prove x.is_at(ray.along_x(), arrival)
    and y.is_at(ray.along_y(), arrival)
    and z.is_at(ray.along_z(), arrival)
  prove every target: Vector {
    if ray.strikes(model, target) { lies_ahead(ray, target, x.cell, y.cell, z.cell) }
  } by {
    skipped_only_air(ray, model, target, x, y, z, arrival)
  }

  while not (x.is_past_model() or y.is_past_model() or z.is_past_model()) {
    invariant x.follows(ray.along_x()) and y.follows(ray.along_y()) and z.follows(ray.along_z())
    invariant ray.passes(Vector { x: x.cell, y: y.cell, z: z.cell })  // It never leaves the ray.
    invariant every target: Vector {
      if ray.strikes(model, target) { lies_ahead(ray, target, x.cell, y.cell, z.cell) }
    }

    spec from = Vector { x: x.cell, y: y.cell, z: z.cell }
    (time, normal) = if z.next_crossing <= min(x.next_crossing, y.next_crossing) {
      (z.cross(), Vector { x: 0, y: 0, z: -z.step })
    } else if y.next_crossing <= x.next_crossing {
      (y.cross(), Vector { x: 0, y: -y.step, z: 0 })
    } else {
      (x.cross(), Vector { x: -x.step, y: 0, z: 0 })
    }

    cell = Vector { x: x.cell, y: y.cell, z: z.cell }
    prove is_next(ray, from, cell)  // The step was the one that the ray takes.
    proof step_stays_on_ray(ray, from, cell)
    prove every target: Vector {
      if ray.strikes(model, target) and target != cell {
        lies_ahead(ray, target, cell.x, cell.y, cell.z)
      }
    } by {
      step_skips_nothing(ray, from, cell, target)
    }

    if model.cube(cell) is some(material) {
      on_face = origin.plus(direction.times(time).over(ticks))
      point = nearest_inside(cell.plus(normal), on_face, units, margin: 1)
      return Hit { material, normal, point }
    }
  }

  none
}

// Where a ray to the sun starts: one unit off the face, and at least two inside its edges. The sun
// slants as far left as forward, so from only one inside it would light the face as if beyond them.
pub fn Hit.inside_edges(self, units: Int) -> Vector {
  nearest_inside(@point.over(units), @point, units, margin: 2).minus(@normal)
}

fn nearest_inside(cell: Vector, point: Vector, units: Int, margin: Int) -> Vector {
  corner = cell.times(units)
  Vector {
    x: point.x.clamp(corner.x + margin, corner.x + units - margin),
    y: point.y.clamp(corner.y + margin, corner.y + units - margin),
    z: point.z.clamp(corner.z + margin, corner.z + units - margin),
  }
}

// The rest says which cubes a ray meets by looking at one cube alone, with no stepping.

pub spec fn Ray.strikes(self, model: Model, cell: Vector) -> Bool {
  model.cube(cell) is not none and @passes(cell) and not @starts_in(cell)
}

pub spec fn Ray.starts_in(self, cell: Vector) -> Bool {
  cell.x == @along_x().start() and cell.y == @along_y().start() and cell.z == @along_z().start()
}

// Each axis comes to the cell, and none has left it before another has entered.
pub spec fn Ray.passes(self, cell: Vector) -> Bool {
  opaque
  (x, y, z) = (@along_x(), @along_y(), @along_z())
  x.leads(x.start(), cell.x)
    and y.leads(y.start(), cell.y)
    and z.leads(z.start(), cell.z)
    and coincide(z, cell.z, y, cell.y)
    and coincide(z, cell.z, x, cell.x)
    and coincide(y, cell.y, x, cell.x)
}

// There's a time when both axes are at their cells. If they cross together, the first goes first.
spec fn coincide(first: Track, a: Int, second: Track, b: Int) -> Bool {
  (a == first.start() or second.speed == 0 or first.enters(a) <= second.leaves(b))
    and (b == second.start() or first.speed == 0 or second.enters(b) < first.leaves(a))
}

// A ray's course along one axis. It takes `pace` to go one unit, unless it stands still.
spec data Track { origin: Int, speed: Int, units: Int, pace: Int }

spec fn Ray.along_x(self) -> Track { @track(@origin.x, @direction.x) }
spec fn Ray.along_y(self) -> Track { @track(@origin.y, @direction.y) }
spec fn Ray.along_z(self) -> Track { @track(@origin.z, @direction.z) }

spec fn Ray.track(self, origin: Int, speed: Int) -> Track {
  ticks = max(@direction.x.abs(), 1) * max(@direction.y.abs(), 1) * @direction.z.abs()
  Track { origin, speed, units: @units, pace: ticks / max(speed.abs(), 1) }
}

spec fn Track.start(self) -> Int {
  if @units > 0 { @origin.floor_div(@units) } else { 0 }
}

spec fn Track.leads(self, from: Int, to: Int) -> Bool {
  from == to or (from < to and @speed > 0) or (from > to and @speed < 0)
}

spec fn Track.enters(self, cell: Int) -> Int {
  @pace * if @speed > 0 { cell * @units - @origin } else { @origin - (cell + 1) * @units }
}

spec fn Track.leaves(self, cell: Int) -> Int {
  @pace * if @speed > 0 { (cell + 1) * @units - @origin } else { @origin - cell * @units }
}
