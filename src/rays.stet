// Steps a ray through a model, a cell at a time. It's all in whole numbers, so that rounding can't
// roughen an edge or make two sides of a symmetric model differ.
import ./model { Model, Vector }
import ./palette { Material }

// Points are measured from the model's front left bottom corner, with `units` to a cube's edge.
pub data Ray { origin: Vector, direction: Vector, units: Int } where units >= 2, direction.z != 0

pub data Hit {
  material: Material,
  normal: Vector,  // The way that the struck face looks.
  point: Vector,   // Just off that face, so that another ray can start there.
}

// A ray's progress along one axis.
type Axis {
  cell: Int,
  step: Int,
  size: Size,
  next_crossing: Int,  // The time at which the ray leaves this cell.
  period: Int,         // The time that it takes to cross a whole cell.
}

// The ray moves by its direction once in `ticks`, which every speed has to divide.
fn Axis.new(origin: Int, speed: Int, size: Size, units: Int, ticks: Int) -> Axis {
  cell = origin.floor_div(units)
  if speed == 0 {
    return Axis { cell, step: 0, size, next_crossing: Int.max_value(), period: 0 }
  }

  pace = ticks / speed.abs()
  distance = if speed > 0 { (cell + 1) * units - origin } else { origin - cell * units }
  Axis { cell, step: speed.sign(), size, next_crossing: distance * pace, period: units * pace }
}

fn Axis.is_past_model(self) -> Bool {
  (@cell < 0 and @step <= 0) or (@cell >= @size and @step >= 0)
}

// The time at which the ray comes within the model's extent on this axis, if it's heading for it.
fn Axis.arrival(self) -> Int {
  if @cell < 0 and @step > 0 { return @next_crossing + (-1 - @cell) * @period }
  if @cell >= @size and @step < 0 { return @next_crossing + (@cell - @size) * @period }
  0
}

// Makes all the crossings before this time at once.
fn Axis.skip_to(edit self, time: Int) {
  if @next_crossing >= time { return }
  crossings = (time - @next_crossing).ceil_div(@period)
  @cell += crossings * @step
  @next_crossing += crossings * @period
}

// Moves into the next cell, and returns the time at which that happens.
fn Axis.cross(edit self) -> Int {
  @cell += @step
  replace(edit @next_crossing, @next_crossing + @period)
}

// Returns the first cube that the ray enters. The cell that it starts in doesn't count.
//
// A ray that passes exactly through an edge crosses one axis at a time, so it can't slip between
// two cubes that share that edge.
pub fn trace(model: Model, ray: Ray) -> Hit? {
  Ray { origin, direction, units } = ray
  ticks = max(direction.x.abs(), 1) * max(direction.y.abs(), 1) * direction.z.abs()
  var x = Axis(origin.x, direction.x, model.width, units, ticks)
  var y = Axis(origin.y, direction.y, model.depth, units, ticks)
  var z = Axis(origin.z, direction.z, model.height, units, ticks)

  // There's only air until the ray has reached the model on all three axes.
  arrival = max(x.arrival(), max(y.arrival(), z.arrival()))
  x.skip_to(arrival)
  y.skip_to(arrival)
  z.skip_to(arrival)

  while not (x.is_past_model() or y.is_past_model() or z.is_past_model()) {
    (time, normal) = if z.next_crossing <= min(x.next_crossing, y.next_crossing) {
      (z.cross(), Vector { x: 0, y: 0, z: -z.step })
    } else if y.next_crossing <= x.next_crossing {
      (y.cross(), Vector { x: 0, y: -y.step, z: 0 })
    } else {
      (x.cross(), Vector { x: -x.step, y: 0, z: 0 })
    }

    cell = Vector { x: x.cell, y: y.cell, z: z.cell }
    if model.cube(cell) is some(material) {
      on_face = origin.plus(direction.times(time).over(ticks))
      return Hit { material, normal, point: nearest_inside(cell.plus(normal), on_face, units) }
    }
  }

  none
}

fn nearest_inside(cell: Vector, point: Vector, units: Int) -> Vector {
  corner = cell.times(units)
  Vector {
    x: point.x.clamp(corner.x + 1, corner.x + units - 1),
    y: point.y.clamp(corner.y + 1, corner.y + units - 1),
    z: point.z.clamp(corner.z + 1, corner.z + units - 1),
  }
}
