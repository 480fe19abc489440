import ./samples { CellOf3, model_with, vector_of }

fn vector(x: Int, y: Int, z: Int) -> Vector { Vector { x, y, z } }

fn ray(origin: Vector, direction: Vector) -> Ray { Ray { origin, direction, units: 100 } }

test "a ray stops at the first face that it meets" {
  model = model_with((3, 3, 3), [vector(1, 1, 0), vector(1, 1, 1)])
  expect trace(model, ray(vector(150, 120, 900), vector(0, 0, -1)))
    == Hit { material: 'a', normal: vector(0, 0, 1), point: vector(150, 120, 201) }
  expect trace(model, ray(vector(150, -100, 250), vector(0, 2, -1)))
    == Hit { material: 'a', normal: vector(0, -1, 0), point: vector(150, 99, 150) }
  expect trace(model, ray(vector(50, 120, 900), vector(0, 0, -1))) is none
}

test "a hit is where the ray crosses the face, however long its direction is" {
  model = model_with((3, 3, 3), [vector(1, 1, 1)])
  expect trace(model, ray(vector(50, -100, 250), vector(1, 2, -1).times(each(1..=120))))?.point
    == vector(150, 99, 150)
}

test "a ray can't slip between two cubes that share an edge" {
  model = model_with((3, 3, 3), [vector(1, 0, 0), vector(0, 1, 0)])
  expect trace(model, ray(vector(50, 50, 90), vector(5, 5, -1))) is not none
}

// The slow way: the times at which the ray enters and leaves one cube, or none if it misses. Times
// are in sixths, since no speed in these tests is above 3.
fn passage(ray: Ray, cell: Vector) -> (Int, Int)? {
  var enters = 0, leaves = Int.max_value()
  for (start, speed, low) in [
    (ray.origin.x, ray.direction.x, cell.x * ray.units),
    (ray.origin.y, ray.direction.y, cell.y * ray.units),
    (ray.origin.z, ray.direction.z, cell.z * ray.units),
  ] {
    if speed == 0 {
      if not (low <= start < low + ray.units) { return none }
    } else {
      (a, b) = ((low - start) * 6 / speed, (low + ray.units - start) * 6 / speed)
      enters = max(enters, min(a, b))
      leaves = min(leaves, max(a, b))
    }
  }

  if enters <= leaves { (enters, leaves) } else { none }
}

type Start = Int where -6 <= it <= 18

test "stepping agrees with trying every cube" (cells: List<CellOf3>, start: (Start, Start, Start)) {
  origin = vector_of(start)
  cubes = cells.map(cell => vector_of(cell)).filter(cell => cell != origin.over(4))
  model = model_with((3, 3, 3), cubes)
  for x in -3..=3 {
    for y in -3..=3 {
      for z in [-3, -1, 2] {
        probe = Ray { origin, direction: vector(x, y, z), units: 4 }

        // A cube that's only grazed may be hit or not, but none that's pierced may be passed.
        pierced = cubes.filter_map(cell => passage(probe, cell)).filter(times => times.0 < times.1)
        if trace(model, probe) is some(hit) {
          cell = hit.point.over(4).plus(hit.normal.times(-1))
          expect cubes.has(cell)
          expect passage(probe, cell) is some((enters, _))
            and pierced.all(other => enters <= other.0)
        } else {
          expect pierced.is_empty()
        }
      }
    }
  }
}
