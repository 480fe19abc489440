import ./camera { Angle }
import ./samples { CellOf3, SmallScale, model_with, vector_of }

// The faces that each angle sees: their steps down, their normal, and two directions along them.
fn faces_seen(angle: Angle) -> List<(Int, Vector, Vector, Vector)> {
  (x, y, z) =
    (Vector { x: 1, y: 0, z: 0 }, Vector { x: 0, y: 1, z: 0 }, Vector { x: 0, y: 0, z: 1 })
  match angle {
    :straight => [(0, z, x, y), (1, y.times(-1), x, z)]
    :diagonal => [(0, z, x, y), (1, x.times(-1), y, z), (2, y.times(-1), x, z)]
  }
}

// The slow way to find a shadow: whether the line to the sun runs through this one cube.
fn hides_sun(cube: Vector, point: Vector, camera: Camera) -> Bool {
  var enters = 0.0, leaves = F64.infinity()
  low = cube.times(camera.units).minus(point)
  for (gap, speed) in [(low.x, camera.sun.x), (low.y, camera.sun.y), (low.z, camera.sun.z)] {
    (a, b) = (F64(gap) / F64(speed), F64(gap + camera.units) / F64(speed))
    enters = max(enters, min(a, b))
    leaves = min(leaves, max(a, b))
  }

  enters < leaves
}

// The cells that are within a third of a cube of a point that's this far along its own.
fn neighbors(percent: Int) -> List<Int> {
  if percent <= 33 { [0, -1] } else if percent >= 67 { [0, 1] } else { [0] }
}

test "every face is shaded as README.md says" (cells: List<CellOf3>, angle: Angle) {
  cubes = cells.map(cell => vector_of(cell))
  model = model_with((3, 3, 3), cubes)
  camera = Camera(model, 4, angle)
  for cube in Set.of(cubes) {
    for (face_steps, normal, across, along) in faces_seen(angle) {
      air = cube.plus(normal)
      if cubes.has(air) { continue }

      // The corner of the cell in front of the face, and then one unit off the face.
      off_face = if normal.z > 0 { normal } else { normal.times(1 - camera.units) }
      corner = air.times(camera.units).plus(off_face)

      // These lie on both sides of a crevice's reach, and no line to the sun just grazes a cube.
      for a in [7, 31, 35, 65, 69, 93] {
        for b in [9, 32, 34, 66, 68, 91] {
          point = corner
            .plus(across.times(camera.units * a / 100))
            .plus(along.times(camera.units * b / 100))
          is_shadowed = face_steps < 2 and cubes.any(other => hides_sun(other, point, camera))
          is_crevice = neighbors(a).any(i => neighbors(b)
            .any(j => { cubes.has(air.plus(across.times(i)).plus(along.times(j))) }))

          expect steps_down(model, camera, Hit { material: 'a', normal, point })
            == face_steps + [is_shadowed, is_crevice].count(is_darker => is_darker)
        }
      }
    }
  }
}

// Points on the struck face itself, a few units to each side of the hit but inside the face's
// edges.
fn points_around(hit: Hit, across: Vector, along: Vector, units: Int) -> List<Vector> {
  on_face = hit.point.minus(hit.normal)
  [(-6, -6), (-6, 6), (6, -6), (6, 6)].map(((a, b)) => {
    var point = on_face
    for (axis, shift) in [(across, a), (along, b)] {
      from_edge = hit.point.dot(axis).floor_mod(units)
      point = point.plus(axis.times((from_edge + shift).clamp(1, units - 1) - from_edge))
    }

    point
  })
}

type ThreeOrFour = Int where 3 <= it <= 4

test "each pixel is lit or shadowed as its face is around it, even on the face's very edge" (
  cells: List<CellOf3>,
  size: (ThreeOrFour, ThreeOrFour),
  scale: SmallScale,
  angle: Angle,
) {
  cubes = Set.of(cells.map(cell => vector_of(cell))).keys()
  model = model_with((size.0, size.1, 3), cubes)
  camera = Camera(model, scale, angle)
  canvas = camera.canvas(model)
  for y in canvas.top..canvas.top + canvas.height {
    for x in canvas.left..canvas.left + canvas.width {
      hit = rays.trace(model, camera.ray(x, y)) else continue
      (face_steps, _, across, along) = faces_seen(angle).first_where(face => face.1 == hit.normal)
        else panic("a face that isn't seen")
      shadowed = points_around(hit, across, along, camera.units).count(point => {
        face_steps < 2 and cubes.any(cube => hides_sun(cube, point, camera))
      })

      // Where a shadow ends right at the pixel's middle, either shade will do.
      shadow = steps_down(model, camera, hit) - face_steps - Int(is_in_crevice(model, camera, hit))
      expect if shadow == 1 { shadowed > 0 } else { shadow == 0 and shadowed < 4 }
    }
  }
}
