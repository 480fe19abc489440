// How dark a point on a model is, in steps down its material's ramp. The sun is high on the
// viewer's left, and stays there as a model turns.
import ./camera { Camera }
import ./model { Model }
import ./rays { Hit }
import ./vector { Vector }

// The camera sees tops, faces to the front or the left, and in a diagonal view faces to the right.
table Face | steps_down: Size {
  top      | 0
  sunward  | 1
  shaded   | 2
}

fn face_of(hit: Hit, camera: Camera) -> Face {
  if hit.normal.z > 0 { :top } else if hit.normal.dot(camera.sun) > 0 { :sunward } else { :shaded }
}

pub fn steps_down(model: Model, camera: Camera, hit: Hit) -> Size {
  face = face_of(hit, camera)

  // A face that's turned from the sun is already as dark as a shadow would make it.
  point = hit.inside_edges(camera.units)
  shadow = if face != :shaded and is_in_shadow(model, camera, point) { 1 } else { 0 }
  face.steps_down + shadow + if is_in_crevice(model, camera, hit) { 1 } else { 0 }
}

// A point is in a crevice if a cube stands on its face within a third of a cube of it.
fn is_in_crevice(model: Model, camera: Camera, hit: Hit) -> Bool {
  // These two run along the face, since the normal is along an axis.
  across = Vector { x: hit.normal.y, y: hit.normal.z, z: hit.normal.x }.times(camera.units / 3)
  along = Vector { x: across.y, y: across.z, z: across.x }
  [(-1, -1), (-1, 1), (1, -1), (1, 1)].any(((a, b)) => {
    probe = hit.point.plus(across.times(a)).plus(along.times(b))
    model.cube(probe.over(camera.units)) is not none
  })
}

pub fn is_in_shadow(model: Model, camera: Camera, point: Vector) -> Bool {
  rays.trace(model, camera.sunward(point)) is not none
}
