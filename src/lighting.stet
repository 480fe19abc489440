// How dark a point on a model is, in steps down its material's ramp. The sun is high on the
// viewer's left, and stays there as a model turns.
import ./camera { Camera }
import ./model { Model, Vector }
import ./rays { Hit, Ray }

// The camera sees tops, faces to the front or the left, and in a diagonal view faces to the right.
table Face | steps_down: Size {
  top      | 0
  sunward  | 1
  shaded   | 2
}

fn face_of(hit: Hit, camera: Camera) -> Face {
  if hit.normal.z > 0 { :top } else if hit.normal.dot(camera.sun) > 0 { :sunward } else { :shaded }
}

pub fn steps_down(model: Model, camera: Camera, hit: Hit) -> Size {
  face = face_of(hit, camera)

  // A face that's turned from the sun is already as dark as a shadow would make it.
  shadow = if face != :shaded and is_in_shadow(model, camera, hit.point) { 1 } else { 0 }
  face.steps_down + shadow
}

pub fn is_in_shadow(model: Model, camera: Camera, point: Vector) -> Bool {
  rays.trace(model, Ray { origin: point, direction: camera.sun, units: camera.units }) is not none
}
