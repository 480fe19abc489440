// How dark a point on a model is, in steps down its material's ramp. The sun is high on the
// viewer's left, and stays there as a model turns.
import ./camera { Camera }
import ./rays { Hit }

// The camera sees tops, faces to the front or the left, and in a diagonal view faces to the right.
table Face | steps_down: Size {
  top      | 0
  sunward  | 1
  shaded   | 2
}

fn face_of(hit: Hit, camera: Camera) -> Face {
  if hit.normal.z > 0 { :top } else if hit.normal.dot(camera.sun) > 0 { :sunward } else { :shaded }
}

pub fn steps_down(camera: Camera, hit: Hit) -> Size { face_of(hit, camera).steps_down }
