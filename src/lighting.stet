// How much light reaches a point on a model. The sun is high on the viewer's left, and stays there
// as a model turns.
import ./camera { Camera }
import ./palette { Light, full_light }
import ./rays { Hit }

// The camera sees tops, faces to the front or the left, and in a diagonal view faces to the right.
table Face | light: Light {
  top      | full_light
  sunward  | 6
  shaded   | 4
}

fn face_of(hit: Hit, camera: Camera) -> Face {
  if hit.normal.z > 0 { :top } else if hit.normal.dot(camera.sun) > 0 { :sunward } else { :shaded }
}

pub fn light_at(camera: Camera, hit: Hit) -> Light { face_of(hit, camera).light }
