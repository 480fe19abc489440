// Draws a model from one of eight directions.
import ./camera { Angle, Camera, Scale }
import ./lighting
import ./model { Model }
import ./palette { Material, Palette }
import ./picture { Color, Picture, Sprite }
import ./rays

// The way that the model's front faces, where south is toward the viewer. Turning the model, and
// not the camera, makes the views of a symmetric model match exactly.
pub table Facing | quarter_turns: Size | angle: Angle {
  south          | 0                   | :straight
  south_east     | 0                   | :diagonal
  east           | 1                   | :straight
  north_east     | 1                   | :diagonal
  north          | 2                   | :straight
  north_west     | 2                   | :diagonal
  west           | 3                   | :straight
  south_west     | 3                   | :diagonal
}

// What one pixel's ray found.
type Sample = surface(Surface) | shadowed_ground | open_ground
type Surface { material: Material, steps_down: Size }

// The palette has to have a ramp for each of the model's materials.
pub fn draw(model: Model, palette: Palette, scale: Scale, facing: Facing) -> Sprite {
  claim palette.covers(result.picture)

  var turned = model
  for _ in 0..facing.quarter_turns { turned = turned.turned() }
  camera = Camera(turned, scale, facing.angle)
  frame = camera.frame()
  samples = List.filled_by(frame.height, y => {
    List.filled_by(frame.width, x => sample(turned, camera, frame.left + x, frame.top + y))
  })

  picture = paint(samples, frame.width, palette)
  Sprite { picture, anchor_x: -frame.left, anchor_y: -frame.top }.trimmed()
}

fn sample(model: Model, camera: Camera, x: Int, y: Int) -> Sample {
  hit = rays.trace(model, camera.ray(x, y)) else {
    is_shadowed = lighting.is_in_shadow(model, camera, camera.ground_at(x, y))
    return if is_shadowed { :shadowed_ground } else { :open_ground }
  }

  :surface(Surface { material: hit.material, steps_down: lighting.steps_down(model, camera, hit) })
}

fn paint(samples: [List<Sample>], width: Size, palette: Palette) -> Picture {
  claim palette.covers(result)

  Picture { width, rows: samples.map(row => row.map(found => color_of(found, palette))) }
}

fn color_of(found: Sample, palette: Palette) -> Color? {
  claim if result is some(color) { palette.supplies(color) }

  match found {
    :surface(surface) => palette.shade(surface.material, surface.steps_down)
    :shadowed_ground => palette.ground_shadow
    :open_ground => none
  }
}
