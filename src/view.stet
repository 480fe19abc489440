// Draws a model from one of eight directions. The model is turned and a camera is aimed at it. Then
// the model and its ground shadow are drawn apart, and a whole view is the one over the other.
part proofs/view

import ./camera { Angle, Camera, Canvas, DepthJump, Scale }
import ./lighting
import ./model { Model }
import ./palette { Material, Palette, Ramp }
import ./picture { Color, Picture, Sprite }
import ./projection { Pixel, Scene }
import ./rays
import ./turning { is_turned, moved, turn }
import ./vector { Vector }

// The way that the model's front faces, where south is toward the viewer. Turning the model, and
// not the camera, makes the views of a symmetric model match exactly.
pub table Facing | quarter_turns: Size | angle: Angle {
  south          | 0                   | :straight
  south_east     | 0                   | :diagonal
  east           | 1                   | :straight
  north_east     | 1                   | :diagonal
  north          | 2                   | :straight
  north_west     | 2                   | :diagonal
  west           | 3                   | :straight
  south_west     | 3                   | :diagonal
}

// What the sprites on a sheet show.
pub type Content = whole_views | models_only | shadows_only

// The palette has to have a ramp for each of the model's materials.
pub fn Content.draw(self, model: Model, palette: Palette, scale: Scale, facing: Facing) -> Sprite {
  spec scene = Scene { model, scale, facing }
  claim palette.covers(result.picture)
  claim match self {
    :whole_views => portrays(result, scene, palette.ground_shadow)
    :models_only => portrays(result, scene, none)
    :shadows_only => is_shadow_of(result, scene, palette.ground_shadow)
  }

  // The model's own pixels don't depend on the shadow.
  claim every x: Int, y: Int {
    if self != :shadows_only and scene.touches(x, y) {
      result.shows(x, y) == ink_at(
        turn(model, facing.quarter_turns),
        Camera(turn(model, facing.quarter_turns), scale, facing.angle),
        palette.ramps,
        x,
        y,
      )
    }
  }

  turned = turn(model, facing.quarter_turns)
  camera = Camera(turned, scale, facing.angle)
  proof turning_is_facing(camera.scene(turned), scene)

  match self {
    // A cube that's high up is far from its shadow. Drawing them apart casts no rays between them.
    :whole_views if palette.ground_shadow is not none => {
      alone = draw_model(turned, camera, palette).trimmed()
      alone.over(draw_shadow(turned, camera, palette.ground_shadow).trimmed())
    }
    :whole_views | :models_only => draw_model(turned, camera, palette).trimmed()
    :shadows_only => draw_shadow(turned, camera, palette.ground_shadow).trimmed()
  }
}

// The model with its outline, and no shadow on the ground, before it's trimmed.
fn draw_model(model: Model, camera: Camera, palette: Palette) -> Sprite {
  proved require camera.is_aimed_at(model)
  claim palette.covers(result.picture)
  claim is_silhouette_of(result, camera.scene(model))
  claim is_inked(result, model, camera, palette.ramps)

  canvas = camera.canvas(model)
  samples = List.filled_by(canvas.height, y => {
    List.filled_by(canvas.width, x => sample(model, camera, canvas.left + x, canvas.top + y))
  })

  picture = color_in(samples, canvas.width, camera.depth_jump(), palette)
  sprite = Sprite { picture, anchor_x: -canvas.left, anchor_y: -canvas.top }
  prove are_sampled(samples, camera.scene(model), canvas)
  prove every x: Int, y: Int {
    (sprite.shows(x, y) is not none) == camera.scene(model).touches(x, y)
  }

  prove every x: Int, y: Int {
    patch_in(samples, x - canvas.left, y - canvas.top) == patch_at(model, camera, x, y)
  }

  sprite
}

// What one pixel's ray found.
type Surface { material: Material, steps_down: Size, depth: Int }

fn sample(model: Model, camera: Camera, x: Int, y: Int) -> Surface? {
  proved require camera.is_aimed_at(model)
  claim (result is not none) == camera.scene(model).covers(x, y)

  hit = try rays.trace(model, camera.ray(x, y))
  Surface {
    material: hit.material,
    steps_down: lighting.steps_down(model, camera, hit),
    depth: camera.depth_of(hit.point),
  }
}

fn color_in(
  samples: [List<Surface?>],
  width: Size,
  depth_jump: DepthJump,
  palette: Palette,
) -> Picture {
  claim palette.covers(result)
  claim is_colored(result, samples, width)
  claim every y in 0..samples.size {
    every x in 0..width {
      if surface_in(samples, x, y) is not none or borders_surface(samples, x, y) {
        result.rows[y][x] == ink(patch_in(samples, x, y), depth_jump, palette.ramps)
      }
    }
  }

  rows = List.filled_by(samples.size, y => {
    List.filled_by(
      width,
      x => color_of(samples[y][x], outliner(samples, x, y, depth_jump), palette),
    )
  })

  Picture { width, rows }
}

// The material whose outline covers this pixel: that of the nearest neighbor that's well in front
// of it. Drawing outlines on the far side of a jump keeps thin posts from being eaten away.
fn outliner(samples: [List<Surface?>], x: Int, y: Int, depth_jump: DepthJump) -> Material? {
  claim if surface_in(samples, x, y) is none {
    (result is not none) == borders_surface(samples, x, y)
  }

  claim result == patch_in(samples, x, y).outline(depth_jump)

  var nearest: Surface? = none
  for (column, row) in [(x, y + 1), (x - 1, y), (x + 1, y), (x, y - 1)] {
    if samples.get(row)?.get(column) is some(some(neighbor)) {
      jump = if row == y { depth_jump.sideways } else { depth_jump.vertical }
      if samples[y][x] is some(own) and own.depth - neighbor.depth <= jump { continue }
      if nearest is not some(other) or neighbor.depth < other.depth { nearest = neighbor }
    }
  }

  nearest?.material
}

fn color_of(found: Surface?, outline: Material?, palette: Palette) -> Color? {
  claim if result is some(color) { palette.supplies(color) }

  if outline is some(material) { return palette.outline(material) }
  found.map(surface => palette.shade(surface.material, surface.steps_down))
}

// The model's whole shadow on the ground, including the part that the model hides, before it's
// trimmed.
fn draw_shadow(model: Model, camera: Camera, color: Color?) -> Sprite {
  proved require camera.is_aimed_at(model)
  claim is_shadow_of(result, camera.scene(model), color)
  claim Palette { ground_shadow: color }.covers(result.picture)

  canvas = camera.shadow_canvas(model)
  rows = List.filled_by(canvas.height, y => {
    List.filled_by(canvas.width, x => {
      if is_ground_shadowed(model, camera, canvas.left + x, canvas.top + y) { color } else { none }
    })
  })

  picture = Picture { width: canvas.width, rows }
  Sprite { picture, anchor_x: -canvas.left, anchor_y: -canvas.top }
}

fn is_ground_shadowed(model: Model, camera: Camera, x: Int, y: Int) -> Bool {
  proved require camera.is_aimed_at(model)
  claim result == camera.scene(model).shades(x, y)

  // A ray doesn't count the cell that it starts in, so a cube that stands here is looked for first.
  ground = camera.ground_at(x, y)
  model.cube(ground.over(camera.units)) is not none or lighting.is_in_shadow(model, camera, ground)
}
