// Draws a model from one of eight directions.
part proofs/view

import ./camera { Angle, Camera, DepthJump, Frame, Scale }
import ./lighting
import ./model { Model, Vector }
import ./palette { Material, Palette, Ramp }
import ./picture { Color, Picture, Sprite }
import ./projection { Pixel, Scene }
import ./rays

// The way that the model's front faces, where south is toward the viewer. Turning the model, and
// not the camera, makes the views of a symmetric model match exactly.
pub table Facing | quarter_turns: Size | angle: Angle {
  south          | 0                   | :straight
  south_east     | 0                   | :diagonal
  east           | 1                   | :straight
  north_east     | 1                   | :diagonal
  north          | 2                   | :straight
  north_west     | 2                   | :diagonal
  west           | 3                   | :straight
  south_west     | 3                   | :diagonal
}

type Surface { material: Material, steps_down: Size, depth: Int }
type Sample = Surface?  // What one pixel's ray found.

// What the sprites on a sheet show. A shadow with its model over it makes the whole view.
pub type Content = whole_views | models_only | shadows_only

pub fn Content.draw(self, model: Model, palette: Palette, scale: Scale, facing: Facing) -> Sprite {
  spec scene = Scene { model, scale, facing }
  claim palette.covers(result.picture)
  claim match self {
    :whole_views => portrays(result, scene, palette)
    :models_only => portrays(result, scene, Palette { ..palette, ground_shadow: none })
    :shadows_only => is_shadow_of(result, scene, palette.ground_shadow)
  }

  match self {
    :whole_views => draw(model, palette, scale, facing)
    :models_only => draw(model, Palette { ..palette, ground_shadow: none }, scale, facing)
    :shadows_only => draw_shadow(model, palette.ground_shadow, scale, facing)
  }
}

// The palette has to have a ramp for each of the model's materials.
pub fn draw(model: Model, palette: Palette, scale: Scale, facing: Facing) -> Sprite {
  claim palette.covers(result.picture)
  claim portrays(result, Scene { model, scale, facing }, palette)

  // The model's own pixels don't depend on the shadow.
  claim every x: Int, y: Int {
    if Scene { model, scale, facing }.touches(x, y) {
      result.shows(x, y) == ink_at(
        turn(model, facing),
        Camera(turn(model, facing), scale, facing.angle),
        palette.ramps,
        x,
        y,
      )
    }
  }

  turned = turn(model, facing)
  camera = Camera(turned, scale, facing.angle)

  // A cube that's high up is far from its shadow, and no rays are cast between the two.
  var sprite = photograph(turned, camera, palette).trimmed()
  if palette.ground_shadow is not none {
    sprite = sprite.over(photograph_shadow(turned, camera, palette.ground_shadow).trimmed())
  }

  proof portrays_both(sprite, camera.scene(turned), Scene { model, scale, facing }, palette)
  prove every x: Int, y: Int {
    camera.scene(turned).touches(x, y) == Scene { model, scale, facing }.touches(x, y)
  } by {
    turning_is_facing(camera.scene(turned), Scene { model, scale, facing }, x, y)
  }

  sprite
}

// With its anchor on the ground point, the sprite shows each cube, its outline and its shadow where
// they belong, however far they reach. It shows nothing else.
pub spec fn portrays(sprite: Sprite, scene: Scene, palette: Palette) -> Bool {
  opaque
  every x: Int, y: Int { belongs(sprite.shows(x, y), scene, palette, x, y) }
}

spec fn belongs(pixel: Color?, scene: Scene, palette: Palette, x: Int, y: Int) -> Bool {
  if scene.touches(x, y) {
    pixel is not none
  } else {
    pixel == if scene.shades(x, y) { palette.ground_shadow } else { none }
  }
}

// The model's whole shadow on the ground, including the part that its view hides.
fn draw_shadow(model: Model, color: Color?, scale: Scale, facing: Facing) -> Sprite {
  claim is_shadow_of(result, Scene { model, scale, facing }, color)
  claim Palette { ground_shadow: color }.covers(result.picture)

  turned = turn(model, facing)
  camera = Camera(turned, scale, facing.angle)
  sprite = photograph_shadow(turned, camera, color)
  prove every x: Int, y: Int {
    camera.scene(turned).shades(x, y) == Scene { model, scale, facing }.shades(x, y)
  } by {
    turning_is_facing(camera.scene(turned), Scene { model, scale, facing }, x, y)
  }

  sprite.trimmed()
}

// With its anchor on the ground point, the sprite shows all of the shadow and nothing else.
spec fn is_shadow_of(sprite: Sprite, scene: Scene, color: Color?) -> Bool {
  every x: Int, y: Int {
    sprite.shows(x, y) == if scene.shades(x, y) { color } else { none }
  }
}

// The shadow's whole frame, before it's trimmed.
fn photograph_shadow(model: Model, camera: Camera, color: Color?) -> Sprite {
  proved require camera.is_aimed_at(model)
  claim is_shadow_of(result, camera.scene(model), color)
  claim Palette { ground_shadow: color }.covers(result.picture)

  frame = camera.shadow_frame(model)
  rows = List.filled_by(frame.height, y => {
    List.filled_by(frame.width, x => {
      if is_ground_shadowed(model, camera, frame.left + x, frame.top + y) { color } else { none }
    })
  })

  picture = Picture { width: frame.width, rows }
  Sprite { picture, anchor_x: -frame.left, anchor_y: -frame.top }
}

fn is_ground_shadowed(model: Model, camera: Camera, x: Int, y: Int) -> Bool {
  proved require camera.is_aimed_at(model)
  claim result == camera.scene(model).shades(x, y)

  // A ray doesn't count the cell that it starts in, so a cube that stands here is looked for first.
  ground = camera.ground_at(x, y)
  model.cube(ground.over(camera.units)) is not none or lighting.is_in_shadow(model, camera, ground)
}

// Two models with cubes in the same cells have the same shadow, whatever they're made of.
pub proof fn paint_keeps_shadows(
  model: Model,
  repainted: Model,
  palette: Palette,
  scale: Scale,
  facing: Facing,
) {
  require model.width == repainted.width, model.depth == repainted.depth
  require every cell: Vector { (model.cube(cell) is none) == (repainted.cube(cell) is none) }
  claim if Content.shadows_only.draw(model, palette, scale, facing) returns before
      and Content.shadows_only.draw(repainted, palette, scale, facing) returns after {
    every x: Int, y: Int { before.shows(x, y) == after.shows(x, y) }
  }

  same_cells_same_shadow(Scene { model, scale, facing }, Scene { model: repainted, scale, facing })
}

// A shadow with its model drawn over it, on one anchor, is exactly the whole view.
pub proof fn split_adds_up(model: Model, palette: Palette, scale: Scale, facing: Facing) {
  claim if Content.whole_views.draw(model, palette, scale, facing) returns whole
      and Content.models_only.draw(model, palette, scale, facing) returns alone
      and Content.shadows_only.draw(model, palette, scale, facing) returns shadow {
    every x: Int, y: Int {
      whole.shows(x, y) == (alone.shows(x, y) else shadow.shows(x, y))
    }
  }
}

fn turn(model: Model, facing: Facing) -> Model {
  claim is_turned(result, model, facing.quarter_turns)

  var turned = model
  for turns in 0..facing.quarter_turns {
    invariant is_turned(turned, model, turns)

    turned = turned.turned()
  }

  turned
}

// The model's whole frame, with no shadow on the ground, before it's trimmed.
fn photograph(model: Model, camera: Camera, palette: Palette) -> Sprite {
  proved require camera.is_aimed_at(model)
  claim palette.covers(result.picture)
  claim is_silhouette_of(result, camera.scene(model))
  claim is_inked(result, model, camera, palette.ramps)

  frame = camera.frame(model)
  samples = List.filled_by(frame.height, y => {
    List.filled_by(frame.width, x => sample(model, camera, frame.left + x, frame.top + y))
  })

  picture = paint(samples, frame.width, camera.depth_jump(), palette)
  sprite = Sprite { picture, anchor_x: -frame.left, anchor_y: -frame.top }
  prove are_sampled(samples, camera.scene(model), frame)
  prove every x: Int, y: Int {
    (sprite.shows(x, y) is not none) == camera.scene(model).touches(x, y)
  }

  prove every x: Int, y: Int {
    patch_in(samples, x - frame.left, y - frame.top) == patch_at(model, camera, x, y)
  }

  sprite
}

fn sample(model: Model, camera: Camera, x: Int, y: Int) -> Sample {
  proved require camera.is_aimed_at(model)
  claim (result is not none) == camera.scene(model).covers(x, y)

  hit = try rays.trace(model, camera.ray(x, y))
  Surface {
    material: hit.material,
    steps_down: lighting.steps_down(model, camera, hit),
    depth: camera.depth_of(hit.point),
  }
}

fn paint(samples: [List<Sample>], width: Size, depth_jump: DepthJump, palette: Palette) -> Picture {
  claim palette.covers(result)
  claim is_painted(result, samples, width)
  claim every y in 0..samples.size {
    every x in 0..width {
      if is_surface(samples, x, y) or borders_surface(samples, x, y) {
        result.rows[y][x] == ink(patch_in(samples, x, y), depth_jump, palette.ramps)
      }
    }
  }

  rows = List.filled_by(samples.size, y => {
    List.filled_by(
      width,
      x => color_of(samples[y][x], outliner(samples, x, y, depth_jump), palette),
    )
  })

  Picture { width, rows }
}

// The material whose outline covers this pixel: that of the nearest neighbor that's well in front
// of it. Drawing outlines on the far side of a jump keeps thin posts from being eaten away.
fn outliner(samples: [List<Sample>], x: Int, y: Int, depth_jump: DepthJump) -> Material? {
  claim if not is_surface(samples, x, y) { (result is not none) == borders_surface(samples, x, y) }
  claim result == patch_in(samples, x, y).outline(depth_jump)

  var nearest: Surface? = none
  for (column, row) in [(x, y + 1), (x - 1, y), (x + 1, y), (x, y - 1)] {
    if samples.get(row)?.get(column) is some(some(neighbor)) {
      jump = if row == y { depth_jump.sideways } else { depth_jump.vertical }
      if samples[y][x] is some(own) and own.depth - neighbor.depth <= jump { continue }
      if nearest is not some(other) or neighbor.depth < other.depth { nearest = neighbor }
    }
  }

  nearest?.material
}

fn color_of(found: Sample, outline: Material?, palette: Palette) -> Color? {
  claim if result is some(color) { palette.supplies(color) }

  if outline is some(material) { return palette.outline(material) }
  found.map(surface => palette.shade(surface.material, surface.steps_down))
}
