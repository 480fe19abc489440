// What a view promises, and why the drawing keeps those promises.
part of view

// With its anchor on the ground point, the sprite shows each cube, its outline and its shadow where
// they belong, however far they reach. It shows nothing else.
pub spec fn portrays(sprite: Sprite, scene: Scene, shadow: Color?) -> Bool {
  opaque
  every x: Int, y: Int { belongs(sprite.shows(x, y), scene, shadow, x, y) }
}

spec fn belongs(pixel: Color?, scene: Scene, shadow: Color?, x: Int, y: Int) -> Bool {
  if scene.touches(x, y) {
    pixel is not none
  } else {
    pixel == if scene.shades(x, y) { shadow } else { none }
  }
}

// With its anchor on the ground point, the sprite shows all of the shadow and nothing else.
spec fn is_shadow_of(sprite: Sprite, scene: Scene, color: Color?) -> Bool {
  every x: Int, y: Int {
    sprite.shows(x, y) == if scene.shades(x, y) { color } else { none }
  }
}

// Two models with cubes in the same cells have the same shadow, whatever they're made of.
pub proof fn paint_keeps_shadows(
  model: Model,
  repainted: Model,
  palette: Palette,
  scale: Scale,
  facing: Facing,
) {
  require model.width == repainted.width, model.depth == repainted.depth
  require every cell: Vector { (model.cube(cell) is none) == (repainted.cube(cell) is none) }
  claim if Content.shadows_only.draw(model, palette, scale, facing) returns before
      and Content.shadows_only.draw(repainted, palette, scale, facing) returns after {
    every x: Int, y: Int { before.shows(x, y) == after.shows(x, y) }
  }

  same_cells_same_shadow(Scene { model, scale, facing }, Scene { model: repainted, scale, facing })
}

// A shadow with its model drawn over it, on one anchor, is exactly the whole view.
pub proof fn split_adds_up(model: Model, palette: Palette, scale: Scale, facing: Facing) {
  claim if Content.whole_views.draw(model, palette, scale, facing) returns whole
      and Content.models_only.draw(model, palette, scale, facing) returns alone
      and Content.shadows_only.draw(model, palette, scale, facing) returns shadow {
    every x: Int, y: Int {
      whole.shows(x, y) == (alone.shows(x, y) else shadow.shows(x, y))
    }
  }
}

// Why a view is whole: turning the model is the same as facing it another way, each pixel in the
// canvas is sampled and colored as the scene says, and the scene has nothing outside the canvas.

// The camera's scene is the wanted one with its model turned.
spec fn stands_for(seen: Scene, wanted: Scene) -> Bool {
  is_turned(seen.model, wanted.model, wanted.facing.quarter_turns)
    and seen.scale == wanted.scale
    and seen.facing
      == if wanted.facing.angle == :straight { Facing.south } else { Facing.south_east }
}

proof fn same_block(seen: Scene, wanted: Scene, cell: Vector) {
  require stands_for(seen, wanted), wanted.model.has_cell(cell)
  claim seen.block(moved(cell, wanted.model, wanted.facing.quarter_turns)) == wanted.block(cell)
}

proof fn same_pixel(seen: Scene, wanted: Scene, x: Int, y: Int) {
  require stands_for(seen, wanted)
  claim seen.covers(x, y) == wanted.covers(x, y) and seen.shades(x, y) == wanted.shades(x, y)

  turns = wanted.facing.quarter_turns
  prove every cell: Vector {
    if wanted.model.cube(cell) is not none {
      (not wanted.block(cell).covers(x, y) or seen.covers(x, y))
        and (not wanted.block(cell).shades(x, y) or seen.shades(x, y))
    }
  } by {
    same_block(seen, wanted, cell)
  }

  prove every cell: Vector {
    if seen.model.cube(cell) is not none {
      (not seen.block(cell).covers(x, y) or wanted.covers(x, y))
        and (not seen.block(cell).shades(x, y) or wanted.shades(x, y))
    }
  } by {
    spec source = moved(cell, seen.model, (4 - turns) % 4)
    same_block(seen, wanted, source)  // Every turned cube came from one of the model's.
  }
}

proof fn turning_is_facing(seen: Scene, wanted: Scene) {
  require stands_for(seen, wanted)
  claim every x: Int, y: Int {
    seen.touches(x, y) == wanted.touches(x, y) and seen.shades(x, y) == wanted.shades(x, y)
  } by {
    same_pixel(seen, wanted, x, y)
  }
}

spec fn is_silhouette_of(sprite: Sprite, scene: Scene) -> Bool {
  every x: Int, y: Int { (sprite.shows(x, y) is not none) == scene.touches(x, y) }
}

spec fn surface_in(samples: [List<Surface?>], x: Int, y: Int) -> Surface? {
  is_inside = 0 <= y < samples.size and 0 <= x < samples[y].size
  if is_inside { samples[y][x] } else { none }
}

spec fn borders_surface(samples: [List<Surface?>], x: Int, y: Int) -> Bool {
  Patch { below, left, right, above, .. } = patch_in(samples, x, y)
  below is not none or left is not none or right is not none or above is not none
}

spec fn is_colored(picture: Picture, samples: [List<Surface?>], width: Int) -> Bool {
  picture.width == width and picture.rows.size == samples.size and every y in 0..samples.size {
    every x in 0..width {
      x < samples[y].size
        and (picture.rows[y][x] is not none)
          == (surface_in(samples, x, y) is not none or borders_surface(samples, x, y))
    }
  }
}

spec fn are_sampled(samples: [List<Surface?>], scene: Scene, canvas: Canvas) -> Bool {
  samples.size == canvas.height and every y, row in samples {
    row.size == canvas.width and every x, found in row {
      (found is not none) == scene.covers(canvas.left + x, canvas.top + y)
    }
  }
}

// Why a model looks the same with and without its shadow: each of its pixels gets its ink from five
// rays, whatever the canvas around them is.

// What the rays found at a pixel and at its four neighbors.
spec data Patch { own: Surface?, below: Surface?, left: Surface?, right: Surface?, above: Surface? }

spec fn nearer(first: Surface?, second: Surface?) -> Surface? {
  if first is some(a) and (second is not some(b) or a.depth <= b.depth) { first } else { second }
}

spec fn Patch.in_front(self, neighbor: Surface?, jump: Int) -> Surface? {
  if @own is some(own) and own.depth - (try neighbor).depth <= jump { none } else { neighbor }
}

spec fn Patch.outline(self, depth_jump: DepthJump) -> Material? {
  DepthJump { vertical, sideways } = depth_jump
  (below, above) = (@in_front(@below, vertical), @in_front(@above, vertical))
  (left, right) = (@in_front(@left, sideways), @in_front(@right, sideways))
  nearer(nearer(nearer(below, left), right), above)?.material
}

spec fn ink(patch: Patch, depth_jump: DepthJump, ramps: Map<Material, Ramp>) -> Color? {
  opaque
  if patch.outline(depth_jump) is some(material) { return (try ramps.get(material))[0] }
  own = try patch.own
  ramp = try ramps.get(own.material)
  ramp[max(ramp.size - 1 - own.steps_down, 0)]
}

spec fn patch_in(samples: [List<Surface?>], x: Int, y: Int) -> Patch {
  Patch {
    own: surface_in(samples, x, y),
    below: surface_in(samples, x, y + 1),
    left: surface_in(samples, x - 1, y),
    right: surface_in(samples, x + 1, y),
    above: surface_in(samples, x, y - 1),
  }
}

spec fn surface_at(model: Model, camera: Camera, x: Int, y: Int) -> Surface? {
  opaque
  if not camera.is_aimed_at(model) or not camera.scene(model).covers(x, y) { return none }
  if not (Int.min_value() <= x <= Int.max_value() and Int.min_value() <= y <= Int.max_value()) {
    return none
  }

  if sample(model, camera, x, y) returns _ { sample(model, camera, x, y) } else { none }
}

spec fn patch_at(model: Model, camera: Camera, x: Int, y: Int) -> Patch {
  Patch {
    own: surface_at(model, camera, x, y),
    below: surface_at(model, camera, x, y + 1),
    left: surface_at(model, camera, x - 1, y),
    right: surface_at(model, camera, x + 1, y),
    above: surface_at(model, camera, x, y - 1),
  }
}

spec fn ink_at(model: Model, camera: Camera, ramps: Map<Material, Ramp>, x: Int, y: Int) -> Color? {
  ink(patch_at(model, camera, x, y), camera.depth_jump(), ramps)
}

spec fn is_inked(sprite: Sprite, model: Model, camera: Camera, ramps: Map<Material, Ramp>) -> Bool {
  every x: Int, y: Int {
    if camera.scene(model).touches(x, y) {
      sprite.shows(x, y) == ink_at(model, camera, ramps, x, y)
    }
  }
}

proof fn same_cells_same_shadow(a: Scene, b: Scene) {
  require a.scale == b.scale, a.facing == b.facing
  require a.model.width == b.model.width, a.model.depth == b.model.depth
  require every cell: Vector { (a.model.cube(cell) is none) == (b.model.cube(cell) is none) }
  claim every x: Int, y: Int { a.shades(x, y) == b.shades(x, y) }
}
