// The camera looks down at about 30 degrees, with no perspective. A cube's edges are rounded to
// suit the pixel grid, so that diagonal edges step two across for one up, as drawn ones do.
part proofs/camera

import ./extent { Extent }
import ./model { Model }
import ./projection { Pixel, Scene }
import ./rays { Ray }
import ./vector { Vector }

// How many pixels wide a cube is, seen from the front.
pub type Scale = Int where 1 <= it <= 32

// The camera either faces the model's front, or its front left corner.
pub type Angle = straight | diagonal

pub type Camera {
  pub readonly scale: Scale,
  pub readonly angle: Angle,
  pub readonly units: Int,  // How many make a cube's edge. It puts every pixel on a whole number.
  pub readonly pivot: Vector,  // The ground point that a sprite's anchor marks.
  pub readonly sun: Vector,  // The direction that the light comes from.
  right: Vector,  // How far a cube's edges go across the screen, in eighths of a pixel.
  up: Vector,  // The same, up the screen.
  sight: Vector,  // The direction of every pixel's ray.
  corner: Vector,  // The model's back right top corner.
}
  claim (@units, @right, @up, @sight) == optics(@scale, @angle) and @sun == sun(@angle)
  claim 2 * @pivot.x == @corner.x and 2 * @pivot.y == @corner.y and @pivot.z == 0

// How many pixels tall a cube's side is. That's the scale times cos 30 degrees.
pub fn rise(scale: Scale) -> Int {
  claim (2 * result - 1).power(2) < 3 * scale * scale < (2 * result + 1).power(2)

  (scale * 866 + 500) / 1000
}

// How far a cube's edge goes across a diagonal view, in quarter pixels. That's the scale over the
// square root of 2, in whole pixels unless that would make a turning model swell or shrink by more
// than 7%.
pub table slant(scale: Scale) -> Int {
  1    => 3
  2    => 6
  5    => 14
  else => 4 * ((scale * 707 + 500) / 1000)
}

// A cube's diagonal is from 93% to 107% of what it would be with no rounding.
pub proof fn turning_keeps_size(scale: Scale) {
  claim 8 * (93 * scale).power(2) < (100 * slant(scale)).power(2) < 8 * (107 * scale).power(2)
}

// These are one direction as each angle sees it, so the sun stays put while a model turns.
table sun(angle: Angle) -> Vector {
  :straight => Vector { x: -5, y: -5, z: 9 }
  :diagonal => Vector { x: -7, y: 0, z: 9 }
}

// A camera's units, right, up and sight.
fn optics(scale: Scale, angle: Angle) -> (Int, Vector, Vector, Vector) {
  (tall, across) = (rise(scale), slant(scale))
  match angle {
    :straight => (
      256 * scale,
      Vector { x: 8 * scale, y: 0, z: 0 },
      Vector { x: 0, y: 4 * scale, z: 8 * tall },
      Vector { x: 0, y: 2 * tall, z: -scale },
    )
    :diagonal => (
      256 * across,
      Vector { x: 2 * across, y: -2 * across, z: 0 },
      Vector { x: across, y: across, z: 8 * tall },
      Vector { x: 4 * tall, y: 4 * tall, z: -across },
    )
  }
}

pub fn Camera.new(model: Model, scale: Scale, angle: Angle) -> Camera {
  claim 2 * result.pivot.x == model.width * result.units
  claim 2 * result.pivot.y == model.depth * result.units
  claim result.is_aimed_at(model) and result.scale == scale and result.angle == angle

  (units, right, up, sight) = optics(scale, angle)
  corner = Vector { x: model.width, y: model.depth, z: model.height }.times(units)
  pivot = Vector { x: corner.x / 2, y: corner.y / 2, z: 0 }
  Camera { scale, angle, units, pivot, sun: sun(angle), right, up, sight, corner }
}

pub spec fn Camera.is_aimed_at(self, model: Model) -> Bool {
  @corner.x == model.width * @units
    and @corner.y == model.depth * @units
    and @corner.z == model.height * @units
}

pub spec fn Camera.scene(self, model: Model) -> Scene {
  Scene { model, scale: @scale, facing: if @angle == :straight { :south } else { :south_east } }
}

// How far from the viewer a point is, over the ground, in `units` to a pixel up the screen.
pub fn Camera.depth_of(self, point: Vector) -> Int { Vector { ..point, z: 0 }.dot(@up) / 8 }

// Neighboring pixels that differ in depth by more than this get an outline.
pub data DepthJump { vertical: Int, sideways: Int }

// A drop of one cube just counts, since any less would speckle narrow grooves. It differs by its
// height within a row, and by one more pixel between rows. A diagonal view asks for that pixel
// within a row too, or a crate's panels would be speckled.
pub fn Camera.depth_jump(self) -> DepthJump {
  vertical = @units * (@up.z + 7) / 8
  DepthJump { vertical, sideways: if @angle == :straight { vertical - @units } else { vertical } }
}

// The pixel that a point falls in, counted right and down from the anchor.
pub fn Camera.pixel_of(self, point: Vector) -> (Int, Int) {
  claim every layers: Int {
    if point.z == layers * @units { @falls_in(point.x, point.y, layers, result.0, result.1) }
  } by {
    scale_cancels(self, point, layers, result.0, result.1)
  }

  offset = point.minus(@pivot)
  (offset.dot(@right).floor_div(8 * @units), (-offset.dot(@up)).floor_div(8 * @units))
}

// The point on the ground that's seen at the middle of a pixel.
pub fn Camera.ground_at(self, x: Int, y: Int) -> Vector {
  // From there to the sun are just the cubes whose shadows belong at this pixel.
  claim every model: Model, cell: Vector {
    if @is_aimed_at(model) and model.has_cell(cell) {
      @sunward(result).passes(cell) == @scene(model).block(cell).shades(x, y)
    }
  } by {
    finds_shadow(self, model, cell, x, y, result)
  }

  (across, away) = (2 * x + 1, -(2 * y + 1))  // In half pixels.
  @pivot.plus(match @angle {
    // A diagonal ray between two cubes meets the left one. The 1 makes a straight ray do so too.
    :straight => Vector { x: 128 * across - 1, y: 256 * away, z: 0 }
    :diagonal => Vector { x: 2 * away + across, y: 2 * away - across, z: 0 }.times(256)
  })
}

// The ray from a point to the sun.
pub fn Camera.sunward(self, point: Vector) -> Ray {
  Ray { origin: point, direction: @sun, units: @units }
}

// The ray through the middle of a pixel. It starts above the model.
pub fn Camera.ray(self, x: Int, y: Int) -> Ray {
  // It meets just the cubes that belong at this pixel.
  claim every model: Model, cell: Vector {
    if @is_aimed_at(model) and model.has_cell(cell) {
      result.passes(cell) == @scene(model).block(cell).covers(x, y) and not result.starts_in(cell)
    }
  }

  steps_back = @corner.z / -@sight.z + 1
  ground = @ground_at(x, y)
  ray = Ray { origin: ground.minus(@sight.times(steps_back)), direction: @sight, units: @units }
  proof finds_cubes(self, x, y, ground, steps_back, ray)
  ray
}

// The rectangle of pixels that a model or its shadow is drawn on, counted from the anchor.
pub data Canvas { left: Int, top: Int, width: Size, height: Size }

pub spec fn Canvas.holds(self, x: Int, y: Int) -> Bool {
  @left <= x < @left + @width and @top <= y < @top + @height
}

// The canvas holds this pixel and those around it.
pub spec fn Canvas.surrounds(self, x: Int, y: Int) -> Bool {
  @left < x < @left + @width - 1 and @top < y < @top + @height - 1
}

// The pixels that the model's extent covers, and one more all around for the outline.
pub fn Camera.canvas(self, model: Model) -> Canvas {
  proved require @is_aimed_at(model)
  claim every pixel: Pixel {
    if @scene(model).covers(pixel.x, pixel.y) { result.surrounds(pixel.x, pixel.y) }
  }

  Extent { low, high } = model.extent
  floor = @footprint_moved_by(model.extent, Vector { x: 0, y: 0, z: low.z * @units })
  lid = @footprint_moved_by(model.extent, Vector { x: 0, y: 0, z: high.z * @units })
  proof surrounds_cubes(self, model, floor, lid)
  floor.joined(lid).canvas(margin: 1)
}

// The pixels that the extent's shadow covers on the ground.
pub fn Camera.shadow_canvas(self, model: Model) -> Canvas {
  proved require @is_aimed_at(model)
  claim every pixel: Pixel {
    if @scene(model).shades(pixel.x, pixel.y) { result.holds(pixel.x, pixel.y) }
  }

  Extent { low, high } = model.extent
  floor = @footprint_moved_by(model.extent, @shadow_offset(low.z))
  lid = @footprint_moved_by(model.extent, @shadow_offset(high.z))
  proof surrounds_shadow(self, model, floor, lid)
  floor.joined(lid).canvas(margin: 0)
}

// How far a shadow falls from the ground under a point that's so many layers up.
fn Camera.shadow_offset(self, layers: Int) -> Vector {
  Vector { ..@sun, z: 0 }.times(-layers * @units).over(@sun.z)
}

// The outermost columns and rows of some pixels.
type Bounds { left: Int, top: Int, right: Int, bottom: Int }

fn Bounds.joined(self, other: Bounds) -> Bounds {
  Bounds {
    left: min(@left, other.left),
    top: min(@top, other.top),
    right: max(@right, other.right),
    bottom: max(@bottom, other.bottom),
  }
}

fn Bounds.canvas(self, margin: Size) -> Canvas {
  (left, top) = (@left - margin, @top - margin)
  Canvas { left, top, width: @right + margin + 1 - left, height: @bottom + margin + 1 - top }
}

// The footprint is the ground under the extent. From either angle, its back left corner is leftmost
// and its front right one is rightmost. The back right one is highest, and the front left one is
// lowest.
fn Camera.footprint_moved_by(self, extent: Extent, offset: Vector) -> Bounds {
  claim every layers: Int {
    if offset.z == layers * @units {
      @is_bounded(@moved_sides(extent, offset.x, offset.y), layers, result)
    }
  }

  near = Vector { ..extent.low, z: 0 }.times(@units).plus(offset)
  far = Vector { ..extent.high, z: 0 }.times(@units).plus(offset)
  Bounds {
    left: @pixel_of(Vector { ..near, y: far.y }).0,
    top: @pixel_of(far).1,
    right: @pixel_of(Vector { ..near, x: far.x }).0,
    bottom: @pixel_of(near).1,
  }
}
