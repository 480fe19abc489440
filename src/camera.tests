type Side = Int where 1 <= it <= 5

fn camera_for(width: Side, depth: Side, scale: Scale, angle: Angle) -> Camera {
  Camera(Model(width, depth, 3, _ => 'a'), scale, angle)
}

test "a pixel's ray stays in that pixel from above the model to the ground" (
  width: Side,
  depth: Side,
  scale: Scale,
  angle: Angle,
  x: i16,
  y: i16,
) {
  camera = camera_for(width, depth, scale, angle)
  ray = camera.ray(x, y)
  expect ray.origin.z > 3 * camera.units
  expect camera.pixel_of(ray.origin) == (Int(x), Int(y))
  expect camera.pixel_of(camera.ground_at(x, y)) == (Int(x), Int(y))
}

test "the four pixels around the anchor are centered on the middle of the model" (
  width: Side,
  depth: Side,
  scale: Scale,
  angle: Angle,
) {
  camera = camera_for(width, depth, scale, angle)
  tie_breaks = Vector { x: if angle == :straight { -2 } else { 0 }, y: 0, z: 0 }
  twice_the_middle = Vector { x: width, y: depth, z: 0 }.times(camera.units).plus(tie_breaks)
  expect camera.ground_at(0, 0).plus(camera.ground_at(-1, -1)) == twice_the_middle
  expect camera.ground_at(-1, 0).plus(camera.ground_at(0, -1)) == twice_the_middle
}

test "a model keeps its size, within 7%, as it turns" {
  for scale in 1..=32 {
    expect (F64(slant(scale)) / 4.0 * F64(2).sqrt() / F64(scale) - 1.0).abs() < 0.07
  }
}
