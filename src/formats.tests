import random
import ./sketches { picture_of }

test "an SVG has a path for each color" {
  expect svg(picture_of("11.0 .101")) == """
    <svg xmlns="http://www.w3.org/2000/svg" width="4" height="2" viewBox="0 0 4 2" shape-rendering="crispEdges">
    <path fill='#000001' d='M0 0h2v1h-2zM1 1h1v1h-1zM3 1h1v1h-1z'/>
    <path fill='#000000' d='M3 0h1v1h-1zM2 1h1v1h-1z'/>
    </svg>

    """
}

test "a busy sheet's SVG has no path over libxml2's limit of ten million bytes" {
  rows = List.filled_by(1200, y => List.filled_by(1200, x => Color.of(-((x + y) % 2))))
  longest = svg(Picture { width: 1200, rows }).lines().map(line => line.size).max() else 0
  expect longest < 10_000_000
}

// Fills one of an SVG's paths, whose rectangles look like M4 7h2v1h-2z.
fn Picture.fill(edit self, path: Str) {
  [_, fill, _, outline, _] = path.split('\'').list() else panic("not a path")
  color = Color(fill[1..].parse_digits(16) else panic("not a color"))
  for rectangle in outline.trim_suffix("z").split('z') {
    numbers = rectangle.split_in(ascii_set("Mhv ")).filter_map(word => word.to_int())
    [left, y, width, 1, back] = numbers else panic("not a rectangle")
    expect back == -width
    for x in left..left + width { @rows[y][x] = color }
  }
}

test "an SVG of any shape has every pixel, in paths short enough for libxml2" (seed: u32) {
  var rng = random.new(seed)
  width = 1 << rng.below(16)
  rows =
    List.filled_by((1 << 15) / width, _ => List.filled_by(width, _ => Color.of(rng.below(3) - 1)))
  sheet = Picture { width, rows }

  var shown = Picture.clear(width, sheet.height())
  for path in svg(sheet).lines().filter(line => line.starts_with("<path")) {
    expect path.size <= 32_000  // libxml2 can lose its place among paths of 160,000 bytes.
    shown.fill(path)
  }

  expect shown == sheet
}

test "a PPM has the key color where it's clear" {
  sheet = Picture { width: 3, rows: [[0x010203, none, 0]] }
  expect ppm(sheet, 0xff00fe) == concat(["P6\n3 1\n255\n", [1, 2, 3, 255, 0, 254, 0, 0, 0]])
}

test "the key color is magenta unless that's a shade" {
  expect key_color(Palette {}) == 0xff00ff
  palette = Palette { ramps: Map.of_pairs([('a', [0xff00fe, 0xff00ff])]), ground_shadow: 0xff00fd }
  expect key_color(palette) == 0xff00fc
}

test "the index gives each view's place and anchor" {
  place = Place { x: 1, y: 2, width: 3, height: 4 }
  entry = Entry { model: `a"b`, facing: :north_west, place, anchor_x: -5, anchor_y: 6 }
  text = index(Atlas { sheet: Picture.clear(7, 8), entries: [entry] }, none, 9, 0xff00ff)
  expect text.words().list().join("")
    == `{"width":7,"height":8,"scale":9,"ppm_key":"#ff00ff","views":[{"model":"a\"b",`
      + `"facing":"north_west","x":1,"y":2,"width":3,"height":4,"anchor_x":-5,"anchor_y":6}]}`
}

test "the index gives each shadow's place and anchor, if they have a sheet" {
  place = Place { x: 1, y: 2, width: 3, height: 4 }
  view = Entry { model: "m", facing: :south, place, anchor_x: 5, anchor_y: 6 }
  shadow_place = Place { x: 11, y: 12, width: 13, height: 14 }
  shadow = Entry { ..view, place: shadow_place, anchor_x: -15, anchor_y: 16 }
  shadows = Atlas { sheet: Picture.clear(27, 28), entries: [shadow] }
  text = index(Atlas { sheet: Picture.clear(7, 8), entries: [view] }, shadows, 9, 0xff00ff)
  expect text.words().list().join("")
    == `{"width":7,"height":8,"shadow_width":27,"shadow_height":28,"scale":9,"ppm_key":"#ff00ff",`
      + `"views":[{"model":"m","facing":"south","x":1,"y":2,"width":3,"height":4,"anchor_x":5,`
      + `"anchor_y":6,"shadow":{"x":11,"y":12,"width":13,"height":14,"anchor_x":-15,"anchor_y":16}}]}`
}
