import ./packing { Place }
import ./sketches { picture_of }

test "an SVG has a path for each color" {
  expect svg(picture_of("11.0 .101")) == """
    <svg xmlns="http://www.w3.org/2000/svg" width="4" height="2" viewBox="0 0 4 2" shape-rendering="crispEdges">
    <path fill='#000001' d='M0 0h2v1h-2zM1 1h1v1h-1zM3 1h1v1h-1z'/>
    <path fill='#000000' d='M3 0h1v1h-1zM2 1h1v1h-1z'/>
    </svg>

    """
}

test "a busy sheet's SVG has no path over libxml2's limit of ten million bytes" {
  rows = List.filled_by(1200, y => List.filled_by(1200, x => Color.of(-((x + y) % 2))))
  longest = svg(Picture { width: 1200, rows }).lines().map(line => line.size).max() else 0
  expect longest < 10_000_000
}

test "a PPM has the key color where it's clear" {
  sheet = Picture { width: 3, rows: [[0x010203, none, 0]] }
  expect ppm(sheet, 0xff00fe) == concat(["P6\n3 1\n255\n", [1, 2, 3, 255, 0, 254, 0, 0, 0]])
}

test "the key color is magenta unless that's a shade" {
  expect key_color(Palette {}) == 0xff00ff
  palette = Palette { ramps: Map.of_pairs([('a', [0xff00fe, 0xff00ff])]), ground_shadow: 0xff00fd }
  expect key_color(palette) == 0xff00fc
}

test "the index gives each view's place and anchor" {
  place = Place { x: 1, y: 2, width: 3, height: 4 }
  entry = Entry { model: `a"b`, facing: :north_west, place, anchor_x: -5, anchor_y: 6 }
  text = index(Atlas { sheet: Picture.clear(7, 8), entries: [entry] }, 9, 0xff00ff)
  expect text.words().list().join("")
    == `{"width":7,"height":8,"scale":9,"ppm_key":"#ff00ff","views":[{"model":"a\"b",`
      + `"facing":"north_west","x":1,"y":2,"width":3,"height":4,"anchor_x":-5,"anchor_y":6}]}`
}
