// Writes the sheet as SVG and as PPM, and the index as JSON.
import json { Json }
import markup
import ./atlas { Atlas, Entry }
import ./camera { Scale }
import ./packing { Place }
import ./palette { Palette }
import ./picture { Color, Picture }

fn hex(color: Color) -> Text { "#{Int(color).hex(6)}" }

// Many editors read SVG with libxml2, which gives up on a large file if its paths are long.
const full_path_bytes = 16_000

// Each path has one color, and is made of that color's runs of pixels. Clear pixels aren't drawn.
pub fn svg(sheet: Picture) -> Text {
  var runs = Map<Color, List<Text>>()
  for y, row in sheet.rows {
    var x = 0
    for run in row.chunks_by(pixel => pixel) {
      if run[0] is some(color) {
        edit outlines = runs.get_or_insert(color, [])
        if outlines.last() is not some(last) or last.size >= full_path_bytes { outlines.push("") }
        outlines[outlines.size - 1].add("M{x} {y}h{run.size}v1h-{run.size}z")
      }

      x += run.size
    }
  }

  var paths = List<Html>()
  for color, outlines in runs {
    for outline in outlines { paths.push("<path fill='{hex(color)}' d='{outline}'/>\n") }
  }

  // Without crispEdges, a zoomed sheet would have blended colors that nobody supplied.
  (width, height) = (sheet.width, sheet.height())
  document: Html = """
    <svg xmlns="http://www.w3.org/2000/svg" width="{width}" height="{height}" viewBox="0 0 {width} {height}" shape-rendering="crispEdges">
    {paths}</svg>

    """
  document.xml()
}

// The color that stands for clear in a PPM. It's magenta, or the next one down that isn't a shade.
pub fn key_color(palette: Palette) -> Color? {
  claim if result is some(key) { not palette.supplies(key) }

  for down in 0..=0xffffff {
    key = Color((0xff00ff - down).floor_mod(0x1000000))
    if palette.ground_shadow != key and not palette.ramps.any((_, ramp) => ramp.has(key)) {
      return key
    }
  }

  none
}

spec fn rgb(pixel: Color?, key: Color) -> [u8] {
  color = pixel else key
  [u8(color / 0x10000), u8(color / 0x100 % 0x100), u8(color % 0x100)]
}

spec fn rgb_row(row: [Color?], key: Color) -> [u8] { row.flat_map(pixel => rgb(pixel, key)) }

pub fn ppm(sheet: Picture, key: Color) -> List<u8> {
  spec header = "P6\n{sheet.width} {sheet.rows.size}\n255\n".bytes
  claim result == header + sheet.rows.flat_map(row => rgb_row(row, key))

  var bytes = concat(["P6\n{sheet.width} {sheet.height()}\n255\n"])
  for y, row in sheet.rows {
    invariant bytes == header + sheet.rows[..y].flat_map(done => rgb_row(done, key))

    spec above = bytes
    for x, pixel in row {
      invariant bytes == above + rgb_row(row[..x], key)

      bytes.extend((pixel else key).be_bytes()[1..])
    }
  }

  bytes
}

pub data Index is Json {
  width: Int,
  height: Int,
  shadow_width: Int?,  // The shadows' fields are left out unless they have a sheet of their own.
  shadow_height: Int?,
  scale: Int,
  ppm_key: Text,
  views: List<IndexedView>,
}

pub data IndexedView is Json {
  model: Text,
  frame: Int?,  // It's left out for a model with no frames.
  facing: Text,
  x: Int,
  y: Int,
  width: Int,
  height: Int,
  anchor_x: Int,
  anchor_y: Int,
  shadow: IndexedShadow?,
}

pub data IndexedShadow is Json {
  x: Int,
  y: Int,
  width: Int,
  height: Int,
  anchor_x: Int,
  anchor_y: Int,
}

spec fn IndexedView.records(self, entry: Entry) -> Bool {
  @model == entry.model
    and @frame == entry.frame
    and @facing == entry.facing.name
    and @x == entry.place.x
    and @y == entry.place.y
    and @width == entry.place.width
    and @height == entry.place.height
    and @anchor_x == entry.anchor_x
    and @anchor_y == entry.anchor_y
}

spec fn Index.describes(self, atlas: Atlas) -> Bool {
  @width == atlas.sheet.width
    and @height == atlas.sheet.rows.size
    and @views.size == atlas.entries.size
    and every at, view in @views { view.records(atlas.entries[at]) }
}

spec fn IndexedShadow.records(self, entry: Entry) -> Bool {
  @x == entry.place.x
    and @y == entry.place.y
    and @width == entry.place.width
    and @height == entry.place.height
    and @anchor_x == entry.anchor_x
    and @anchor_y == entry.anchor_y
}

spec fn Index.describes_shadows(self, shadows: Atlas?) -> Bool {
  match shadows {
    some(atlas) => @shadow_width == atlas.sheet.width
      and @shadow_height == atlas.sheet.rows.size
      and @views.size == atlas.entries.size
      and every at, view in @views {
        view.shadow is some(shadow) and shadow.records(atlas.entries[at])
      }
    none => @shadow_width is none
      and @shadow_height is none
      and every view in @views { view.shadow is none }
  }
}

fn indexed_shadow(entry: Entry) -> IndexedShadow {
  Place { x, y, width, height } = entry.place
  IndexedShadow { x, y, width, height, anchor_x: entry.anchor_x, anchor_y: entry.anchor_y }
}

// If the shadows have a sheet of their own, its entries are in the same order as the views'.
pub fn index(atlas: Atlas, shadows: Atlas?, scale: Scale, key: Color) -> Text {
  require shadows is not some(other) or other.entries.size == atlas.entries.size

  // A game that reads this JSON gets every entry as it was, and the key.
  claim any found: Index {
    json.means(result, found)
      and found.describes(atlas)
      and found.describes_shadows(shadows)
      and found.scale == scale
      and found.ppm_key == hex(key)
  }

  views = List.filled_by(atlas.entries.size, at => {
    entry = atlas.entries[at]
    IndexedView {
      model: entry.model,
      frame: entry.frame,
      facing: entry.facing.name,
      x: entry.place.x,
      y: entry.place.y,
      width: entry.place.width,
      height: entry.place.height,
      anchor_x: entry.anchor_x,
      anchor_y: entry.anchor_y,
      shadow: shadows.map(other => indexed_shadow(other.entries[at])),
    }
  })

  contents = Index {
    width: atlas.sheet.width,
    height: atlas.sheet.height(),
    shadow_width: shadows?.sheet.width,
    shadow_height: shadows?.sheet.height(),
    scale,
    ppm_key: hex(key),
    views,
  }

  json.pretty(json.encode(contents)) + "\n"
}
