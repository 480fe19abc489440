// Reads the text that the artist types. README.md describes the format.
import ./model { Model }
import ./palette { Material, Palette, Ramp }
import ./picture { Color }

pub table Problem | message: Str {
  unknown_line    | "expected material, shadow, model, layer, or a row with no spaces in it"
  bad_material    | "expected material, one letter, and its shades from darkest to lightest"
  bad_shadow      | "expected shadow and one color"
  bad_color       | "a color is six hex digits, as in #a0522d"
  bad_model       | "expected model and a name of one word"
  bad_layer       | "expected layer, or a repeat from layer x1 to layer x1000"
  second_material | "this letter already has its shades"
  second_shadow   | "the shadow already has its color"
  second_model    | "there's already a model with this name"
  stray_layer     | "a layer has to come after a model line"
  stray_row       | "a row has to come after a layer line"
  bad_cell        | "a row holds only letters, and dots for air"
  unknown_letter  | "no material line above gives shades for this letter"
  uneven_row      | "this row isn't as long as the model's first row"
  uneven_layer    | "this layer doesn't have as many rows as the model's first layer"
  empty_layer     | "this layer has no rows"
  empty_model     | "this model has no cubes"
}

pub data Mistake { line: Int, column: Int? = none, problem: Problem }

// Everything that has been read so far. The models are in the order that they were typed.
pub data Catalog { palette: Palette = Palette {}, models: Map<Text, Model> = Map() }

type Repeat = Int where 1 <= it <= 1000
type Row = List<Material?>
type Layer { line: Int, repeat: Repeat, rows: List<Row> = [] }

// A model that is still being read.
type Draft { line: Int, name: Text, layers: List<Layer> = [] }

// Adds one file. It may use the materials of earlier files, but can't continue their models.
pub fn Catalog.read(edit self, text: Str) {
  var draft: Draft? = none
  for index, whole_line in text.replace("\r\n", "\n").replace("\r", "\n").lines() {
    line = index + 1
    (content, _comment) = whole_line.cut_text("//")
    words = content.words().list()
    match words {
      [] => {}
      ["material", ..] => @add_material(line, words[1..])
      ["shadow", ..] => @set_shadow(line, words[1..])
      ["model", ..] => {
        if draft is some(finished) { @add_model(finished) }
        [_, name] = words else fail Mistake { line, problem: :bad_model }
        if @models.has(name) { fail Mistake { line, problem: :second_model } }
        draft = Draft { line, name }
      }
      ["layer", ..] => {
        edit open = draft else fail Mistake { line, problem: :stray_layer }
        repeat = parse_repeat(words[1..]) else fail Mistake { line, problem: :bad_layer }
        open.layers.push(Layer { line, repeat })
      }
      [_] => {
        edit open = draft else fail Mistake { line, problem: :stray_row }
        open.add_row(line, content, @palette)
      }
      else => fail Mistake { line, problem: :unknown_line }
    }
  }

  if draft is some(finished) { @add_model(finished) }
}

fn Catalog.add_material(edit self, line: Int, words: [Str]) {
  if words.size < 2 or words[0].size != 1 { fail Mistake { line, problem: :bad_material } }
  material = Material.of(words[0][0]) else fail Mistake { line, problem: :bad_material }
  if @palette.ramps.has(material) { fail Mistake { line, problem: :second_material } }
  ramp: Ramp = words[1..].map(word => parse_color(line, word))
  @palette.ramps[material] = ramp
}

fn Catalog.set_shadow(edit self, line: Int, words: [Str]) {
  [word] = words else fail Mistake { line, problem: :bad_shadow }
  if @palette.ground_shadow is not none { fail Mistake { line, problem: :second_shadow } }
  @palette.ground_shadow = parse_color(line, word)
}

fn parse_color(line: Int, word: Str) -> Color {
  digits = word.trim_prefix("#")
  if digits.size == 6 and digits.parse_digits(16) is some(number) { return Color(number) }
  fail Mistake { line, problem: :bad_color }
}

fn parse_repeat(words: [Str]) -> Repeat? {
  match words {
    [] => 1
    [word] => Repeat.of(try (try word.strip_prefix("x")).parse_digits(10))
    else => none
  }
}

// `content` still has its indentation, so that a mistake's column is the one in the editor.
fn Draft.add_row(edit self, line: Int, content: Str, palette: Palette) {
  if @layers.is_empty() { fail Mistake { line, problem: :stray_row } }
  indent = content.size - content.trim_start().size
  var row = List<Material?>()
  for at, mark in content.trim().bytes {
    column = indent + at + 1
    if mark == '.' {
      row.push(none)
    } else {
      material = Material.of(mark) else fail Mistake { line, column, problem: :bad_cell }
      if not palette.ramps.has(material) { fail Mistake { line, column, problem: :unknown_letter } }
      row.push(material)
    }
  }

  if @layers[0].rows.first() is some(first) and first.size != row.size {
    fail Mistake { line, problem: :uneven_row }
  }

  @layers[@layers.size - 1].rows.push(row)
}

fn Catalog.add_model(edit self, draft: Draft) {
  var stack = List<Size>()  // Which layer is at each height.
  for at, layer in draft.layers {
    if layer.rows.is_empty() { fail Mistake { line: layer.line, problem: :empty_layer } }
    if layer.rows.size != draft.layers[0].rows.size {
      fail Mistake { line: layer.line, problem: :uneven_layer }
    }

    stack.grow_by(layer.repeat, at)
  }

  has_cubes = draft.layers.any(layer => layer.rows.any(row => row.any(cell => cell is not none)))
  if not has_cubes { fail Mistake { line: draft.line, problem: :empty_model } }

  // A layer is typed as it's seen from above, so its last row is the front.
  bottom = draft.layers[0].rows
  @models[draft.name] = Model(bottom[0].size, bottom.size, stack.size, cell => {
    draft.layers[stack[cell.z]].rows[bottom.size - 1 - cell.y][cell.x]
  })
}
