// Reads the text that the artist types. README.md describes the format.
import ./model { Model }
import ./palette { Material, Palette, Ramp }
import ./picture { Color }
import ./piece { Offset, Piece, Put, UnevenFrames }
import ./pose { Heading, Paint, TooFar }

pub table Problem | message: Str {
  unknown_line    | "expected material, shadow, model, part, layer, put, or a row with no spaces in it"
  bad_material    | "expected material, one letter, and its shades from darkest to lightest"
  bad_shadow      | "expected shadow and one color"
  bad_color       | "a color is six hex digits, as in #a0522d"
  bad_model       | "expected model and a name of one word"
  bad_part        | "expected part and a name of one word"
  bad_layer       | "expected layer, or a repeat from layer x1 to layer x1000"
  second_material | "this letter already has its shades"
  second_shadow   | "the shadow already has its color"
  second_model    | "there's already a model with this name"
  second_part     | "there's already a part with this name"
  stray_layer     | "a layer has to come after a model line"
  stray_row       | "a row has to come after a layer line"
  bad_cell        | "a row holds only letters, and dots for air"
  unknown_letter  | "no material line above gives shades for this letter"
  uneven_row      | "this row isn't as long as the model's first row"
  uneven_layer    | "this layer doesn't have as many rows as the model's first layer"
  empty_layer     | "this layer has no rows"
  empty_model     | "this model has no cubes"
  bad_put         | "expected put NAME [facing south|east|north|west] [at X Y Z] [paint a=b ...]"
  stray_put       | "a put has to come after a model or part line"
  after_put       | "layers and rows have to come before the first put"
  unknown_name    | "no model or part with this name is finished above"
  below_ground    | "Z can't be negative"
  unknown_paint   | "no material line above gives shades for a letter in this paint"
  second_paint    | "a letter is painted twice"
  uneven_frames   | "all the ranges and moving pieces in a model need the same number of frames"
  too_far         | "this puts a cube more than 128 cubes from the anchor"
}

pub data Mistake { line: Int, column: Int? = none, problem: Problem }

// Everything that has been read so far. The models are in the order that they were typed.
pub data Catalog {
  palette: Palette = Palette {},
  models: Map<Text, Piece> = Map(),
  parts: Map<Text, Piece> = Map(),
}

// Parts and models share one set of names.
pub fn Catalog.find(self, name: Str) -> read Piece? { @models.get(name) else @parts.get(name) }

type Repeat = Int where 1 <= it <= 1000
type Row = List<Material?>
type Layer { line: Int, repeat: Repeat, rows: List<Row> = [] }

fn Layer.has_cubes(self) -> Bool { @rows.any(row => row.any(cell => cell is not none)) }

// A model or part that is still being read.
type Draft { line: Int, name: Text, is_part: Bool, body: Body = :typed([]) }

// The first put turns the layers into a piece, to which it and any later puts add their cubes.
type Body = typed(List<Layer>) | built(Piece)

type LineKind = blank | material | shadow | model_or_part | put | layer | row | unknown

fn kind_of(words: [Str]) -> LineKind {
  match words {
    [] => :blank
    ["material", ..] => :material
    ["shadow", ..] => :shadow
    ["layer", ..] => :layer
    // A line that's only `part` or `put` is a row.
    ["model", ..] | ["part", _, ..] => :model_or_part
    ["put", _, ..] => :put
    [_] => :row
    else => :unknown
  }
}

// Alone on a line, these letters would be read as a word of the format, and not as cubes.
pub fn is_keyword(letters: Str) -> Bool { kind_of([letters]) != :row }

// Adds one file. It may use the materials of earlier files, but can't continue their models.
pub fn Catalog.read(edit self, text: Str) {
  var draft: Draft? = none
  for index, whole_line in text.replace("\r\n", "\n").replace("\r", "\n").lines() {
    line = index + 1
    (content, _comment) = whole_line.cut_text("//")
    words = content.words().list()
    match kind_of(words) {
      :blank => {}
      :material => @add_material(line, words[1..])
      :shadow => @set_shadow(line, words[1..])
      :model_or_part => {
        if draft.take() is some(finished) { @add_draft(finished) }
        draft = @start_draft(line, words)
      }
      :put => {
        edit open = draft else fail Mistake { line, problem: :stray_put }
        if open.body is :typed(layers) { check_last_layer(layers) }
        put = parse_put(line, words[2..], @palette)
        piece = @find(words[1]) else fail Mistake { line, problem: :unknown_name }
        open.put(line, piece, put)
      }
      :layer => {
        edit open = draft else fail Mistake { line, problem: :stray_layer }
        open.add_layer(line, words[1..])
      }
      :row => {
        edit open = draft else fail Mistake { line, problem: :stray_row }
        open.add_row(line, content, @palette)
      }
      :unknown => fail Mistake { line, problem: :unknown_line }
    }
  }

  if draft is some(finished) { @add_draft(finished) }
}

fn Catalog.start_draft(self, line: Int, words: [Str]) -> Draft {
  is_part = words[0] == "part"
  [_, name] = words
    else fail Mistake { line, problem: if is_part { :bad_part } else { :bad_model } }
  if @models.has(name) { fail Mistake { line, problem: :second_model } }
  if @parts.has(name) { fail Mistake { line, problem: :second_part } }
  Draft { line, name, is_part }
}

fn Catalog.add_material(edit self, line: Int, words: [Str]) {
  if words.size < 2 or words[0].size != 1 { fail Mistake { line, problem: :bad_material } }
  material = Material.of(words[0][0]) else fail Mistake { line, problem: :bad_material }
  if @palette.ramps.has(material) { fail Mistake { line, problem: :second_material } }
  ramp: Ramp = words[1..].map(word => parse_color(line, word))
  @palette.ramps[material] = ramp
}

fn Catalog.set_shadow(edit self, line: Int, words: [Str]) {
  [word] = words else fail Mistake { line, problem: :bad_shadow }
  if @palette.ground_shadow is not none { fail Mistake { line, problem: :second_shadow } }
  @palette.ground_shadow = parse_color(line, word)
}

fn parse_color(line: Int, word: Str) -> Color {
  digits = word.trim_prefix("#")
  if digits.size == 6 and digits.parse_digits(16) is some(number) { return Color(number) }
  fail Mistake { line, problem: :bad_color }
}

fn parse_repeat(words: [Str]) -> Repeat? {
  match words {
    [] => 1
    [word] => Repeat.of(try (try word.strip_prefix("x")).parse_digits(10))
    else => none
  }
}

// Reads the clauses that follow a put's name.
fn parse_put(line: Int, clauses: [Str], palette: Palette) -> Put {
  malformed = Mistake { line, problem: :bad_put }
  var put = Put { facing: :south, x: :fixed(0), y: :fixed(0), z: :fixed(0), paint: Map() }
  var rest = clauses
  if rest is ["facing", word, ..] {
    put.facing = Heading.from_name(word) else fail malformed
    rest = rest[2..]
  }

  if rest is ["at", x, y, z, ..] {
    put.x = parse_offset(line, x)
    put.y = parse_offset(line, y)
    put.z = parse_offset(line, z)
    if put.z.lowest() < 0 { fail Mistake { line, problem: :below_ground } }
    rest = rest[4..]
  }

  match rest {
    [] => {}
    ["paint", _, ..] => put.paint = parse_paint(line, rest[1..], palette)
    else => fail malformed
  }

  put
}

fn parse_offset(line: Int, word: Str) -> Offset {
  match word.cut_text("..") {
    (first, some(last)) => :range(parse_number(line, first), parse_number(line, last))
    else => :fixed(parse_number(line, word))
  }
}

fn parse_number(line: Int, word: Str) -> Int {
  digits = word.trim_prefix("-")
  if digits.is_empty() or not digits.bytes.all(mark => mark.is_digit()) {
    fail Mistake { line, problem: :bad_put }
  }

  // No grid is long enough to reach back from further than a Size.
  too_far = Mistake { line, problem: :too_far }
  distance = Size.of(digits.to_int() else fail too_far) else fail too_far
  if word.starts_with("-") { -distance } else { distance }
}

fn parse_paint(line: Int, pairs: [Str], palette: Palette) -> Paint {
  var paint: Paint = Map()
  for pair in pairs {
    [left, '=', right] = pair.bytes else fail Mistake { line, problem: :bad_put }
    from = parse_paint_letter(line, left, palette)
    if paint.has(from) { fail Mistake { line, problem: :second_paint } }
    paint[from] = parse_paint_letter(line, right, palette)
  }

  paint
}

fn parse_paint_letter(line: Int, mark: u8, palette: Palette) -> Material {
  material = Material.of(mark) else fail Mistake { line, problem: :bad_put }
  if not palette.ramps.has(material) { fail Mistake { line, problem: :unknown_paint } }
  material
}

fn Draft.add_layer(edit self, line: Int, words: [Str]) {
  :typed(layers) = edit @body else fail Mistake { line, problem: :after_put }
  check_last_layer(layers)
  repeat = parse_repeat(words) else fail Mistake { line, problem: :bad_layer }
  layers.push(Layer { line, repeat })
}

// `content` still has its indentation, so that a mistake's column is the one in the editor.
fn Draft.add_row(edit self, line: Int, content: Str, palette: Palette) {
  :typed(layers) = edit @body else fail Mistake { line, problem: :after_put }
  if layers.is_empty() { fail Mistake { line, problem: :stray_row } }
  indent = content.size - content.trim_start().size
  var row = List<Material?>()
  for at, mark in content.trim().bytes {
    column = indent + at + 1
    if mark == '.' {
      row.push(none)
    } else {
      material = Material.of(mark) else fail Mistake { line, column, problem: :bad_cell }
      if not palette.ramps.has(material) { fail Mistake { line, column, problem: :unknown_letter } }
      row.push(material)
    }
  }

  if layers[0].rows.first() is some(first) and first.size != row.size {
    fail Mistake { line, problem: :uneven_row }
  }

  layers[layers.size - 1].rows.push(row)
}

// A layer's rows are counted as soon as it ends, so that no later mistake is shown first.
fn check_last_layer(layers: [Layer]) {
  layer = layers.last() else return
  if layer.rows.is_empty() { fail Mistake { line: layer.line, problem: :empty_layer } }
  if layer.rows.size != layers[0].rows.size {
    fail Mistake { line: layer.line, problem: :uneven_layer }
  }
}

// There has to be a layer, and each has to have been checked.
fn stacked(layers: [Layer]) -> Piece {
  var stack = List<Size>()  // Which layer is at each height.
  for at, layer in layers { stack.grow_by(layer.repeat, at) }

  // A layer is typed as it's seen from above, so its last row is the front.
  bottom = layers[0].rows
  Piece(Model(bottom[0].size, bottom.size, stack.size, cell => {
    layers[stack[cell.z]].rows[bottom.size - 1 - cell.y][cell.x]
  }))
}

fn Draft.put(edit self, line: Int, piece: Piece, put: Put) {
  var host = match replace(edit @body, :typed([])) {
    :typed([]) => piece.turned_base(put.facing)
    :typed(layers) => stacked(layers)
    :built(so_far) => so_far
  }

  host.put(piece, put) catch e {
    match e {
      TooFar(_) => fail Mistake { line, problem: :too_far }
      UnevenFrames(_) => fail Mistake { line, problem: :uneven_frames }
    }
  }

  @body = :built(host)
}

fn Catalog.add_draft(edit self, take draft: Draft) {
  edit finished = if draft.is_part { @parts } else { @models }
  finished[draft.name] = match take draft.body {
    :built(piece) => piece  // Every put brings a cube.
    :typed(layers) => {
      check_last_layer(layers)
      if not layers.any(layer => layer.has_cubes()) {
        fail Mistake { line: draft.line, problem: :empty_model }
      }

      stacked(layers)
    }
  }
}
