import random
import ./samples { as_text, catalog_of }
import ./vector { Vector }

const sample = """
  // A comment
  material w #102030 A0b0C0  // The # is optional.
  material W #ffffff
  shadow #000001

  model step
  layer x2
    Ww.
    www
  layer
    ..W
    ...
  model dot
  layer
  w
  """

// Reads these lines after a first line that gives shades for w.
fn mistake_in(lines: Str) -> (Int, Problem)? {
  _ = catalog_of(as_text("material w #000000;{lines}")) catch mistake {
    return (mistake.line, mistake.problem)
  }

  none
}

// These lines start at line 6, in a model that can put the part p.
fn mistake_in_host(lines: Str) -> (Int, Problem)? { mistake_in("part p;layer;w;model m;{lines}") }

// Reading shades and layers.

test "shades are read in order" {
  palette = catalog_of(sample).palette
  expect palette.ramps == Map.of_pairs([('w', [0x102030, 0xa0b0c0]), ('W', [0xffffff])])
  expect palette.ground_shadow == 1
}

test "layers are stacked from the bottom, and the last row is the front" {
  models = catalog_of(sample).models
  expect models.keys() == ["step", "dot"]
  step = models["step"].poses[0].grid
  expect (step.width, step.depth, step.height) == (3, 2, 3)
  expect List.filled_by(3, z => step.cube(Vector { x: 0, y: 1, z })) == ['W', 'W', none]
  expect List.filled_by(3, z => step.cube(Vector { x: 2, y: 1, z })) == [none, none, 'W']
  expect List.filled_by(3, z => step.cube(Vector { x: 2, y: 0, z })) == ['w', 'w', none]
}

type LongSide = Int where 1 <= it <= 100
type TypedLayers = List<(u8, u8)> where 1 <= it.size <= 6  // Each has a repeat and a seed.

test "a model is read back cube for cube" (width: LongSide, depth: LongSide, layers: TypedLayers) {
  var text = "material w 000001\nmaterial W 000002\nmodel m\n", stack = List<List<Text>>()
  for (repeat, seed) in layers {
    var rng = random.new(seed)
    rows =
      List.filled_by(depth, _ => List.filled_by(width, _ => ["w", "W", "."][rng.below(3)]).join(""))
    text.add("layer x{repeat % 3 + 1}\n{rows.join("\n")}\n")
    stack.grow_by(repeat % 3 + 1, rows.reversed())
  }

  if stack.all(rows => rows.all(row => row == ".".repeat(width))) {
    expect catalog_of(text) fails Mistake { line: 3, problem: :empty_model, .. }
    return
  }

  model = catalog_of(text).models["m"].poses[0].grid
  expect (model.width, model.depth, model.height) == (width, depth, stack.size)
  for z, rows in stack {
    for y, row in rows {
      expect List.filled_by(width, x => model.cube(Vector { x, y, z }))
        == row.bytes.map(mark => Material.of(mark))
    }
  }
}

test "a line that's only put or part is a row, and any word can be a name" {
  shades = "aprtu".bytes.map(letter => "material {Char(letter)} 000001").join(";")
  expect mistake_in("{shades};model m;layer;{each("put", "part", " put // row")}") is none
  name = each("put", "part", "at", "facing", "paint")
  expect mistake_in("part {name};layer;w;model m;put {name} at 1 0 0") is none
}

test "a later file uses earlier materials, but can't continue a model" {
  var catalog = catalog_of(sample)
  catalog.read("model third\nlayer\nW")
  expect catalog.models.keys() == ["step", "dot", "third"]
  expect catalog.read("layer\nW") fails Mistake { line: 1, problem: :stray_layer, .. }
  expect catalog.read("put dot") fails Mistake { line: 1, problem: :stray_put, .. }
}

// Line endings.

test "a file from a Windows editor reads the same" {
  expect catalog_of("\u{feff}" + sample.replace("\n", "\r\n")) == catalog_of(sample)
}

test "a comment ends at a lone carriage return" {
  catalog = catalog_of("material w 000001\n// Crates\rmodel crate\rlayer\rw\r")
  expect catalog.models.keys() == ["crate"]
}

test "any mix of line endings gives the same models, and the same line for a mistake" (seed: u32) {
  var rng = random.new(seed)

  // The space keeps a CR apart from the LF of an empty line.
  text = sample.lines().map(line => "{line} " + ["\n", "\r\n", "\r"][rng.below(3)]).join("")
  expect catalog_of(text) == catalog_of(sample)
  expect catalog_of("{text}q") fails Mistake { line: 16, column: 1, problem: :unknown_letter }
}

// Mistakes in shades, models and parts.

test "mistakes in shades" {
  expect mistake_in(each("material", "material a", "material ab #000000", "material . #000000"))
    == (2, :bad_material)
  color = each("#12345", "#1234567", "#12345g", "+12345", "##123456", "red")
  expect mistake_in("material a #000000 {color}") == (2, :bad_color)
  expect mistake_in("material w #111111") == (2, :second_material)
  expect mistake_in("shadow #000000 #111111") == (2, :bad_shadow)
  expect mistake_in("shadow #000000;shadow #000000") == (3, :second_shadow)
}

test "mistakes in models" {
  expect mistake_in("model a;layer;w w") == (4, :unknown_line)
  expect mistake_in(each("model", "model a b")) == (2, :bad_model)
  expect mistake_in("model a;layer;w;model a") == (5, :second_model)
  expect mistake_in("model a;layer;w;model b;layer;w;model a") == (8, :second_model)
  expect mistake_in("layer") == (2, :stray_layer)
  expect mistake_in("w") == (2, :stray_row)
  expect mistake_in("model a;w") == (3, :stray_row)
  expect mistake_in("model a;layer;ww;layer;w") == (6, :uneven_row)
  expect mistake_in("model a;layer;w;layer;ww") == (6, :uneven_row)
  expect mistake_in("model a;layer;w;{each("ww", "..")}") == (5, :uneven_row)
  expect mistake_in("model a;layer;w;layer;w;w") == (5, :uneven_layer)
  expect mistake_in("model a;layer;w;w;layer;w") == (6, :uneven_layer)
  expect mistake_in("model a;layer;layer;w") == (3, :empty_layer)
  expect mistake_in("model a") == (2, :empty_model)
  expect mistake_in("model a;layer;..;model b") == (2, :empty_model)
}

test "mistakes in parts" {
  expect mistake_in("part a b") == (2, :bad_part)
  expect mistake_in("part a;layer;w;{each("part", "model")} a") == (5, :second_part)
  expect mistake_in("model a;layer;w;part a") == (5, :second_model)
  expect mistake_in(each("part a", "part a;layer;.")) == (2, :empty_model)
}

test "a layer is repeated from 1 to 1000 times" {
  expect mistake_in("model a;layer {each("x1", "x1000")};w") is none
  repeat = each("x0", "x1001", "x-1", "2", "x", "x2 x2", "x99999999999999999999")
  expect mistake_in("model a;layer {repeat};w") == (3, :bad_layer)
}

test "a wrong cell is reported with its column" {
  start = "material w #000000\nmodel a\nlayer\n"
  expect catalog_of("{start}  w.q") fails Mistake { line: 4, column: 5, problem: :unknown_letter }
  expect catalog_of("{start}wé") fails Mistake { line: 4, column: 2, problem: :bad_cell }
}

test "damaged text is either read, or refused with one of its lines" (at: u16, mark: Char?) {
  cut = Int(at) % sample.size
  text = if mark is some(new) {
    "{sample[..cut]}{new}{sample[cut + 1..]}"
  } else {
    "{sample[..cut]}"
  }

  _ = catalog_of(text) catch mistake {
    expect 1 <= mistake.line <= text.lines().size + text.count("\r")
  }
}

// Mistakes in puts.

test "a malformed put" {
  clauses = each(
    "p",
    "facing",
    "facing up",
    "facing south_east",
    "facing east facing east",
    "at",
    "at 0 0",
    "at 0 0 0 0",
    "at x 0 0",
    "at 0 - 0",
    "at --1 0 0",
    "at +1 0 0",
    "at 0 0 1.5",
    "paint",
    "paint w",
    "paint w=",
    "paint w=.",
    "paint ww=w",
    "paint w-w",
    "paint w=é",
    "at 0 0 0 facing east",
    "paint w=w at 0 0 0",
  )
  expect mistake_in_host("put p {clauses}") == (6, :bad_put)
}

test "mistakes in puts" {
  expect mistake_in("put p") == (2, :stray_put)
  expect mistake_in_host(each("put m", "put q;part q;layer;w")) == (6, :unknown_name)
  expect mistake_in_host("put p at 0 0 -1") == (6, :below_ground)
  expect mistake_in_host("put p paint {each("w=q", "q=w")};material q 000001")
    == (6, :unknown_paint)
  expect mistake_in_host("put p paint w=w w=w") == (6, :second_paint)
  late = each("layer", "w", "put", "part")
  expect mistake_in_host("put p;{late}") == (7, :after_put)
  expect mistake_in_host("layer;w;put p;{late}") == (9, :after_put)
}

test "mistakes in ranges" {
  range = each("..", "1..", "..1", "1...2", "1..2..3", "1..=2", "1 .. 2")
  expect mistake_in_host("put p at 0 0 {range}") == (6, :bad_put)
  expect mistake_in_host("put p at 0 0 {each("1..-1", "-1..1")}") == (6, :below_ground)
  far = each("0..128", "128..0", "0..-72057594037927936", "-72057594037927936..72057594037927936")
  expect mistake_in_host("put p at {far} 0 0") == (6, :too_far)
}

test "frame counts have to agree" {
  expect mistake_in_host("put p at {each("0..1 0..2 0", "0 0..1 3..3")}") == (6, :uneven_frames)
  expect mistake_in_host("put p at 0..0 0 0;put p;put p at 0..1 0 0") == (8, :uneven_frames)
  expect mistake_in_host("put p at 0..1 0 0;model n;put m at 0 0 0..2") == (8, :uneven_frames)
  expect mistake_in_host("put p at 0..1 0 0;model n;put p at 0 0 0..2;put m") == (9, :uneven_frames)
  expect mistake_in_host("put p at 0..1 0 0;model n;put m at 0..-1 4..5 1..0;put p;put m") is none
}

test "a put of any size that goes too far is a mistake" {
  far = each("129", "72057594037927936", "9223372036854775807", "99999999999999999999")
  at = each("{far} 0 0", "0 -{far} 0", "0 0 {far}")
  expect mistake_in_host("put p at {at}") == (6, :too_far)
}

test "the limit is only on the cubes that a put brings" {
  expect mistake_in_host("layer x200;w;put p") is none
  expect mistake_in_host("layer;w;layer x200;.;model n;put m at 0 0 127") is none
  expect mistake_in_host("layer;{".".repeat(300)}w;model n;put m at -23 0 0") is none
  expect mistake_in_host("layer;{".".repeat(300)}w;model n;put m at -22 0 0") == (9, :too_far)
}

// Which of several mistakes is shown.

test "a layer's count of rows is reported before the next layer's mistakes, and after its own" {
  expect mistake_in("model m;layer;ww;ww;layer;ww;layer;ww;wq") == (6, :uneven_layer)
  expect mistake_in("model m;layer;ww;layer;ww;ww;layer x0;ww") == (5, :uneven_layer)
  expect mistake_in("part m;layer;layer;wq") == (3, :empty_layer)
  expect mistake_in("model m;layer;ww;ww;layer;wq;layer;ww;ww") == (7, :unknown_letter)
  expect mistake_in("model m;layer;ww;layer;ww;ww;wq;layer;ww") == (8, :unknown_letter)
}

test "a mistake in the layers comes before one in a put" {
  expect mistake_in_host("layer;put q") == (6, :empty_layer)
  expect mistake_in_host("layer;w;layer;w;w;put p at") == (8, :uneven_layer)
}

table Slip     | line: Str {
  bad_layer    | "layer x0"
  bad_letter   | "q"
  long_row     | "ww"
  spaced_row   | "w w"
  bad_material | "material"
  bad_put      | "put q"
  good_put     | "put p"
  bad_model    | "model"
  next_model   | "model n"
}

type RowCount = Int where 0 <= it <= 2

test "nothing on or below a layer line hides a mistake above it" (layers: List<(RowCount, Slip?)>) {
  var lines = List<Str>()
  for (rows, slip) in layers {
    lines.push("layer")
    lines.grow_by(rows, "w")
    if slip is some(typed) { lines.push(typed.line) }
  }

  shown = mistake_in_host(lines.join(";"))
  for at, line in lines {
    // A model that has no cubes yet may still get some.
    if line.starts_with("layer") and mistake_in_host(lines[..at].join(";")) is some(above) {
      expect above.1 == :empty_model or shown == above
    }
  }
}
