import ./catalog { Catalog }

// Spaces separate the lines of a model named m.
fn retyped(layers: Str) -> Text {
  var catalog = Catalog {}
  catalog.read("material a 000001\nmaterial b 000002\nmodel m\n" + layers.replace(" ", "\n"))
  typed("m", catalog.models["m"].poses[0].grid).lines()[1..].join(" ")
}

test "a model is written as it was typed" {
  layers = each("layer a", "layer ab. ... layer ..b a..", "layer . layer a layer . layer b")
  expect retyped(layers) == layers
}

test "air above the highest cube is left out" {
  expect retyped("layer .. layer .a layer .. layer ..") == "layer .. layer .a"
}

// Builds a row out of its first letter and the rest, and returns what's written and read back.
fn spelled(word: Str) -> Text {
  var catalog = Catalog {}
  for letter in Set.of(word.bytes) { catalog.read("material {Char(letter)} 000001") }
  catalog.read("part first\nlayer\n{word[..1]}\nmodel m\nlayer\n.{word[1..]}\nput first")
  catalog.read(typed("again", catalog.models["m"].poses[0].grid))
  typed("m", catalog.models["again"].poses[0].grid)
}

test "a built row that spells a keyword gets air at its ends, so that it reads back as cubes" {
  word = each("layer", "model", "material", "shadow")
  expect spelled(word) == "model m\nlayer\n.{word}.\n"
}

test "no other row gets air" {
  word = each("put", "part", "layers", "Model")
  expect spelled(word) == "model m\nlayer\n{word}\n"
}
