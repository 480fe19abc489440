import ./samples { as_text, catalog_of, typed_model }

fn retyped(layers: Str) -> Text { typed("m", typed_model(layers)).lines()[1..].join(";") }

test "a model is written as it was typed" {
  layers = each("layer;a", "layer;ab.;...;layer;..b;a..", "layer;.;layer;a;layer;.;layer;b")
  expect retyped(layers) == layers
}

test "air above the highest cube is left out" {
  expect retyped("layer;..;layer;.a;layer;..;layer;..") == "layer;..;layer;.a"
}

// Builds a row out of its first letter and the rest, and returns what's written and read back.
fn spelled(word: Str) -> Text {
  shades = Set.of(word.bytes).map(letter => "material {Char(letter)} 000001").join(";")
  models = "part first;layer;{word[..1]};model m;layer;.{word[1..]};put first"
  var catalog = catalog_of(as_text("{shades};{models}"))
  catalog.read(typed("again", catalog.models["m"].poses[0].grid))
  typed("m", catalog.models["again"].poses[0].grid)
}

test "a built row that spells a keyword gets air at its ends, so that it reads back as cubes" {
  word = each("layer", "model", "material", "shadow")
  expect spelled(word) == "model m\nlayer\n.{word}.\n"
}

test "no other row gets air" {
  word = each("put", "part", "layers", "Model")
  expect spelled(word) == "model m\nlayer\n{word}\n"
}
