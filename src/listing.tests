import ./catalog { Catalog }

// Spaces separate the lines of a model named m.
fn retyped(layers: Str) -> Text {
  var catalog = Catalog {}
  catalog.read("material a 000001\nmaterial b 000002\nmodel m\n" + layers.replace(" ", "\n"))
  typed("m", catalog.models["m"].poses[0].grid).lines()[1..].join(" ")
}

test "a model is written as it was typed" {
  layers = each("layer a", "layer ab. ... layer ..b a..", "layer . layer a layer . layer b")
  expect retyped(layers) == layers
}

test "air above the highest cube is left out" {
  expect retyped("layer .. layer .a layer .. layer ..") == "layer .. layer .a"
}
