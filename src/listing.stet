// Writes a model as the artist would type it, for --show.
import ./catalog
import ./model { Model }
import ./vector { Vector }

// It has a layer for each height from the ground to the highest cube.
pub fn typed(name: Str, model: Model) -> Text {
  var layers = List.filled_by(model.height, z => rows_at(model, z))
  while layers.last() is some(top) and top.all(row => row.trim_chars(".").is_empty()) {
    layers.truncate(layers.size - 1)
  }

  // Puts can spell a keyword. Air on both sides makes it a row again, and keeps the anchor.
  air = if layers.any(rows => rows.any(row => catalog.is_keyword(row))) { "." } else { "" }
  var text = "model {name}\n"
  for rows in layers {
    text.add("layer\n")
    for row in rows { text.add("{air}{row}{air}\n") }
  }

  text
}

// A layer is seen from above, so its last row is the front.
fn rows_at(model: Model, z: Int) -> List<Text> {
  List.filled_by(model.depth, from_back => {
    var row = ""
    for x in 0..model.width {
      cube = model.cube(Vector { x, y: model.depth - 1 - from_back, z })
      row.push(if cube is some(letter) { letter } else { '.' })
    }

    row
  })
}
