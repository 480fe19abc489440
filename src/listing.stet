// Writes a model as the artist would type it, for --show.
import ./model { Model, Vector }

// It has a layer for each height from the ground to the highest cube.
pub fn typed(name: Str, model: Model) -> Text {
  var text = "model {name}\n"
  var end = text.size
  for z in 0..model.height {
    rows = rows_at(model, z)
    text.add("layer\n{rows.join("\n")}\n")
    if rows.any(row => not row.trim_chars(".").is_empty()) { end = text.size }
  }

  text.truncate(end)
  text
}

// A layer is seen from above, so its last row is the front.
fn rows_at(model: Model, z: Int) -> List<Text> {
  List.filled_by(model.depth, from_back => {
    var row = ""
    for x in 0..model.width {
      cube = model.cube(Vector { x, y: model.depth - 1 - from_back, z })
      row.push(if cube is some(letter) { letter } else { '.' })
    }

    row
  })
}
