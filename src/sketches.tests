// Small pictures as text, for tests. A digit is the color with that number, and a dot is clear.
import ./picture { Color, Picture }

// Spaces or line breaks separate the rows.
pub fn picture_of(sketch: Str) -> Picture {
  rows = sketch.words().map(row => row.bytes.map(mark => Color.of(try mark.to_digit(10))))
  Picture { width: rows.first()?.size else 0, rows }
}

pub fn sketch_of(picture: Picture) -> Text {
  picture.rows.map(row => row.map(mark_of).join("")).join("\n")
}

fn mark_of(pixel: Color?) -> Text {
  if pixel is some(color) { "{color}" } else { "." }
}
