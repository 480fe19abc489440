// Ways to make small models, for tests.
import ./catalog { Catalog }
import ./model { Model }
import ./palette { Material }
import ./vector { Vector }

// These keep generated models small enough to draw quickly, and to have cubes that touch.
pub type Side = Int where 1 <= it <= 4
pub type SmallScale = Int where 1 <= it <= 7
pub type Below3 = Int where 0 <= it <= 2
pub type Below4 = Int where 0 <= it <= 3
pub type CellOf3 = (Below3, Below3, Below3)  // A cell of a grid that's 3 on each side.
pub type CellOf4 = (Below4, Below4, Below4)

pub fn vector_of(cell: (Int, Int, Int)) -> Vector { Vector { x: cell.0, y: cell.1, z: cell.2 } }

// A cell that's listed twice gets what it's given first.
pub fn model_of(
  size: (Size, Size, Size),
  listed: [(Vector, Material?)],
  the_rest: Material?,
) -> Model {
  Model(size.0, size.1, size.2, cell => {
    if listed.first_where(entry => entry.0 == cell) is some(entry) { entry.1 } else { the_rest }
  })
}

// It has cubes of a in these cells, and air in the rest.
pub fn model_with(size: (Size, Size, Size), cubes: [Vector]) -> Model {
  model_of(size, cubes.map(cell => (cell, Material.of('a'))), the_rest: none)
}

// It has air in these cells, and cubes of a in the rest.
pub fn model_without(size: (Size, Size, Size), holes: [Vector]) -> Model {
  model_of(size, holes.map(cell => (cell, none)), the_rest: 'a')
}

// No two cells of a model this small have the same letter.
pub fn lettered(width: Side, depth: Side) -> Model {
  Model(width, depth, 2, cell => Material.of(65 + cell.x + 4 * cell.y + 32 * cell.z))
}

// In a test's short text, semicolons separate the lines.
pub fn as_text(lines: Str) -> Text { lines.replace(";", "\n") }

pub fn catalog_of(text: Str) -> Catalog {
  var catalog = Catalog {}
  catalog.read(text)
  catalog
}

// The model that these layers make, whose letters may be a and b.
pub fn typed_model(layers: Str) -> Model {
  catalog = catalog_of(as_text("material a 000001;material b 000002;model m;{layers}"))
  catalog.models["m"].poses[0].grid
}
