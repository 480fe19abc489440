// Ways to make small models, for tests.
import ./model { Model }
import ./palette { Material }

pub type Side = Int where 1 <= it <= 4

// No two cells of a model this small have the same letter.
pub fn lettered(width: Side, depth: Side) -> Model {
  Model(width, depth, 2, cell => Material.of(65 + cell.x + 4 * cell.y + 32 * cell.z))
}
