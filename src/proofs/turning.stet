// What a turn ought to do. This works forward from each cell, where the code works back.
part of turning

// Where a cell of the model is after it has turned.
pub spec fn moved(cell: Vector, model: Model, turns: Int) -> Vector {
  if not model.has_cell(cell) { return cell }
  (x, y) = (model.width - 1 - cell.x, model.depth - 1 - cell.y)
  match turns {
    0 => cell
    1 => Vector { ..cell, x: y, y: cell.x }
    2 => Vector { ..cell, x, y }
    else => Vector { ..cell, x: cell.y, y: x }
  }
}

pub spec fn is_turned(turned: Model, model: Model, turns: Int) -> Bool {
  (turned.width, turned.depth)
      == (if turns % 2 == 0 { (model.width, model.depth) } else { (model.depth, model.width) })
    and turned.height == model.height
    and every cell: Vector {
      if model.has_cell(cell) { turned.cube(moved(cell, model, turns)) == model.cube(cell) }
    }
}

spec fn is_quarter_turn_of(turned: Model, model: Model) -> Bool {
  turned.width == model.depth
    and turned.depth == model.width
    and turned.height == model.height
    and every cell: Vector {
      if model.has_cell(cell) {
        turned.cube(Vector { x: model.depth - 1 - cell.y, y: cell.x, z: cell.z })
          == model.cube(cell)
      }
    }
}
