// Turns a model about its middle.
part proofs/turning

import ./extent { Extent }
import ./model { Model }
import ./vector { Vector }

pub fn turn(model: Model, quarter_turns: Size) -> Model {
  proved require quarter_turns <= 3
  claim is_turned(result, model, quarter_turns)

  var turned = model
  for turns in 0..quarter_turns {
    invariant is_turned(turned, model, turns)

    turned = quarter_turn(turned)
  }

  turned
}

// The model's front then faces right.
fn quarter_turn(model: Model) -> Model {
  claim is_quarter_turn_of(result, model)

  Extent { low, high } = model.extent
  extent = Extent {
    low: Vector { ..low, x: model.depth - high.y, y: low.x },
    high: Vector { ..high, x: model.depth - low.y, y: high.x },
  }

  Model.within(extent, model.depth, model.width, model.height, cell => {
    model.cube(Vector { ..cell, x: cell.y, y: model.depth - 1 - cell.x })
  })
}
