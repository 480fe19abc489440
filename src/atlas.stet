// Draws every model from every direction, and records where each view is on the sheet.
import parallel
import ./camera { Scale }
import ./catalog { Catalog }
import ./packing { Place, are_apart }
import ./palette { Palette }
import ./picture { Picture, Sprite }
import ./sheet
import ./view { Facing }

data View { model: Text, facing: Facing, sprite: Sprite }

// The anchor is measured from the top left corner of the place.
pub data Entry { model: Text, facing: Facing, place: Place, anchor_x: Int, anchor_y: Int }

pub data Atlas { sheet: Picture, entries: List<Entry> }

pub fn build(catalog: Catalog, scale: Scale) -> Atlas {
  claim catalog.palette.covers(result.sheet)

  // Each model has its eight entries, in the order that it was typed, and there are no others.
  claim result.entries.size == 8 * catalog.models.size
  claim every at, entry in result.entries {
    entry.model == catalog.models.keys()[at / 8] and entry.facing == Facing.all[at % 8]
  }

  claim every entry in result.entries {
    catalog.models.has(entry.model)
      and leads_to(
        entry,
        result.sheet,
        view.draw(catalog.models[entry.model].grid, catalog.palette, scale, entry.facing),
      )
  }

  // Views that match pixel for pixel share a place, and any others are kept apart.
  claim every a in result.entries {
    every b in result.entries {
      if view.draw(catalog.models[a.model].grid, catalog.palette, scale, a.facing).picture
          == view.draw(catalog.models[b.model].grid, catalog.palette, scale, b.facing).picture {
        a.place == b.place
      } else {
        are_apart(a.place, b.place)
      }
    }
  }

  claim sheet.is_clear_around(result.sheet, result.entries.map(entry => entry.place))

  arrange(draw_all(catalog, scale))
}

fn draw_all(catalog: Catalog, scale: Scale) -> List<View> {
  claim result.size == 8 * catalog.models.size
  claim every at, drawn in result {
    drawn.model == catalog.models.keys()[at / 8] and drawn.facing == Facing.all[at % 8]
  }

  claim every drawn in result {
    catalog.palette.covers(drawn.sprite.picture)
      and catalog.models.has(drawn.model)
      and drawn.sprite
        == view.draw(catalog.models[drawn.model].grid, catalog.palette, scale, drawn.facing)
  }

  names = catalog.models.keys()
  wanted = List.filled_by(8 * names.size, at => (names[at / 8], Facing.all[at % 8]))
  parallel.map(wanted, ((name, facing)) => {
    sprite = view.draw(catalog.models[name].grid, catalog.palette, scale, facing)
    View { model: name, facing, sprite }
  })
}

// A game that follows this entry gets the view's own pixels and anchor.
spec fn leads_to(entry: Entry, on_sheet: Picture, sprite: Sprite) -> Bool {
  entry.anchor_x == sprite.anchor_x
    and entry.anchor_y == sprite.anchor_y
    and sheet.holds(on_sheet, entry.place, sprite.picture)
}

fn arrange(views: [View]) -> Atlas {
  claim result.entries.size == views.size
  claim every i, entry in result.entries {
    entry.model == views[i].model
      and entry.facing == views[i].facing
      and leads_to(entry, result.sheet, views[i].sprite)
  }

  claim every i in 0..views.size {
    every j in 0..views.size {
      if views[i].sprite.picture == views[j].sprite.picture {
        result.entries[i].place == result.entries[j].place
      } else {
        are_apart(result.entries[i].place, result.entries[j].place)
      }
    }
  }

  claim sheet.is_clear_around(result.sheet, result.entries.map(entry => entry.place))
  claim every palette: Palette {
    if every drawn in views { palette.covers(drawn.sprite.picture) } {
      palette.covers(result.sheet)
    }
  }

  packed = sheet.assemble(views.map(drawn => drawn.sprite.picture))
  entries = List.filled_by(views.size, i => {
    View { model, facing, sprite } = views[i]
    Entry {
      model,
      facing,
      place: packed.places[i],
      anchor_x: sprite.anchor_x,
      anchor_y: sprite.anchor_y,
    }
  })

  Atlas { sheet: packed.picture, entries }
}
