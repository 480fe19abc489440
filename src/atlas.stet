// Draws every model from every direction, and records where each view is on the sheet.
import parallel
import ./camera { Scale }
import ./catalog { Catalog }
import ./model { Model }
import ./packing { Place, are_apart }
import ./palette { Palette }
import ./picture { Picture, Sprite }
import ./sheet
import ./view { Content, Facing }

// A model, or one of its frames if it has any.
data Subject { model: Text, frame: Int? }

data View { subject: Subject, facing: Facing, sprite: Sprite }

// The anchor is measured from the top left corner of the place.
pub data Entry {
  model: Text,
  frame: Int? = none,
  facing: Facing,
  place: Place,
  anchor_x: Int,
  anchor_y: Int,
}

pub data Atlas { sheet: Picture, entries: List<Entry> }

pub fn build(catalog: Catalog, scale: Scale, content: Content) -> Atlas {
  claim catalog.palette.covers(result.sheet)

  // Each model or frame has its eight entries, in order, and there are no others.
  claim result.entries.size == 8 * subjects(catalog).size
  claim every at, entry in result.entries {
    entry.model == subjects(catalog)[at / 8].model
      and entry.frame == subjects(catalog)[at / 8].frame
      and entry.facing == Facing.all[at % 8]
  }

  claim every entry in result.entries {
    has_grid(catalog, entry.model, entry.frame)
      and leads_to(
        entry,
        result.sheet,
        content.draw(
          grid_of(catalog, entry.model, entry.frame),
          catalog.palette,
          scale,
          entry.facing,
        ),
      )
  }

  // Views that match pixel for pixel share a place, and any others are kept apart.
  claim every a in result.entries {
    every b in result.entries {
      if content.draw(grid_of(catalog, a.model, a.frame), catalog.palette, scale, a.facing).picture
          == content.draw(
            grid_of(catalog, b.model, b.frame),
            catalog.palette,
            scale,
            b.facing,
          ).picture {
        a.place == b.place
      } else {
        are_apart(a.place, b.place)
      }
    }
  }

  claim sheet.is_clear_around(result.sheet, result.entries.map(entry => entry.place))

  arrange(draw_all(catalog, subjects(catalog), scale, content))
}

// The models come in the order that they were typed, and each one's frames from 0 up.
fn subjects(catalog: Catalog) -> List<Subject> {
  claim every subject in result { has_grid(catalog, subject.model, subject.frame) }
  claim every subject: Subject {
    if has_grid(catalog, subject.model, subject.frame) { result.has(subject) }
  }

  claim are_in_order(result, catalog)

  names = catalog.models.keys()
  var all = List<Subject>()
  for at, model in names {
    invariant every subject in all {
      has_grid(catalog, subject.model, subject.frame) and rank(catalog, subject.model) < at
    }

    invariant every subject: Subject {
      if has_grid(catalog, subject.model, subject.frame) and rank(catalog, subject.model) < at {
        all.has(subject)
      }
    }

    prove rank(catalog, model) == at
    all.append(subjects_of(catalog, model))
  }

  all
}

fn subjects_of(catalog: Catalog, model: Str) -> List<Subject> {
  claim every at, subject in result {
    subject.model == model
      and (subject.frame else 0) == at
      and has_grid(catalog, model, subject.frame)
  }

  claim every subject: Subject {
    if subject.model == model and has_grid(catalog, model, subject.frame) {
      result[subject.frame else 0] == subject
    }
  }

  piece = catalog.models[model]
  List.filled_by(piece.poses.size, frame => {
    Subject { model, frame: if piece.has_frames { frame } else { none } }
  })
}

// How many models were typed before this one.
spec fn rank(catalog: Catalog, model: Str) -> Int {
  catalog.models.keys().find_where(name => name == model) else catalog.models.size
}

spec fn are_in_order(all: [Subject], catalog: Catalog) -> Bool {
  every j in 0..all.size {
    every i in 0..j {
      rank(catalog, all[i].model) < rank(catalog, all[j].model)
        or (all[i].model == all[j].model and (all[i].frame else 0) < (all[j].frame else 0))
    }
  }
}

spec fn has_grid(catalog: Catalog, model: Str, frame: Int?) -> Bool {
  catalog.models.get(model) is some(piece)
    and (frame is not none) == piece.has_frames
    and 0 <= (frame else 0) < piece.poses.size
}

fn grid_of(catalog: Catalog, model: Str, frame: Int?) -> read Model {
  catalog.models[model].poses[frame else 0].grid
}

fn draw_all(catalog: Catalog, all: [Subject], scale: Scale, content: Content) -> List<View> {
  proved require every subject in all { has_grid(catalog, subject.model, subject.frame) }
  claim result.size == 8 * all.size
  claim every at, drawn in result {
    drawn.subject == all[at / 8] and drawn.facing == Facing.all[at % 8]
  }

  claim every drawn in result {
    catalog.palette.covers(drawn.sprite.picture)
      and has_grid(catalog, drawn.subject.model, drawn.subject.frame)
      and drawn.sprite == content.draw(
        grid_of(catalog, drawn.subject.model, drawn.subject.frame),
        catalog.palette,
        scale,
        drawn.facing,
      )
  }

  wanted = List.filled_by(8 * all.size, at => (all[at / 8], Facing.all[at % 8]))
  parallel.map(wanted, ((subject, facing)) => {
    grid = grid_of(catalog, subject.model, subject.frame)
    View { subject, facing, sprite: content.draw(grid, catalog.palette, scale, facing) }
  })
}

// A game that follows this entry gets the view's own pixels and anchor.
spec fn leads_to(entry: Entry, on_sheet: Picture, sprite: Sprite) -> Bool {
  entry.anchor_x == sprite.anchor_x
    and entry.anchor_y == sprite.anchor_y
    and sheet.holds(on_sheet, entry.place, sprite.picture)
}

fn arrange(views: [View]) -> Atlas {
  claim result.entries.size == views.size
  claim every i, entry in result.entries {
    entry.model == views[i].subject.model
      and entry.frame == views[i].subject.frame
      and entry.facing == views[i].facing
      and leads_to(entry, result.sheet, views[i].sprite)
  }

  claim every i in 0..views.size {
    every j in 0..views.size {
      if views[i].sprite.picture == views[j].sprite.picture {
        result.entries[i].place == result.entries[j].place
      } else {
        are_apart(result.entries[i].place, result.entries[j].place)
      }
    }
  }

  claim sheet.is_clear_around(result.sheet, result.entries.map(entry => entry.place))
  claim every palette: Palette {
    if every drawn in views { palette.covers(drawn.sprite.picture) } {
      palette.covers(result.sheet)
    }
  }

  packed = sheet.assemble(views.map(drawn => drawn.sprite.picture))
  entries = List.filled_by(views.size, i => {
    View { subject, facing, sprite } = views[i]
    Entry {
      model: subject.model,
      frame: subject.frame,
      facing,
      place: packed.places[i],
      anchor_x: sprite.anchor_x,
      anchor_y: sprite.anchor_y,
    }
  })

  Atlas { sheet: packed.picture, entries }
}
