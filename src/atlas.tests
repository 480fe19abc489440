import ./samples { as_text, catalog_of }

fn atlas_of(lines: Str, content: Content = :whole_views, scale: Scale = 4) -> Atlas {
  catalog = catalog_of(as_text("material a 000001 000002 000003;material b 000004;{lines}"))
  build(catalog, scale, content)
}

fn place_count(atlas: Atlas) -> Int { Set.of(atlas.entries.map(entry => entry.place)).size }

test "each model has its eight views, in order" {
  atlas = atlas_of("model z;layer;a;model y;layer;b")
  expect atlas.entries.size == 16
  for at, entry in atlas.entries {
    expect (entry.model[..], entry.facing) == (["z", "y"][at / 8], Facing.all[at % 8])
  }
}

test "a model needs only as many places as it has different sides" {
  expect place_count(atlas_of("model crate;layer x2;bab;aaa;bab")) == 2
  expect place_count(atlas_of("model bench;layer;bab")) == 4
  expect place_count(atlas_of("model hook;layer;b..;aaa;layer;...;..b")) == 8
}

test "views that share a place keep their own anchors" {
  // At this scale, it takes two cells to move a diagonal view by whole pixels.
  atlas = atlas_of("model middle;layer;..a..;model left;layer;a....")
  (middle, left) = (atlas.entries[0], atlas.entries[8])
  expect place_count(atlas) == 2
  expect left.place == middle.place
  expect (left.anchor_x, left.anchor_y) == (middle.anchor_x + 8, middle.anchor_y)
}

test "each frame has its eight views in turn, and matching views of any frame share a place" {
  atlas = atlas_of("part dot;layer;a;model hop;put dot at 0 0 0..2;model still;put dot")
  expect atlas.entries.size == 32 and place_count(atlas) == 2
  for at, entry in atlas.entries[..24] {
    expect entry.model == "hop" and entry.frame == at / 8 and entry.facing == Facing.all[at % 8]

    // A cube is three pixels tall.
    still = atlas.entries[24 + at % 8]
    expect still.frame is none
    expect (entry.anchor_x, entry.anchor_y) == (still.anchor_x, still.anchor_y + 3 * (at / 8))
  }
}

test "models alone get the sheet that they'd get with no shadow line" {
  hook = "model hook;layer;b..;aaa;layer;...;..b"
  expect atlas_of("shadow 000008;{hook}", :models_only) == atlas_of(hook)
}

test "shadows share a place when they match, even if their views don't" {
  crates = "shadow 000008;model crate;layer x2;aa;aa;model rusty;put crate paint a=b"
  expect place_count(atlas_of(crates, :models_only)) == 4
  expect place_count(atlas_of(crates, :shadows_only)) == 2
}

test "if every shadow is too thin for a pixel, their sheet is one clear pixel" {
  atlas = atlas_of("shadow 000008;model speck;layer x3;.;layer;a", :shadows_only, scale: 1)
  expect atlas.entries.all(entry => entry.place == Place { x: 0, y: 0, width: 0, height: 0 })
  expect atlas.sheet == Picture.clear(1, 1)
}
