import ./sketches { picture_of }

fn sprite(sketch: Str, anchor_x: Int, anchor_y: Int) -> Sprite {
  Sprite { picture: picture_of(sketch), anchor_x, anchor_y }
}

test "trimming cuts every clear edge, and the anchor follows" {
  expect sprite("..... ..1.. ...2. .....", 3, 3).trimmed() == sprite("1. .2", 1, 2)
}

test "trimming keeps clear rows and columns between visible ones" {
  expect sprite("1.. ... ..2", 1, 1).trimmed() == sprite("1.. ... ..2", 1, 1)
}

test "an anchor may end up outside its picture" {
  expect sprite("..0 ... ...", 0, 3).trimmed() == sprite("0", -2, 3)
}

test "a clear picture is trimmed to nothing" {
  expect sprite(".. ..", 1, 1).trimmed() == sprite("", 0, 0)
}

test "a sprite over another hides it only with visible pixels, and their anchors meet" {
  expect sprite("1. .1", 0, 2).over(sprite("222", 1, 1)) == sprite(".1. 221", 1, 2)
  expect sprite("1", 5, 5).over(sprite("2", 3, 4)) == sprite("1.. ..2", 5, 5)
}

test "a sprite over an empty one doesn't grow toward its anchor" {
  expect sprite("1", 5, 5).over(sprite("", 0, 0)) == sprite("1", 5, 5)
}
