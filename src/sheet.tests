import ./sketches { picture_of, sketch_of }

test "matching pictures share a place, and the tallest comes first" {
  sheet = assemble([picture_of("12"), picture_of("3 4 5"), picture_of("12")])
  expect sheet.places.map(place => (place.x, place.y)) == [(0, 4), (0, 0), (0, 4)]
  expect sketch_of(sheet.picture) == "3.\n4.\n5.\n..\n12"
}

test "pictures that nearly match get their own places" {
  other = each("12 35", "12 3.", "21 43", "1234", "12 34 ..")
  sheet = assemble([picture_of("12 34"), picture_of(other)])
  expect sheet.places[0] != sheet.places[1]
}

test "black isn't clear" {
  sheet = assemble([picture_of("10"), picture_of("1.")])
  expect sheet.places[0] != sheet.places[1]
}

test "no pictures make an empty sheet" { expect assemble([]).picture == Picture.clear(0, 0) }
