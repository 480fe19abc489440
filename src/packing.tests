test "a full row starts another, below its tallest picture" {
  layout = in_rows([Picture.clear(3, 4), Picture.clear(2, 2), Picture.clear(2, 1)], 6)
  expect layout.places.map(place => (place.x, place.y)) == [(0, 0), (4, 0), (0, 5)]
  expect (layout.width, layout.height) == (6, 6)
}

test "a picture that's wider than a row gets one to itself" {
  layout = in_rows([Picture.clear(9, 1), Picture.clear(1, 1)], 4)
  expect layout.places.map(place => (place.x, place.y)) == [(0, 0), (0, 2)]
}

test "many pictures make a sheet that's nearly full and nearly square" {
  pictures = List.filled_by(100, i => Picture.clear(10 + i * 7 % 23, 40 - i / 4))
  layout = pack(pictures)
  used = pictures.sum(picture => picture.width * picture.height())
  expect used * 100 >= layout.width * layout.height * 80
  expect layout.width < 3 * layout.height and layout.height < 3 * layout.width
}
