// Merges identical pictures, and copies the rest onto one sheet.
import ./packing { Layout, Place, are_apart }
import ./picture { Picture }

// There's a place for each picture that was given, in the same order.
pub data Sheet { picture: Picture, places: List<Place> }

// Cutting this place out of the sheet gives exactly this picture.
pub spec fn holds(sheet: Picture, place: Place, picture: Picture) -> Bool {
  place.width == picture.width
    and place.height == picture.rows.size
    and place.x + place.width <= sheet.width
    and place.y + place.height <= sheet.rows.size
    and every y in 0..place.height {
      every x in 0..place.width { sheet.rows[place.y + y][place.x + x] == picture.rows[y][x] }
    }
}

// The sheet is clear outside these places.
pub spec fn is_clear_around(sheet: Picture, places: [Place]) -> Bool {
  every y in 0..sheet.rows.size {
    every x in 0..sheet.width {
      sheet.rows[y][x] is none or any place in places { place.contains(x, y) }
    }
  }
}

pub fn assemble(pictures: [Picture]) -> Sheet {
  claim result.places.size == pictures.size
  claim every i in 0..pictures.size { holds(result.picture, result.places[i], pictures[i]) }
  claim is_clear_around(result.picture, result.places)

  // Pictures that match share a place, and any others are kept apart.
  claim every i in 0..pictures.size {
    every j in 0..pictures.size {
      if pictures[i] == pictures[j] {
        result.places[i] == result.places[j]
      } else {
        are_apart(result.places[i], result.places[j])
      }
    }
  }

  (distinct, positions) = merge(pictures.sorted_by(picture => -picture.height()))
  layout = packing.pack(distinct)
  places = pictures.map(picture => layout.places[positions[picture]])

  Sheet { picture: compose(distinct, layout), places }
}

// Returns one of each picture, in order, and where each is in that list. The Map compares whole
// pictures, and not just their hashes.
fn merge(pictures: [Picture]) -> (List<Picture>, Map<Picture, Size>) {
  claim every picture, at in result.1 { at < result.0.size and result.0[at] == picture }
  claim every at, picture in result.0 { result.1.get(picture) == at and pictures.has(picture) }

  var distinct = List<Picture>(), positions = Map<Picture, Size>()
  for picture in pictures {
    if not positions.has(picture) {
      positions[picture] = distinct.size
      distinct.push(picture)
    }
  }

  (distinct, positions)
}

fn compose(pictures: [Picture], layout: Layout) -> Picture {
  proved require layout.suits(pictures)
  claim every i in 0..pictures.size { holds(result, layout.places[i], pictures[i]) }
  claim is_clear_around(result, layout.places)

  var sheet = Picture.clear(layout.width, layout.height)
  for at, picture in pictures {
    sheet.paste(picture, layout.places[at].x, layout.places[at].y)
  }

  sheet
}
