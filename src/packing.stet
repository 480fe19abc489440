// Finds a place on the sheet for each picture.
import ./picture { Picture }

pub data Place { x: Size, y: Size, width: Size, height: Size }

pub spec fn Place.contains(self, x: Int, y: Int) -> Bool {
  @x <= x < @x + @width and @y <= y < @y + @height
}

// There's at least one clear pixel between the two, so a game's texture filter can't bleed them.
pub spec fn are_apart(a: Place, b: Place) -> Bool {
  a.x + a.width < b.x or b.x + b.width < a.x or a.y + a.height < b.y or b.y + b.height < a.y
}

pub data Layout { width: Size, height: Size, places: List<Place> }

// Each picture has a place of its own size, inside the sheet and apart from all the others.
pub spec fn Layout.suits(self, pictures: [Picture]) -> Bool {
  @places.size == pictures.size
    and every i in 0..pictures.size {
      @places[i].width == pictures[i].width
        and @places[i].height == pictures[i].rows.size
        and @places[i].x + @places[i].width <= @width
        and @places[i].y + @places[i].height <= @height
    }
    and every i in 0..pictures.size {
      every j in 0..i { are_apart(@places[i], @places[j]) }
    }
}

// Packs most tightly if the tallest pictures come first.
pub fn pack(pictures: [Picture]) -> Layout {
  claim result.suits(pictures)

  // Rows leave gaps at their ends, so try several widths from that of a square upward.
  side = pictures.sum(picture => (picture.width + 1) * (picture.height() + 1)).isqrt()
  var best = in_rows(pictures, side)
  for percent in 101..150 {
    layout = in_rows(pictures, side * percent / 100)
    if layout.width * layout.height < best.width * best.height { best = layout }
  }

  best
}

// Sets the pictures out from left to right, and starts a new row when one would pass `row_width`.
fn in_rows(pictures: [Picture], row_width: Int) -> Layout {
  claim result.suits(pictures)

  var layout = Layout { width: 0, height: 0, places: [] }
  var x: Size = 0, y: Size = 0
  for picture in pictures {
    // Every place so far is in an earlier row, or to the left in this one.
    invariant every place in layout.places {
      place.y + place.height < y or place.x + place.width < x
    }

    if x > 0 and x + picture.width > row_width {
      x = 0
      y = layout.height + 1
    }

    layout.places.push(Place { x, y, width: picture.width, height: picture.height() })

    // An empty picture takes up a pixel, since many programs can't open a sheet that has none.
    layout.width = max(layout.width, x + max(picture.width, 1))
    layout.height = max(layout.height, y + max(picture.height(), 1))
    x += picture.width + 1
  }

  layout
}
