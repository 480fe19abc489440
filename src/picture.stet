// Pictures, and sprites, which are pictures with an anchor.
import ./palette { Palette }

pub type Color = u32 where it <= 0xffffff  // 0xRRGGBB

// The rows run from top to bottom. A pixel that is none is clear.
pub data Picture { width: Size, rows: List<List<Color?>> }
  where every row in rows { row.size == width }

pub fn Picture.clear(width: Size, height: Size) -> Picture {
  Picture { width, rows: List.filled(height, List.filled_by(width, _ => none)) }
}

pub fn Picture.height(self) -> Size { @rows.size }

// Draws another picture's visible pixels over this one, with its top left corner at (left, top).
pub fn Picture.paste(edit self, other: Picture, left: Size, top: Size) {
  require left + other.width <= @width, top + other.rows.size <= @rows.size
  claim @width == old @width and @rows.size == old @rows.size
  claim every y in 0..@rows.size {
    every x in 0..@width {
      @rows[y][x]
        == if left <= x < left + other.width and top <= y < top + other.rows.size {
          other.rows[y - top][x - left] else (old @rows)[y][x]
        } else {
          (old @rows)[y][x]
        }
    }
  }

  for y, row in other.rows {
    for x, pixel in row {
      if pixel is not none { @rows[top + y][left + x] = pixel }
    }
  }
}

// The anchor is a corner between pixels, measured from the picture's top left corner. It may lie
// outside the picture.
pub data Sprite { picture: Picture, anchor_x: Int, anchor_y: Int }

// What a game shows at (x, y) when it draws the sprite with its anchor at (0, 0).
pub spec fn Sprite.shows(self, x: Int, y: Int) -> Color? {
  column = @anchor_x + x
  row = @anchor_y + y
  is_inside = 0 <= column < @picture.width and 0 <= row < @picture.rows.size
  if is_inside { @picture.rows[row][column] } else { none }
}

// What a game shows when it draws this sprite over another, with their anchors on one point.
pub fn Sprite.over(self, under: Sprite) -> Sprite {
  claim every x: Int, y: Int { result.shows(x, y) == (@shows(x, y) else under.shows(x, y)) }
  claim every palette: Palette {
    if palette.covers(@picture) and palette.covers(under.picture) { palette.covers(result.picture) }
  }

  if under.picture.rows.is_empty() { return self }
  (anchor_x, anchor_y) = (max(@anchor_x, under.anchor_x), max(@anchor_y, under.anchor_y))
  width = anchor_x + max(@picture.width - @anchor_x, under.picture.width - under.anchor_x)
  height = anchor_y + max(@picture.height() - @anchor_y, under.picture.height() - under.anchor_y)
  var picture = Picture.clear(width, height)
  picture.paste(under.picture, anchor_x - under.anchor_x, anchor_y - under.anchor_y)
  picture.paste(@picture, anchor_x - @anchor_x, anchor_y - @anchor_y)
  Sprite { picture, anchor_x, anchor_y }
}

// The smallest range of 0..size that holds every position that is used.
fn used_range(is_used: [Bool]) -> (Size, Size) {
  claim result.0 <= result.1 <= is_used.size
  claim every at in 0..is_used.size {
    if is_used[at] { result.0 <= at < result.1 }
  }

  first = is_used.find_where(used => used) else return (0, 0)
  last = is_used.find_last_where(used => used) else return (0, 0)
  (first, last + 1)
}

fn Picture.used_rows(self) -> (Size, Size) {
  claim result.0 <= result.1 <= @rows.size
  claim every y in 0..@rows.size {
    every x in 0..@width {
      if @rows[y][x] is not none { result.0 <= y < result.1 }
    }
  }

  used_range(@rows.map(row => row.any(pixel => pixel is not none)))
}

fn Picture.used_columns(self) -> (Size, Size) {
  claim result.0 <= result.1 <= @width
  claim every y in 0..@rows.size {
    every x in 0..@width {
      if @rows[y][x] is not none { result.0 <= x < result.1 }
    }
  }

  used_range(List.filled_by(@width, x => @rows.any(row => row[x] is not none)))
}

// Cuts off the clear rows and columns around the picture.
pub fn Sprite.trimmed(self) -> Sprite {
  // No visible pixel is lost, changed or moved in relation to the anchor.
  claim every x: Int, y: Int { result.shows(x, y) == @shows(x, y) }
  claim every palette: Palette {
    if palette.covers(@picture) { palette.covers(result.picture) }
  }

  (top, bottom) = @picture.used_rows()

  // With no pixels to measure from, the anchor would otherwise depend on how much was cut off.
  if top == bottom {
    return Sprite { picture: Picture.clear(0, 0), anchor_x: 0, anchor_y: 0 }
  }

  (left, right) = @picture.used_columns()
  rows = List.filled_by(bottom - top, y => copy @picture.rows[top + y][left..right])

  Sprite {
    picture: Picture { width: right - left, rows },
    anchor_x: @anchor_x - left,
    anchor_y: @anchor_y - top,
  }
}
