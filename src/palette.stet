// The shades that the artist supplied. No other module makes up a visible color.
import ./picture { Color, Picture }

// A material is known by the letter that it's typed as.
pub type Material = u8 where it is 'a'..='z' | 'A'..='Z'

// A material's shades, from darkest to lightest.
pub type Ramp = List<Color> where it.size > 0

pub data Palette {
  ramps: Map<Material, Ramp> = Map(),
  ground_shadow: Color? = none,  // Without it, no shadow is drawn on the ground.
}

pub spec fn Palette.supplies(self, color: Color) -> Bool {
  @ground_shadow == color or any _, ramp in @ramps { ramp.has(color) }
}

// Every visible pixel of the picture is a supplied shade.
pub spec fn Palette.covers(self, picture: Picture) -> Bool {
  every row in picture.rows {
    every pixel in row {
      if pixel is some(color) { @supplies(color) }
    }
  }
}

// The shade that's this many steps down from the lightest. A ramp that runs out gives its darkest.
pub fn Palette.shade(self, material: Material, steps_down: Size) -> Color {
  require @ramps.has(material)
  claim @ramps[material].has(result)
  claim @supplies(result)

  ramp = @ramps[material]
  ramp[max(ramp.size - 1 - steps_down, 0)]
}

pub fn Palette.outline(self, material: Material) -> Color {
  require @ramps.has(material)
  claim @supplies(result)

  @ramps[material][0]
}

fn shades_used(ramp: Ramp) -> List<Color> {
  palette = Palette { ramps: Map.of_pairs([('a', ramp)]) }
  List.filled_by(5, steps_down => palette.shade('a', steps_down))
}

expect shades_used([7]) == [7, 7, 7, 7, 7]
expect shades_used([1, 2, 3]) == [3, 2, 1, 1, 1]
expect shades_used([1, 2, 3, 4, 5]) == [5, 4, 3, 2, 1]
