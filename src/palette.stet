// The shades that the artist supplied. No other module makes up a visible color.
import ./picture { Color, Picture }

// A material is known by the letter that it's typed as.
pub type Material = u8 where it is 'a'..='z' | 'A'..='Z'

// A material's shades, from darkest to lightest.
pub type Ramp = List<Color> where it.size > 0

pub const full_light = 8
pub type Light = Int where 0 <= it <= full_light

pub data Palette {
  ramps: Map<Material, Ramp> = Map(),
  ground_shadow: Color? = none,  // Without it, no shadow is drawn on the ground.
}

pub spec fn Palette.supplies(self, color: Color) -> Bool {
  @ground_shadow == color or any _, ramp in @ramps { ramp.has(color) }
}

// Every visible pixel of the picture is a supplied shade.
pub spec fn Palette.covers(self, picture: Picture) -> Bool {
  every row in picture.rows {
    every pixel in row {
      if pixel is some(color) { @supplies(color) }
    }
  }
}

// Spreads the levels of light over the ramp, so only full light gets the lightest shade.
pub fn Palette.shade(self, material: Material, light: Light) -> Color {
  require @ramps.has(material)
  claim @ramps[material].has(result)
  claim @supplies(result)

  ramp = @ramps[material]
  ramp[light * (ramp.size - 1) / full_light]
}

fn shades_used(ramp: Ramp) -> List<Color> {
  palette = Palette { ramps: Map.of_pairs([('a', ramp)]) }
  List.filled_by(full_light + 1, light => palette.shade('a', light))
}

expect shades_used([7]) == [7, 7, 7, 7, 7, 7, 7, 7, 7]
expect shades_used([1, 2, 3]) == [1, 1, 1, 1, 2, 2, 2, 2, 3]
expect shades_used([1, 2, 3, 4, 5]) == [1, 1, 2, 2, 3, 3, 4, 4, 5]
