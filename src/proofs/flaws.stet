// What the compact tables and the odd pixels say about each pixel, between them.
part of flaws

// Whether the odd pixels are in order, and `odd_above` counts those before each of its rows.
spec fn are_indexed(odd: [OddPixel], odd_above: [Size], width: Int) -> Bool {
  (every j in 0..odd.size {
    every i in 0..j { odd[i].index < odd[j].index }
  })
    and every y, count in odd_above {
      count <= odd.size and every i in 0..odd.size { (i < count) == (odd[i].index < y * width) }
    }
}

data Flaw { dark: u16, transmission: u16, boost: u16 }

spec fn Flaws.at(self, y: Int, x: Int) -> Flaw {
  odd = @odd.first_where(pixel => pixel.index == y * @width + x) else return @in_tables(y, x)
  Flaw { dark: odd.dark, transmission: odd.transmission, boost: boost_in(odd.transmission) }
}

spec fn Flaws.in_tables(self, y: Int, x: Int) -> Flaw {
  Flaw {
    dark: least_dark + (@dark.get(y * @width + x) else 0),
    transmission: less_loss(
      @column_wholes.get(x) else 0,
      @column_fractions.get(x) else 0,
      @row_losses.get(y) else 0,
    ),
    boost: @boosts.get(from_middle(y, @height) * (@width / 2 + 1) + from_middle(x, @width)) else 0,
  }
}

spec fn from_middle(at: Int, side: Int) -> Int { (at - side / 2).abs() }

spec fn boost_in(transmission: u16) -> u16 {
  if transmission <= 32_768 { 0 } else { u16(4 * ((1 << 30) / Int(transmission)) - 65_536) }
}

// What the sensor reads for this much light.
pub spec fn Flaws.reading(self, y: Int, x: Int, light: u16) -> u16 {
  exposed(light, @at(y, x).dark, @at(y, x).transmission)
}

spec fn Flaws.light_for(self, y: Int, x: Int, reading: u16) -> u16 {
  flattened(reading, @at(y, x).dark, @at(y, x).boost)
}

// The light that the lens lets through to a pixel, by the plain formula.
spec fn true_transmission(y: Int, x: Int, width: Side, height: Side) -> u16 {
  require 0 <= y < height, 0 <= x < width

  (dx, dy) = (F64(x) / F64(width) - 0.5, F64(y) / F64(height) - 0.5)
  u16((65_535.0 * (1.0 - 0.6 * (dx * dx + dy * dy))).to_int_clamped(0, 65_535))
}

// A boost has the effect of the plain version's gain.
pub proof fn boost_is_gain(reading: u16, dark: u16, transmission: u16) {
  require transmission > 32_768
  claim flattened(reading, dark, boost_in(transmission))
    == min(max(Int(reading) - dark, 0) * ((1 << 30) / Int(transmission)) / (1 << 14), 65_535)
}

// While the tables are being made, `boosts` holds transmissions.
spec fn Flaws.knows(self, y: Int, x: Int, transmission: u16) -> Bool {
  if @odd.first_where(pixel => pixel.index == y * @width + x) is some(odd) {
    return odd.transmission == transmission
  }

  @in_tables(y, x).transmission == transmission and @in_tables(y, x).boost == transmission
}
