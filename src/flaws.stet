// The camera's flaws: what each pixel reads with no light, and how much light the lens loses.
// They're read for every frame, so they're kept in a byte and a half a pixel, to stay in the cache.
part proofs/flaws

import random
import ./frame { Side }
import ./vectors

const least_dark: u16 = 200
const hot_dark: u16 = 3000

// A gain is a fixed-point number with this many bits after the point.
const gain_bits = 14

// A pixel that the compact tables get wrong, because it's hot or its transmission rounds unusually.
data OddPixel { index: Size, dark: u16, transmission: u16 }

// A pixel's transmission is the light that the lens lets through, in 65,536ths. It's its column's
// share less its row's loss, which have 16 more bits after the point.
pub type Flaws {
  pub readonly width: Side,
  height: Side,
  dark: List<u8> = [],  // Above `least_dark`.
  column_wholes: List<u16> = [],
  column_fractions: List<u16> = [],
  row_losses: List<u32> = [],
  boosts: List<u16> = [],  // For one quarter of the picture, from its center outward.
  odd: List<OddPixel> = [],
  odd_above: List<Size> = [0],  // How many odd pixels come before each row.
}
  claim are_indexed(@odd, @odd_above, @width)

pub fn Flaws.new(width: Side, height: Side, edit rng: random.Rng) -> Flaws {
  claim result.width == width
  claim every y in 0..height {
    every x in 0..width {
      transmission = true_transmission(y, x, width, height)
      result.at(y, x).transmission == transmission
        and result.at(y, x).boost == boost_in(transmission)
    }
  }

  var flaws = Flaws { width, height, dark: List.filled(width * height, u8(0)) }
  (across, down) = (squared_distances(width), squared_distances(height))
  shares = across.map(square => fixed_point(let_through(square)))
  flaws.column_wholes = shares.map(share => u16(share >> 16))
  flaws.column_fractions = shares.map(share => u16.wrap(share))
  flaws.row_losses = down.map(square => fixed_point(let_through(0.0) - let_through(square)))

  // Until the end, `boosts` holds the transmissions that they're for.
  flaws.boosts.reserve((width / 2 + 1) * (height / 2 + 1))
  for y in reverse 0..=height / 2 {
    flaws.boosts.append(transmissions(across[..=width / 2], down[y]).reversed())
  }

  for y in 0..height {
    invariant flaws.odd_above.size == y + 1 and every pixel in flaws.odd { pixel.index < y * width }
    invariant every done in 0..y {
      every x in 0..width {
        flaws.knows(done, x, true_transmission(done, x, width, height))
      }
    }

    prove every done in 0..y { done * width + width <= y * width }
    flaws.add_row(y, transmissions(across, down[y]), edit rng)
  }

  spec unboosted = flaws
  for edit boost in flaws.boosts { boost = boost_for(boost) }
  prove every i in 0..flaws.boosts.size { flaws.boosts[i] == boost_in(unboosted.boosts[i]) }
  flaws
}

// From the center, for each pixel along a side of length 1.
fn squared_distances(side: Side) -> List<F64> {
  List.filled_by(side, at => {
    distance = F64(at) / F64(side) - 0.5
    distance * distance
  })
}

// The lens loses up to 30% of the light, toward the corners.
fn let_through(squared_distance: F64) -> F64 { 65_535.0 * (1.0 - 0.6 * squared_distance) }

simd fn transmissions(across: [F64], down: F64) -> List<u16> {
  across.map(square => u16(let_through(square + down).to_int_clamped(0, 65_535)))
}

fn fixed_point(x: F64) -> u32 { u32((x * 65_536.0).to_int() else panic("a share is finite")) }

// The gain that undoes a transmission, less 1, in 65,536ths.
fn boost_for(transmission: u16) -> u16 {
  claim transmission > 32_768 and result == boost_in(transmission)

  gain = u32(65_536 << gain_bits) / transmission
  u16((gain << (16 - gain_bits)) - 65_536)
}

fn Flaws.add_row(edit self, y: Size, exact: [u16], edit rng: random.Rng) {
  proved require @odd_above.size == y + 1,
    exact.size == @width,
    every pixel in @odd { pixel.index < y * @width }
  claim @odd_above.size == y + 2 and every pixel in @odd { pixel.index < (y + 1) * @width }
  claim every x in 0..@width { @knows(y, x, exact[x]) }
  claim (old @odd).is_prefix_of(@odd)
    and every i in (old @odd).size..@odd.size { @odd[i].index >= y * @width }

  boosts = @boosts[(y - @height / 2).abs() * (@width / 2 + 1)..]
  for x, transmission in exact {
    invariant are_indexed(@odd, @odd_above, @width)
      and every pixel in @odd { pixel.index < y * @width + x }
    invariant every done in 0..x { @knows(y, done, exact[done]) }

    is_hot = rng.below(2000) == 0
    dark = if is_hot { hot_dark } else { least_dark + u16(rng.below(100)) }
    if is_hot
        or transmission != less_loss(@column_wholes[x], @column_fractions[x], @row_losses[y])
        or transmission != boosts[(x - @width / 2).abs()] {
      @odd.push(OddPixel { index: y * @width + x, dark, transmission })
    } else {
      @dark[y * @width + x] = u8(dark - least_dark)
    }
  }

  @odd_above.push(@odd.size)
}

// A row's loss is always far below a column's share, so this never wraps.
inline fn less_loss(whole: u16, fraction: u16, loss: u32) -> u16 {
  rest = whole -% u16(loss >> 16)
  if fraction < u16.wrap(loss) { rest -% 1 } else { rest }
}

inline fn scaled(light: u16, share: u16) -> u16 { u16((u32(light) * u32(share)) >> 16) }

// A pixel that gets too much light saturates.
inline fn exposed(light: u16, dark: u16, transmission: u16) -> u16 {
  scaled(light, transmission).saturating_add(dark)
}

inline fn flattened(reading: u16, dark: u16, boost: u16) -> u16 {
  light = reading.saturating_sub(dark)
  light.saturating_add(scaled(light, boost))
}

// Turns the light in the rows from `top` on into what the sensor reads.
pub fn Flaws.expose(self, top: Size, edit pixels: [u16]) {
  claim every y in 0..pixels.size / @width {
    every x in 0..@width {
      pixels[y * @width + x] == @reading(top + y, x, (old pixels)[y * @width + x])
    }
  }

  @convert(
    top,
    edit pixels,
    (y, edit row) => {
      invariant every later in (y - top) * @width..pixels.size {
        pixels[later] == (old pixels)[later]
      }

      invariant every done in 0..y - top {
        every x in 0..@width {
          pixels[done * @width + x] == exposed(
            (old pixels)[done * @width + x],
            @in_tables(top + done, x).dark,
            @in_tables(top + done, x).transmission,
          )
        }
      }

      @expose_row(y, edit row)
    },
    (light, odd) => exposed(light, odd.dark, odd.transmission),
  )
}

// Turns what the sensor read back into light.
pub fn Flaws.flatten(self, top: Size, edit pixels: [u16]) {
  claim every y in 0..pixels.size / @width {
    every x in 0..@width {
      pixels[y * @width + x] == @light_for(top + y, x, (old pixels)[y * @width + x])
    }
  }

  @convert(
    top,
    edit pixels,
    (y, edit row) => {
      invariant every later in (y - top) * @width..pixels.size {
        pixels[later] == (old pixels)[later]
      }

      invariant every done in 0..y - top {
        every x in 0..@width {
          pixels[done * @width + x] == flattened(
            (old pixels)[done * @width + x],
            @in_tables(top + done, x).dark,
            @in_tables(top + done, x).boost,
          )
        }
      }

      @flatten_row(y, edit row)
    },
    (reading, odd) => flattened(reading, odd.dark, boost_for(odd.transmission)),
  )
}

// Converts whole rows from the tables, and then puts the odd pixels right.
inline fn Flaws.convert(
  self,
  top: Size,
  edit pixels: [u16],
  convert_row: fn(Int, edit [u16]),
  convert_odd: fn(u16, OddPixel) -> u16,
) {
  (start, rows) = (top * @width, pixels.size / @width)
  odd = @odd[@odd_above[top]..@odd_above[top + rows]]
  exact = odd.map(pixel => convert_odd(pixels[pixel.index - start], pixel))
  for y in 0..rows { convert_row(top + y, edit pixels[y * @width..][..@width]) }
  spec by_tables = pixels
  for i, pixel in odd {
    invariant every done in 0..i { pixels[odd[done].index - start] == exact[done] }
    invariant every at in 0..pixels.size {
      pixels[at] == by_tables[at] or odd[..i].any(each => each.index == start + at)
    }

    pixels[pixel.index - start] = exact[i]
  }

  prove every y in 0..rows {
    every x in 0..@width {
      if @odd.first_where(pixel => pixel.index == (top + y) * @width + x) is some(pixel) {
        odd.has(pixel)
          and pixels[y * @width + x] == convert_odd((old pixels)[y * @width + x], pixel)
      } else {
        pixels[y * @width + x] == by_tables[y * @width + x]
      }
    }
  }
}

simd fn Flaws.expose_row(self, y: Size, edit row: [u16]) {
  claim every x in 0..row.size {
    row[x] == exposed((old row)[x], @in_tables(y, x).dark, @in_tables(y, x).transmission)
  }

  @expose_by_tables(y, edit row, (_, pixel) => pixel)
}

// Overwrites row y with what the sensor reads, given the light in each column.
pub inline fn Flaws.expose_to(self, y: Size, edit row: [u16], light: fn(Int) -> u16) {
  claim if row.size == @width {
    every x in 0..row.size { row[x] == @reading(y, x, light(x)) }
  }

  @expose_by_tables(y, edit row, (x, _) => light(x))
  for i, odd in @odd[@odd_above[y]..@odd_above[y + 1]] {
    invariant every x in 0..row.size {
      row[x]
        == if @odd[..@odd_above[y] + i].any(pixel => pixel.index == y * @width + x) {
          @reading(y, x, light(x))
        } else {
          exposed(light(x), @in_tables(y, x).dark, @in_tables(y, x).transmission)
        }
    }

    x = odd.index - y * @width
    row[x] = exposed(light(x), odd.dark, odd.transmission)
  }
}

inline fn Flaws.expose_by_tables(self, y: Size, edit row: [u16], light: fn(Int, u16) -> u16) {
  (wholes, fractions) = (@column_wholes[..row.size], @column_fractions[..row.size])
  (dark, loss) = (@dark[y * @width..][..row.size], @row_losses[y])
  vectors.update(edit row, (x, pixel) => {
    exposed(light(x, pixel), least_dark + dark[x], less_loss(wholes[x], fractions[x], loss))
  })
}

simd fn Flaws.flatten_row(self, y: Size, edit row: [u16]) {
  claim every x in 0..@width {
    row[x] == flattened((old row)[x], @in_tables(y, x).dark, @in_tables(y, x).boost)
  }

  half = @width / 2
  boosts = @boosts[(y - @height / 2).abs() * (half + 1)..][..half + 1]
  (left, right) = (@dark[y * @width..][..half], @dark[y * @width + half..][..half])
  vectors.update(
    edit row[..half],
    (x, reading) => flattened(reading, least_dark + left[x], boosts[half - x]),
  )
  vectors.update(
    edit row[half..][..half],
    (x, reading) => flattened(reading, least_dark + right[x], boosts[x]),
  )
}
