// A star's patch as two vectors, and a way to add its light in whole numbers.
//
// `optics.add_star` rounds each pixel in floating point. Whole numbers give the same pixel unless
// its light is very near a half, which happens in about one star of a hundred.
part proofs/patches

import masks { Lane32, bitmask_x32 }
import ./optics { Patch, patch_side, patch_size, phase_count, star_images }
import ./vectors { Floats, Integers, Weights, Words, integers, words }

// This many stars are worked on together, one in each lane.
pub const batch_size = 16

// The middle four rows, and then the outer four.
pub type Halves = [Words; 2]

const rows: [[Int; 4]; 2] = [[2, 3, 4, 5], [0, 1, 6, 7]]

// The index in a patch of the pixel that's in this lane.
pub fn pixel_in(half: Int, lane: Int) -> Int {
  rows[half][lane / patch_side] * patch_side + lane % patch_side
}

// In all of these, `pixels` begins at the patch's corner. With a u16 for the width, one test covers
// all of the rows.
pub inline fn load(pixels: [u16], width: u16) -> Halves {
  require pixels.size >= (patch_side - 1) * Int(width) + patch_side
  claim holds(pixels, width, result)

  [
    words(k => pixels[rows[0][k / 8] * width + k % 8]),
    words(k => pixels[rows[1][k / 8] * width + k % 8]),
  ]
}

pub inline fn store(edit pixels: [u16], width: u16, patch: Halves) {
  require pixels.size >= (patch_side - 1) * Int(width) + patch_side
  claim if width >= patch_side { holds(pixels, width, patch) }

  for half in 0..2 {
    for k in 0..32 { pixels[rows[half][k / 8] * width + k % 8] = patch[half][k] }
  }
}

// Returns the patch in floats, less its mean. Nothing in it is rounded.
pub inline fn centered(halves: Halves) -> Patch {
  var sum: i32 = 0, patch = [F32(0); patch_size]
  for k in 0..32 { sum += i32(halves[0][k]) + i32(halves[1][k]) }
  mean = F32(sum) / F32(patch_size)
  for k in 0..16 { patch[k] = F32(halves[1][k]) - mean }
  for k in 0..32 { patch[16 + k] = F32(halves[0][k]) - mean }
  for k in 0..16 { patch[48 + k] = F32(halves[1][16 + k]) - mean }
  patch
}

// Each phase's image, by half and then by even and odd lanes. A pixel is two digits of 14 bits.
const images: List<[[Weights; 2]; 2]> = List.filled_by(phase_count, image_digits)

fn image_digits(phase: Int) -> [[Weights; 2]; 2] {
  var digits = [[[i16(0); 32]; 2]; 2]
  for half in 0..2 {
    for lane in 0..32 {
      share = F64(star_images[phase][pixel_in(half, lane)])
      fixed = share.ldexp(28).round().to_int() else panic("an image is finite")
      digits[half][lane % 2][lane / 2 * 2] = i16(fixed >> 14)
      digits[half][lane % 2][lane / 2 * 2 + 1] = i16(fixed & 0x3fff)
    }
  }

  digits
}

// Splits each brightness, which is below 8,192, into quarters in the high word and 14 more bits in
// the low.
pub inline fn amounts(brightness: Floats) -> Integers {
  claim every k in 0..16 { is_amount(result[k]) }
  claim every k in 0..16 {
    brightness_of(result[k]) == (brightness[k] * 65_536.0).to_int_clamped(0, (1 << 29) - 64)
  }

  integers(k => {
    fixed = i32((brightness[k] * 65_536.0).to_int_clamped(0, (1 << 29) - 64))
    ((fixed >> 14) << 16) | (fixed & 0x3fff)
  })
}

// Half of a star's light plus `bias`, as whole numbers and 65,536ths. Before the bias, each is
// less than 4 of those too low, and less than 1 too high.
inline fn light(image: [Weights; 2], amount: i32, bias: i32) -> (Words, Words) {
  proved require has_small_digits(image), is_amount(amount), 0 <= bias < 40_000
  claim every lane in 0..32 {
    found = result.0[lane] * 65_536 + result.1[lane] - bias
    found * (1 << 28) <= brightness_of(amount) * share_in(image, lane) < (found + 2) * (1 << 28)
  }

  var sums = [[i32(0); 16]; 2]
  both = [amount; 16]
  high = integers(k => both[k] >> 16)
  for i in 0..2 {
    invariant every j in 0..i {
      every k in 0..16 {
        sums[j][k] == product(image[j][2 * k], image[j][2 * k + 1], amount, bias)
      }
    }

    small = vectors.add_products([bias << 14; 16], image[i], vectors.split(both))
    sums[i] = vectors.add_products(integers(k => small[k] >> 14), image[i], vectors.split(high))
  }

  prove every i in 0..2 {
    every k in 0..16 {
      sums[i][k] == product(image[i][2 * k], image[i][2 * k + 1], amount, bias)
    }
  }

  wholes = integers(k => (sums[1][k] & -65_536) | i32.wrap(u32.wrap(sums[0][k]) >> 16))
  fractions = integers(k => (sums[1][k] <<% 16) | (sums[0][k] & 65_535))
  prove every k in 0..16 {
    u16.wrap(wholes[k]) * 65_536 + u16.wrap(fractions[k]) == sums[0][k]
      and u16.wrap(wholes[k] >> 16) * 65_536 + u16.wrap(fractions[k] >> 16) == sums[1][k]
  } by {
    words_are_kept(sums[0][k], sums[1][k])
  }

  (vectors.split(wholes), vectors.split(fractions))
}

// Does what `optics.add_star` would, for a brightness and pixels that add up to less than 4,095. It
// returns false, and changes nothing, if it can't be sure how a pixel would round.
//
// In 65,536ths, the plain product is off by up to 8 and its sum rounds up from 8 below a half. So
// with the error of `light`, 20 more is never too little, and 9 less never too much.
pub inline fn try_add(edit pixels: [u16], width: u16, phase: Size, amount: i32) -> Bool {
  proved require is_amount(amount)
  claim result or pixels == old pixels
  claim if result and width >= patch_side {
    every half in 0..2 {
      every lane in 0..32 {
        at = offset(half, lane, width)
        is_added((old pixels)[at], pixels[at], exact_light(phase, half, lane, amount))
      }
    }
  }

  proof digits_are_small()
  var patch = load(pixels, width), least = [u16.max_value(); 32]
  spec before = patch
  for half in 0..2 {
    invariant every later in half..2 { patch[later] == before[later] }
    invariant every done in 0..half {
      every lane in 0..32 {
        least[lane] < 20 + 9
          or is_added(before[done][lane], patch[done][lane], exact_light(phase, done, lane, amount))
      }
    }

    (wholes, fractions) = light(images[phase][half], amount, 32_768 + 20)
    patch[half] = words(k => patch[half][k].saturating_add(wholes[k]))
    least = words(k => min(least[k], fractions[k]))
    prove every lane in 0..32 {
      fractions[lane] < 20 + 9
        or is_added(before[half][lane], patch[half][lane], exact_light(phase, half, lane, amount))
    }
  }

  if bitmask_x32(k => least[k] < 20 + 9) != 0 { return false }
  store(edit pixels, width, patch)
  true
}

// The amounts for `without_star`, of brightnesses that may each be off by 60 parts in 2^24.
pub inline fn most_amounts(brightness: Floats) -> Integers {
  claim every k in 0..16 { is_amount(result[k]) }
  claim every k in 0..16 {
    if 1.0 <= brightness[k] <= 8000.0 { covers(result[k], brightness[k]) }
  }

  amounts(vectors.floats(k => brightness[k] * (1.0 + 64.0 / 16_777_216.0)))
}

// Takes a star away from pixels that are below 4,096. It also returns whether `optics.add_star`
// would leave the same, for every brightness that the amount allows.
//
// The true light may be less by 128 parts in 2^24, which is half a 65,536th for each whole unit.
// The plain difference also rounds up from 8 of those below a half.
pub inline fn without_star(before: Halves, phase: Size, amount: i32) -> (Halves, Bool) {
  proved require is_amount(amount)
  claim if result.1 {
    every half in 0..2 {
      every lane in 0..32 {
        is_taken(before[half][lane], result.0[half][lane], exact_light(phase, half, lane, amount))
      }
    }
  }

  proof digits_are_small()
  var patch = [[u16(0); 32]; 2], room = [u16.max_value(); 32]
  for half in 0..2 {
    invariant every done in 0..half {
      every lane in 0..32 {
        room[lane] == 0
          or is_taken(before[done][lane], patch[done][lane], exact_light(phase, done, lane, amount))
      }
    }

    (wholes, fractions) = light(images[phase][half], amount, 32_768 + 4)
    patch[half] = words(k => before[half][k].saturating_sub(wholes[k]))
    errors = words(k => u16((u32(wholes[k]) + 2 * (4 + 1 + 8) + 1) >> 1))
    room = words(k => min(room[k], fractions[k].saturating_sub(errors[k])))
    prove every lane in 0..32 {
      fractions[lane] <= errors[lane]
        or is_taken(before[half][lane], patch[half][lane], exact_light(phase, half, lane, amount))
    }
  }

  (patch, bitmask_x32(k => room[k] == 0) == 0)
}
