// What the whole-number arithmetic on a patch works out. patches.tests checks that floats agree.
part of patches

// Where a lane's pixel is in a picture, from the patch's corner.
spec fn offset(half: Int, lane: Int, width: Int) -> Int {
  y = if half == 0 { lane / 8 + 2 } else if lane < 16 { lane / 8 } else { lane / 8 + 4 }
  y * width + lane % 8
}

spec fn holds(pixels: [u16], width: Int, patch: Halves) -> Bool {
  every half in 0..2 {
    every lane in 0..32 { pixels.get(offset(half, lane, width)) == patch[half][lane] }
  }
}

// The brightness that an amount stands for, in 65,536ths.
spec fn brightness_of(amount: i32) -> Int { amount / 65_536 * 16_384 + amount % 65_536 }

pub spec fn is_amount(amount: i32) -> Bool { amount >= 0 and amount % 65_536 < 16_384 }

// A pixel's share of its star's light, with 28 bits after the point.
fn share_in(image: [Weights; 2], lane: Lane32) -> Int {
  Int(image[lane % 2][lane / 2 * 2]) * 16_384 + image[lane % 2][lane / 2 * 2 + 1]
}

// A pixel's light, with 44 bits after the point.
spec fn exact_light(phase: Int, half: Int, lane: Int, amount: i32) -> Int {
  require 0 <= phase < images.size, 0 <= half < 2, 0 <= lane < 32

  brightness_of(amount) * share_in(images[phase][half], lane)
}

spec fn nearest(exact: Int) -> Int { (exact + (1 << 43)) / (1 << 44) }

// How far a pixel's light could fall and rise, in 65,536ths, and still round the same way. It may
// fall by `fall_by_halves` more halves for each whole unit.
data Room { fall: Int, fall_by_halves: Int, rise: Int }

const adding_room = Room { fall: 9, fall_by_halves: 0, rise: 19 }
const taking_room = Room { fall: 10, fall_by_halves: 1, rise: 3 }

spec fn is_clear(exact: Int, room: Room) -> Bool {
  fraction = exact + (1 << 43) - nearest(exact) * (1 << 44)
  (room.fall << 28) + (room.fall_by_halves << 27) * nearest(exact)
    <= fraction
    < (65_536 - room.rise) << 28
}

spec fn is_added(before: u16, after: u16, exact: Int) -> Bool {
  after == min(before + nearest(exact), 65_535) and is_clear(exact, adding_room)
}

spec fn is_taken(before: u16, after: u16, exact: Int) -> Bool {
  after == max(before - nearest(exact), 0) and is_clear(exact, taking_room)
}

const least_of_amount = 1.0 - 127.0 / 16_777_216.0

// Whether all that the estimate may stand for is from `least_of_amount` times the amount, up to the
// next amount.
spec fn covers(amount: i32, estimate: F32) -> Bool {
  F64(brightness_of(amount)) * least_of_amount
      <= F64(estimate) * 65_536.0 * (1.0 - 60.0 / 16_777_216.0)
    and F64(estimate) * 65_536.0 * (1.0 + 60.0 / 16_777_216.0) < F64(brightness_of(amount)) + 1.0
}

fn has_small_digits(image: [Weights; 2]) -> Bool {
  every i in 0..2 {
    every k in 0..32 { 0 <= image[i][k] <= 16_384 }
  }
}

const all_digits_are_small =
  images.all(image => has_small_digits(image[0]) and has_small_digits(image[1]))

proof fn digits_are_small() {
  claim images.size == phase_count
  claim every image in images { has_small_digits(image[0]) and has_small_digits(image[1]) }

  prove all_digits_are_small
}

// The sum that `light` works out in one lane. Its two roundings lose less than 2.
spec fn product(high: i16, low: i16, amount: i32, bias: i32) -> Int {
  claim if 0 <= high <= 16_384 and 0 <= low <= 16_384 and is_amount(amount) and 0 <= bias < 40_000 {
    0 <= result < 1 << 30
      and (result - bias) * (1 << 28)
        <= brightness_of(amount) * (high * 16_384 + low)
        < (result - bias + 2) * (1 << 28)
  }

  (quarters, rest) = (amount / 65_536, amount % 65_536)
  (bias * 16_384 + high * rest + low * quarters) / 16_384 + high * quarters
}

proof fn words_are_kept(even: i32, odd: i32) {
  require even >= 0, odd >= 0

  spec wholes = (odd & -65_536) | i32.wrap(u32.wrap(even) >> 16)
  spec fractions = (odd <<% 16) | (even & 65_535)
  claim u16.wrap(wholes) * 65_536 + u16.wrap(fractions) == even by bits
  claim u16.wrap(wholes >> 16) * 65_536 + u16.wrap(fractions >> 16) == odd by bits
}
