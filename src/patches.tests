import random
import ./plain

test "whole numbers add the light that floats do, and seldom give up" (seed: Int) {
  var rng = random.new(seed), refused = 0
  for phase in 0..phase_count {
    brightness = F32(2900.0 * rng.float())
    before = List.filled_by(64, _ => u16(rng.below(1190)))
    var pixels = copy before, expected = copy before
    if try_add(edit pixels, 8, phase, amounts([brightness; 16])[0]) {
      optics.add_star(edit expected, 8, 0, phase, brightness)
    } else {
      refused += 1
    }

    expect pixels == expected
  }

  expect refused <= 16
}

test "light that's all but a half is rounded as floats round it" (seed: Int) {
  var rng = random.new(seed)
  (phase, at, sky) = (rng.below(phase_count), [27, 28, 35, 20][rng.below(4)], u16(rng.below(2264)))
  share = star_images[phase][at]
  on_the_edge = ((F32(480 + rng.below(1300)) * share).floor() + 0.5) / share
  for step in -12..=12 {
    brightness = F32.from_bits(u32(Int(on_the_edge.bits()) + step))
    var pixels = [sky; 64], expected = [sky; 64]
    optics.add_star(edit expected, 8, 0, phase, brightness)
    expect not try_add(edit pixels, 8, phase, amounts([brightness; 16])[0]) or pixels == expected
  }
}

test "a star is only taken away if the brightness's error can't matter" (seed: Int) {
  var rng = random.new(seed)
  (phase, at) = (rng.below(phase_count), [27, 28, 35, 20, 13][rng.below(5)])
  share = star_images[phase][at]
  on_the_edge = ((F32(200 + rng.below(3800)) * share).floor() + 0.5) / share
  before = List.filled_by(64, _ => u16(rng.below(4096)))
  for step in -20..=20 {
    brightness = on_the_edge * (1.0 + F32(step) * 8.0 / 16_777_216.0)
    (after, is_exact) = without_star(load(before, 8), phase, most_amounts([brightness; 16])[0])
    if not is_exact { continue }
    var pixels = [u16(0); 64]
    store(edit pixels, 8, after)
    for error in [F32(-58), 58.0] {
      var expected = copy before
      optics.add_star(edit expected, 8, 0, phase, -brightness * (1.0 + error / 16_777_216.0))
      expect pixels == expected
    }
  }
}

// The claims say that a pixel is only trusted if its light has some room on both sides. The tests
// below check that the room is enough, at both ends of every range of brightness that rounds to one
// whole number. Rounding never reverses an order, so that covers the brightnesses between them.

// The least and the most brightness, in 65,536ths, at which a light of `whole` has the room.
fn brightness_range(whole: Int, share: Int, room: Room) -> (Int, Int) {
  lowest = (whole << 44) - (1 << 43) + (room.fall << 28) + (room.fall_by_halves << 27) * whole
  too_high = (whole << 44) + (1 << 43) - (room.rise << 28)
  (max(lowest.ceil_div(share), 0), (too_high - 1) / share)
}

// The floats just inside a range of 65,536ths that leaves out its end.
fn floats_inside(from: F64, to: F64) -> [F32; 2] {
  (low, high) = (F32(from / 65_536.0), F32(to / 65_536.0))
  [
    if F64(low) * 65_536.0 < from { F32.from_bits(low.bits() + 1) } else { low },
    if F64(high) * 65_536.0 >= to { F32.from_bits(high.bits() - 1) } else { high },
  ]
}

// Each pixel's share of the light, as the plain version has it and in fixed point.
fn shares_of(phase: Int) -> List<(F32, Int)> {
  List.filled_by(patch_size, at => {
    (star_images[phase][pixel_in(at / 32, at % 32)], share_in(images[phase][at / 32], at % 32))
  })
}

// The brightest pixel is the one that's rounded most coarsely.
test "floats add the same light, at every edge of every pixel of every phase" {
  for (share, fixed) in shares_of(each(0..phase_count)) {
    for whole in 0..4096 {
      (least, most) = brightness_range(whole, fixed, adding_room)
      if least >= 4096 << 16 { break }
      for brightness in floats_inside(F64(least), F64(min(most + 1, 4096 << 16))) {
        expect plain.lit(0, brightness, share) == whole
        expect plain.lit(u16(4095 - whole), brightness, share) == 4095
      }
    }
  }
}

test "floats take the same light away, at every edge and with the worst error in a brightness" {
  for (share, fixed) in shares_of(each(0..phase_count)) {
    for whole in 0..8192 {
      (least, most) = brightness_range(whole, fixed, taking_room)
      if least >= 8192 << 16 { break }
      for brightness in floats_inside(
        F64(least) * least_of_amount,
        F64(min(most + 1, 8192 << 16)),
      ) {
        expect plain.lit(4095, -brightness, share) == max(4095 - whole, 0)
        expect whole >= 4095 or plain.lit(u16(whole + 1), -brightness, share) == 1
      }
    }
  }
}
