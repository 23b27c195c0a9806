import random

test "whole numbers add the light that floats do, and seldom give up" (seed: Int) {
  var rng = random.new(seed), refused = 0
  for phase in 0..phase_count {
    brightness = F32(2900.0 * rng.float())
    before = List.filled_by(64, _ => u16(rng.below(1190)))
    var pixels = copy before, expected = copy before
    if try_add(edit pixels, 8, phase, amounts([brightness; 16])[0]) {
      optics.add_star(edit expected, 8, 0, phase, brightness)
    } else {
      refused += 1
    }

    expect pixels == expected
  }

  expect refused <= 16
}

test "light that's all but a half is rounded as floats round it" (seed: Int) {
  var rng = random.new(seed)
  (phase, at, sky) = (rng.below(phase_count), [27, 28, 35, 20][rng.below(4)], u16(rng.below(2264)))
  share = star_images[phase][at]
  on_the_edge = ((F32(480 + rng.below(1300)) * share).floor() + 0.5) / share
  for step in -12..=12 {
    brightness = F32.from_bits(u32(Int(on_the_edge.bits()) + step))
    var pixels = [sky; 64], expected = [sky; 64]
    optics.add_star(edit expected, 8, 0, phase, brightness)
    expect not try_add(edit pixels, 8, phase, amounts([brightness; 16])[0]) or pixels == expected
  }
}

test "a star is only taken away if the brightness's error can't matter" (seed: Int) {
  var rng = random.new(seed)
  (phase, at) = (rng.below(phase_count), [27, 28, 35, 20, 13][rng.below(5)])
  share = star_images[phase][at]
  on_the_edge = ((F32(200 + rng.below(3800)) * share).floor() + 0.5) / share
  before = List.filled_by(64, _ => u16(rng.below(4096)))
  for step in -20..=20 {
    brightness = on_the_edge * (1.0 + F32(step) * 8.0 / 16_777_216.0)
    (after, is_exact) = without_star(load(before, 8), phase, most_amounts([brightness; 16])[0])
    if not is_exact { continue }
    var pixels = [u16(0); 64]
    store(edit pixels, 8, after)
    for error in [F32(-58), 58.0] {
      var expected = copy before
      optics.add_star(edit expected, 8, 0, phase, -brightness * (1.0 + error / 16_777_216.0))
      expect pixels == expected
    }
  }
}
