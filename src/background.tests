import random
import ./plain

test "the median is the middle of the sorted tile" (tile: Tile, level: u16) {
  middle = tile.sorted()[32]
  expect median(tile) == middle
  for near in [Int(level), middle - Int(17), middle - Int(16), middle + Int(16), middle + Int(17)] {
    remembered = u16.of(near) else continue
    expect is_near_median(tile, remembered) == ((near - middle).abs() <= 16)
  }
}

test "it agrees with the plain version as the sky changes" (seed: Int, glows: List<u8>) {
  var rng = random.new(seed), sky = Background.new(24, 16), levels = [0; 6]
  var picture = Frame.new(24, 16)
  for number, glow in glows {
    picture.number = number
    var pixels = List.filled_by(24 * 16, _ => u16(glow + rng.below(100)))
    for _ in 0..20 { pixels[rng.below(24 * 16)] += 250 }
    expected = plain.subtract(edit levels, pixels, 24)
    picture.calibrated.store(0, pixels)
    sky.subtract(edit picture)
    expect picture.glints == plain.glints(expected, 24)
    expect picture.sky_level == levels.sum() / 6
  }
}

test "it keeps an earlier frame's level until the sky has changed enough" {
  var sky = Background.new(8, 8), picture = Frame.new(8, 8)
  for number, (glow, level) in [(1000, 1000), (1016, 1000), (1017, 1017), (1001, 1017)] {
    picture.number = number
    pixels = [u16(glow); 64]
    picture.calibrated.store(0, pixels)
    sky.subtract(edit picture)
    expect picture.sky_level == level
  }
}

test "full groups agree with the plain version, under steady, lopsided and dazzling skies" (
  seed: Int,
) {
  var rng = random.new(seed), sky = Background.new(72, 8), levels = [0; 9]
  var picture = Frame.new(72, 8), glow = [0, 90, 1000, 8100, 65_100][rng.below(5)]
  (noise, step, odds) =
    ([3, 64, 120][rng.below(3)], [0, 60, 130, 255][rng.below(4)], 2 + rng.below(20))
  for number in 0..6 {
    glow += rng.below(20)
    pixels = List.filled_by(
      72 * 8,
      _ => u16(min(glow + rng.below(noise) + step * Int(rng.below(odds) == 0), 65_535)),
    )
    picture.number = number
    picture.calibrated.store(0, pixels)
    sky.subtract(edit picture)
    expect picture.glints == plain.glints(plain.subtract(edit levels, pixels, 72), 72)
    expect sky.levels[..9].map(level => Int(level)) == levels
  }
}
