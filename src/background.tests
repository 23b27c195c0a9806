import random
import ./drawn { Canvas }
import ./plain

test "the median is the middle of the sorted tile" (tile: Tile, level: u16) {
  middle = tile.sorted()[32]
  expect median(tile) == middle
  for near in [Int(level), middle - Int(17), middle - Int(16), middle + Int(16), middle + Int(17)] {
    remembered = u16.of(near) else continue
    expect is_near_median(tile, remembered) == ((near - middle).abs() <= 16)
  }
}

test "it agrees with the plain version as the sky changes" (seed: Int, glows: List<u8>) {
  var rng = random.new(seed), background = Background.new(24, 16), levels = [0; 6]
  var picture = Frame.new(24, 16)
  for number, glow in glows {
    picture.number = number
    var pixels = List.filled_by(24 * 16, _ => u16(glow + rng.below(100)))
    for _ in 0..20 { pixels[rng.below(24 * 16)] += 250 }
    expected = plain.subtract(edit levels, pixels, 24)
    picture.calibrated.store(0, pixels)
    background.subtract(edit picture)
    expect picture.glints == plain.glints(expected, 24)
    expect picture.sky_level == levels.sum() / 6
  }
}

test "it keeps an earlier frame's level until the sky has changed enough" {
  var background = Background.new(8, 8), picture = Frame.new(8, 8)
  for number, (glow, level) in [(1000, 1000), (1016, 1000), (1017, 1017), (1001, 1017)] {
    picture.number = number
    pixels = [u16(glow); 64]
    picture.calibrated.store(0, pixels)
    background.subtract(edit picture)
    expect picture.sky_level == level
  }
}

test "full groups agree with the plain version, under steady, lopsided and dazzling skies" (
  seed: Int,
) {
  var rng = random.new(seed), background = Background.new(72, 8), levels = [0; 9]
  var picture = Frame.new(72, 8), glow = [0, 90, 1000, 8100, 65_100][rng.below(5)]
  (noise, step, odds) =
    ([3, 64, 120][rng.below(3)], [0, 60, 130, 255][rng.below(4)], 2 + rng.below(20))
  for number in 0..6 {
    glow += rng.below(20)
    pixels = List.filled_by(
      72 * 8,
      _ => u16(min(glow + rng.below(noise) + step * Int(rng.below(odds) == 0), 65_535)),
    )
    picture.number = number
    picture.calibrated.store(0, pixels)
    background.subtract(edit picture)
    expect picture.glints == plain.glints(plain.subtract(edit levels, pixels, 72), 72)
    expect background.skies[..9].map(level => Int(level)) == levels
  }
}

test "it agrees with the plain version where things of any size cover a sloping sky" (seed: Int) {
  var rng = random.new(seed)
  (width, height) = ([8, 16, 24, 32, 88][rng.below(5)], [8, 16, 24, 40][rng.below(4)])
  var background = Background.new(width, height), levels = List.filled(width * height / 64, 0)
  (slope, noise) = (F64(rng.below(2) * rng.below(20)), [1, 30, 300][rng.below(3)])
  for number in 0..2 {
    var canvas = Canvas.new(width, height)
    for _ in 0..rng.below(4) {
      (left, top) = (rng.between(-8, width), rng.between(-8, height))
      light = [79, 80, 167, 168, 249, 250, 3000][rng.below(7)]
      canvas.fill_box(left, top, 4 + rng.below(80), 4 + rng.below(20), light)
    }

    canvas.glow((x, y) => slope * (x + y) + F64(rng.below(noise)))
    var picture = canvas.frame(number)
    background.subtract(edit picture)
    expect picture.glints == plain.glints(plain.subtract(edit levels, canvas.pixels, width), width)
    expect picture.sky_level == levels.sum() / levels.size
  }
}

test "a cloud, a slope and a glow along the horizon keep their tiles' own levels" {
  var canvas = Canvas.new(96, 48)
  match each(0..5) {
    0 => canvas.fill_box(32, 8, 24, 24, 1000)
    1 => canvas.fill_box(0, 40, 96, 8, 1000)
    2 => canvas.fill_box(0, 0, 16, 48, 1000)
    3 => canvas.glow((x, y) => 20.0 * x + 30.0 * y)
    else => canvas.fill_box(8, 16, 80, 8, 249)
  }

  var background = Background.new(96, 48), picture = canvas.frame(0)
  background.subtract(edit picture)
  for index in 0..72 {
    at = index / 12 * picture.calibrated.columns + index % 12
    expect background.skies[at] == picture.calibrated.tile(at).sorted()[32]
  }
}
