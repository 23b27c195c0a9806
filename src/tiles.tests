import random

test "every pixel is kept, however bright or rough the picture is" (
  seed: Int,
  glow: u16,
  size: u8,
) {
  width = 8 + 8 * (Int(size) % 20)
  var rng = random.new(seed), stored = Tiles.new(width, 16)
  for (lowest, spread) in [(Int(glow), 65_536), (Int(glow), 9), (Int(glow) / 8, 250), (0, 258)] {
    pixels = List.filled_by(16 * width, _ => u16.wrap(lowest + rng.below(spread)))
    stored.store(0, pixels[..8 * width])
    stored.store(8, pixels[8 * width..])
    for row in 0..2 {
      for column in 0..width / 8 {
        index = row * stored.columns + column
        tile =
          stored.whole.first_where(whole => whole.index == index)?.pixels else stored.unpack(index)
        expect tile[..]
          == List.filled_by(64, at => pixels[(8 * row + at / 8) * width + 8 * column + at % 8])
      }
    }
  }
}

test "only a tile that a meteor crosses is kept whole" {
  var stored = Tiles.new(72, 8), pixels = List.filled_by(72 * 8, at => u16(1000 + at % 61))
  pixels[20] = 2000
  stored.store(0, pixels)
  expect stored.whole.map(whole => whole.index) == [2]
}

test "any pixel can be read by itself, and there are none outside the picture" (seed: Int) {
  var rng = random.new(seed), stored = Tiles.new(72, 16)
  pixels = List.filled_by(72 * 16, _ => u16(rng.below(100) + 900 * Int(rng.below(90) == 0)))
  stored.store(0, pixels)
  for at, light in pixels { expect stored.light_at(at % 72, at / 72) == Int(light) }
  for (x, y) in [(-1, 0), (72, 0), (0, -1), (0, 16)] { expect stored.light_at(x, y) is none }
}
