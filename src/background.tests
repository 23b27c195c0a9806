import random
import ./plain

test "the median is the middle of the sorted tile" (tile: Tile, level: u16) {
  middle = tile.sorted()[32]
  expect median(tile) == middle
  for near in [Int(level), middle - Int(17), middle - Int(16), middle + Int(16), middle + Int(17)] {
    remembered = u16.of(near) else continue
    expect is_near_median(tile, remembered) == ((near - middle).abs() <= 16)
  }
}

// The plain version sorts every tile of a frame that's 24 pixels wide.
fn plain_subtract(edit levels: [Int], pixels: [u16]) -> List<u16> {
  places = List.filled_by(pixels.size, at => (at / 24 / 8 * 3 + at % 24 / 8, Int(pixels[at])))
  for tile in 0..levels.size {
    middle = places.filter(place => place.0 == tile).sorted()[32].1
    if (middle - levels[tile]).abs() > 16 { levels[tile] = middle }
  }

  places.map(((tile, light)) => u16(max(light - levels[tile], 0)))
}

test "it agrees with the plain version as the sky changes" (seed: Int, glows: List<u8>) {
  var rng = random.new(seed), sky = Background.new(24, 16), levels = [0; 6]
  var picture = Frame.new(24, 16)
  for number, glow in glows {
    picture.number = number
    for edit pixel in picture.pixels { pixel = u16(glow + rng.below(100)) }
    for _ in 0..20 { picture.pixels[rng.below(24 * 16)] += 250 }
    expected = plain_subtract(edit levels, picture.pixels)
    sky.subtract(edit picture)
    expect picture.glints == plain.glints(expected, 24)
    expect picture.sky_level == levels.sum() / 6
  }
}

test "it keeps an earlier frame's level until the sky has changed enough" {
  var sky = Background.new(8, 8), picture = Frame.new(8, 8)
  for number, (glow, level) in [(1000, 1000), (1016, 1000), (1017, 1017), (1001, 1017)] {
    picture.number = number
    picture.pixels.fill(u16(glow))
    sky.subtract(edit picture)
    expect picture.sky_level == level
  }
}
