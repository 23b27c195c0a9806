import random
import ./plain

test "a pixel is only kept in the first frame of each time that it's bright, and never in frame 0" {
  var scenery = Scenery.new()
  for (light, is_kept) in [
    (900, false),
    (900, false),
    (249, false),
    (250, true),
    (4000, false),
    (250, false),
    (0, false),
    (900, true),
  ] {
    var glints = plain.glints([0, u16(light), 0, 0, 0, 0, 0, 0], 8), ignored = List<Point>()
    scenery.ignore(edit glints, edit ignored)
    expect glints.size == Int(is_kept)
  }
}

test "it agrees with the plain version, on empty, sparse and full frames" (seed: Int) {
  var rng = random.new(seed), scenery = Scenery.new(), before: List<u16>? = none
  for _ in 0..6 {
    percent = [0, 3, 50, 100][rng.below(4)]
    pixels = List.filled_by(16 * 8, _ => {
      u16(if rng.below(100) < percent { 250 + rng.below(3) } else { 249 })
    })

    var glints = plain.glints(pixels, 16), ignored = List<Point>()
    scenery.ignore(edit glints, edit ignored)
    expect ignored == plain.still(before, pixels, 16)
    expect glints == plain.glints(plain.moving(edit before, pixels), 16)
  }
}
