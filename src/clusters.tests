import random
import ./plain
import ./plain_streaks

test "a gap of two pixels is crossed in any direction, and one of three isn't" {
  (dx, dy) = (each(-4..=4), each(1..=4))
  var pixels = List.filled(16 * 8, u16(0))
  (pixels[8], pixels[16 * dy + 8 + dx]) = (250, 250)
  expect split(plain.glints(pixels, 16), 2).size == Int(dx.abs() <= 3 and dy <= 3)
}

test "it agrees with the plain version, on empty, sparse and full frames" (seed: Int) {
  var rng = random.new(seed)
  (percent, least_size) = ([0, 2, 5, 10, 100][rng.below(5)], rng.below(6))
  glints = plain.glints(List.filled_by(40 * 24, _ => u16(250 * Int(rng.below(100) < percent))), 40)
  expect split(glints, least_size)
    == plain_streaks.clusters(glints).filter(cluster => cluster.size >= least_size)
}

test "a bridge links two glints, but isn't listed or counted" {
  (dx, dy) = each((1, 0), (0, 1))
  glints = [0, 4].map(k => Glint { point: Point { x: u16(k * dx), y: u16(k * dy) }, light: 250 })
  bridges = [Point { x: u16(dx), y: u16(dy) }]
  expect split(glints, 2).is_empty()
  expect split(glints, 2, bridges) is [cluster] and cluster == glints
  expect split(glints, 3, bridges).is_empty()
}
