import math { pi }
import random

fn plain_count(points: [Point], minus_sin: Int, cos: Int) -> Int {
  var tally = Map<Int, Int>()
  for point in points { tally.increment((point.x * minus_sin + point.y * cos) >> 14) }
  tally.values().max() else 0
}

// The directions are in half degrees.
fn fan_at(directions: [Int]) -> Fan {
  var fan = [i16(0); 32]
  for k, direction in directions {
    angle = pi * F64(direction) / 360.0
    fan[2 * k] = i16((-16_384.0 * angle.sin()).round().to_int_clamped())
    fan[2 * k + 1] = i16((16_384.0 * angle.cos()).round().to_int_clamped())
  }

  fan
}

test "it counts as a plain tally does, even in a picture's corners" (seed: Int) {
  var rng = random.new(seed), points = List<Point>()
  (width, height) = ([8, 40, 1280, 8192][rng.below(4)], [8, 24, 720, 8192][rng.below(4)])
  for _ in 0..rng.below(600) {
    (x, y) = (rng.below(8) + rng.below(2) * (width - 8), rng.below(8) + rng.below(2) * (height - 8))
    points.push(Point { x: u16(x), y: u16(y) })
  }

  points.sort_by_int(point => point.rank())
  points.dedup()
  whole = Bounds { corner: Point { x: 0, y: 0 }, width, height }
  var ballot = Ballot.new(points, if points.is_empty() { whole } else { Bounds.of(points) })
  for _ in 0..2 {
    fan = fan_at(List.filled_by(16, _ => rng.below(360)))

    for k, count in ballot.count(fan) {
      expect count == plain_count(points, fan[2 * k], fan[2 * k + 1])
    }
  }
}

// A full cell has the most votes for a nibble, and spans the most lines.
test "it counts a frame that's all bright, in every direction, and stops at a byte's limit" {
  (width, height) = each((32, 24), (264, 8))
  corner = each(0, 7927)
  points = List.filled_by(width * height, at => {
    Point { x: u16(corner + at % width), y: u16(corner + at / width) }
  })

  var ballot = Ballot.new(points, Bounds.of(points))
  for first in 0..360 by 16 {
    fan = fan_at(List.filled_by(16, k => (first + k) % 360))
    for k, count in ballot.count(fan) {
      expect count == min(plain_count(points, fan[2 * k], fan[2 * k + 1]), 255)
    }
  }
}
