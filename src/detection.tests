// These tests draw a night, and compare what's listed with what was drawn. Unlike the plain
// versions, they know nothing of how meteors are found.
import random
import ./drawn { Canvas, search }
import ./frame { Point }

// One pixel for each step along its longer side, anywhere in a picture of 64x64.
fn any_thin_line(pixels: Int, edit rng: random.Rng) -> List<Point> {
  (slope, is_steep) = (F64(rng.between(-200, 200)) / 200.0, rng.below(2) == 0)
  rise = slope * F64(pixels - 1)
  (start, side) = (rng.between(0, 64 - pixels), (64.0 - rise.abs()) * rng.float() - min(rise, 0.0))
  List.filled_by(pixels, step => {
    (a, b) = (u16(start + step), u16((side + slope * F64(step)).floor().to_int() else never))
    if is_steep { Point { x: b, y: a } } else { Point { x: a, y: b } }
  })
}

test "a thin line is listed just if it has 20 pixels, at any angle and place" (seed: Int) {
  var rng = random.new(seed)
  for pixels in [19, 20, 20, 21, 22 + rng.below(42)] {
    var canvas = Canvas.new(64, 64)
    (line, light) = (any_thin_line(pixels, edit rng), [250, 2880][rng.below(2)])
    canvas.fill(line, light)
    found = search([canvas]).meteors
    expect found.size == Int(pixels >= 20)
    for meteor in found {
      expect Set.of([meteor.from, meteor.to]) == Set.of([line[0], line[pixels - 1]])
      expect meteor.light == pixels * light
    }
  }
}

test "a short, thin line is listed once, though a star or some grain touches it" (seed: Int) {
  var rng = random.new(seed)
  for side in [1, 1, 2, 3, 3] {
    var canvas = Canvas.new(64, 64)
    line = any_thin_line(20 + rng.below(6), edit rng)
    canvas.fill(line, 2880)
    for _ in 0..if side == 1 { 4 } else { 1 } {
      near = line[rng.below(line.size)]
      canvas.fill_box(near.x + rng.between(-5, 3), near.y + rng.between(-5, 3), side, side, 2880)
    }

    expect search([canvas]).meteors.size == 1
  }
}
