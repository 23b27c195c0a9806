// These tests draw a night, and compare what's listed with what was drawn. Unlike the plain
// versions, they know nothing of how meteors are found.
import math { pi, tau }
import random
import ./drawn { Bar, Canvas, search }
import ./frame { Point }

// One pixel for each step along its longer side, anywhere in a picture of 64x64.
fn any_thin_line(pixels: Int, edit rng: random.Rng) -> List<Point> {
  (slope, is_steep) = (F64(rng.between(-200, 200)) / 200.0, rng.below(2) == 0)
  rise = slope * F64(pixels - 1)
  (start, side) = (rng.between(0, 64 - pixels), (64.0 - rise.abs()) * rng.float() - min(rise, 0.0))
  List.filled_by(pixels, step => {
    (a, b) = (u16(start + step), u16((side + slope * F64(step)).floor().to_int() else never))
    if is_steep { Point { x: b, y: a } } else { Point { x: a, y: b } }
  })
}

test "a thin line is listed just if it has 20 pixels, at any angle and place" (seed: Int) {
  var rng = random.new(seed)
  for pixels in [19, 20, 20, 21, 22 + rng.below(42)] {
    var canvas = Canvas.new(64, 64)
    (line, light) = (any_thin_line(pixels, edit rng), [250, 2880][rng.below(2)])
    canvas.fill(line, light)
    found = search([canvas]).meteors
    expect found.size == Int(pixels >= 20)
    for meteor in found {
      expect Set.of([meteor.from, meteor.to]) == Set.of([line[0], line[pixels - 1]])
      expect meteor.light == pixels * light
    }
  }
}

test "a short, thin line is listed once, though a star or some grain touches it" (seed: Int) {
  var rng = random.new(seed)
  for side in [1, 1, 2, 3, 3] {
    var canvas = Canvas.new(64, 64)
    line = any_thin_line(20 + rng.below(6), edit rng)
    canvas.fill(line, 2880)
    for _ in 0..if side == 1 { 4 } else { 1 } {
      near = line[rng.below(line.size)]
      canvas.fill_box(near.x + rng.between(-5, 3), near.y + rng.between(-5, 3), side, side, 2880)
    }

    expect search([canvas]).meteors.size == 1
  }
}

// A bar of exactly 20 that's slightly tilted can cover just 19 columns, and that's too short.
const shortest = 20.2

// It's often level, upright or diagonal, or nearly so.
fn any_heading(edit rng: random.Rng) -> F64 {
  square = pi / 4.0 * F64(rng.below(8))
  [square, square + rng.float() / 8.0 - 0.0625, tau * rng.float(), tau * rng.float()][rng.below(4)]
}

// A streak within the limits, and often at one. Its path over that many frames has sky all around
// it, though that's often just one pixel at the picture's edge.
fn any_streak(canvas: Canvas, frames: Int, edit rng: random.Rng, widest: F64 = 12.0) -> Bar {
  loop {
    width = [
      2.0,
      widest,
      2.0 + (widest - 2.0) * rng.float(),
      2.0 + (widest - 2.0) * rng.float(),
    ][rng.below(4)]
    length = max(shortest, 3.0 * width) + F64(rng.below(2)) * 50.0 * rng.float()
    path = Bar {
      x: 0.0,
      y: 0.0,
      heading: any_heading(edit rng),
      length: length * F64(frames),
      width,
    }

    x = any_place(canvas.width, path.reach().0, edit rng) else continue
    y = any_place(canvas.height, path.reach().1, edit rng) else continue
    return Bar { ..path, x, y, length }.moved((length - path.length) / 2.0)
  }
}

fn any_streak_within(canvas: Canvas, margin: Int, edit rng: random.Rng, widest: F64 = 12.0) -> Bar {
  bar = any_streak(
    Canvas.new(canvas.width - 2 * margin, canvas.height - 2 * margin),
    1,
    edit rng,
    widest,
  )
  Bar { ..bar, x: bar.x + F64(margin), y: bar.y + F64(margin) }
}

fn any_place(side: Int, reach: F64, edit rng: random.Rng) -> F64? {
  room = F64(side) - 1.02 - 2.0 * reach
  if room < 0.0 { return none }
  0.01 + reach + room * [0.0, 1.0, rng.float(), rng.float()][rng.below(4)]
}

test "a lone streak with hard edges is listed once, whole, on the sky that it hid" (seed: Int) {
  var rng = random.new(seed)
  (width, height, frames) =
    [(96, 64, 1), (72, 8, 1), (16, 64, 1), (64, 24, 1), (128, 120, 3)][rng.below(5)]
  var night = List.filled(frames + 1, Canvas.new(width, height)), path = List<Point>()
  (first, light) = (any_streak(night[0], frames, edit rng), [250, 640, 2880][rng.below(3)])
  for number in 0..frames {
    points = first.moved(first.length * F64(number)).points(night[0])
    night[number].fill(points, light)
    path.extend(points)
  }

  found = search(night)
  expect found.meteors is [meteor]
    and (meteor.first_frame, meteor.last_frame, meteor.light) == (0, frames - 1, path.size * light)
    and first.has_ends(meteor, path)
    and (frames == 1 or first.points(night[0]).has(meteor.from))
  expect found.sky_levels.all(level => level == night[0].sky)
}

test "a lone streak with soft edges is listed once, from end to end" (seed: Int) {
  var rng = random.new(seed), canvas = Canvas.new(96, 64)
  peak = [480.0, 1000.0, 3000.0, 16_000.0][rng.below(4)]

  // The faintest fades so slowly that it needs more room to have sky on both sides.
  bar = any_streak_within(canvas, if peak < 500.0 { 8 } else { 0 }, edit rng)

  // Its light is 250 at the bar's edge, and the camera clips it.
  canvas.glow((x, y) => {
    share = (250.0 / peak).pow((2.0 * bar.beside(x, y) / bar.width).powi(2))
    if bar.along(x, y).abs() < bar.length / 2.0 { min(peak * share, 3760.0) } else { 0.0 }
  })

  expect search([canvas]).meteors is [meteor] and bar.has_ends(meteor, canvas.bright_points(), 3.0)
}

test "a streak that runs off the picture is listed up to its edge or corner" (seed: Int) {
  var rng = random.new(seed), canvas = Canvas.new(80, 80)
  heading = pi / 2.0 * F64(rng.below(4)) + [pi / 4.0, 0.3 + 0.97 * rng.float()][rng.below(2)]
  bar = Bar { x: 39.6, y: 39.3, heading, length: 200.0, width: 2.0 + 10.0 * rng.float() }.moved(
    0.0,
    F64(rng.below(2)) * 18.0 * rng.float(),
  )
  points = bar.points(canvas)
  canvas.fill(points, 2880)
  found = search([canvas])
  expect found.meteors is [meteor]
    and bar.has_ends(meteor, points, 2.0)
    and meteor.light == points.size * 2880
  expect found.sky_levels == [canvas.sky]
}

fn fireball_among_specks(seed: Int) -> Canvas {
  var rng = random.new(seed), canvas = Canvas.new(96, 64)
  canvas.fill(any_streak(canvas, 1, edit rng).points(canvas), 2880)
  for _ in 0..10 { canvas.fill_box(rng.below(96), rng.below(64), 3, 3, 2880) }
  for _ in 0..150 { canvas.fill_box(rng.below(96), rng.below(64), 1, 1, 300) }
  canvas
}

test "a fireball is listed once, though stars and grain touch it" (seed: Int) {
  expect search([fireball_among_specks(seed)]).meteors.size == 1
}

test "a fireball is listed once, though specks lengthen the line that's tried first" {
  expect search([fireball_among_specks(2_317_883_043_577)]).meteors.size == 1
}

// Whether the points lie along the bar with no gap of more than two pixels, and are still long
// enough for its width.
fn is_whole(bar: Bar, points: [Point]) -> Bool {
  places = points.map(point => bar.along(F64(point.x), F64(point.y))).sorted_by(place => place)
  places.size >= 20
    and places[places.size - 1] - places[0] >= max(20.0, 3.0 * bar.width) - 1.01
    and List.filled_by(places.size - 1, i => places[i + 1] - places[i]).all(step => step < 3.01)
}

test "a steady wire is never listed, and hides no meteor that crosses it or passes by" (seed: Int) {
  var rng = random.new(seed), still = Canvas.new(80, 64)

  // The meteor keeps four pixels from the edges, so that it has sky on both sides, wire or no wire.
  bar = any_streak_within(still, 4, edit rng, widest: [3.0, 12.0][rng.below(2)])
  wire = Bar {
    ..bar.moved(bar.length * (rng.float() - 0.5), 20.0 * (rng.float() - 0.5)),
    heading: [bar.heading, any_heading(edit rng)][rng.below(2)],
    length: 300.0,
    width: F64(1 + rng.below(2)),
  }.points(still)

  var passing = copy still
  passing.fill(bar.points(still), 2880)
  light = [1000, 2880, 3700][rng.below(3)]
  still.fill(wire, light)
  passing.fill(wire, light)
  found = search([still, passing, still, still], ignores_still: true).meteors
  expect found.all(meteor => (meteor.first_frame, meteor.last_frame) == (1, 1))

  seen = bar.points(still).filter(point => not wire.has(point))
  if is_whole(bar, seen) {
    expect found is [meteor]
      and bar.has_ends(meteor, seen, 2.0)
      and meteor.light == seen.size * 2880
  }
}

test "a thin line of 20 pixels is listed, though a mast hides two of them" (seed: Int) {
  var rng = random.new(seed), still = Canvas.new(64, 64), passing = Canvas.new(64, 64)
  line = any_thin_line(20, edit rng)
  at = line[1 + rng.below(17)]
  is_level = Int(line[19].x) - line[0].x == 19
  (left, top, width, height) = if is_level { (at.x, 0, 2, 64) } else { (0, at.y, 64, 2) }
  passing.fill(line, 1000)
  still.fill_box(left, top, width, height, 2880)
  passing.fill_box(left, top, width, height, 2880)
  expect search([still, passing, still], ignores_still: true).meteors is [meteor]
    and meteor.light == 18 * 1000
}

test "clouds, moonlight, dawn and stars aren't meteors, however sharp their edges" (seed: Int) {
  var rng = random.new(seed), canvas = Canvas.new(96, 80)
  (light, size) = (250.0 + 3000.0 * rng.float().powi(2), 1.0 + 2.0 * rng.float())

  // A cloud that only just came into the picture would be a thin line along its edge.
  (x0, y0) = (6.0 + 83.0 * rng.float(), 6.0 + 67.0 * rng.float())
  bar = Bar { x: x0, y: y0, heading: any_heading(edit rng), length: 300.0, width: 1.0 }
  kind = rng.below(7)
  canvas.glow((x, y) => {
    (distance, beside) = ((x - x0).hypot(y - y0), bar.beside(x, y))
    light * match kind {
      0 => F64(Int(distance < 10.0 * size - 8.0))              // A star or the moon.
      1 => (-(distance / (12.0 * size - 10.0)).powi(2)).exp()  // The same, in haze.
      2 => F64(Int(beside > 0.0))                              // The edge of a cloud.
      3 => (beside / (20.0 * size - 18.0)).clamp(0.0, 1.0)     // A softer one.
      4 => (-(beside / (16.0 * size)).powi(2)).exp()           // A band of cloud.
      5 => (1.0 + (beside / (10.0 * size)).sin()) / 2.0        // Rows of them.
      else => ((y - 80.0) / (12.0 * size - 8.0)).exp()         // Dawn.
    }
  })

  expect search([canvas]).meteors == []
}

// One of several meteors, with all the pixels that it lit.
data Flight { first_frame: Int, last_frame: Int, first: Bar, path: List<Point> }

test "meteors with five pixels of sky between them keep their frames, ends and light" (seed: Int) {
  var rng = random.new(seed), night = List.filled(4, Canvas.new(168, 168)), flights = List<Flight>()
  var lane = Bar { x: 83.6, y: 83.3, heading: any_heading(edit rng), length: 0.0, width: 0.0 }
  for _ in 0..2 + rng.below(2) {
    width = [1.0, 2.0, 3.0, 2.0 + rng.float()][rng.below(4)]
    length = if width < 2.0 { 30.0 } else { shortest + F64(rng.below(2)) * 15.0 * rng.float() }
    lane = Bar { ..lane, length, width }.moved(0.0, (lane.width + width) / 2.0 + 5.0)

    // They're all in frame 1. Each has its own speed, either way, and its shutter may leave gaps.
    (first_frame, last_frame) = (rng.below(2), 1 + rng.below(3))
    stride = [1.0, 1.0, 1.0, -1.0][rng.below(4)] * (length + (36.0 - length) * F64(rng.below(2)))
    first = lane.moved(stride * (F64(first_frame) - 1.5) + 10.0 * rng.float() - 5.0)
    var path = List<Point>()
    for number in first_frame..=last_frame {
      points = first.moved(stride * F64(number - first_frame)).points(night[0])
      night[number].fill(points, 2880)
      path.extend(points)
    }

    flights.push(Flight { first_frame, last_frame, first, path })
  }

  found = search(night).meteors
  expect found.size == flights.size
  for flight in flights {
    expect found.any(meteor => {
      (meteor.first_frame, meteor.last_frame) == (flight.first_frame, flight.last_frame)
        and flight.first.has_ends(meteor, flight.path)
        and meteor.light == flight.path.size * 2880
    })
  }
}

test "a light that's three pixels wide cuts a streak just if it leaves a gap along it" {
  (heading, width, count) = each((0.3, 4.0, 1), (pi / 2.0, 3.0, 2), (pi / 2.0, 1.0, 2))
  var still = Canvas.new(96, 64), passing = Canvas.new(96, 64)
  passing.fill(Bar { x: 48.2, y: 32.1, heading, length: 60.0, width }.points(still), 1000)
  still.fill_box(0, 31, 96, 3, 2880)
  passing.fill_box(0, 31, 96, 3, 2880)
  expect search([still, passing], ignores_still: true).meteors.size == count
}
