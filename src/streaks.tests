import random
import ./camera { Meteor }
import ./frame { Side, bright }
import ./plain
import ./plain_streaks

type Degrees = Int where 0 <= it < 360

// A meteor that passes through the middle of the test's frame.
fn through_middle(heading: Int, length: F64) -> Meteor {
  (dx, dy) = (length * F64(heading).to_radians().cos(), length * F64(heading).to_radians().sin())
  Meteor { x: 40.0 - dx / 2.0, y: 36.0 - dy / 2.0, dx, dy, frames: 1, brightness: 600 }
}

fn pixels_of(meteors: [Meteor]) -> List<u16> {
  var pixels = List.filled(80 * 72, u16(0))
  for meteor in meteors { plain.draw_meteor(meteor, 0, edit pixels, 80) }
  pixels
}

fn picture_with(pixels: [u16], width: Side = 80) -> Frame {
  var picture = Frame.new(width, pixels.size / width)
  picture.calibrated.store(0, pixels)
  picture.glints = plain.glints(pixels, width)
  picture
}

fn picture_of(meteors: [Meteor]) -> Frame { picture_with(pixels_of(meteors)) }

fn is_at(point: Point, x: F64, y: F64) -> Bool { (F64(point.x) - x).hypot(F64(point.y) - y) <= 4.0 }

fn shows(streak: Streak, meteor: Meteor) -> Bool {
  [streak.ends, (streak.ends.1, streak.ends.0)].any(((from, to)) => {
    is_at(from, meteor.x, meteor.y) and is_at(to, meteor.x + meteor.dx, meteor.y + meteor.dy)
  })
}

test "a streak is found once, with its ends and all of its light" (heading: Degrees) {
  meteor = through_middle(heading, 50.0)
  picture = picture_of([meteor])
  expect find(picture) is [streak]
    and shows(streak, meteor)
    and streak.light == pixels_of([meteor]).sum(pixel => Int(pixel))
}

test "two streaks that cross are both found whole" (heading: Degrees) {
  meteors = [through_middle(heading, 60.0), through_middle(heading + 40, 45.0)]
  found = find(picture_of(meteors))
  expect found.size == 2
  expect meteors.all(meteor => found.any(streak => shows(streak, meteor)))
}

test "a streak is taken whole, even if the votes gave a tilted line" {
  meteor = through_middle(0, 70.0)
  picture = picture_of([meteor])
  points = picture.glints.map(glint => glint.point)
  direction = Direction.at(0.2)
  tilted = Line { direction, offset: direction.across(Point { x: 40, y: 36 }), votes: 20 }
  var search = Search.new(points)
  expect search.take_streak(tilted, picture.glints, picture) is some(streak)
    and shows(streak, meteor)
  expect search.unused.is_empty()
}

test "a gap of three pixels separates two streaks on one line" {
  (gap, count) = each((2, 1), (3, 2))
  var pixels = pixels_of([])
  pixels[..30].fill(bright)
  pixels[30 + gap..70].fill(bright)
  expect find(picture_with(pixels)).size == count
}

test "a streak has to be long enough and bright enough" {
  (length, light, count) = each((20, 250, 1), (19, 250, 0), (20, 249, 0))
  var pixels = pixels_of([])
  pixels[pixels.size - length..].fill(u16(light))
  expect find(picture_with(pixels)).size == count
}

test "a streak may be 12 wide and three times as long, but a blob or a broad band isn't one" {
  (length, width, count) = each((36, 12, 1), (21, 7, 1), (24, 12, 0), (20, 20, 0), (70, 16, 0))
  var pixels = pixels_of([])
  for y in 20..20 + width { pixels[80 * y + 5..][..length].fill(bright) }

  // A speck that's near it makes it a tangle.
  pixels[80 * 18 + 9] = each(0, bright)
  expect find(picture_with(pixels)).size == count
}

test "a gap of three pixels across a slanted streak separates it too" {
  (diagonals, count) = each((2, 1), (5, 2))
  half_width = each(1, 4, 7)
  pixels = List.filled_by(80 * 72, at => {
    (x, y) = (at % 80, at / 80)
    is_lit = (x - y).abs() <= half_width and 14 <= x + y < 130 and not 0 <= x + y - 70 < diagonals
    if is_lit { bright } else { 0 }
  })

  expect find(picture_with(pixels)).size == count
}

test "a slanted streak of the least length may have a gap" {
  pixels = List.filled_by(80 * 72, at => {
    (x, y) = (at % 80, at / 80)
    if 10 <= x < 26 and x != 17 and (x - y).abs() <= 1 { bright } else { 0 }
  })

  expect find(picture_with(pixels)).size == 1
}

test "two large stars that are corner to corner aren't a streak" {
  (dx, dy) = each((9, -9), (8, 8), (10, 7), (6, 10))
  var pixels = pixels_of([])
  for (left, top) in [(20, 30), (20 + dx, 30 + dy)] {
    for y in top..top + 8 { pixels[80 * y + left..][..8].fill(bright) }
  }

  expect find(picture_with(pixels)).is_empty()
}

test "a dotted line isn't a streak" {
  var pixels = pixels_of([])
  for x in 0..80 by 4 { pixels[x] = 5000 }
  expect find(picture_with(pixels)).is_empty()
}

test "it finds what the plain version does, among meteors and specks" (seed: Int) {
  var rng = random.new(seed)
  var pixels = pixels_of(List.filled_by(rng.below(5), _ => {
    meteor = through_middle(rng.below(48) * 15 / 2, 15.0 + 60.0 * rng.float())
    Meteor {
      ..meteor,
      x: meteor.x + F64(rng.between(-30, 30)),
      y: meteor.y + F64(rng.between(-5, 5)),
    }
  }))

  // Copies of a meteor, side by side, make a wide one.
  fireball = through_middle(rng.below(360), 50.0)
  for k in 0..rng.below(2) * rng.below(16) {
    plain.draw_meteor(Meteor { ..fireball, y: fireball.y + F64(k) }, 0, edit pixels, 80)
  }

  for _ in 0..rng.below(3) * 150 { pixels[rng.below(pixels.size)] = u16(rng.below(700)) }

  // Some rows may stand still.
  var picture = picture_with(pixels)
  (top, rows) = (rng.between(25, 45), rng.below(5))
  picture.glints.retain(glint => not top <= glint.point.y < top + rows)
  picture.ignored =
    List.filled_by(80 * rows, at => Point { x: u16(at % 80), y: u16(top + at / 80) })
  expect find(picture) == plain_streaks.find(picture)
}

test "a line may have more votes than a byte holds" {
  picture = picture_with(List.filled_by(400 * 8, at => if at < 300 { bright } else { 0 }), 400)
  expect find(picture).size == 1 and find(picture) == plain_streaks.find(picture)
}

test "of two lines with more votes than a byte holds, the stronger comes first" {
  (across, down) = each((300, 390), (390, 300))
  var pixels = List.filled(400 * 400, u16(0))
  pixels[200 * 400..][..across].fill(bright)
  for y in 0..down { pixels[y * 400 + 150] = bright }
  picture = picture_with(pixels, 400)
  expect find(picture).size == 2 and find(picture) == plain_streaks.find(picture)
}
