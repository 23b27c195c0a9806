import random
import ./camera { Meteor }
import ./drawn { Canvas }
import ./frame { Point, bright }
import ./lines { Direction }
import ./plain
import ./plain_streaks

type Degrees = Int where 0 <= it < 360

// A meteor that passes through the middle of the test's frame.
fn through_middle(heading: Int, length: F64) -> Meteor {
  (dx, dy) = (length * F64(heading).to_radians().cos(), length * F64(heading).to_radians().sin())
  Meteor { x: 40.0 - dx / 2.0, y: 36.0 - dy / 2.0, dx, dy, frames: 1, brightness: 600 }
}

// This stage gets pictures whose sky has been subtracted.
const black = Canvas.new(80, 72, sky: 0)

fn Canvas.with_meteors(self, meteors: [Meteor]) -> Canvas {
  var canvas = copy self
  for meteor in meteors { plain.draw_meteor(meteor, 0, edit canvas.pixels, @width) }
  canvas
}

fn picture_of(canvas: Canvas) -> Frame {
  var picture = canvas.frame(0)
  picture.glints = plain.glints(canvas.pixels, canvas.width)
  picture
}

fn is_at(point: Point, x: F64, y: F64) -> Bool { (F64(point.x) - x).hypot(F64(point.y) - y) <= 4.0 }

fn shows(streak: Streak, meteor: Meteor) -> Bool {
  [streak.ends, (streak.ends.1, streak.ends.0)].any(((from, to)) => {
    is_at(from, meteor.x, meteor.y) and is_at(to, meteor.x + meteor.dx, meteor.y + meteor.dy)
  })
}

test "a streak is found once, with its ends and all of its light" (heading: Degrees) {
  meteor = through_middle(heading, 50.0)
  canvas = black.with_meteors([meteor])
  expect find(picture_of(canvas)) is [streak]
    and shows(streak, meteor)
    and streak.light == canvas.pixels.sum(pixel => Int(pixel))
}

test "two streaks that cross are both found whole" (heading: Degrees) {
  meteors = [through_middle(heading, 60.0), through_middle(heading + 40, 45.0)]
  found = find(picture_of(black.with_meteors(meteors)))
  expect found.size == 2
  expect meteors.all(meteor => found.any(streak => shows(streak, meteor)))
}

test "a streak is taken whole, even if the votes gave a tilted line" {
  meteor = through_middle(0, 70.0)
  picture = picture_of(black.with_meteors([meteor]))
  direction = Direction.at(0.2)
  tilted = Line { direction, offset: direction.beside(Point { x: 40, y: 36 }) }
  var tangled = Tangle.new(picture.glints, picture)
  expect tangled.take_streak(tilted) is some(streak) and shows(streak, meteor)
  expect tangled.unused.is_empty()
}

test "a gap of three pixels separates two streaks on one line" {
  (gap, count) = each((2, 1), (3, 2))
  canvas = black.lit(bright, (x, y) => (x < 30 or 30 + gap <= x < 70) and y == 0)
  expect find(picture_of(canvas)).size == count
}

test "a streak has to be long enough and bright enough" {
  (length, light, count) = each((20, 250, 1), (19, 250, 0), (20, 249, 0))
  canvas = black.lit(light, (x, y) => x >= 80 - length and y == 71)
  expect find(picture_of(canvas)).size == count
}

test "a streak may be 12 wide and three times as long, but a blob or a broad band isn't one" {
  (length, width, count) = each((36, 12, 1), (21, 7, 1), (24, 12, 0), (20, 20, 0), (70, 16, 0))
  bar = black.lit(bright, (x, y) => 5 <= x < 5 + length and 20 <= y < 20 + width)

  // A speck that's near it makes it a tangle.
  canvas = bar.lit(each(0, bright), (x, y) => x == 9 and y == 18)
  expect find(picture_of(canvas)).size == count
}

test "a gap of three pixels across a slanted streak separates it too" {
  (diagonals, count) = each((2, 1), (5, 2))
  half_width = each(1, 4, 7)
  canvas = black.lit(bright, (x, y) => {
    (x - y).abs() <= half_width and 14 <= x + y < 130 and not 0 <= x + y - 70 < diagonals
  })

  expect find(picture_of(canvas)).size == count
}

test "a slanted streak of the least length may have a gap" {
  canvas = black.lit(bright, (x, y) => 10 <= x < 26 and x != 17 and (x - y).abs() <= 1)
  expect find(picture_of(canvas)).size == 1
}

test "two large stars that are corner to corner aren't a streak" {
  (dx, dy) = each((9, -9), (8, 8), (10, 7), (6, 10))
  var canvas = copy black
  canvas.fill_box(20, 30, 8, 8, bright)
  canvas.fill_box(20 + dx, 30 + dy, 8, 8, bright)
  expect find(picture_of(canvas)).is_empty()
}

test "a dotted line isn't a streak" {
  canvas = black.lit(5000, (x, y) => x % 4 == 0 and y == 0)
  expect find(picture_of(canvas)).is_empty()
}

test "it finds what the plain version does, among meteors and specks" (seed: Int) {
  var rng = random.new(seed)
  meteors = List.filled_by(rng.below(5), _ => {
    meteor = through_middle(rng.below(48) * 15 / 2, 15.0 + 60.0 * rng.float())
    Meteor {
      ..meteor,
      x: meteor.x + F64(rng.between(-30, 30)),
      y: meteor.y + F64(rng.between(-5, 5)),
    }
  })

  // Copies of a meteor, side by side, make a wide one.
  fireball = through_middle(rng.below(360), 50.0)
  copies = List.filled_by(rng.below(2) * rng.below(16), k => {
    Meteor { ..fireball, y: fireball.y + F64(k) }
  })

  var canvas = black.with_meteors(meteors + copies)
  for _ in 0..rng.below(3) * 150 {
    canvas.fill_box(rng.below(80), rng.below(72), 1, 1, rng.below(700))
  }

  // Some rows may stand still.
  var picture = picture_of(canvas)
  (top, rows) = (rng.between(25, 45), rng.below(5))
  picture.glints.retain(glint => not top <= glint.point.y < top + rows)
  picture.ignored =
    List.filled_by(80 * rows, at => Point { x: u16(at % 80), y: u16(top + at / 80) })
  expect find(picture) == plain_streaks.find(picture)
}

test "a line may have more votes than a byte holds" {
  picture = picture_of(Canvas.new(400, 8, sky: 0).lit(bright, (x, y) => x < 300 and y == 0))
  expect find(picture).size == 1 and find(picture) == plain_streaks.find(picture)
}

test "of two lines with more votes than a byte holds, the stronger comes first" {
  (across, down) = each((300, 390), (390, 300))
  canvas = Canvas.new(400, 400, sky: 0)
    .lit(bright, (x, y) => x < across and y == 200)
    .lit(bright, (x, y) => x == 150 and y < down)
  picture = picture_of(canvas)
  expect find(picture).size == 2 and find(picture) == plain_streaks.find(picture)
}
