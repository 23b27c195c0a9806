// The streak-finding stage, a Hough transform. Each bright pixel votes for a line in every
// direction, so meteors make this stage expensive.
import arrays
import math { pi }
import ./frame { Frame, Point, Side, Streak }

const bright: u16 = 250  // This much light above the background is more than noise.
const least_length = 20  // The rest of these are in pixels.
const longest_gap = 2
const half_width = 3

// A unit vector, in fixed point.
data Direction { cos: i16, sin: i16 }

const unit_bits = 14
const direction_count = 360

const directions: [Direction; direction_count] = arrays.filled_by(i => {
  angle = pi * F64(i) / F64(direction_count)
  Direction { cos: fixed_point(angle.cos()), sin: fixed_point(angle.sin()) }
})

// The points that are `offset` pixels to the side of the origin, for someone who faces `direction`.
data Line { direction: Direction, offset: Int, votes: Size }

fn fixed_point(x: F64) -> i16 {
  i16((x * F64(1 << unit_bits)).round().to_int() else panic("a sine is finite"))
}

inline fn Direction.along(self, point: Point) -> Int {
  (Int(point.x) * @cos + Int(point.y) * @sin) >> unit_bits
}

inline fn Direction.across(self, point: Point) -> Int {
  (Int(point.y) * @cos - Int(point.x) * @sin) >> unit_bits
}

fn Line.is_near(self, point: Point) -> Bool {
  (@direction.across(point) - @offset).abs() <= half_width
}

fn is_stronger(a: Line, b: Line) -> Bool { a.votes > b.votes }

// Takes the strongest line again and again, each time among the points that no earlier one used.
pub fn find(picture: Frame) -> List<Streak> {
  points = bright_points(picture.pixels, picture.width)
  if points.size < least_length { return [] }
  var unused = copy points, found = List<Streak>()
  var tally = List.filled(2 * (picture.width + picture.height), u16(0))
  var lines = Heap.of(directions.map(each => best_line(each, unused, edit tally)), is_stronger)

  // Votes only fall as points are used, so a direction is counted again only when it reaches the
  // top. That needs one row of the usual table of votes, which stays in the fastest cache.
  while unused.size >= least_length {
    stale = lines.pop(is_stronger) else break
    if stale.votes < least_length { break }
    line = best_line(stale.direction, unused, edit tally)
    lines.push(line, is_stronger)
    if line.votes < stale.votes { continue }
    if take_streak(picture, line, points, edit unused) is some(streak) { found.push(streak) }
  }

  found
}

// Most of a frame is dark, so it tests a block at a time. Both sides are multiples of 8, so no
// block is short.
simd fn bright_points(pixels: [u16], width: Side) -> List<Point> {
  var points = List<Point>()
  for start in 0..pixels.size by 64 {
    block = pixels[start..][..64]
    var brightest: u16 = 0
    for pixel in block { brightest = max(brightest, pixel) }
    if brightest < bright { continue }
    for i, pixel in block {
      if pixel >= bright {
        points.push(Point { x: u16((start + i) % width), y: u16((start + i) / width) })
      }
    }
  }

  points
}

// `tally` is scratch space, with offset 0 in its middle.
simd fn best_line(direction: Direction, points: [Point], edit tally: [u16]) -> Line {
  middle = tally.size / 2
  tally.fill(0)
  var offset = 0, most: u16 = 0
  for point in points {
    across = direction.across(point)
    votes = tally[middle + across] + 1
    tally[middle + across] = votes
    if votes > most { (offset, most) = (across, votes) }
  }

  Line { direction, offset, votes: most }
}

// Uses up the unbroken run along the line that has the most unused points, and returns it if it's
// long enough. Used points still fill gaps, so that a streak isn't cut where another crosses it.
fn take_streak(picture: Frame, line: Line, points: [Point], edit unused: List<Point>) -> Streak? {
  near = points.filter(point => line.is_near(point)).sorted_by(point => line.direction.along(point))
  fresh = unused.filter(point => line.is_near(point))
  runs = split_at_gaps(line.direction, near)
  run = runs.max_by(each => fresh.count(point => each.spans(point)))
    else panic("the line had votes")
  unused.retain(point => not (line.is_near(point) and run.spans(point)))

  // A run of mostly used points is only the edge of a streak that's been found.
  is_new = 2 * fresh.count(point => run.spans(point)) > run.points.size
  if not is_new or run.last - run.first + 1 < least_length { return none }
  light = run.points.sum(point => Int(picture.pixels[point.y * picture.width + point.x]))
  Streak { ends: (run.points[0], run.points[run.points.size - 1]), light }
}

// Points with no gap between them, which lie from `first` to `last` along the direction.
data Run { direction: Direction, first: Int, last: Int, points: List<Point> }

fn Run.spans(self, point: Point) -> Bool { @first <= @direction.along(point) <= @last }

fn split_at_gaps(direction: Direction, sorted_points: [Point]) -> List<Run> {
  var runs = List<Run>()
  for point in sorted_points {
    along = direction.along(point)
    if edit runs.last() is some(run) and along - run.last <= longest_gap + 1 {
      run.last = along
      run.points.push(point)
    } else {
      runs.push(Run { direction, first: along, last: along, points: [point] })
    }
  }

  runs
}
