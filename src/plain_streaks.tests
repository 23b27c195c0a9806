// The plain version of the search for streaks, which the fast one has to match exactly. Both leave
// it to an Outline to judge what they find, and src/detection.tests checks that.
import math { pi }
import ./frame { Frame, Glint, Point, Streak }
import ./outline { Outline }

const least_glints = 18
const least_votes = 10
const longest_gap = 2

// A unit vector, in fixed point.
data Direction { cos: i16, sin: i16 }

const unit_bits = 14
const direction_count = 360

const directions =
  List.filled_by(direction_count, i => Direction.at(pi * F64(i) / F64(direction_count)))

// The points that are `offset` pixels to the side of the origin, for someone who faces `direction`.
data Line { direction: Direction, offset: Int, votes: Size }

fn Direction.at(angle: F64) -> Direction {
  Direction { cos: fixed_point(angle.cos()), sin: fixed_point(angle.sin()) }
}

fn fixed_point(x: F64) -> i16 {
  i16((x * F64(1 << unit_bits)).round().to_int() else panic("a sine is finite"))
}

inline fn Direction.along(self, point: Point) -> Int {
  (Int(point.x) * @cos + Int(point.y) * @sin) >> unit_bits
}

inline fn Direction.beside(self, point: Point) -> Int {
  (Int(point.y) * @cos - Int(point.x) * @sin) >> unit_bits
}

fn Line.is_near(self, point: Point, half_width: Int) -> Bool {
  (@direction.beside(point) - @offset).abs() <= half_width
}

fn is_stronger(a: Line, b: Line) -> Bool { a.votes > b.votes }

// Floods each cluster from its first glint, across gaps of up to two pixels.
pub fn clusters(glints: [Glint]) -> List<List<Glint>> {
  var left = Map.of(glints, glint => ((Int(glint.point.x), Int(glint.point.y)), glint))
  var found = List<List<Glint>>()
  for glint in glints {
    var cluster = List<Glint>(), ahead: List<(Int, Int)> = [(glint.point.x, glint.point.y)]
    while ahead.pop() is some((x, y)) {
      cluster.push(left.swap_remove((x, y)) else continue)
      for k in 0..49 { ahead.push((x + k % 7 - 3, y + k / 7 - 3)) }
    }

    if not cluster.is_empty() {
      found.push(cluster.sorted_by(each => (each.point.y, each.point.x)))
    }
  }

  found
}

pub fn find(picture: Frame) -> List<Streak> {
  var groups = clusters(picture.glints)
  if not picture.ignored.is_empty() {
    large = groups.filter(group => group.size >= 9).flatten()
    bridges = picture.ignored
      .filter(point => large.any(glint => {
        (Int(point.x) - glint.point.x, Int(point.y) - glint.point.y) is (1, 0) | (0, 1)
      }))
      .map(point => Glint { point, light: 0 })
    groups = clusters((large + bridges).sorted_by(glint => (glint.point.y, glint.point.x)))
      .map(group => group.filter(glint => not bridges.has(glint)))
  }

  groups.flat_map(cluster => find_in(picture, cluster)).sorted_by(streak => {
    (a, b) = streak.ends
    -(Int(a.x) - b.x).pow(2) - (Int(a.y) - b.y).pow(2)
  })
}

// Takes the strongest line again and again, each time among the points that no earlier one used.
fn find_in(picture: Frame, cluster: [Glint]) -> List<Streak> {
  points = cluster.map(glint => glint.point)
  if points.size < least_glints { return [] }
  whole = Outline.new(cluster, picture)
  if whole.is_one_piece() and whole.streak(picture) is some(streak) { return [streak] }

  var unused = copy points, found = List<Streak>()
  likely = fit_line(points)
  near = points.count(point => likely.is_near(point, 1))
  if near >= 60 and 3 * near >= 2 * points.size {
    if take_streak(picture, cluster, likely, points, edit unused) is some(streak) {
      found.push(streak)
    }
  }

  var tally = List.filled(2 * (picture.width + picture.height), u16(0))
  var lines = Heap.of(directions.map(each => best_line(each, unused, edit tally)), is_stronger)

  // Votes only fall as points are used, so a direction is counted again only when it reaches the
  // top. That needs one row of the usual table of votes, which stays in the fastest cache.
  while unused.size >= least_votes {
    stale = lines.pop(is_stronger) else break
    if stale.votes < least_votes { break }
    line = best_line(stale.direction, unused, edit tally)
    lines.push(line, is_stronger)
    if line.votes < stale.votes { continue }
    if take_streak(picture, cluster, line, points, edit unused) is some(streak) {
      found.push(streak)
    }
  }

  found
}

// `tally` is scratch space, with offset 0 in its middle.
fn best_line(direction: Direction, points: [Point], edit tally: [u16]) -> Line {
  middle = tally.size / 2
  tally.fill(0)
  var offset = 0, most: u16 = 0
  for point in points {
    beside = direction.beside(point)
    votes = tally[middle + beside] + 1
    tally[middle + beside] = votes
    if votes > most { (offset, most) = (beside, votes) }
  }

  Line { direction, offset, votes: most }
}

// Uses up the line's best run, and returns it if it's a streak.
fn take_streak(
  picture: Frame,
  cluster: [Glint],
  line: Line,
  points: [Point],
  edit unused: List<Point>,
) -> Streak? {
  var run = fitted_run(line, 3, points, unused) else panic("unused points are on the line")
  for round in 0..6 {
    fresh = unused.filter(point => run.has(point))
    places = fresh.map(point => run.line.direction.along(point))
    width = F64(places.sum(place => places.count(other => other == place))) / F64(fresh.size)
    if round == 0 and width < 4.5 { break }
    half_width = (width / 2.0 + 1.75).to_int_clamped(0, 9)
    run = best_run(fit_line(fresh), half_width, points, unused) else break
  }

  if judge(run, picture, cluster, unused) is none and run.points.size < 60 {
    if fitted_run(line, 1, points, unused) is some(thin)
        and judge(thin, picture, cluster, unused) is not none {
      run = thin
    }
  }

  streak = judge(run, picture, cluster, unused)
  unused.retain(point => not run.has(point))
  streak
}

// Votes from other streaks may have tilted the line, so it's fitted again to its run alone.
fn fitted_run(line: Line, half_width: Int, points: [Point], unused: [Point]) -> Run? {
  rough = try best_run(line, half_width, points, unused)
  best_run(fit_line(unused.filter(point => rough.has(point))), half_width, points, unused)
    else rough
}

fn judge(run: Run, picture: Frame, cluster: [Glint], unused: [Point]) -> Streak? {
  // A run of mostly used points is only the edge of a streak that's been found.
  if 2 * unused.count(point => run.has(point)) <= run.points.size { return none }
  Outline.new(cluster.filter(glint => run.has(glint.point)), picture).streak(picture)
}

// The line with the least sum of squared distances from the points.
fn fit_line(points: [Point]) -> Line {
  mean_x = F64(points.sum(point => Int(point.x))) / F64(points.size)
  mean_y = F64(points.sum(point => Int(point.y))) / F64(points.size)
  var skew = 0.0, stretch = 0.0
  for point in points {
    (dx, dy) = (F64(point.x) - mean_x, F64(point.y) - mean_y)
    skew += 2.0 * dx * dy
    stretch += dx * dx - dy * dy
  }

  angle = skew.atan2(stretch) / 2.0
  offset = (mean_y * angle.cos() - mean_x * angle.sin()).floor().to_int() else panic("no points")
  Line { direction: Direction.at(angle), offset, votes: points.size }
}

// Points near a line with no gap between them, which lie from `first` to `last` along it.
data Run { line: Line, half_width: Int, first: Int, last: Int, points: List<Point> }

fn Run.has(self, point: Point) -> Bool {
  @line.is_near(point, @half_width) and @first <= @line.direction.along(point) <= @last
}

// Returns the run that has the most unused points, if any has one. Used points still fill gaps, so
// that a streak isn't cut where another crosses it.
fn best_run(line: Line, half_width: Int, points: [Point], unused: [Point]) -> Run? {
  fresh = unused.filter(point => line.is_near(point, half_width))
  if fresh.is_empty() { return none }
  runs = runs_along(line, half_width, points)
  runs.max_by(run => fresh.count(point => run.has(point)))
}

fn runs_along(line: Line, half_width: Int, points: [Point]) -> List<Run> {
  var runs = List<Run>(), near = points.filter(point => line.is_near(point, half_width))
  near.sort_by_int(point => line.direction.along(point))
  for point in near {
    along = line.direction.along(point)
    if edit runs.last() is some(run) and along - run.last <= longest_gap + 1 {
      run.last = along
      run.points.push(point)
    } else {
      runs.push(Run { line, half_width, first: along, last: along, points: [point] })
    }
  }

  runs
}
