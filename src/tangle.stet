// Takes streaks out of a cluster one at a time. Each grows from a run of points along a given line.
import ./axis { Axis }
import ./clusters { longest_gap }
import ./frame { Frame, Glint, Point, Streak }
import ./lines { Line }
import ./outline { Outline, least_length }

// A line takes the points that are up to this many pixels to either side.
const usual_half_width: i32 = 3
const thin_half_width: i32 = 1
const greatest_half_width = 9

// A star can outweigh a run of fewer points than this.
const short_run = 3 * least_length

const most_widenings = 6

// A widened line reaches this many quarter pixels beyond each edge of its run, which leaves room to
// find that the streak is wider still.
const spare_quarters = 7

// A cluster, row by row. `points` has its glints' places side by side, to test many at once.
pub type Tangle {
  picture: read Frame,
  glints: [Glint],
  points: List<Point>,
  is_used: List<Bool>,
  pub readonly unused: List<Point>,  // Those that no run has taken yet.
}

pub fn Tangle.new(glints: [Glint], picture: Frame) -> Tangle {
  points = glints.map(glint => glint.point)
  Tangle { picture, glints, points, is_used: List.filled(glints.size, false), unused: points }
}

// Whether two thirds of its points are right on the line, and they're too many for a star to sway.
pub fn Tangle.lies_along(self, line: Line) -> Bool {
  near = line.indexes_near(@points, thin_half_width).size
  near >= short_run and 3 * near >= 2 * @points.size
}

// Uses up the line's best run, and returns it if it's a streak.
pub fn Tangle.take_streak(edit self, voted: Line) -> Streak? {
  var run =
    @widened(@fitted_run(voted, usual_half_width) else panic("unused points are on the line"))
  var streak = @judge(run)

  // A star beside a short, thin streak pulls the fit away from it.
  if streak is none
      and run.members.size < short_run
      and @fitted_run(voted, thin_half_width) is some(thin) {
    streak = @judge(thin)
    if streak is not none { run = thin }
  }

  for i in run.members { @is_used[i] = true }
  @unused.clear()
  for i, point in @points {
    if not @is_used[i] { @unused.push(point) }
  }

  streak
}

// Votes from other streaks may have tilted the line, so it's fitted again to its run alone.
fn Tangle.fitted_run(self, voted: Line, half_width: i32) -> Run? {
  rough = try @best_run(voted, half_width)
  @best_run(fit_line(@unused_in(rough)), half_width) else rough
}

// A run that fills its line is part of a wider streak. Each fit to more of that is nearer its axis.
fn Tangle.widened(self, take narrow: Run) -> Run {
  var run = narrow
  for round in 0..most_widenings {
    half_width = min(run.half_width_to_try(), greatest_half_width)
    if round == 0 and half_width <= usual_half_width { break }
    wider = @best_run(fit_line(@unused_in(run)), i32(half_width)) else break
    if wider == run { break }
    run = wider
  }

  run
}

fn Tangle.unused_in(self, run: Run) -> List<Point> {
  run.members.filter(i => not @is_used[i]).map(i => @points[i])
}

fn Tangle.judge(self, run: Run) -> Streak? {
  // A run of mostly used points is only the edge of a streak that's been found.
  if 2 * run.members.count(i => not @is_used[i]) <= run.members.size { return none }
  Outline.new(run.members.map(i => @glints[i]), @picture).streak(@picture)
}

fn fit_line(points: [Point]) -> Line { Line.on(Axis.through(points)) }

// Points near a line with no gap between them. `members` has their indexes. The width is in half
// pixels. It's that at an average unused point, so a tail of specks hardly lessens it.
data Run { members: List<Size>, double_width: Size }

// Half of its width and the room to spare, rounded down to whole pixels. A width in half pixels is
// also half the width in quarter pixels. This outgrows the usual line once the run is 4.5 wide.
fn Run.half_width_to_try(self) -> Int { (@double_width + spare_quarters) / 4 }

// Returns the run that has the most unused points, if any has one. Used points still fill gaps, so
// that a streak isn't cut where another crosses it.
fn Tangle.best_run(self, line: Line, half_width: i32) -> Run? {
  near = line.indexes_near(@points, half_width)
  places = near.map(i => line.direction.along(@points[i]))
  (start, end) = (try places.min(), try places.max())
  var stations = List.filled(end - start + 1, Station {})
  for k, place in places {
    stations[place - start].points += 1
    stations[place - start].unused += u16(Int(not @is_used[near[k]]))
  }

  (first, last) = try fullest_stretch(stations)
  var members = List<Size>()
  for k, place in places {
    if first <= place - start <= last { members.push(near[k]) }
  }

  stretch = stations[first..=last]
  squares = stretch.sum(station => Int(station.unused).pow(2))
  Run { members, double_width: 2 * squares / stretch.sum(station => Int(station.unused)) }
}

// The points that are beside one pixel of a line.
data Station { points: u16 = 0, unused: u16 = 0 }

// Returns the first and last stations of the earliest run that has the most unused points.
fn fullest_stretch(stations: [Station]) -> (Int, Int)? {
  var best: (Int, Int)? = none, most = 0, first = 0, last = 0, unused = 0
  for at, station in stations {
    if station.points == 0 { continue }
    if at - last > longest_gap + 1 {
      if unused > most { (best, most) = (some((first, last)), unused) }
      (first, unused) = (at, 0)
    }

    last = at
    unused += station.unused
  }

  if unused > most { (first, last) } else { best }
}
