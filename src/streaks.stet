// The streak-finding stage, a Hough transform of each cluster of bright pixels. Each of them votes
// for a line in every direction, so meteors make this stage expensive.
import ./axis { Axis }
import ./clusters { longest_gap }
import ./frame { Bounds, Frame, Glint, Point, Streak }
import ./hough { Hough, least_votes }
import ./lines { Line }
import ./outline { Outline, least_length, least_reach }

// A mast may hide some pixels of the shortest streak.
const least_glints = least_length - longest_gap

// A line takes the points that are up to this many pixels to either side.
const usual_half_width: i32 = 3
const thin_half_width: i32 = 1
const greatest_half_width = 9

// A star can outweigh a run of fewer points than this.
const short_run = 3 * least_length

const most_widenings = 6

// A cluster's points, row by row, and those that no streak has used yet.
type Search { points: List<Point>, is_used: List<Bool>, unused: List<Point> }

fn Search.new(points: [Point]) -> Search {
  Search { points, is_used: List.filled(points.size, false), unused: points }
}

// Returns the frame's streaks, longest first.
pub fn find(picture: Frame) -> List<Streak> {
  var found =
    clusters.in_frame(picture, least_glints).flat_map(cluster => find_in(cluster, picture))
  found.sort_by_int(streak => -streak.ends.0.squared_distance(streak.ends.1))
  found
}

fn find_in(cluster: [Glint], picture: Frame) -> List<Streak> {
  bounds = Bounds.of(cluster.map(glint => glint.point))
  if F64(bounds.width - 1).hypot(F64(bounds.height - 1)) < least_reach { return [] }
  whole = Outline.new(cluster, picture)
  if whole.is_one_piece() and whole.streak(picture) is some(streak) { return [streak] }
  untangle(cluster, whole.axis, picture)
}

// Takes the strongest line again and again, each time among the points that no earlier one used.
fn untangle(cluster: [Glint], axis: Axis, picture: Frame) -> List<Streak> {
  points = cluster.map(glint => glint.point)
  var search = Search.new(points), found = List<Streak>()

  // Most tangles are one streak and a few stars, and need no votes to find it.
  likely = Line.on(axis)
  near = likely.indexes_near(points, thin_half_width).size
  if near >= short_run and 3 * near >= 2 * points.size {
    if search.take_streak(likely, cluster, picture) is some(streak) { found.push(streak) }
    if search.unused.size < least_votes { return found }
  }

  var votes = Hough.new(search.unused)
  while votes.strongest_line(search.unused) is some(line) {
    if search.take_streak(line, cluster, picture) is some(streak) { found.push(streak) }
  }

  found
}

// Uses up the line's best run, and returns it if it's a streak.
fn Search.take_streak(edit self, voted: Line, glints: [Glint], picture: Frame) -> Streak? {
  var run =
    @widened(@fitted_run(voted, usual_half_width) else panic("unused points are on the line"))
  var streak = @judge(run, glints, picture)

  // A star beside a short, thin streak pulls the fit away from it.
  if streak is none
      and run.members.size < short_run
      and @fitted_run(voted, thin_half_width) is some(thin) {
    streak = @judge(thin, glints, picture)
    if streak is not none { run = thin }
  }

  for i in run.members { @is_used[i] = true }
  @unused.clear()
  for i, point in @points {
    if not @is_used[i] { @unused.push(point) }
  }

  streak
}

// Votes from other streaks may have tilted the line, so it's fitted again to its run alone.
fn Search.fitted_run(self, voted: Line, half_width: i32) -> Run? {
  rough = try @best_run(voted, half_width)
  @best_run(fit_line(@unused_in(rough)), half_width) else rough
}

// A run that fills its line is part of a wider streak. Each fit to more of that is nearer its axis.
fn Search.widened(self, take narrow: Run) -> Run {
  var run = narrow
  for round in 0..most_widenings {
    half_width = min((run.double_width + 7) / 4, greatest_half_width)
    if round == 0 and half_width <= usual_half_width { break }
    wider = @best_run(fit_line(@unused_in(run)), i32(half_width)) else break
    if wider == run { break }
    run = wider
  }

  run
}

fn Search.unused_in(self, run: Run) -> List<Point> {
  run.members.filter(i => not @is_used[i]).map(i => @points[i])
}

fn Search.judge(self, run: Run, glints: [Glint], picture: Frame) -> Streak? {
  // A run of mostly used points is only the edge of a streak that's been found.
  if 2 * run.members.count(i => not @is_used[i]) <= run.members.size { return none }
  Outline.new(run.members.map(i => glints[i]), picture).streak(picture)
}

fn fit_line(points: [Point]) -> Line { Line.on(Axis.through(points)) }

// Points near a line with no gap between them. `members` has their indexes. The width is in half
// pixels. It's that at an average unused point, so a tail of specks hardly lessens it.
data Run { members: List<Size>, double_width: Size }

// Returns the run that has the most unused points, if any has one. Used points still fill gaps, so
// that a streak isn't cut where another crosses it.
fn Search.best_run(self, line: Line, half_width: i32) -> Run? {
  near = line.indexes_near(@points, half_width)
  places = near.map(i => line.direction.along(@points[i]))
  (start, end) = (try places.min(), try places.max())
  var stations = List.filled(end - start + 1, Station {})
  for k, place in places {
    stations[place - start].points += 1
    stations[place - start].unused += u16(Int(not @is_used[near[k]]))
  }

  (first, last) = try fullest_stretch(stations)
  var members = List<Size>()
  for k, place in places {
    if first <= place - start <= last { members.push(near[k]) }
  }

  stretch = stations[first..=last]
  squares = stretch.sum(station => Int(station.unused).pow(2))
  Run { members, double_width: 2 * squares / stretch.sum(station => Int(station.unused)) }
}

// The points that are beside one pixel of a line.
data Station { points: u16 = 0, unused: u16 = 0 }

// Returns the first and last stations of the earliest run that has the most unused points.
fn fullest_stretch(stations: [Station]) -> (Int, Int)? {
  var best: (Int, Int)? = none, most = 0, first = 0, last = 0, unused = 0
  for at, station in stations {
    if station.points == 0 { continue }
    if at - last > longest_gap + 1 {
      if unused > most { (best, most) = (some((first, last)), unused) }
      (first, unused) = (at, 0)
    }

    last = at
    unused += station.unused
  }

  if unused > most { (first, last) } else { best }
}
