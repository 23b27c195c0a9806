// The streak-finding stage. It splits the bright pixels into clusters, and judges one that's a
// single straight piece as it stands. Any other is a tangle, which is taken apart a line at a time.
// That takes votes, so crossing meteors make this stage expensive.
import ./axis { Axis }
import ./clusters { longest_gap }
import ./frame { Bounds, Frame, Glint, Streak }
import ./hough { Hough, least_votes }
import ./lines { Line }
import ./outline { Outline, least_length, least_reach }
import ./tangle { Tangle }

// A mast may hide some pixels of the shortest streak.
const least_glints = least_length - longest_gap

// Returns the frame's streaks, longest first.
pub fn find(picture: Frame) -> List<Streak> {
  var found =
    clusters.in_frame(picture, least_glints).flat_map(cluster => find_in(cluster, picture))
  found.sort_by_int(streak => -streak.ends.0.squared_distance(streak.ends.1))
  found
}

fn find_in(cluster: [Glint], picture: Frame) -> List<Streak> {
  bounds = Bounds.of(cluster.map(glint => glint.point))
  if F64(bounds.width - 1).hypot(F64(bounds.height - 1)) < least_reach { return [] }
  whole = Outline.new(cluster, picture)
  if whole.is_one_piece() and whole.streak(picture) is some(streak) { return [streak] }
  untangle(cluster, whole.axis, picture)
}

// Takes the strongest line again and again, each time among the points that no earlier one used.
fn untangle(cluster: [Glint], axis: Axis, picture: Frame) -> List<Streak> {
  var tangled = Tangle.new(cluster, picture), found = List<Streak>()

  // Most tangles are one streak and a few stars, and need no votes to find it.
  likely = Line.on(axis)
  if tangled.lies_along(likely) {
    if tangled.take_streak(likely) is some(streak) { found.push(streak) }
    if tangled.unused.size < least_votes { return found }
  }

  var votes = Hough.new(tangled.unused)
  while votes.strongest_line(tangled.unused) is some(line) {
    if tangled.take_streak(line) is some(streak) { found.push(streak) }
  }

  found
}
