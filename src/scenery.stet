// Leaves out what stands still. A meteor moves, so a pixel that's bright twice in a row is scenery.
import ./frame { Glint, Point }

// All the points that were bright in the latest frame, row by row. It's none before the first.
pub type Scenery { lit: List<Point>? = none }
  claim if @lit is some(points) { go_by_rows(points) }

spec fn go_by_rows(points: [Point]) -> Bool {
  every i in 1..points.size { points[i - 1].rank() <= points[i].rank() }
}

// Whether the point would be ignored in the next frame.
pub spec fn Scenery.hides(self, point: Point) -> Bool {
  if @lit is some(points) { points.has(point) } else { true }
}

pub fn Scenery.new() -> Scenery {
  claim every point: Point { result.hides(point) }

  Scenery {}
}

// Takes all of the next frame's glints, and keeps those that weren't bright in the frame before.
// The first frame only shows what's there, so it keeps none. After that, it adds the points of the
// others to `ignored`.
pub fn Scenery.ignore(edit self, edit glints: List<Glint>, edit ignored: List<Point>) {
  proved require go_by_rows(glints.map(glint => glint.point))
  claim glints == (old glints).filter(glint => not (old self).hides(glint.point))

  // It remembers all of this frame, even what it ignored, and nothing older.
  claim every point: Point {
    @hides(point) == (old glints).any(glint => glint.point == point)
  }

  earlier = replace(edit @lit, some(glints.map(glint => glint.point)))
  glints = if earlier is some(points) { without(glints, points, edit ignored) } else { [] }
}

// Both lists go row by row, so one pass over each is enough.
fn without(glints: [Glint], points: [Point], edit ignored: List<Point>) -> List<Glint> {
  proved require go_by_rows(glints.map(glint => glint.point)), go_by_rows(points)
  claim result == glints.filter(glint => not points.has(glint.point))

  var kept = List<Glint>(), passed: Size = 0
  for at, glint in glints {
    invariant every i in 0..passed { at > 0 and points[i].rank() < glints[at - 1].point.rank() }

    while passed < points.size and points[passed].rank() < glint.point.rank() { passed += 1 }
    if passed == points.size or points[passed] != glint.point {
      kept.push(glint)
    } else {
      ignored.push(glint.point)
    }
  }

  kept
}
