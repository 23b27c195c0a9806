// Leaves out what stands still. A meteor moves, so a pixel that's bright twice in a row is scenery.
import ./frame { Glint, Point }

// All the points that were bright in the latest frame, row by row. It's none before the first.
pub type Scenery { pub readonly lit: List<Point>? = none }

pub fn Scenery.new() -> Scenery { Scenery {} }

// Takes all of the next frame's glints, and keeps those that weren't bright in the frame before.
// The first frame only shows what's there, so it keeps none.
pub fn Scenery.ignore(edit self, edit glints: List<Glint>) {
  earlier = replace(edit @lit, some(glints.map(glint => glint.point)))
  glints = if earlier is some(points) { without(glints, points) } else { [] }
}

// Both lists go row by row, so one pass over each is enough.
fn without(glints: [Glint], points: [Point]) -> List<Glint> {
  var kept = List<Glint>(), passed: Size = 0
  for glint in glints {
    while passed < points.size and points[passed].rank() < glint.point.rank() { passed += 1 }
    if passed == points.size or points[passed] != glint.point { kept.push(glint) }
  }

  kept
}
