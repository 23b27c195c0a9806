// Splits a frame's glints into clusters that no streak could run between. Most of a real sky's are
// lone stars or grain, and searching each cluster alone keeps the work in step with their number.
import graph { UnionFind }
import ./frame { Frame, Glint, Point }

// A streak carries on across a gap of this many pixels.
pub const longest_gap = 2

// Two glints are in one cluster if they're no further apart than this, across and down.
const reach = longest_gap + 1

// Pixels of one row that are in reach of each other. Their glints go from `start` to `end` in the
// list that's being split. A span may be all bridges, and then it has none.
data Span { y: Int, left: Int, right: Int, start: Size, end: Size }

// Returns the clusters that have at least `least_size` glints. Like the glints, they go row by row.
pub fn in_frame(picture: Frame, least_size: Size) -> List<List<Glint>> {
  if picture.ignored.is_empty() { return split(picture.glints, least_size) }

  // Something still that's three pixels thick, such as another meteor's last streak, may cross a
  // streak so slantwise that it leaves no gap along it. So a piece that could be half of a streak
  // reaches one ignored pixel further.
  var pieces = split(picture.glints, least_size / 2).flatten()
  pieces.sort_by_int(glint => glint.point.rank())
  split(pieces, least_size, bridges_from(pieces, picture))
}

// The ignored pixels that are just right of a glint or just below one, row by row.
fn bridges_from(glints: [Glint], picture: Frame) -> List<Point> {
  var bridges = List<Point>()
  for glint in glints {
    Point { x, y } = glint.point
    for point in [Point { x: x + 1, y }, Point { x, y: y + 1 }] {
      if picture.has_ignored(point) { bridges.push(point) }
    }
  }

  bridges.sort_by_int(point => point.rank())
  bridges
}

// A bridge links what's in reach of it, as a glint does, but it's no part of the cluster.
fn split(glints: [Glint], least_size: Size, bridges: [Point] = []) -> List<List<Glint>> {
  if glints.size < least_size { return [] }
  spans = spans_of(glints, bridges)
  var sets = linked(spans), sizes = List.filled(spans.size, 0)
  roots = List.filled_by(spans.size, i => sets.find(i))
  for i, span in spans { sizes[roots[i]] += span.end - span.start }

  var clusters = List<List<Glint>>(), places = List.filled(spans.size, 0)
  for i, span in spans {
    root = roots[i]
    if sizes[root] < least_size { continue }
    if root == i {
      places[root] = clusters.size
      clusters.push([])
      clusters[places[root]].reserve(sizes[root])
    }

    clusters[places[root]].extend(glints[span.start..span.end])
  }

  clusters
}

fn spans_of(glints: [Glint], bridges: [Point]) -> List<Span> {
  var spans = List<Span>(), passed: Size = 0
  for bridge in bridges {
    while passed < glints.size and glints[passed].point.rank() < bridge.rank() {
      add_pixel(edit spans, glints[passed].point, passed, passed + 1)
      passed += 1
    }

    add_pixel(edit spans, bridge, passed, passed)
  }

  for i in passed..glints.size { add_pixel(edit spans, glints[i].point, i, i + 1) }
  spans
}

inline fn add_pixel(edit spans: List<Span>, point: Point, start: Size, end: Size) {
  (x, y) = (Int(point.x), Int(point.y))
  if edit spans.last() is some(span) and span.y == y and x - span.right <= reach {
    (span.right, span.end) = (x, end)
  } else {
    spans.push(Span { y, left: x, right: x, start, end })
  }
}

// Joins each span to those that it reaches in the rows above. A set's root is its first span.
fn linked(spans: [Span]) -> UnionFind {
  var sets = UnionFind.new()
  for rise in 1..=reach {
    var passed: Size = 0
    for i, span in spans {
      y = span.y - rise
      while (spans[passed].y, spans[passed].right) < (y, span.left - reach) { passed += 1 }
      for above in passed..i {
        if spans[above].y != y or spans[above].left > span.right + reach { break }
        _ = sets.union(above, i)
      }
    }
  }

  sets
}
