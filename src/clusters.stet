// Splits a frame's glints into clusters that no streak could run between. Most of a real sky's are
// lone stars or grain, and searching each cluster alone keeps the work in step with their number.
import graph { UnionFind }
import ./frame { Glint }

// A streak carries on across a gap of this many pixels.
pub const longest_gap = 2

// Two glints are in one cluster if they're no further apart than this, across and down.
const reach = longest_gap + 1

// Glints of one row that are in reach of each other. They end at `end` in the frame's list.
data Span { y: Int, left: Int, right: Int, start: Size, end: Size }

// Returns the clusters that have at least `least_size` glints. Like the glints, they go row by row.
pub fn split(glints: [Glint], least_size: Size) -> List<List<Glint>> {
  if glints.size < least_size { return [] }
  spans = spans_of(glints)
  var sets = linked(spans), sizes = List.filled(spans.size, 0)
  roots = List.filled_by(spans.size, i => sets.find(i))
  for i, span in spans { sizes[roots[i]] += span.end - span.start }

  var clusters = List<List<Glint>>(), places = List.filled(spans.size, 0)
  for i, span in spans {
    root = roots[i]
    if sizes[root] < least_size { continue }
    if root == i {
      places[root] = clusters.size
      clusters.push([])
      clusters[places[root]].reserve(sizes[root])
    }

    clusters[places[root]].extend(glints[span.start..span.end])
  }

  clusters
}

fn spans_of(glints: [Glint]) -> List<Span> {
  var spans = List<Span>()
  for i, glint in glints {
    (x, y) = (Int(glint.point.x), Int(glint.point.y))
    if edit spans.last() is some(span) and span.y == y and x - span.right <= reach {
      (span.right, span.end) = (x, i + 1)
    } else {
      spans.push(Span { y, left: x, right: x, start: i, end: i + 1 })
    }
  }

  spans
}

// Joins each span to those that it reaches in the rows above. A set's root is its first span.
fn linked(spans: [Span]) -> UnionFind {
  var sets = UnionFind.new()
  for rise in 1..=reach {
    var passed: Size = 0
    for i, span in spans {
      y = span.y - rise
      while (spans[passed].y, spans[passed].right) < (y, span.left - reach) { passed += 1 }
      for above in passed..i {
        if spans[above].y != y or spans[above].left > span.right + reach { break }
        _ = sets.union(above, i)
      }
    }
  }

  sets
}
