// Looks at the picture on both sides of a streak. The sky is judged a tile at a time, so the edge
// of a cloud or of the moon leaves a strip of glints, but that only has sky on one side.
import ./axis { Axis, Vector }
import ./frame { Point, bright }
import ./tiles { Tiles }

// These are pixels from the axis. A thin streak has ended by the first, and any streak by the
// second.
const thin_radius = 3
const widest_radius = 9

const sample_count = 9

// What's on one side. The picture may end before any sky is reached.
type Flank = sky | lit | outside

// Some points along a streak, and the way to one side of it.
type View { samples: [Point], outward: Vector, picture: read Tiles }

// `core` has a point for each place along the streak.
pub fn are_sky(core: [Point], axis: Axis, picture: Tiles) -> Bool {
  samples = List.filled_by(sample_count, i => core[(2 * i + 1) * core.size / (2 * sample_count)])
  Vector { x, y } = axis.direction
  left = View { samples, outward: Vector { x: y, y: -x }, picture }
  right = View { samples, outward: Vector { x: -y, y: x }, picture }
  match (left.flank(), right.flank()) {
    (:sky, :sky) => true
    (:sky, :outside) => left.is_sharp()
    (:outside, :sky) => right.is_sharp()
    else => false
  }
}

fn View.flank(self) -> Flank {
  for distance in 1..=widest_radius {
    if (@fall(distance) else return :outside) >= bright / 2 { return :sky }
  }

  :lit
}

// A thin streak along the picture's edge ends at once, unlike a glow that rises toward that edge.
fn View.is_sharp(self) -> Bool {
  close = @fall(thin_radius) else return true
  close >= bright / 2 and 4 * close >= 3 * (@fall(widest_radius) else close)
}

// How much darker the picture usually is, this far to the side of the samples. It's none if that's
// nearly all outside the picture.
fn View.fall(self, distance: Int) -> Int? {
  dx = (F64(distance) * @outward.x).round().to_int() else never
  dy = (F64(distance) * @outward.y).round().to_int() else never
  var falls = @samples.filter_map(point => {
    (try @picture.light_at(point.x, point.y)) - (try @picture.light_at(point.x + dx, point.y + dy))
  })

  if falls.size < sample_count / 3 { return none }
  falls.sort()
  falls[falls.size / 2]
}
