// Looks at the picture on both sides of a streak. The sky is judged a tile at a time, so the edge
// of a cloud or of the moon leaves a strip of glints, but that only has sky on one side.
import ./axis { Axis, Vector }
import ./frame { Point, bright }
import ./tiles { Tiles }

// These are pixels from the axis. A thin streak has ended by the first, and any streak by the
// second.
const thin_radius = 3
const widest_radius = 9

// A cloud's light is still fading this far out.
const cloud_radius = 24

// This leaves room for noise, and for what's left of a soft edge.
const least_fall = bright * 2 / 3

const sample_count = 9

// What's on one side. The picture may end before any sky is reached.
type Flank = sky | lit | outside

// Some points along a streak, and the way to one side of it.
type View { samples: [Point], outward: Vector, picture: read Tiles }

// `core` has a point for each place along the streak.
pub fn are_sky(core: [Point], axis: Axis, width: F64, picture: Tiles) -> Bool {
  samples = List.filled_by(sample_count, i => core[(2 * i + 1) * core.size / (2 * sample_count)])
  Vector { x, y } = axis.direction
  left = View { samples, outward: Vector { x: y, y: -x }, picture }
  right = View { samples, outward: Vector { x: -y, y: x }, picture }
  is_thin = width < 4.0
  match (left.flank(), right.flank()) {
    (:sky, :sky) => (left.is_sharp() and right.is_sharp()) or not is_crest(left, right)
    (:sky, :outside) => is_thin and left.is_sharp()
    (:outside, :sky) => is_thin and right.is_sharp()
    else => false
  }
}

fn View.flank(self) -> Flank {
  for distance in 1..=widest_radius {
    if (@fall(distance) else return :outside) >= least_fall { return :sky }
  }

  :lit
}

// A thin streak along the picture's edge ends at once, unlike a glow that rises toward that edge.
fn View.is_sharp(self) -> Bool {
  close = @fall(thin_radius) else return true
  close >= least_fall and 4 * close >= 3 * (@fall(widest_radius) else close)
}

// A band of cloud goes on fading on both sides, as far as the picture shows.
fn is_crest(left: View, right: View) -> Bool {
  fades = [left.fades_on(), right.fades_on()]
  fades.has(true) and not fades.has(false)
}

fn View.fades_on(self) -> Bool? {
  near = try @fall(widest_radius)
  (try @fall(cloud_radius)) - near >= max(least_fall, near / 2)
}

// How much darker the picture usually is, this far to the side of the samples. It's none if that's
// nearly all outside the picture.
fn View.fall(self, distance: Int) -> Int? {
  dx = (F64(distance) * @outward.x).round().to_int() else never
  dy = (F64(distance) * @outward.y).round().to_int() else never
  var falls = @samples.filter_map(point => {
    (try @picture.light_at(point.x, point.y)) - (try @picture.light_at(point.x + dx, point.y + dy))
  })

  if falls.size < sample_count / 3 { return none }
  falls.sort()
  falls[falls.size / 2]
}
