// Looks at the picture on both sides of a streak. The sky is judged a tile at a time, so the edge
// of a cloud or of the moon leaves a strip of glints, but that only has sky on one side.
import ./axis { Axis, Vector }
import ./frame { Point, bright }
import ./tiles { Tiles }

// These are pixels from the axis. A thin streak has ended by the first, and any streak by the
// second.
const thin_radius = 3
const widest_radius = 9

// A cloud's light is still fading this far out.
const cloud_radius = 24

// This leaves room for noise, and for what's left of a soft edge.
const least_fall = bright * 2 / 3

const sample_count = 9

// What's on one side. The picture may end before any sky is reached.
type Flank = sky | lit | outside

// Some points along a streak, and the way to one side of it.
type View { samples: [Point], outward: Vector, calibrated: read Tiles }

// `core` has a point for each place along the streak.
pub fn are_sky(core: [Point], axis: Axis, width: F64, calibrated: Tiles) -> Bool {
  samples = List.filled_by(sample_count, i => core[(2 * i + 1) * core.size / (2 * sample_count)])
  Vector { x, y } = axis.direction
  left = View { samples, outward: Vector { x: y, y: -x }, calibrated }
  right = View { samples, outward: Vector { x: -y, y: x }, calibrated }
  if left.is_sharp() and right.is_sharp() { return true }
  is_thin = width < 4.0
  match (left.flank(), right.flank()) {
    (:sky, :sky) => not is_crest(left, right)
    (:sky, :outside) => is_thin and left.is_sharp()
    (:outside, :sky) => is_thin and right.is_sharp()
    else => false
  }
}

fn View.flank(self) -> Flank {
  for steps in 1..=@steps_to(widest_radius) {
    if (@fall(steps) else return :outside) >= least_fall { return :sky }
  }

  :lit
}

// A thin streak along the picture's edge ends at once, unlike a glow that rises toward that edge.
fn View.is_sharp(self) -> Bool {
  close = @fall(@steps_to(thin_radius)) else return false
  close >= least_fall and 4 * close >= 3 * (@fall(@steps_to(widest_radius)) else close)
}

// A band of cloud goes on fading on both sides, as far as the picture shows.
fn is_crest(left: View, right: View) -> Bool {
  fades = [left.fades_on(), right.fades_on()]
  fades.has(true) and not fades.has(false)
}

fn View.fades_on(self) -> Bool? {
  far = try @fall(@steps_to(cloud_radius))

  // The deepest fall counts, since a wire may run beside the streak.
  near = try List.filled_by(@steps_to(widest_radius), i => @fall(i + 1) else 0).max()
  far - near >= max(least_fall, near / 2)
}

// A step goes one pixel across or down, and never both, so that it misses no thin line of sky.
fn View.steps_to(self, radius: Int) -> Int { nearest(F64(radius) * @steps_a_pixel()) }

fn View.steps_a_pixel(self) -> F64 { @outward.x.abs() + @outward.y.abs() }

fn nearest(x: F64) -> Int { x.round().to_int() else panic("a direction is finite") }

// How much darker the picture usually is, this many steps to the side of the samples. It's none if
// that's nearly all outside the picture.
fn View.fall(self, steps: Int) -> Int? {
  dx = nearest(F64(steps) * @outward.x / @steps_a_pixel())
  dy = (steps - dx.abs()) * if @outward.y < 0.0 { -1 } else { 1 }
  var falls = @samples.filter_map(point => {
    (try @calibrated.light_at(point.x, point.y))
      - (try @calibrated.light_at(point.x + dx, point.y + dy))
  })

  if falls.size < sample_count / 3 { return none }
  falls.sort()
  falls[falls.size / 2]
}
