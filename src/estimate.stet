// Estimates the fits of sixteen stars at once, and says which estimates `fit.best` is sure to agree
// with.
//
// It guesses a star's phase, and scores just that one. It also measures how the patch leans along
// two slopes, which lead to the neighboring phases, and how much of it is left unexplained. Any
// other phase's filter is a mix of this one's, the slopes and a small remainder, so those numbers
// put a limit on its score.
import masks { bitmask_x16, bitmask_x32 }
import ./optics { patch_size, phases_per_side }
import ./patches { Halves, batch_size }
import ./weights { centroid, low_scale, probes, scale }
import ./vectors {
  Floats, Integers, Weights, add_products, floats, integers, look_up, totals, words,
}

// Each star has a lane, and a bit in the masks.
pub data Estimates {
  phases: Integers,
  brightness: Floats,  // If `certain`, within 56 parts in 2^24 of the fit's.
  certain: u16,        // There's a fit, and it has this phase.
  close: u16,          // The best phase is in `fit.window_around` this one.
}

// Sums of pixels below this fit in an i32, as do those of their squares.
const pixel_limit = 4096

// The error in a brightness is only as small as promised if the fit explains this much of the
// patch.
const least_explained: F32 = 0.8

pub inline fn estimate(stars: [Halves; batch_size]) -> Estimates {
  phases = guess_phases(stars)
  high = totals(i => dot(probes[phases[i]].high, stars[i]))
  low = totals(i => dot(probes[phases[i]].low, stars[i]))
  across = totals(i => dot(probes[phases[i]].across, stars[i]))
  down = totals(i => dot(probes[phases[i]].down, stars[i]))
  energy = energies(stars)

  score = floats(k => (F32(high[k]) + F32(low[k]) / F32(low_scale)) / F32(scale))
  lean = floats(k => max(F32(across[k]).abs(), F32(down[k]).abs()) / F32(scale))

  // The extra energy covers the rounding in this difference.
  rest = floats(k => (1.00001 * energy[k] - score[k] * score[k]).sqrt())
  unit_brightness = look_up(weights.unit_brightness, phases)
  brightness = floats(k => score[k] * unit_brightness[k])
  (leans, remainders) = (look_up(weights.leans, phases), look_up(weights.remainders, phases))
  most_lean = floats(k => leans[k] * (score[k] - remainders[k] * rest[k]))

  is_strong =
    bitmask_x16(k => (score[k] * score[k] > least_explained * energy[k]) & (brightness[k] < 8000.0))
  certain = bitmask_x16(k => lean[k] < most_lean[k])
  close = bitmask_x16(k => lean[k] < weights.window_leeway * most_lean[k])
  valid = if are_all_dim(stars) { u16.max_value() } else { 0 }
  Estimates { phases, brightness, certain: certain & is_strong & valid, close: close & valid }
}

// A wrong guess only costs time.
inline fn guess_phases(stars: [Halves; batch_size]) -> Integers {
  light = totals(i => add_products([0; 16], centroid.light, stars[i][0]))
  across = totals(i => add_products([0; 16], centroid.across, stars[i][0]))
  down = totals(i => add_products([0; 16], centroid.down, stars[i][0]))
  per_light = floats(k => 1.0 / F32(light[k]))
  integers(
    k => nearest_step(F32(down[k]) * per_light[k]) * phases_per_side
      + nearest_step(F32(across[k]) * per_light[k])
  )
}

inline fn nearest_step(from_middle: F32) -> i32 {
  i32((from_middle + F32(phases_per_side / 2)).to_int_clamped(0, phases_per_side - 1))
}

inline fn dot(weights: [Weights; 2], star: Halves) -> Integers {
  add_products(add_products([0; 16], weights[0], star[0]), weights[1], star[1])
}

// Each patch's sum of squared differences from its mean. Nothing wraps if they're all dim.
inline fn energies(stars: [Halves; batch_size]) -> Floats {
  sum = totals(i => dot([[1; 32]; 2], stars[i]))
  squares = totals(i => dot([vectors.signed(stars[i][0]), vectors.signed(stars[i][1])], stars[i]))
  floats(k => {
    // Starting from the nearest whole mean leaves nothing large to cancel in floating point.
    mean = (sum[k] +% patch_size / 2) >> 6
    rest = sum[k] -% mean * patch_size
    F32(squares[k] -% mean *% (sum[k] +% rest)) - F32(rest) * F32(rest) / F32(patch_size)
  })
}

inline fn are_all_dim(stars: [Halves; batch_size]) -> Bool {
  var all_bits = [u16(0); 32]
  for i in 0..batch_size {
    all_bits = words(k => all_bits[k] | stars[i][0][k] | stars[i][1][k])
  }

  bitmask_x32(k => all_bits[k] >= pixel_limit) == 0
}
