// The tables that stars are estimated with. They're all worked out as the program is built.
import ./fit
import ./optics { patch_size, phase_count, phases_per_side }
import ./patches
import ./vectors { Floats, Weights }

// A filter or a slope has this length once it's in whole numbers.
pub const scale = 1 << 15
pub const low_scale = 1 << 13

// A phase beats some rivals if the patch leans by less than `lean * (score - remainder * rest)`
// along both slopes, where `rest` is the length of what its filter leaves unexplained.
data Lead { lean: F32, remainder: F32 }

// One phase's filter, as two digits, and its slopes. Each adds up to zero, so the sky doesn't
// count.
pub data Probe { high: [Weights; 2], low: [Weights; 2], across: [Weights; 2], down: [Weights; 2] }

// Weights for a patch's middle rows. `across` or `down` over `light` is about how many phases the
// star is from the middle one.
pub data Centroid { light: Weights, across: Weights, down: Weights }

// A value for each pixel of a patch, in the order of their lanes.
type Shape = List<F64>

const filters = List.filled_by(phase_count, phase => {
  centered(
    List.filled_by(patch_size, at => F64(fit.filters[patches.pixel_in(at / 32, at % 32)][phase]))
  )
})

pub const probes = List.filled_by(phase_count, probe_for)
pub const centroid = make_centroid()

// The brightness of a star whose score is 1.
pub const unit_brightness = by_phase(phase => 1.0 / fit.outline_norms[phase])

// Each phase's lead over all the others.
const leads = List.filled_by(phase_count, phase => lead_over_all(phase, rival => rival != phase))
pub const leans = by_phase(phase => leads[phase].lean)
pub const remainders = by_phase(phase => leads[phase].remainder)

// A patch may lean this many times as far before a phase outside the window could win.
pub const window_leeway = List
    .filled_by(phase_count, phase => {
      lead_over_all(phase, rival => not fit.window_around(phase).has(rival)).lean
        / leads[phase].lean
    })
    .min()
  else panic("there are phases")

fn by_phase(value: fn(Int) -> F32) -> [Floats; 4] {
  var quarters = [[F32(0); 16]; 4]
  for phase in 0..phase_count { quarters[phase / 16][phase % 16] = value(phase) }
  quarters
}

fn probe_for(phase: Int) -> Probe {
  filter = times(filters[phase], F64(scale))
  high = rounded(filter)
  Probe {
    high: halves(high),
    low: halves(rounded(times(less(filter, high), F64(low_scale)))),
    across: halves(slope(phase, 1)),
    down: halves(slope(phase, phases_per_side)),
  }
}

fn lead_over_all(phase: Int, is_rival: fn(Int) -> Bool) -> Lead {
  slopes = [1, phases_per_side].map(stride => times(slope(phase, stride), 1.0 / F64(scale)))
  var least = Lead { lean: F32.infinity(), remainder: 0.0 }
  for rival in 0..phase_count {
    if is_rival(rival) {
      least = least.and_also(lead_over(filters[rival], filters[phase], slopes))
    }
  }

  least
}

// Takes the slopes and then the filter out of the difference between two filters. What remains is
// at right angles to the filter, so it can only pick up the part of a patch that's unexplained.
fn lead_over(rival: Shape, filter: Shape, slopes: [Shape]) -> Lead {
  var difference = less(filter, rival)
  tilt = take_out(edit difference, slopes[0]).abs() + take_out(edit difference, slopes[1]).abs()

  // Two scores in floating point can each be off by 65 parts in 2^24 of the patch's length, which
  // is at most its score plus the rest. This allows for twice that, to cover the estimate's own
  // rounding.
  slack = 2e-5
  advantage = take_out(edit difference, filter) - slack
  if advantage <= 0.0 { panic("two phases are too alike to tell apart") }
  Lead { lean: F32(advantage / tilt), remainder: F32((length(difference) + slack) / advantage) }
}

fn Lead.and_also(self, other: Lead) -> Lead {
  Lead { lean: min(@lean, other.lean), remainder: max(@remainder, other.remainder) }
}

// How the filter changes toward the phases that are `stride` before and after this one.
fn slope(phase: Int, stride: Int) -> Shape {
  step = phase / stride % phases_per_side
  before = if step > 0 { phase - stride } else { phase }
  after = if step < phases_per_side - 1 { phase + stride } else { phase }
  var change = less(filters[after], filters[before])
  _ = take_out(edit change, filters[phase])
  rounded(times(change, F64(scale) / length(change)))
}

fn make_centroid() -> Centroid {
  light = times(blend(_ => 1.0), 20.0)
  Centroid {
    light: lanes(rounded(light)),
    across: moment(1, light),
    down: moment(phases_per_side, light),
  }
}

// Scaled by least squares, so that the guesses for the filters themselves come out best.
fn moment(stride: Int, light: Shape) -> Weights {
  steps = List.filled_by(
    phase_count,
    phase => F64(phase / stride % phases_per_side) - F64(phases_per_side - 1) / 2.0,
  )
  shape = blend(phase => steps[phase])
  guesses = filters.map(filter => dot(shape, filter[..32]) / dot(light, filter[..32]))
  lanes(rounded(times(shape, dot(steps, guesses) / dot(guesses, guesses))))
}

// Mixes the middle rows of all the filters.
fn blend(share: fn(Int) -> F64) -> Shape {
  var sum = List.filled(32, 0.0)
  for phase, filter in filters {
    for at in 0..32 { sum[at] += share(phase) * filter[at] }
  }

  centered(sum)
}

// Removes the part of `shape` that's a multiple of `axis`, and returns which multiple it was.
fn take_out(edit shape: Shape, axis: Shape) -> F64 {
  multiple = dot(shape, axis) / dot(axis, axis)
  for at in 0..shape.size { shape[at] -= multiple * axis[at] }
  multiple
}

// Carries each rounding error on to the next value, so that a sum of zero stays zero.
fn rounded(shape: Shape) -> Shape {
  var error = 0.0
  shape.map(value => {
    whole = (value + error).round()
    error += value - whole
    whole
  })
}

fn centered(shape: Shape) -> Shape {
  mean = shape.sum() / F64(shape.size)
  shape.map(value => value - mean)
}

fn times(shape: Shape, factor: F64) -> Shape { shape.map(value => value * factor) }

fn less(a: Shape, b: Shape) -> Shape { List.filled_by(a.size, at => a[at] - b[at]) }

fn length(shape: Shape) -> F64 { dot(shape, shape).sqrt() }

fn dot(a: [F64], b: [F64]) -> F64 {
  var sum = 0.0
  for at in 0..a.size { sum += a[at] * b[at] }
  sum
}

fn halves(shape: Shape) -> [Weights; 2] { [lanes(shape[..32]), lanes(shape[32..])] }

fn lanes(wholes: [F64]) -> Weights {
  var made = [i16(0); 32]
  for k in 0..32 {
    made[k] = i16(wholes[k].to_int() else panic("a weight is finite"))
  }

  made
}
