// Plain arithmetic in 64-bit floats, for checking the error bounds that estimates rest on.
import ./fit
import ./patches
import ./vectors { Weights }
import ./weights { probes, scale }

// The most that rounding to a 32-bit float can change a number, as a share of it.
pub const rounding = 1.0 / 16_777_216.0

// Like all the lists here, it has a number for each pixel of a patch, row by row.
pub fn filter_of(phase: Int) -> List<F64> { fit.filters.map(row => F64(row[phase])) }

pub fn unpacked(halves: [Weights; 2], divisor: Int) -> List<F64> {
  var shape = List.filled(64, 0.0)
  for at in 0..64 {
    shape[patches.pixel_in(at / 32, at % 32)] = F64(halves[at / 32][at % 32]) / F64(divisor)
  }

  shape
}

pub fn slopes_of(phase: Int) -> List<List<F64>> {
  [probes[phase].across, probes[phase].down].map(slope => unpacked(slope, scale))
}

pub fn dot(a: [F64], b: [F64]) -> F64 { List.filled_by(a.size, at => a[at] * b[at]).sum() }

pub fn length(shape: [F64]) -> F64 { dot(shape, shape).sqrt() }

// Returns `a + times * b`.
pub fn plus(a: [F64], times: F64, b: [F64]) -> List<F64> {
  List.filled_by(a.size, at => a[at] + times * b[at])
}

// The most that `fit.best` can get a score wrong by, as a share of the patch's length. It rounds
// each product, and each partial sum, which is at most the length of the filter so far.
pub fn score_error(phase: Int) -> F64 {
  filter = filter_of(phase)
  rounding * (1.0 + List.filled_by(64, at => length(filter[..=at])).sum())
}
