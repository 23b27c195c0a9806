// These check the tables themselves, for every phase, so they hold for any patch.
import ./bounds { filter_of, plus, rounding, score_error, slopes_of, unpacked }

test "no probe counts the sky, or overflows on a dim patch" {
  Probe { high, low, across, down } = probes[each(0..phase_count)]
  for probe in [high, low, across, down].map(halves => unpacked(halves, 1)) {
    expect probe.sum() == 0.0
    expect 4095.0 * probe.map(weight => weight.abs()).sum() < F64(i32.max_value())
  }
}

// The difference between two filters is some of each slope, some of the filter and a remainder. So
// a patch's two scores differ by at least `own * score - tilt * lean - remainder * rest`.
test "a patch that leans less than it may scores higher than any rival could, even with rounding" {
  phase = each(0..phase_count)
  filter = filter_of(phase)
  (lean, share_of_rest) =
    (F64(leans[phase / 16][phase % 16]), F64(remainders[phase / 16][phase % 16]))
  for rival in 0..phase_count {
    if rival == phase { continue }
    var remainder = plus(filter, -1.0, filter_of(rival)), tilt = 0.0
    for slope in slopes_of(phase) {
      amount = bounds.dot(remainder, slope) / bounds.dot(slope, slope)
      remainder = plus(remainder, -amount, slope)
      tilt += amount.abs()
    }

    // The estimate itself is allowed 100 roundings.
    error = score_error(phase) + score_error(rival) + 100.0 * rounding
    own = bounds.dot(remainder, filter)
    leeway = if fit.window_around(phase).has(rival) { 1.0 } else { F64(window_leeway) }
    expect tilt * lean * leeway <= own - error
    expect (own - error) * share_of_rest >= bounds.length(plus(remainder, -own, filter)) + error
  }
}
