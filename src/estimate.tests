import random
import ./bounds { filter_of, length, plus, rounding, slopes_of, unpacked }
import ./fit
import ./samples

fn estimates_for(batch: [List<u16>]) -> Estimates {
  var stars = [[[u16(0); 32]; 2]; batch_size]
  for i, pixels in batch { stars[i] = patches.load(pixels, 8) }
  estimate(stars)
}

test "what an estimate is sure of is true" (seed: Int) {
  var rng = random.new(seed)
  batch = List.filled_by(batch_size, _ => samples.any_patch(2200, edit rng))
  found = estimates_for(batch)
  for i, pixels in batch {
    var patch = [F32(0); patch_size]
    for at, pixel in pixels { patch[at] = F32(pixel) }
    exact = fit.best(fit.centered(patch))
    if (found.close >> i) & 1 == 1 and exact is some(star) {
      expect fit.window_around(found.phases[i]).has(star.phase)
    }

    if (found.certain >> i) & 1 == 1 {
      expect exact is some(star)
        and star.phase == found.phases[i]
        and (F64(found.brightness[i]) / F64(star.brightness) - 1.0).abs() < 56.0 / 16_777_216.0
    }
  }
}

test "it's sure of a clean star, unless one of the batch is too bright" {
  first = each(0, 16, 32, 48)
  var batch = optics.star_images[first..][..batch_size].map(
    image => image.map(share => u16((1000.0 + 800.0 * share).to_int_clamped(0, 65_535)))
  )
  expect estimates_for(batch).certain == 0xffff
  batch[3][27] = 4096
  expect estimates_for(batch) is Estimates { certain: 0, close: 0, .. }
}

// weights.tests shows that any patch which meets these conditions has the phase.
test "it's only sure of a patch that meets the tables' conditions" (seed: Int) {
  var rng = random.new(seed)
  batch = List.filled_by(batch_size, _ => samples.any_patch(2200, edit rng))
  found = estimates_for(batch)
  for i, pixels in batch {
    phase = Int(found.phases[i])
    patch = pixels.map(pixel => F64(pixel) - F64(pixels.sum(each => Int(each))) / 64.0)
    score = bounds.dot(patch, filter_of(phase))
    rest = length(plus(patch, -score, filter_of(phase)))
    lean = slopes_of(phase).map(slope => bounds.dot(patch, slope).abs()).max() else never
    most_lean = F64(weights.leans[phase / 16][phase % 16]) * (
      score - F64(weights.remainders[phase / 16][phase % 16]) * rest
        + 100.0 * rounding * length(patch)
    )
    if (found.close >> i) & 1 == 1 { expect lean < F64(weights.window_leeway) * most_lean }
    if (found.certain >> i) & 1 == 1 {
      expect lean < most_lean
      expect score / length(patch) > F64(least_explained).sqrt() - 100.0 * rounding
    }
  }
}

test "the roundings in a brightness can't add up to the error that's allowed for" {
  phase = each(0..64)
  two_digits =
    plus(unpacked(probes[phase].high, scale), 1.0, unpacked(probes[phase].low, scale * low_scale))
  filter = filter_of(phase)

  // A patch's mean is zero, so the filter's doesn't count.
  table_error = length(plus(filter.map(weight => weight - filter.sum() / 64.0), -1.0, two_digits))

  // The estimate rounds its score twice and its brightness twice. The fit rounds its own once.
  error = (bounds.score_error(phase) + table_error) / F64(least_explained).sqrt() + 5.0 * rounding
  expect error < 56.0 * rounding
}
