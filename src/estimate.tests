import random
import ./fit
import ./samples

fn estimates_for(batch: [List<u16>]) -> Estimates {
  var stars = [[[u16(0); 32]; 2]; batch_size]
  for i, pixels in batch { stars[i] = patches.load(pixels, 8) }
  estimate(stars)
}

test "what an estimate is sure of is true" (seed: Int) {
  var rng = random.new(seed)
  batch = List.filled_by(batch_size, _ => samples.any_patch(2200, edit rng))
  found = estimates_for(batch)
  for i, pixels in batch {
    var patch = [F32(0); patch_size]
    for at, pixel in pixels { patch[at] = F32(pixel) }
    exact = fit.best(fit.centered(patch))
    if (found.close >> i) & 1 == 1 and exact is some(star) {
      expect fit.window_around(found.phases[i]).has(star.phase)
    }

    if (found.certain >> i) & 1 == 1 {
      expect exact is some(star)
        and star.phase == found.phases[i]
        and (F64(found.brightness[i]) / F64(star.brightness) - 1.0).abs() < 56.0 / 16_777_216.0
    }
  }
}

test "it's sure of a clean star, unless one of the batch is too bright" {
  first = each(0, 16, 32, 48)
  var batch = optics.star_images[first..][..batch_size].map(
    image => image.map(share => u16((1000.0 + 800.0 * share).to_int_clamped(0, 65_535)))
  )
  expect estimates_for(batch).certain == 0xffff
  batch[3][27] = 4096
  expect estimates_for(batch) is Estimates { certain: 0, close: 0, .. }
}
