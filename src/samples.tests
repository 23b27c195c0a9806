// Inputs for tests that a generated night doesn't have.
import random

// A patch with a star of any brightness up to `most`. It's often just halfway between two phases,
// and sometimes outside them all. It may have no noise, or far too much.
pub fn any_patch(most: Int, edit rng: random.Rng) -> List<u16> {
  (x, y) = (2.75 + F64(rng.below(24)) / 16.0, 2.75 + F64(rng.below(24)) / 16.0)
  (brightness, sky) = (F64(rng.below(most)), F64(rng.below(3) * 700))
  (noise, tilt) = ([1, 4, 64, 400][rng.below(4)], F64(rng.below(3) * rng.below(8)))
  List.filled_by(64, at => {
    spread = 1.0 + ((F64(at % 8) - x).powi(2) + (F64(at / 8) - y).powi(2)) / 3.0
    light = sky + tilt * F64(at % 8 - at / 8) + brightness / spread.powi(3) + F64(rng.below(noise))
    u16(light.to_int_clamped(0, 65_535))
  })
}
