// Why a buffer's old pixels never show: each band begins with a sky that doesn't depend on them.
part of camera

// Draws one band into two buffers, which may hold anything, and compares what comes out.
pub fn forgets_old_pixels(
  source: Camera,
  lens: Optics,
  exposure: Exposure,
  top: Size,
  edit one: [u16],
  edit other: [u16],
) -> ProofOnly<Bool> {
  require one.size == other.size, one.size % lens.flaws.width == 0
  claim result

  width = lens.flaws.width
  var first = copy exposure, second = copy exposure
  source.draw_band(lens, edit first, top, width, edit one)
  source.draw_band(lens, edit second, top, width, edit other)
  proof_only(one == other and first == second)
}

fn next_noise(noise: random.Rng) -> (Int, random.Rng) {
  var rng = noise
  offset = rng.below(noise_offsets)
  (offset, rng)
}

spec fn noise_after(noise: random.Rng, rows: Int) -> random.Rng {
  if rows <= 0 { noise } else { next_noise(noise_after(noise, rows - 1)).1 }
}

spec fn faint_at(row: [Faint], x: Int) -> Faint { row.get(x) else 0 }

spec fn SkyRow.light(self, x: Int) -> u16 {
  waves = @clouds else return faint_at(@glow, x)
  faint_at(@glow, x) + faint_at(waves.0, x) + faint_at(waves.1, x)
}

spec fn Camera.sky_pixel(
  self,
  flaws: Flaws,
  is_bare: Bool,
  exposure: Exposure,
  top: Int,
  row: Int,
  x: Int,
) -> u16 {
  y = top + row
  glow = faint_at(@noisy_glow, next_noise(noise_after(exposure.noise, row)).0 + x)
  high = faint_at(@wave, (y + 23 * exposure.number) % cloud_wavelength + x)
  low = faint_at(@wave, (9 * exposure.number - 2 * y).floor_mod(cloud_wavelength) + x)
  light: u16 = if exposure.is_cloudy { glow + high + low } else { glow }
  if is_bare { flaws.reading(y, x, light) } else { light }
}

spec fn Camera.sky_band(
  self,
  flaws: Flaws,
  is_bare: Bool,
  exposure: Exposure,
  top: Int,
  size: Int,
) -> [u16] {
  range_list(0, size)
    .map(at => @sky_pixel(flaws, is_bare, exposure, top, at / flaws.width, at % flaws.width))
}
