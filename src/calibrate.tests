import ./camera { Camera }
import ./night { Night }

fn calibrated(spell: Str, seed: Int) -> Frame {
  lens = Optics.new(64, 48)
  var picture = Frame.new(64, 48)
  picture.number = 5
  Camera.new(seed, Night.parse([spell]), 64).capture(lens, edit picture)
  calibrate(lens, edit picture)
  picture
}

test "a dark sky comes out flat, but for its noise" {
  picture = calibrated("dark:6", 1)
  expect picture.stars == 0
  expect picture.pixels.all(pixel => 997 <= pixel < 1064)
}

test "every star is counted and removed" {
  picture = calibrated("stars:6", each(1..4))
  expect picture.stars == 6 * 4
  expect picture.pixels.all(pixel => 930 < pixel < 1130)
}

test "a fit finds a star's phase and brightness" {
  phase = each(0..phase_count)
  var patch = copy optics.star_images[phase]
  for edit light in patch { light = 1000.0 + 800.0 * light }
  expect fit_star(centered(patch)) is some(fit)
    and fit.phase == phase
    and (fit.brightness - 800.0).abs() < 0.1
}

test "a meteor through a star's place isn't taken for the star" {
  var patch = [F32(1000); patch_size]
  patch[2 * patch_side..5 * patch_side].fill(1800.0)
  expect fit_star(centered(patch)) is none
}
