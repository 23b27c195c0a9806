import ./camera { Camera }
import ./night { Night }

// Returns a frame's pixels and its number of stars.
fn calibrated(spell: Str, seed: Int, width: Side = 64) -> (List<u16>, Size) {
  (lens, source) = (Optics.new(width, 48), Camera.new(seed, Night.parse([spell]), width))
  var picture = Frame.new(width, 48), buffer = List<u16>(), pixels = List<u16>()
  picture.number = 5
  for index in 0..picture.strip_count() {
    picture.with_strip(index, edit buffer, (edit lent) => {
      source.capture(lens, edit lent)
      calibrate(lens, edit lent)
    })

    pixels.extend(buffer)
  }

  (pixels, picture.stars)
}

test "a dark sky comes out flat, but for its noise" {
  (pixels, stars) = calibrated("dark:6", 1)
  expect stars == 0
  expect pixels.all(pixel => 997 <= pixel < 1064)
}

test "every star is counted and removed" {
  (pixels, stars) = calibrated("stars:6", each(1..4))
  expect stars == 6 * 4
  expect pixels.all(pixel => 930 < pixel < 1130)
}

test "a fit finds a star's phase and brightness" {
  phase = each(0..phase_count)
  var patch = copy optics.star_images[phase]
  for edit light in patch { light = 1000.0 + 800.0 * light }
  expect fit_star(centered(patch)) is some(fit)
    and fit.phase == phase
    and (fit.brightness - 800.0).abs() < 0.1
}

test "a meteor through a star's place isn't taken for the star" {
  var patch = [F32(1000); patch_size]
  patch[2 * patch_side..5 * patch_side].fill(1800.0)
  expect fit_star(centered(patch)) is none
}
