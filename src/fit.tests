test "a fit finds a star's phase and brightness" {
  phase = each(0..phase_count)
  var patch = copy optics.star_images[phase]
  for edit light in patch { light = 1000.0 + 800.0 * light }
  expect best(centered(patch)) is some(fit)
    and fit.phase == phase
    and (fit.brightness - 800.0).abs() < 0.1
}

test "a meteor through a star's place isn't taken for the star" {
  var patch = [F32(1000); patch_size]
  patch[2 * patch_side..5 * patch_side].fill(1800.0)
  expect best(centered(patch)) is none
}

test "a phase's window has its neighbors, and gives the same fit for each" {
  phase = each(0..phase_count)
  for other in 0..phase_count {
    if (other / 8 - phase / 8).abs() > 1 or (other % 8 - phase % 8).abs() > 1 { continue }
    patch = centered(optics.star_images[other])
    window = window_around(phase)
    expect window.best(scores_in([window; team_size], [patch; team_size])[other % team_size], patch)
      == best(patch)
  }
}
