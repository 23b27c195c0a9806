// The calibration stage. It undoes the camera's flaws, and then measures each visible star of the
// catalog and takes its light away. The second part makes it expensive under a starry sky.
import masks
import ./estimate { Estimates }
import ./fit { Fit, Window, team_size }
import ./frame { Frame, Side }
import ./optics { Optics, Star, patch_side, patch_size, star_spacing }
import ./patches { Halves, batch_size }

// A star is visible if its center is this much brighter than the corners of its patch.
const least_contrast = 200

// Does the frame's strip, and adds it to the calibrated picture. They have to come from the top
// down.
pub fn calibrate(lens: Optics, edit picture: Frame) {
  // A new picture's stars are counted from zero, and its tiles get just the calibrated pixels.
  spec counted = if (old picture).strip.top == 0 { 0 } else { (old picture).stars }
  claim picture.stars == counted + remove_stars.calls.sum(call => call.result else 0)
  claim picture.calibrated.has_rows((old picture).strip.top, picture.strip.pixels)

  if picture.strip.top == 0 { picture.stars = 0 }
  width = picture.width
  rows = picture.strip.pixels.size / width
  for y in 0..rows by star_spacing {
    invariant picture.stars == counted + remove_stars.calls.sum(call => call.result else 0)

    edit band = picture.strip.pixels[y * width..min(y + star_spacing, rows) * width]
    top = picture.strip.top + y
    lens.flaws.flatten(top, edit band)
    picture.stars += remove_stars(lens.stars_from(top), edit band, width)
  }

  picture.calibrated.store(picture.strip.top, picture.strip.pixels)
}

// The corners of stars that have to be fitted. For most, the best phase is in a known window.
data Doubts { near: List<(u16, Window)> = [], anywhere: List<u16> = [] }

// Returns how many stars it removed.
fn remove_stars(stars: [Star], edit band: [u16], width: Side) -> Size {
  corners = visible_corners(stars, band, u16(width))
  if corners.is_empty() { return 0 }
  var doubts = Doubts {}, scratch = [[[u16(0); 32]; 2]; batch_size]
  doubts.near.reserve(corners.size)
  for batch in corners.chunks(batch_size) {
    remove_by_estimates(batch, edit band, u16(width), edit scratch, edit doubts)
  }

  var removed = corners.size - doubts.near.size - doubts.anywhere.size
  removed += remove_by_windows(doubts.near, edit band, width)
  for corner in doubts.anywhere {
    removed += Int(remove_by_full_fit(edit band[corner..], width))
  }

  removed
}

// It's `simd` only so that it isn't inlined, which would leave its loop short of registers.
simd fn visible_corners(stars: [Star], band: [u16], width: u16) -> List<u16> {
  var corners = List.filled(stars.size, u16(0)), count = 0
  for star in stars {
    corners[count] = star.corner
    count += Int(is_visible(band[star.corner..], width))
  }

  corners.truncate(count)
  corners
}

// `pixels` begins at the corner of the star's patch.
inline fn is_visible(pixels: [u16], width: u16) -> Bool {
  require pixels.size > (patch_side - 1) * (Int(width) + 1)

  diagonal = Int(width) + 1
  center = max(pixels[3 * diagonal], pixels[3 * diagonal + 1])
  below_center = max(pixels[4 * diagonal - 1], pixels[4 * diagonal])
  corners = (Int(pixels[0]) + Int(pixels[(patch_side - 1) * diagonal])) / 2
  Int(max(center, below_center)) - corners >= least_contrast
}

// Adds the stars that it can't be sure of to `doubts`. `stars` is scratch space.
simd fn remove_by_estimates(
  corners: [u16],
  edit band: [u16],
  width: u16,
  edit stars: [Halves; batch_size],
  edit doubts: Doubts,
) {
  require 1 <= corners.size <= batch_size

  // A short batch is filled up with its first star.
  var batch = [corners[0]; batch_size]
  batch[..corners.size].copy_from(corners)
  for i in 0..batch_size { stars[i] = patches.load(band[batch[i]..], width) }
  Estimates { phases, brightness, certain, close } = estimate.estimate(stars)

  // It's quicker to take every star away, and put the doubtful ones back, than to branch on each.
  amounts = patches.most_amounts(brightness)
  var inexact: u64 = 0
  for i, corner in reverse corners {
    (after, is_exact) = patches.without_star(stars[i], phases[i], amounts[i])
    patches.store(edit band[corner..], width, after)
    inexact = (inexact <<% 1) | u64(Int(not is_exact))
  }

  var left = (inexact | ~certain) & ((u64(1) << corners.size) - 1)
  while left != 0 {
    i = masks.first_set_bit(left)
    patches.store(edit band[corners[i]..], width, stars[i])
    if (close >> i) & 1 == 1 {
      doubts.near.push((corners[i], fit.window_around(phases[i])))
    } else {
      doubts.anywhere.push(corners[i])
    }

    left = masks.clear_first_set_bit(left)
  }
}

// Returns how many of them turned out to be stars.
simd fn remove_by_windows(doubts: [(u16, Window)], edit band: [u16], width: Side) -> Size {
  var removed = 0
  var team = [[F32(0); patch_size]; team_size]
  var windows = [Window { index: 0 }; team_size]
  for members in doubts.chunks(team_size) {
    for i, (corner, window) in members {
      team[i] = patches.centered(patches.load(band[corner..], u16(width)))
      windows[i] = window
    }

    scores = fit.scores_in(windows, team)
    var fits: [Fit?; team_size] = [none; team_size]
    for i in 0..members.size { fits[i] = windows[i].best(scores[i], team[i]) }
    for i, (corner, _) in members {
      star = fits[i] else continue
      optics.add_star(edit band, width, corner, star.phase, -star.brightness)
      removed += 1
    }
  }

  removed
}

// Returns whether there was a star to remove.
simd fn remove_by_full_fit(edit pixels: [u16], width: Side) -> Bool {
  star = fit.best(patches.centered(patches.load(pixels, u16(width)))) else return false
  optics.add_star(edit pixels, width, 0, star.phase, -star.brightness)
  true
}
