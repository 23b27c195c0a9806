// The calibration stage. It undoes the camera's flaws, and then measures each visible star of the
// catalog and takes its light away. The second part makes it expensive under a starry sky.
import masks
import ./estimate { Estimates }
import ./fit { Window }
import ./frame { Frame, Side }
import ./optics { Optics, Star, patch_side, patch_size, star_spacing }
import ./patches { batch_size }
import ./vectors { Integers }

// A star is visible if its center is this much brighter than the corners of its patch.
const least_contrast = 200

// Does the frame's strip, and adds it to the calibrated picture. They have to come from the top
// down.
pub fn calibrate(lens: Optics, edit picture: Frame) {
  if picture.strip.top == 0 { picture.stars = 0 }
  width = picture.width
  rows = picture.strip.pixels.size / width
  for y in 0..rows by star_spacing {
    edit band = picture.strip.pixels[y * width..min(y + star_spacing, rows) * width]
    top = picture.strip.top + y
    lens.flaws.flatten(top, edit band)
    picture.stars += remove_stars(lens.stars_from(top), edit band, width)
  }

  picture.calibrated.store(picture.strip.top, picture.strip.pixels)
}

// Returns how many stars it removed.
fn remove_stars(stars: [Star], edit band: [u16], width: Side) -> Size {
  var removed = 0
  for corners in visible_corners(stars, band, width).chunks(batch_size) {
    outcome = remove_by_estimates(corners, edit band, width)
    removed += corners.size - outcome.doubtful.count_ones()

    var left = u64(outcome.doubtful)
    while left != 0 {
      i = masks.first_set_bit(left)
      window = if (outcome.close >> i) & 1 == 1 {
        some(fit.window_around(outcome.phases[i]))
      } else {
        none
      }

      removed += Int(remove_by_fit(edit band[corners[i]..], width, window))
      left = masks.clear_first_set_bit(left)
    }
  }

  removed
}

// The masks have a bit for each star of a batch. Those that are doubtful haven't been removed.
data Outcome { doubtful: u16, close: u16, phases: Integers }

simd fn remove_by_estimates(corners: [u16], edit band: [u16], width: Side) -> Outcome {
  require 1 <= corners.size <= batch_size

  // A short batch is filled up with its last star.
  var stars = [[[u16(0); 32]; 2]; batch_size]
  for i in 0..batch_size {
    stars[i] = patches.load(band[corners[min(i, corners.size - 1)]..], width)
  }

  Estimates { phases, brightness, certain, close } = estimate.estimate(stars)

  amounts = patches.most_amounts(brightness)
  var doubtful: u16 = 0
  for i, corner in corners {
    is_done = (certain >> i) & 1 == 1
      and patches.try_remove(edit band[corner..], width, stars[i], phases[i], amounts[i])
    if not is_done { doubtful |= u16(1) << i }
  }

  Outcome { doubtful, close, phases }
}

// Returns whether there was a star to remove. The window, if it's known, has the best phase.
simd fn remove_by_fit(edit pixels: [u16], width: Side, window: Window?) -> Bool {
  var patch = [F32(0); patch_size]
  for y in 0..patch_side {
    row = pixels[y * width..][..patch_side]
    for x in 0..patch_side { patch[y * patch_side + x] = F32(row[x]) }
  }

  patch = fit.centered(patch)
  found = if window is some(near) { fit.best_in(near, patch) } else { fit.best(patch) }
  star = found else return false
  optics.add_star(edit pixels, width, 0, star.phase, -star.brightness)
  true
}

fn visible_corners(stars: [Star], band: [u16], width: Side) -> List<u16> {
  var corners = List.filled(stars.size, u16(0)), count = 0
  for star in stars {
    corners[count] = star.corner
    count += Int(is_visible(band[star.corner..], width))
  }

  corners.truncate(count)
  corners
}

// `pixels` begins at the corner of the star's patch.
inline fn is_visible(pixels: [u16], width: Side) -> Bool {
  diagonal = width + 1
  center = max(pixels[3 * diagonal], pixels[3 * diagonal + 1])
  below_center = max(pixels[4 * diagonal - 1], pixels[4 * diagonal])
  corners = (Int(pixels[0]) + Int(pixels[(patch_side - 1) * diagonal])) / 2
  Int(max(center, below_center)) - corners >= least_contrast
}
