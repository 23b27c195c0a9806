// The calibration stage. It undoes the camera's flaws, and then measures each visible star of the
// catalog and takes its light away. The second part makes it expensive under a starry sky.
import ./frame { Frame, Side }
import ./optics { Optics, Patch, patch_side, patch_size, phase_count, star_spacing }

// A star is visible if its center is this much brighter than the corners of its patch.
const least_contrast = 200

// A fit has to explain this share of the variance in its patch. Otherwise something else is there,
// such as a meteor, and the patch is left alone.
const least_explained: F32 = 0.6

data Fit { phase: Size, brightness: F32 }

// Each phase's image, less its mean, so that the glow of the sky doesn't count toward a match.
const outlines = optics.star_images.map(image => centered(image))
const outline_norms = outlines.map(outline => energy(outline).sqrt())

// The outlines, scaled to length 1. The phase is the inner index, so that it spans a vector's
// lanes.
const filters = make_filters()

fn make_filters() -> [[F32; phase_count]; patch_size] {
  var rows = [[F32(0); phase_count]; patch_size]
  for phase, outline in outlines {
    for at, light in outline { rows[at][phase] = light / outline_norms[phase] }
  }

  rows
}

// Does the frame's strip, and adds it to the calibrated picture. They have to come from the top
// down.
pub fn calibrate(lens: Optics, edit picture: Frame) {
  if picture.strip.top == 0 { picture.stars = 0 }
  width = picture.width
  rows = picture.strip.pixels.size / width
  for y in 0..rows by star_spacing {
    edit band = picture.strip.pixels[y * width..min(y + star_spacing, rows) * width]
    top = picture.strip.top + y
    lens.flaws.flatten(top, edit band)
    picture.stars += remove_stars(lens.stars_from(top), edit band, width)
  }

  picture.calibrated.store(picture.strip.top, picture.strip.pixels)
}

// Returns how many stars it removed.
simd fn remove_stars(catalog: [optics.Star], edit pixels: [u16], width: Side) -> Size {
  var removed = 0
  for star in catalog {
    if not is_visible(pixels[star.corner..], width) { continue }
    var patch = [F32(0); patch_size]
    for y in 0..patch_side {
      row = pixels[star.corner + y * width..][..patch_side]
      for x in 0..patch_side { patch[y * patch_side + x] = F32(row[x]) }
    }

    fit = fit_star(centered(patch)) else continue
    optics.add_star(edit pixels, width, star.corner, fit.phase, -fit.brightness)
    removed += 1
  }

  removed
}

// `pixels` begins at the corner of the star's patch.
inline fn is_visible(pixels: [u16], width: Side) -> Bool {
  diagonal = width + 1
  center = max(pixels[3 * diagonal], pixels[3 * diagonal + 1])
  below_center = max(pixels[4 * diagonal - 1], pixels[4 * diagonal])
  corners = (Int(pixels[0]) + Int(pixels[(patch_side - 1) * diagonal])) / 2
  Int(max(center, below_center)) - corners >= least_contrast
}

// Tries every phase at once. The patch's mean has to be zero.
inline fn fit_star(patch: Patch) -> Fit? {
  var scores = [F32(0); phase_count]
  for at in 0..patch_size {
    for phase in 0..phase_count { scores[phase] += patch[at] * filters[at][phase] }
  }

  var best: Size = 0, best_score = scores[0]
  for phase, score in scores {
    if score > best_score { (best, best_score) = (phase, score) }
  }

  if best_score <= 0.0 or best_score * best_score < least_explained * energy(patch) { return none }
  Fit { phase: best, brightness: best_score / outline_norms[best] }
}

inline fn centered(take patch: Patch) -> Patch {
  mean = total(patch) / F32(patch_size)
  for edit light in patch { light -= mean }
  patch
}

inline fn energy(take patch: Patch) -> F32 {
  for edit light in patch { light *= light }
  total(patch)
}

// It adds up the columns first, since they fit in one vector.
inline fn total(patch: Patch) -> F32 {
  var columns = [F32(0); patch_side], sum = F32(0)
  for y in 0..patch_side {
    for x in 0..patch_side { columns[x] += patch[y * patch_side + x] }
  }

  for column in columns { sum += column }
  sum
}
