// Finds the phase and brightness of the star that best matches a patch.
import masks { bitmask_x16 }
import ./optics { Patch, patch_side, patch_size, phase_count, phases_per_side }
import ./vectors { Floats, floats }

// A fit has to explain this share of the variance in its patch. Otherwise something else is there,
// such as a meteor, and the patch is left alone.
const least_explained: F32 = 0.6

pub data Fit { phase: Size, brightness: F32 }

// Each phase's image, less its mean, so that the glow of the sky doesn't count toward a match.
const outlines = optics.star_images.map(image => centered(image))
pub const outline_norms = outlines.map(outline => energy(outline).sqrt())

// The outlines, scaled to length 1. The phase is the inner index, so that it spans a vector's
// lanes.
pub const filters = make_filters()

fn make_filters() -> [[F32; phase_count]; patch_size] {
  var rows = [[F32(0); phase_count]; patch_size]
  for phase, outline in outlines {
    for at, light in outline { rows[at][phase] = light / outline_norms[phase] }
  }

  rows
}

// A square of 4 by 4 phases, which fill one vector. There are nine, which overlap.
pub data Window { index: Size }

// Returns a window that has the phase and all of its neighbors.
pub inline fn window_around(phase: Size) -> Window {
  nearest: [u8; phases_per_side] = [0, 0, 0, 1, 1, 2, 2, 2]
  Window { index: 3 * nearest[phase / phases_per_side] + nearest[phase % phases_per_side] }
}

fn Window.phase_in(self, lane: Size) -> Size {
  (@index / 3 * 2 + lane / 4) * phases_per_side + @index % 3 * 2 + lane % 4
}

pub fn Window.has(self, phase: Size) -> Bool { bitmask_x16(lane => @phase_in(lane) == phase) != 0 }

const window_filters = List.filled_by(9, index => filters_in(Window { index }))

fn filters_in(window: Window) -> [Floats; patch_size] {
  var rows = [[F32(0); 16]; patch_size]
  for at in 0..patch_size {
    rows[at] = floats(lane => filters[at][window.phase_in(lane)])
  }

  rows
}

// Tries every phase at once. The patch's mean has to be zero.
pub inline fn best(patch: Patch) -> Fit? {
  var scores = [F32(0); phase_count]
  for at in 0..patch_size {
    for phase in 0..phase_count { scores[phase] += patch[at] * filters[at][phase] }
  }

  (phase, score) = first_highest(scores)
  judge(patch, phase, score)
}

// Each addition to a score waits for the last, so this many patches are scored side by side.
pub const team_size = 4

pub inline fn scores_in(
  windows: [Window; team_size],
  team: [Patch; team_size],
) -> [Floats; team_size] {
  var scores = [[F32(0); 16]; team_size]
  (a, b) = (window_filters[windows[0].index][..], window_filters[windows[1].index][..])
  (c, d) = (window_filters[windows[2].index][..], window_filters[windows[3].index][..])
  for at in 0..patch_size {
    scores[0] = floats(k => scores[0][k] + team[0][at] * a[at][k])
    scores[1] = floats(k => scores[1][k] + team[1][at] * b[at][k])
    scores[2] = floats(k => scores[2][k] + team[2][at] * c[at][k])
    scores[3] = floats(k => scores[3][k] + team[3][at] * d[at][k])
  }

  scores
}

// Returns what `fit.best` would, if the best phase is in the window.
pub inline fn Window.best(self, scores: Floats, patch: Patch) -> Fit? {
  (lane, score) = first_highest(scores)
  judge(patch, @phase_in(lane), score)
}

// Returns the first lane that has the highest score, and that score.
inline fn first_highest<n>(scores: [F32; n]) -> (Size, F32) {
  var highest = floats(k => scores[k])
  for start in 16..n by 16 { highest = floats(k => larger(highest[k], scores[start + k])) }
  highest = floats(k => larger(highest[k], highest[k ^ 8]))
  highest = floats(k => larger(highest[k], highest[k ^ 4]))
  highest = floats(k => larger(highest[k], highest[k ^ 2]))
  highest = floats(k => larger(highest[k], highest[k ^ 1]))

  var winners: u64 = 0
  for start in 0..n by 16 {
    winners |= u64(bitmask_x16(k => scores[start + k] == highest[k])) << start
  }

  (winners.trailing_zeros(), highest[0])
}

inline fn larger(a: F32, b: F32) -> F32 {
  if a > b { a } else { b }
}

inline fn judge(patch: Patch, phase: Size, score: F32) -> Fit? {
  if score <= 0.0 or score * score < least_explained * energy(patch) { return none }
  Fit { phase, brightness: score / outline_norms[phase] }
}

pub inline fn centered(take patch: Patch) -> Patch {
  mean = total(patch) / F32(patch_size)
  for edit light in patch { light -= mean }
  patch
}

inline fn energy(take patch: Patch) -> F32 {
  for edit light in patch { light *= light }
  total(patch)
}

// It adds up the columns first, since they fit in one vector.
inline fn total(patch: Patch) -> F32 {
  var columns = [F32(0); patch_side], sum = F32(0)
  for y in 0..patch_side {
    for x in 0..patch_side { columns[x] += patch[y * patch_side + x] }
  }

  for column in columns { sum += column }
  sum
}
