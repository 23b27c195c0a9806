// What's known about the camera before the night begins: its flaws, and where its stars fall.
import random
import ./flaws { Flaws }
import ./frame { Side }

// A star's light falls inside a square patch of pixels.
pub const patch_side = 8
pub const patch_size = patch_side * patch_side

pub type Patch = [F32; patch_size]

// The air moves a star about within its pixel. A phase is one of 8 by 8 places that it can be.
pub const phases_per_side = 8
pub const phase_count = phases_per_side * phases_per_side

// There's one star in each square of this side, so no two patches overlap. A band is a row of them.
pub const star_spacing = 10

// `corner` is the index in its band of the first pixel of the star's patch.
pub data Star { corner: u16, brightness: u16 }

pub type Optics { pub readonly flaws: Flaws, catalog: List<List<Star>> }

// The image of a star of brightness 1, at each phase.
pub const star_images: List<Patch> = List.filled_by(phase_count, star_image)

// Stars have a Moffat profile.
fn star_image(phase: Int) -> Patch {
  center_x = 3.0 + F32(phase % phases_per_side) / F32(phases_per_side)
  center_y = 3.0 + F32(phase / phases_per_side) / F32(phases_per_side)
  var image = [F32(0); patch_size]
  for at in 0..patch_size {
    (dx, dy) = (F32(at % patch_side) - center_x, F32(at / patch_side) - center_y)
    spread = 1.0 + (dx * dx + dy * dy) / 3.0
    image[at] = 1.0 / (spread * spread * spread)
  }

  image
}

// It's the same camera every night, so the seed is fixed.
pub fn Optics.new(width: Side, height: Side) -> Optics {
  var rng = random.new(0)
  flaws = Flaws.new(width, height, edit rng)
  catalog = List.filled_by(
    height / star_spacing,
    _ => List.filled_by(width / star_spacing, column => {
      x = column * star_spacing + rng.below(star_spacing - patch_side + 1)
      y = rng.below(star_spacing - patch_side + 1)
      Star { corner: u16(y * width + x), brightness: u16(600 + rng.below(600)) }
    }),
  )

  Optics { flaws, catalog }
}

// The stars of the band that begins at this row. One that the picture's edge cuts short has none.
pub fn Optics.stars_from(self, top: Size) -> [Star] {
  if @catalog.get(top / star_spacing) is some(stars) { stars } else { [] }
}

// Adds a star's light to the patch at `corner`, or takes it away if `brightness` is negative.
pub inline fn add_star(
  edit pixels: [u16],
  width: Side,
  corner: Size,
  phase: Size,
  brightness: F32,
) {
  for y in 0..patch_side {
    edit row = pixels[corner + y * width..][..patch_side]
    for x in 0..patch_side {
      light = F32(row[x]) + brightness * star_images[phase][y * patch_side + x]
      row[x] = u16((light + 0.5).to_int_clamped(0, 65_535))
    }
  }
}
