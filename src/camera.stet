// The capture stage, which generates frames. A frame depends only on the seed and its number, so
// any thread can make any frame.
import math { tau }
import random
import ./frame { Frame, Side }
import ./night { Night }
import ./optics { Optics }

const sky_glow = 1000
const noise_range = 64
const noise_offsets = 4096

const cloud_wavelength = 512
const cloud_brightness = 600.0

const longest_meteor = 6   // In frames.
const sporadic_odds = 150  // Outside a shower, a meteor begins in one frame of this many.

// A row of noise or of cloud is a slice of one of these lists, at some offset.
pub type Camera { seed: Int, night: Night, noisy_glow: List<u16>, wave: List<u16> }

// A meteor starts at (x, y), and moves by (dx, dy) during each frame.
pub data Meteor { x: F64, y: F64, dx: F64, dy: F64, frames: Size, brightness: u16 }

pub fn Camera.new(seed: Int, take night: Night, width: Side) -> Camera {
  var rng = random.new(seed)
  noisy_glow = List.filled_by(noise_offsets + width, _ => u16(sky_glow + rng.below(noise_range)))
  wave = List.filled_by(cloud_wavelength + width, x => {
    height = (1.0 + (tau * F64(x) / F64(cloud_wavelength)).sin()) / 2.0
    u16((cloud_brightness * height).to_int_clamped(0, 65_535))
  })

  Camera { seed, night, noisy_glow, wave }
}

// Overwrites every pixel with the picture that has the frame's number.
pub fn Camera.capture(self, lens: Optics, edit picture: Frame) {
  number = picture.number
  var rng = random.stream(@seed, 2 * number)
  @draw_sky(edit picture, edit rng)
  if @night.shows(:stars, number) { draw_stars(lens, edit picture, edit rng) }
  for age in 0..min(longest_meteor, number + 1) {
    meteor = @meteor_from(number - age, picture.width, picture.height) else continue
    if age < meteor.frames { draw_meteor(meteor, age, edit picture) }
  }

  lens.flaws.expose(0, edit picture.pixels)
}

// Returns the meteor that begins in this frame, if any. In a shower, one begins in every frame.
pub fn Camera.meteor_from(self, number: Size, width: Side, height: Side) -> Meteor? {
  var rng = random.stream(@seed, 2 * number + 1)
  if rng.below(sporadic_odds) != 0 and not @night.shows(:meteors, number) { return none }
  (heading, speed) = (tau * rng.float(), 40.0 + 40.0 * rng.float())
  (dx, dy) = (speed * heading.cos(), speed * heading.sin())
  frames = longest_meteor - rng.below(4)

  // The middle of its path is in view.
  x = F64(width) * rng.float() - dx * F64(frames) / 2.0
  y = F64(height) * rng.float() - dy * F64(frames) / 2.0
  Meteor { x, y, dx, dy, frames, brightness: u16(600 + rng.below(1400)) }
}

// Clouds are two slanted waves that drift at different speeds.
simd fn Camera.draw_sky(self, edit picture: Frame, edit rng: random.Rng) {
  width = picture.width
  is_cloudy = @night.shows(:clouds, picture.number)
  for y in 0..picture.height {
    edit row = picture.pixels[y * width..][..width]
    row.copy_from(@noisy_glow[rng.below(noise_offsets)..][..width])
    if not is_cloudy { continue }
    high = @wave[(y + 23 * picture.number) % cloud_wavelength..][..width]
    low = @wave[(9 * picture.number - 2 * y).floor_mod(cloud_wavelength)..][..width]
    for x in 0..width {
      row[x] = row[x].saturating_add(high[x]).saturating_add(low[x])
    }
  }
}

simd fn draw_stars(lens: Optics, edit picture: Frame, edit rng: random.Rng) {
  for star in lens.catalog {
    phase = rng.below(optics.phase_count)
    twinkle = 0.8 + F32(rng.below(256)) / 640.0
    optics.add_star(
      edit picture.pixels,
      picture.width,
      star.corner,
      phase,
      twinkle * star.brightness,
    )
  }
}

// Draws the part of its path that a meteor covers in one frame, three pixels thick.
pub fn draw_meteor(meteor: Meteor, age: Size, edit picture: Frame) {
  is_steep = meteor.dy.abs() > meteor.dx.abs()
  steps = pixel_at(max(meteor.dx.abs(), meteor.dy.abs()))
  for step in 0..steps {
    time = F64(age) + F64(step) / F64(steps)
    for side in -1..=1 {
      x = pixel_at(meteor.x + meteor.dx * time) + if is_steep { side } else { 0 }
      y = pixel_at(meteor.y + meteor.dy * time) + if is_steep { 0 } else { side }
      if 0 <= x < picture.width and 0 <= y < picture.height {
        edit pixel = picture.pixels[y * picture.width + x]
        pixel = pixel.saturating_add(meteor.brightness)
      }
    }
  }
}

fn pixel_at(position: F64) -> Int {
  position.floor().to_int() else panic("a meteor is near the frame")
}
