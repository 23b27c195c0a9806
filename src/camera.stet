// The capture stage, which generates frames. A frame depends only on the seed and its number, so
// any thread can make any frame.
part proofs/camera

import math { tau }
import random
import ./flaws { Flaws }
import ./frame { Frame, Side, Strip }
import ./night { Night }
import ./optics { Optics, Star, star_spacing }
import ./patches { batch_size }
import ./vectors

const sky_glow = 1000
const noise_range = 64
const noise_offsets = 4096

const cloud_wavelength = 512
const cloud_brightness = 600.0

const longest_meteor = 6   // In frames.
const sporadic_odds = 150  // Outside a shower, a meteor begins in one frame of this many.

// Three of these can be added with no test for overflow.
type Faint = u16 where it < sky_glow + noise_range

// A row of noise or of cloud is a slice of one of these lists, at some offset.
pub type Camera { seed: Int, night: Night, noisy_glow: List<Faint>, wave: List<Faint> }

// A meteor starts at (x, y), and moves by (dx, dy) during each frame.
pub data Meteor { x: F64, y: F64, dx: F64, dy: F64, frames: Size, brightness: u16 }

// The light that a meteor adds to one pixel.
pub data Spark { index: u32, light: u16 }

// What's left to draw of one frame.
pub type Exposure {
  number: Size,
  is_starry: Bool,
  is_cloudy: Bool,
  noise: random.Rng,
  twinkling: random.Rng,
  trails: List<Spark>,  // The next to be drawn is last.
}

pub fn Camera.new(seed: Int, take night: Night, width: Side) -> Camera {
  var rng = random.new(seed)
  noisy_glow: List<Faint> =
    List.filled_by(noise_offsets + width, _ => u16(sky_glow + rng.below(noise_range)))
  wave: List<Faint> = List.filled_by(cloud_wavelength + width, x => {
    height = (1.0 + (tau * F64(x) / F64(cloud_wavelength)).sin()) / 2.0
    u16((cloud_brightness * height).to_int_clamped(0, 65_535))
  })

  Camera { seed, night, noisy_glow, wave }
}

// Overwrites the frame's strip with its part of the picture that has the frame's number. The strips
// have to come from the top down.
pub fn Camera.capture(self, lens: Optics, edit picture: Frame) {
  // A new picture starts from its own number, and not from what the last one left.
  claim before Camera.draw_strip(_, _, exposure, _, _) {
    (old picture).strip.top > 0
      or exposure == @begin((old picture).number, (old picture).width, (old picture).height)
  }

  if picture.strip.top == 0 {
    picture.exposure = @begin(picture.number, picture.width, picture.height)
  }

  edit exposure = picture.exposure else panic("the top strip comes first")
  @draw_strip(lens, edit exposure, picture.width, edit picture.strip)
}

// A band stays in the fastest cache while it's drawn.
fn Camera.draw_strip(self, lens: Optics, edit exposure: Exposure, width: Side, edit strip: Strip) {
  rows = strip.pixels.size / width
  for y in 0..rows by star_spacing {
    edit band = strip.pixels[y * width..min(y + star_spacing, rows) * width]
    @draw_band(lens, edit exposure, strip.top + y, width, edit band)
  }
}

inline fn Camera.draw_band(
  self,
  lens: Optics,
  edit exposure: Exposure,
  top: Size,
  width: Side,
  edit band: [u16],
) {
  is_bare = not exposure.is_starry and not exposure.has_trail_before(top * width + band.size)
  @draw_sky(lens.flaws, is_bare, edit exposure, top, width, edit band)
  if is_bare { return }
  if exposure.is_starry {
    draw_stars(lens.stars_from(top), edit band, width, edit exposure.twinkling)
  }

  exposure.draw_trails(top * width, edit band)
  lens.flaws.expose(top, edit band)
}

// Overwrites the band. If nothing is to be drawn on top, it's exposed in the same pass.
inline fn Camera.draw_sky(
  self,
  flaws: Flaws,
  is_bare: Bool,
  edit exposure: Exposure,
  top: Size,
  width: Side,
  edit band: [u16],
) {
  claim exposure
    == Exposure { ..old exposure, noise: noise_after((old exposure).noise, band.size / width) }
  claim if flaws.width == width and band.size % width == 0 {
    band == @sky_band(flaws, is_bare, old exposure, top, band.size)
  }

  for row in 0..band.size / width {
    invariant exposure == Exposure { ..old exposure, noise: noise_after((old exposure).noise, row) }
    invariant every y in 0..row {
      every x in 0..width {
        flaws.width != width
          or band[y * width + x] == @sky_pixel(flaws, is_bare, old exposure, top, y, x)
      }
    }

    sky = @sky_row(edit exposure, top + row, width)
    edit pixels = band[row * width..][..width]
    if is_bare { sky.expose(flaws, top + row, edit pixels) } else { sky.draw(edit pixels) }
  }

  prove every at in 0..band.size { at == at / width * width + at % width }
}

fn Camera.begin(self, number: Size, width: Side, height: Side) -> Exposure {
  // The stars' random numbers come after those of all the rows.
  noise = random.stream(@seed, 2 * number)
  var twinkling = noise
  for _ in 0..height { _ = twinkling.below(noise_offsets) }

  var trails = List<Spark>()
  for age in 0..min(longest_meteor, number + 1) {
    meteor = @meteor_from(number - age, width, height) else continue
    if age < meteor.frames { trails.append(meteor.trail(age, width, height)) }
  }

  trails.sort_by_int(spark => -Int(spark.index))
  (is_starry, is_cloudy) = (@night.shows(:stars, number), @night.shows(:clouds, number))
  Exposure { number, is_starry, is_cloudy, noise, twinkling, trails }
}

// Returns the meteor that begins in this frame, if any. In a shower, one begins in every frame.
pub fn Camera.meteor_from(self, number: Size, width: Side, height: Side) -> Meteor? {
  var rng = random.stream(@seed, 2 * number + 1)
  if rng.below(sporadic_odds) != 0 and not @night.shows(:meteors, number) { return none }
  (heading, speed) = (tau * rng.float(), 40.0 + 40.0 * rng.float())
  (dx, dy) = (speed * heading.cos(), speed * heading.sin())
  frames = longest_meteor - rng.below(4)

  // The middle of its path is in view.
  x = F64(width) * rng.float() - dx * F64(frames) / 2.0
  y = F64(height) * rng.float() - dy * F64(frames) / 2.0
  Meteor { x, y, dx, dy, frames, brightness: u16(600 + rng.below(1400)) }
}

type SkyRow { glow: [Faint], clouds: ([Faint], [Faint])? }

// Clouds are two slanted waves that drift at different speeds.
fn Camera.sky_row(self, edit exposure: Exposure, y: Size, width: Side) -> SkyRow {
  glow = @noisy_glow[exposure.noise.below(noise_offsets)..][..width]
  if not exposure.is_cloudy { return SkyRow { glow, clouds: none } }
  high = @wave[(y + 23 * exposure.number) % cloud_wavelength..]
  low = @wave[(9 * exposure.number - 2 * y).floor_mod(cloud_wavelength)..]
  SkyRow { glow, clouds: (high, low) }
}

simd fn SkyRow.draw(self, edit row: [u16]) {
  claim every x in 0..row.size { row[x] == @light(x) }

  glow = @glow[..row.size]
  waves = @clouds else return vectors.update(edit row, (x, _) => glow[x])
  (high, low) = (waves.0[..row.size], waves.1[..row.size])
  vectors.update(edit row, (x, _) => glow[x] + high[x] + low[x])
}

// With nothing to draw on top of the sky, one pass does it all.
simd fn SkyRow.expose(self, flaws: Flaws, y: Size, edit row: [u16]) {
  claim every x in 0..row.size {
    flaws.width != row.size or row[x] == flaws.reading(y, x, @light(x))
  }

  glow = @glow[..row.size]
  waves = @clouds else return flaws.expose_to(y, edit row, x => glow[x])
  (high, low) = (waves.0[..row.size], waves.1[..row.size])
  flaws.expose_to(y, edit row, x => glow[x] + high[x] + low[x])
}

simd fn draw_stars(stars: [Star], edit band: [u16], width: Side, edit rng: random.Rng) {
  var phases = [u8(0); batch_size], draws = [u8(0); batch_size], usual = [u16(0); batch_size]
  for batch in stars.chunks(batch_size) {
    for i, star in batch {
      (phases[i], draws[i], usual[i]) =
        (u8(rng.below(optics.phase_count)), u8(rng.below(256)), star.brightness)
    }

    brightness = vectors.floats(i => twinkled(usual[i], draws[i]))
    amounts = patches.amounts(brightness)
    for i, star in batch {
      if not patches.try_add(edit band[star.corner..], u16(width), phases[i], amounts[i]) {
        optics.add_star(edit band, width, star.corner, phases[i], brightness[i])
      }
    }
  }
}

inline fn twinkled(usual: u16, draw: u8) -> F32 { (0.8 + F32(draw) / 640.0) * F32(usual) }

fn Exposure.has_trail_before(self, end: Size) -> Bool {
  @trails.last() is some(spark) and spark.index < end
}

// `start` is the index of the band's first pixel.
fn Exposure.draw_trails(edit self, start: Size, edit band: [u16]) {
  while @trails.last() is some(spark) and spark.index < start + band.size {
    edit pixel = band[spark.index - start]
    pixel = pixel.saturating_add(spark.light)
    _ = @trails.pop()
  }
}

// The part of its path that a meteor covers in one frame, three pixels thick.
pub fn Meteor.trail(self, age: Size, width: Side, height: Side) -> List<Spark> {
  is_steep = @dy.abs() > @dx.abs()
  steps = pixel_at(max(@dx.abs(), @dy.abs()))
  var sparks = List<Spark>()
  for step in 0..steps {
    time = F64(age) + F64(step) / F64(steps)
    (middle_x, middle_y) = (pixel_at(@x + @dx * time), pixel_at(@y + @dy * time))
    for side in -1..=1 {
      (x, y) = if is_steep { (middle_x + side, middle_y) } else { (middle_x, middle_y + side) }
      if 0 <= x < width and 0 <= y < height {
        sparks.push(Spark { index: u32(y * width + x), light: @brightness })
      }
    }
  }

  sparks
}

fn pixel_at(position: F64) -> Int {
  position.floor().to_int() else panic("a meteor is near the frame")
}
