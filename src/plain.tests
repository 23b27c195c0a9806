// Plain versions of the image processing, which the fast ones have to match exactly.
import math { tau }
import random
import ./camera { Camera, Meteor }
import ./night { Night }
import ./optics { star_images }
import ./frame { Glint, Point, Side }

pub data Star { corner: Size, brightness: F32 }

pub data Optics { dark: List<u16>, transmission: List<u16>, gain: List<u16>, catalog: List<Star> }

pub fn optics_for(width: Side, height: Side) -> Optics {
  var rng = random.new(0)
  dark = List.filled_by(width * height, _ => {
    is_hot = rng.below(2000) == 0
    u16(if is_hot { 3000 } else { 200 + rng.below(100) })
  })

  transmission = List.filled_by(width * height, at => {
    (dx, dy) = (F64(at % width) / F64(width) - 0.5, F64(at / width) / F64(height) - 0.5)
    u16((65_535.0 * (1.0 - 0.6 * (dx * dx + dy * dy))).to_int_clamped(0, 65_535))
  })

  gain = transmission.map(share => u16((65_536 << 14) / Int(share)))
  var catalog = List<Star>()
  for row in 0..height / 10 {
    for column in 0..width / 10 {
      x = column * 10 + rng.below(3)
      y = row * 10 + rng.below(3)
      catalog.push(Star { corner: y * width + x, brightness: F32(600 + rng.below(600)) })
    }
  }

  Optics { dark, transmission, gain, catalog }
}

pub fn expose(edit pixels: [u16], lens: Optics) {
  for i in 0..pixels.size {
    pixels[i] = u16((u32(pixels[i]) * u32(lens.transmission[i])) >> 16).saturating_add(lens.dark[i])
  }
}

pub fn flatten(edit pixels: [u16], lens: Optics) {
  for i in 0..pixels.size {
    light = (u32(pixels[i].saturating_sub(lens.dark[i])) * u32(lens.gain[i])) >> 14
    pixels[i] = u16(min(light, 65_535))
  }
}

// Sorts every tile to find its median.
pub fn subtract(edit levels: [Int], pixels: [u16], width: Side) -> List<u16> {
  tile_of = List.filled_by(pixels.size, at => at / width / 8 * (width / 8) + at % width / 8)
  var tiles = List.filled(levels.size, List<Int>())
  for at, light in pixels { tiles[tile_of[at]].push(light) }
  for index, tile in tiles {
    middle = tile.sorted()[32]
    if (middle - levels[index]).abs() > 16 { levels[index] = middle }
  }

  own = Grid { columns: width / 8, rows: tiles.size / (width / 8), tiles, levels: copy levels }
  for index in 0..tiles.size {
    levels[index] = own.sky(index % own.columns, index / own.columns)
  }

  List.filled_by(pixels.size, at => u16(max(pixels[at] - levels[tile_of[at]], 0)))
}

// Each tile's pixels, and the level that it has from its own median.
data Grid { columns: Int, rows: Int, tiles: List<List<Int>>, levels: List<Int> }

fn Grid.nearest(self, x: Int, y: Int) -> Int {
  y.clamp(0, @rows - 1) * @columns + x.clamp(0, @columns - 1)
}

// It's the tile's own level, unless something narrow covers it.
fn Grid.sky(self, x: Int, y: Int) -> Int {
  (level, tile) = (@levels[@nearest(x, y)], @tiles[@nearest(x, y)])
  stands_out = [(2, 0), (0, 2)].any(((dx, dy)) => {
    drops = [-1, 1].map(way => level - @levels[@nearest(x + way * dx, y + way * dy)])
    drops.all(drop => drop >= 80) or drops.any(drop => drop >= 250)
  })

  is_at_edge = not (0 < x < @columns - 1 and 0 < y < @rows - 1)
  if not stands_out and not (is_at_edge and tile.any(light => light <= level - 168)) {
    return level
  }

  sky = @filled(x, y, 5, 5, 1)
  broad = max(@filled(x, y, 3, 3, 1), max(@filled(x, y, 8, 3, 2), @filled(x, y, 3, 8, 2)))
  is_covered =
    level >= sky + 80 and tile.any(light => light >= sky + 250) and level - broad >= broad - sky
  if is_covered { sky } else { level }
}

// Tries every block of that size that has the tile, and keeps within the margin.
fn Grid.filled(self, x: Int, y: Int, across: Int, down: Int, margin: Int) -> Int {
  var highest = 0
  for rows in spans(y, down, -margin, @rows + margin) {
    for columns in spans(x, across, -margin, @columns + margin) {
      levels = rows.flat_map(row => columns.map(column => @level(column, row)))
      highest = max(highest, levels.min() else never)
    }
  }

  highest
}

fn spans(middle: Int, longest: Int, start: Int, end: Int) -> List<List<Int>> {
  size = min(longest, end - start)
  List
    .filled_by(size, back => List.filled_by(size, i => middle - back + i))
    .filter(span => span.all(at => start <= at < end))
}

// Beyond an edge, eight dark pixels in the outer half of the nearest tile count as sky.
fn Grid.level(self, x: Int, y: Int) -> Int {
  level = @levels[@nearest(x, y)]
  if 0 <= x < @columns and 0 <= y < @rows { return level }
  var outer = List<Int>()
  for at, light in @tiles[@nearest(x, y)] {
    (is_left, is_top) = (at % 8 < 4, at < 32)
    is_outer_across = if is_left { x < 0 } else { x >= @columns }
    is_outer_down = if is_top { y < 0 } else { y >= @rows }
    if is_outer_across or is_outer_down { outer.push(light) }
  }

  eighth = outer.sorted()[7]
  if eighth <= level - 168 { eighth } else { level }
}

// Blacks out each pixel that was bright in the picture before, and all of the first picture. Their
// backgrounds have been subtracted.
pub fn moving(edit before: List<u16>?, pixels: [u16]) -> List<u16> {
  var left = List.filled(pixels.size, u16(0))
  if before is some(earlier) {
    for at, light in pixels {
      if earlier[at] < 250 { left[at] = light }
    }
  }

  before = copy pixels
  left
}

// The points that are bright in both pictures, row by row.
pub fn still(before: List<u16>?, pixels: [u16], width: Side) -> List<Point> {
  earlier = before else return []
  glints(pixels, width)
    .map(glint => glint.point)
    .filter(point => earlier[point.y * width + point.x] >= 250)
}

// The bright pixels of a picture whose background has been subtracted.
pub fn glints(pixels: [u16], width: Side) -> List<Glint> {
  var found = List<Glint>()
  for at, light in pixels {
    if light >= 250 {
      found.push(Glint { point: Point { x: u16(at % width), y: u16(at / width) }, light })
    }
  }

  found
}

fn add_star(edit pixels: [u16], width: Side, corner: Size, phase: Size, brightness: F32) {
  for at, share in star_images[phase] {
    edit pixel = pixels[corner + at / 8 * width + at % 8]
    pixel = lit(pixel, brightness, share)
  }
}

pub fn lit(pixel: u16, brightness: F32, share: F32) -> u16 {
  u16((F32(pixel) + brightness * share + 0.5).to_int_clamped(0, 65_535))
}

pub fn draw_meteor(meteor: Meteor, age: Size, edit pixels: [u16], width: Side) {
  is_steep = meteor.dy.abs() > meteor.dx.abs()
  steps = max(meteor.dx.abs(), meteor.dy.abs()).to_int_clamped()
  for step in 0..steps {
    time = F64(age) + F64(step) / F64(steps)
    for side in -1..=1 {
      x = (meteor.x + meteor.dx * time).floor().to_int_clamped() + if is_steep { side } else { 0 }
      y = (meteor.y + meteor.dy * time).floor().to_int_clamped() + if is_steep { 0 } else { side }
      if 0 <= x < width and 0 <= y < pixels.size / width {
        pixels[y * width + x] = pixels[y * width + x].saturating_add(meteor.brightness)
      }
    }
  }
}

// Draws a whole picture, one feature after another.
pub fn capture(seed: Int, weather: Night, number: Size, lens: Optics, width: Side) -> List<u16> {
  var rng = random.new(seed), pixels = List<u16>()
  glow = List.filled_by(4096 + width, _ => u16(1000 + rng.below(64)))
  wave = List.filled_by(
    512 + width,
    x => u16((600.0 * ((1.0 + (tau * F64(x) / 512.0).sin()) / 2.0)).to_int_clamped()),
  )

  height = lens.dark.size / width
  is_cloudy = weather.shows(:clouds, number)
  rng = random.stream(seed, 2 * number)
  for y in 0..height {
    (noise, high, low) =
      (rng.below(4096), (y + 23 * number) % 512, (9 * number - 2 * y).floor_mod(512))
    for x in 0..width {
      pixels.push(glow[noise + x] + if is_cloudy { wave[high + x] + wave[low + x] } else { 0 })
    }
  }

  if weather.shows(:stars, number) {
    for star in lens.catalog {
      phase = rng.below(64)
      twinkle = 0.8 + F32(rng.below(256)) / 640.0
      add_star(edit pixels, width, star.corner, phase, twinkle * star.brightness)
    }
  }

  source = Camera.new(seed, weather, width)
  for age in 0..min(6, number + 1) {
    meteor = source.meteor_from(number - age, width, height) else continue
    if age < meteor.frames { draw_meteor(meteor, age, edit pixels, width) }
  }

  expose(edit pixels, lens)
  pixels
}

// It adds up the columns first. The order matters to the last bit.
fn total(patch: [F32]) -> F32 {
  var columns = [F32(0); 8], sum = F32(0)
  for at, light in patch { columns[at % 8] += light }
  for column in columns { sum += column }
  sum
}

fn centered(patch: [F32]) -> List<F32> {
  mean = total(patch) / 64.0
  patch.map(light => light - mean)
}

fn energy(patch: [F32]) -> F32 { total(patch.map(light => light * light)) }

const norms = star_images.map(image => energy(centered(image)).sqrt())

const filters =
  List.filled_by(64, phase => centered(star_images[phase]).map(light => light / norms[phase]))

// Scores every phase. Returns whether there was a star to remove.
pub fn remove_star(edit pixels: [u16], width: Side, corner: Size) -> Bool {
  raw = List.filled_by(64, at => Int(pixels[corner + at / 8 * width + at % 8]))
  if max(max(raw[27], raw[28]), max(raw[35], raw[36])) - (raw[0] + raw[63]) / 2 < 200 {
    return false
  }

  patch = centered(raw.map(light => F32(light)))
  var best = 0, best_score = F32(0)
  for phase, filter in filters {
    var score = F32(0)
    for at in 0..64 { score += patch[at] * filter[at] }
    if score > best_score { (best, best_score) = (phase, score) }
  }

  if best_score <= 0.0 or best_score * best_score < 0.6 * energy(patch) { return false }
  add_star(edit pixels, width, corner, best, -(best_score / norms[best]))
  true
}
