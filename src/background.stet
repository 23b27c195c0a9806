// The background stage. It remembers the sky's level in each tile, and subtracts it. A level is
// only estimated again when it no longer fits, so moving clouds make this stage expensive.
import ./frame { Frame, Glint, Point, Side, bright, tile_side }

const tile_size = tile_side * tile_side

// A remembered level is kept while it's within this much of the tile's median.
const tolerance: u16 = 16

type Tile = [u16; tile_size]

pub type Background { levels: List<u16>, frames_seen: Size = 0 }

pub fn Background.new(width: Side, height: Side) -> Background {
  Background { levels: List.filled(width * height / tile_size, u16(0)) }
}

// Lists the pixels that are still bright once the sky's light is subtracted. No later stage needs
// any others, so the picture is only read.
pub simd fn Background.subtract(edit self, edit picture: Frame) {
  require picture.number == @frames_seen

  width = picture.width
  picture.glints.clear()
  var index = 0, total = 0
  for top in 0..picture.height by tile_side {
    band = picture.pixels[top * width..][..tile_side * width]
    for left in 0..width by tile_side {
      corner = Point { x: u16(left), y: u16(top) }
      subtract_tile(band, width, corner, edit @levels[index], edit picture.glints)
      total += @levels[index]
      index += 1
    }
  }

  picture.glints.sort_by_int(glint => glint.point.rank())
  picture.sky_level = u16(total / @levels.size)
  @frames_seen += 1
}

// `band` is the row of tiles that this one is in.
inline fn subtract_tile(
  band: [u16],
  width: Side,
  corner: Point,
  edit level: u16,
  edit glints: List<Glint>,
) {
  var tile: Tile = [0; tile_size], brightest: u16 = 0
  for y in 0..tile_side {
    row = band[y * width + corner.x..][..tile_side]
    for x in 0..tile_side { tile[y * tile_side + x] = row[x] }
  }

  if not is_near_median(tile, level) { level = median(tile) }
  for pixel in tile { brightest = max(brightest, pixel) }
  if brightest.saturating_sub(level) < bright { return }
  for at, pixel in tile {
    if pixel.saturating_sub(level) < bright { continue }
    point = Point { x: corner.x + u16(at % tile_side), y: corner.y + u16(at / tile_side) }
    glints.push(Glint { point, light: pixel - level })
  }
}

// This takes two counts, where finding the median takes sixteen.
inline fn is_near_median(tile: Tile, level: u16) -> Bool {
  if not median_reaches(tile, level.saturating_sub(tolerance)) { return false }
  too_high = level.checked_add(tolerance + 1) else return true
  not median_reaches(tile, too_high)
}

// Finds the upper median a bit at a time, which needs no sorting and no branches.
inline fn median(tile: Tile) -> u16 {
  var found: u16 = 0
  for bit in reverse 0..16 {
    guess = found | (u16(1) << bit)
    found = if median_reaches(tile, guess) { guess } else { found }
  }

  found
}

inline fn median_reaches(tile: Tile, level: u16) -> Bool {
  var darker: u16 = 0
  for at in 0..tile_size {
    darker += if tile[at] < level { 1 } else { 0 }
  }

  darker <= tile_size / 2
}
