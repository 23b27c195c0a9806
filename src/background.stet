// The background stage. It remembers the sky's level in each tile, and subtracts it. A level is
// only estimated again when it no longer fits, so moving clouds make this stage expensive.
import ./frame { Frame, Side, tile_side }

const tile_size = tile_side * tile_side

// A remembered level is kept while it's within this much of the tile's median.
const tolerance: u16 = 16

type Tile = [u16; tile_size]

pub type Background { levels: List<u16>, frames_seen: Size = 0 }

pub fn Background.new(width: Side, height: Side) -> Background {
  Background { levels: List.filled(width * height / tile_size, u16(0)) }
}

// Leaves each pixel with the light that it has above the sky's, or zero.
pub simd fn Background.subtract(edit self, edit picture: Frame) {
  require picture.number == @frames_seen

  width = picture.width
  var index = 0, total = 0
  for top in 0..picture.height by tile_side {
    edit band = picture.pixels[top * width..][..tile_side * width]
    for left in 0..width by tile_side {
      level = subtract_tile(edit band[left..], width, @levels[index])
      @levels[index] = level
      total += level
      index += 1
    }
  }

  picture.sky_level = u16(total / @levels.size)
  @frames_seen += 1
}

// `pixels` begins at the tile's corner. Returns the level that was subtracted.
inline fn subtract_tile(edit pixels: [u16], width: Side, remembered: u16) -> u16 {
  var tile: Tile = [0; tile_size]
  for y in 0..tile_side {
    row = pixels[y * width..][..tile_side]
    for x in 0..tile_side { tile[y * tile_side + x] = row[x] }
  }

  level = if is_near_median(tile, remembered) { remembered } else { median(tile) }
  for y in 0..tile_side {
    edit row = pixels[y * width..][..tile_side]
    for x in 0..tile_side { row[x] = row[x].saturating_sub(level) }
  }

  level
}

// This takes two counts, where finding the median takes sixteen.
inline fn is_near_median(tile: Tile, level: u16) -> Bool {
  if not median_reaches(tile, level.saturating_sub(tolerance)) { return false }
  too_high = level.checked_add(tolerance + 1) else return true
  not median_reaches(tile, too_high)
}

// Finds the upper median a bit at a time, which needs no sorting and no branches.
inline fn median(tile: Tile) -> u16 {
  var found: u16 = 0
  for bit in reverse 0..16 {
    guess = found | (u16(1) << bit)
    found = if median_reaches(tile, guess) { guess } else { found }
  }

  found
}

inline fn median_reaches(tile: Tile, level: u16) -> Bool {
  var darker: u16 = 0
  for at in 0..tile_size {
    darker += if tile[at] < level { 1 } else { 0 }
  }

  darker <= tile_size / 2
}
