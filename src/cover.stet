// Finds the tiles that are covered by something narrow, such as a fireball, or a meteor and a wire
// together. Such a tile's median isn't its sky, so that's taken from the tiles around it.
part proofs/cover

import ./frame { bright, tile_side }
import ./tiles { Tile, Tiles, no_floor, tile_size }

// A level has to be this far above the sky to count as raised.
const least_rise = 80

// A pixel this far below its tile's level is dark. No pixel of a smooth sky is.
const darkness = 168

// A block of tiles, which may reach `margin` tiles beyond the picture's edges.
data Block { across: Int, down: Int, margin: Int }

// A streak that's 12 pixels wide can't fill this, and a soft one has faded out within the next.
const broad = Block { across: 3, down: 3, margin: 1 }
const vast = Block { across: 5, down: 5, margin: 1 }

// A glow along an edge may go on beyond it. A streak that runs off the picture soon leaves the
// edge.
const along_top = Block { across: 8, down: 3, margin: 2 }
const along_side = Block { across: 3, down: 8, margin: 2 }

// A picture's pixels, and the level that each tile has from its own median.
pub type Relief { calibrated: read Tiles, own_levels: [u16], columns: Size, rows: Size }
  claim @columns == @calibrated.width / tile_side and 1 <= @columns <= @calibrated.columns
  claim @rows >= 1 and @own_levels.size == @rows * @calibrated.columns
  claim @calibrated.filled == @own_levels.size and @calibrated.floors.size == @own_levels.size

pub fn Relief.new(calibrated: Tiles, own_levels: [u16]) -> Relief {
  require calibrated.is_complete(), own_levels.size == calibrated.floors.size
  require own_levels.size > 0, own_levels.size % calibrated.columns == 0

  Relief {
    calibrated,
    own_levels,
    columns: calibrated.width / tile_side,
    rows: own_levels.size / calibrated.columns,
  }
}

// Returns the sky of every tile, or none if it's plain that each has its own level.
pub fn Relief.skies(self) -> List<u16>? {
  claim if result is some(skies) { @are_skies(skies) } else { @are_skies(@own_levels) }

  if @is_flat() { return none }
  var first: Size = 0
  while first < @rows and @is_even(first) {
    invariant @are_skies_before(@own_levels, 0, first)

    first += 1
  }

  if first == @rows { return none }
  var skies = copy @own_levels
  for row in first..@rows {
    invariant @are_skies_before(skies, 0, row)

    if @is_even(row) { continue }
    for column in 0..@columns {
      invariant @are_skies_before(skies, column, row)

      skies[@index(column, row)] = @sky(column, row)
    }
  }

  skies
}

fn Relief.sky(self, column: Int, row: Int) -> u16 {
  require 0 <= column < @columns, 0 <= row < @rows
  claim @is_sky(column, row, result)

  // The sky is never raised, so a pixel that's bright above its tile's median is never lost.
  claim result <= @level(column, row)

  level = @level(column, row)
  if not @stands_out(column, row) { return level }
  highest_sky = Int(level) - least_rise
  around = @filled_level(vast, column, row, highest_sky)
  if around > highest_sky or @tile(column, row).all(light => light - Int(around) < bright) {
    return level
  }

  // A cloud is still broad at half of its height.
  halfway = (Int(level) + around) / 2
  is_narrow = @filled_level(broad, column, row, halfway) <= halfway
    and @filled_level(along_top, column, row, halfway) <= halfway
    and @filled_level(along_side, column, row, halfway) <= halfway
  if is_narrow { around } else { level }
}

// The highest level that some block around the tile has all through. It stops at any that's over
// `limit`.
fn Relief.filled_level(self, block: Block, column: Int, row: Int, limit: Int) -> u16 {
  require 0 <= column < @columns, 0 <= row < @rows
  require block.across >= 1, block.down >= 1, block.margin >= 0
  claim every level: Int { level > result or @fills(block, column, row, level) }
  claim every level: Int {
    level <= result or result > limit or not @fills(block, column, row, level)
  }

  Block { margin, .. } = block
  (across, down) = (min(block.across, @columns + 2 * margin), min(block.down, @rows + 2 * margin))
  var highest: u16 = 0
  (first_top, first_left) = (max(row - down + 1, -margin), max(column - across + 1, -margin))
  lefts_end = min(column, @columns + margin - across) + 1
  for top in first_top..min(row, @rows + margin - down) + 1 {
    invariant highest == 0 or @fills(block, column, row, highest)
    invariant every y in first_top..top {
      every x in first_left..lefts_end { not @is_filled(x, y, across, down, highest + 1) }
    }

    for left in first_left..lefts_end {
      invariant every y in first_top..top {
        every x in first_left..lefts_end { not @is_filled(x, y, across, down, highest + 1) }
      }

      invariant every x in first_left..left { not @is_filled(x, top, across, down, highest + 1) }

      highest = max(highest, @lowest(left, top, across, down, highest))
      if highest > limit {
        prove @is_filled(first_left, first_top, across, down, 0)
        prove every level: Int { level > highest or @fills(block, column, row, level) } by {
          fills_lower(self, block, column, row, highest, level)
        }

        return highest
      }
    }
  }

  prove @is_filled(first_left, first_top, across, down, 0)
  prove every level: Int { level > highest or @fills(block, column, row, level) } by {
    fills_lower(self, block, column, row, highest, level)
  }

  highest
}

// The lowest level in a block. It stops at any that's no more than `enough`.
fn Relief.lowest(self, left: Int, top: Int, across: Int, down: Int, enough: u16) -> u16 {
  require across >= 1, down >= 1
  claim not @is_filled(left, top, across, down, result + 1)
  claim result <= enough or @is_filled(left, top, across, down, result)

  var least: u16 = 65_535
  for row in top..top + down {
    for column in left..left + across {
      invariant @is_filled(left, top, across, row - top, least)
      invariant every x in left..column { @reaches(x, row, least) }
      invariant not @is_filled(left, top, across, down, least + 1)

      least = min(least, @level_or_rim(column, row))
      if least <= enough { return least }
    }
  }

  least
}

// Beyond an edge, it's the level of the nearest tile, or of any sky between that and the edge.
inline fn Relief.level_or_rim(self, column: Int, row: Int) -> u16 {
  claim every level: Int { @reaches(column, row, level) == (level <= result) }

  if 0 <= column < @columns and 0 <= row < @rows {
    return @own_levels[row * @calibrated.columns + column]
  }

  if not @has_dark_pixel(column, row) { @level(column, row) } else { @rim(column, row) }
}

fn Relief.rim(self, column: Int, row: Int) -> u16 {
  claim every level: Int { @reaches(column, row, level) == (level <= result) }

  (level, tile) = (@level(column, row), @tile(column, row))
  outer =
    List.filled_by(tile_size, at => if @is_outer(column, row, at) { Int(tile[at]) } else { 65_536 })
  prove outer == @facing(column, row)
  if darker(outer, Int(level) - darkness + 1) < tile_side { return level }

  // It finds the eighth darkest by halves.
  var low = 0, high = Int(level) - darkness + 1
  while high - low > 1 {
    invariant below(outer, low) < tile_side <= below(outer, high)
    invariant 0 <= low < high <= level - darkness + 1

    middle = (low + high) / 2
    if darker(outer, middle) < tile_side { low = middle } else { high = middle }
  }

  u16(low)
}

fn darker(pixels: [Int], level: Int) -> Size {
  claim result == below(pixels, level)

  pixels.count(light => light < level)
}

// Whether a pixel of the nearest tile is in the half that faces a place beyond the edge.
fn Relief.is_outer(self, column: Int, row: Int, at: Int) -> Bool {
  (x, y) = (at % tile_side, at / tile_side)
  (column < 0 and x < 4)
    or (column >= @columns and x >= 4)
    or (row < 0 and y < 4)
    or (row >= @rows and y >= 4)
}

// Whether it's well above the tiles two away on both sides, or bright against either. At the
// picture's edge, the sky on one side can only be in the tile itself.
inline fn Relief.stands_out(self, column: Int, row: Int) -> Bool {
  claim result == @is_prominent(column, row)

  level = @level(column, row)
  is_bump(@level(column - 2, row), level, @level(column + 2, row))
    or is_bump(@level(column, row - 2), level, @level(column, row + 2))
    or (@is_at_edge(column, row) and @has_dark_pixel(column, row))
}

inline fn is_bump(before: u16, level: u16, after: u16) -> Bool {
  (level.saturating_sub(max(before, after)) >= least_rise)
    | (level.saturating_sub(min(before, after)) >= bright)
}

fn Relief.is_at_edge(self, column: Int, row: Int) -> Bool {
  column == 0 or column == @columns - 1 or row == 0 or row == @rows - 1
}

inline fn Relief.has_dark_pixel(self, column: Int, row: Int) -> Bool {
  claim result == any at in 0..64 { @pixel(column, row, at) <= @own(column, row) - 168 }

  (level, floor) = (@level(column, row), @calibrated.floors[@index(column, row)])
  may_be_dark(floor, level) and @tile(column, row).any(light => Int(level) - light >= darkness)
}

inline fn may_be_dark(floor: u16, level: u16) -> Bool {
  (floor == no_floor) | (level.saturating_sub(floor) >= darkness)
}

// Nearly every row has no tile that stands out, and this shows it quickly.
simd fn Relief.is_even(self, row: Int) -> Bool {
  require 0 <= row < @rows
  claim every column in 0..@columns { not result or not @is_prominent(column, row) }

  size = @columns
  if size < 4 { return false }
  start = row * @calibrated.columns
  (levels, floors) = (@own_levels[start..][..size], @calibrated.floors[start..][..size])
  above = @own_levels[max(row - 2, 0) * @calibrated.columns..][..size]
  below = @own_levels[min(row + 2, @rows - 1) * @calibrated.columns..][..size]
  not has_any(size, i => is_bump(above[i], levels[i], below[i]))
    and not has_any(size - 4, i => is_bump(levels[i], levels[i + 2], levels[i + 4]))
    and not is_bump(levels[0], levels[0], levels[2])
    and not is_bump(levels[0], levels[1], levels[3])
    and not is_bump(levels[size - 4], levels[size - 2], levels[size - 1])
    and not is_bump(levels[size - 3], levels[size - 1], levels[size - 1])
    and if 0 < row < @rows - 1 {
      not @has_dark_pixel(0, row) and not @has_dark_pixel(size - 1, row)
    } else {
      not has_any(size, i => may_be_dark(floors[i], levels[i]))
    }
}

// It never stops early, so that it runs on vectors.
inline fn has_any(size: Size, holds: fn(Int) -> Bool) -> Bool {
  claim result == any i in 0..size { holds(i) }

  var found: u16 = 0
  for i in 0..size { found = max(found, u16(Int(holds(i)))) }
  found != 0
}

// Under a flat sky, one pass shows that no tile stands out.
simd fn Relief.is_flat(self) -> Bool {
  claim every row in 0..@rows {
    every column in 0..@columns { not result or not @is_prominent(column, row) }
  }

  (first, floors) = (@own_levels[0], @calibrated.floors[..@own_levels.size])
  not has_any(@own_levels.size, i => {
    level = @own_levels[i]
    (max(level, first) - min(level, first) >= least_rise / 2) | may_be_dark(floors[i], level)
  })
}

// These three take the nearest tile that's in the picture.
inline fn Relief.index(self, column: Int, row: Int) -> Size {
  claim result == @nearest(column, row) and result < @own_levels.size

  row.clamp(0, @rows - 1) * @calibrated.columns + column.clamp(0, @columns - 1)
}

inline fn Relief.level(self, column: Int, row: Int) -> u16 { @own_levels[@index(column, row)] }

fn Relief.tile(self, column: Int, row: Int) -> Tile { @calibrated.tile(@index(column, row)) }
