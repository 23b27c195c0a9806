// Finds the tiles that are covered by something narrow, such as a fireball, or a meteor and a wire
// together. Such a tile's median isn't its sky, so that's taken from the tiles around it.
import ./frame { bright, tile_side }
import ./tiles { Tile, Tiles, no_floor }

// A level has to be this far above the sky to count as raised.
const least_rise = 48

// A pixel this far below its tile's level is dark. No pixel of a smooth sky is.
const darkness = 168

// A block of tiles, which may reach `margin` tiles beyond the picture's edges.
data Block { across: Int, down: Int, margin: Int }

// A streak that's 12 pixels wide can't fill this, and a soft one has faded out within the next.
const broad = Block { across: 3, down: 3, margin: 1 }
const vast = Block { across: 5, down: 5, margin: 1 }

// A glow along an edge may go on beyond it. A streak that runs off the picture soon leaves the
// edge.
const along_top = Block { across: 8, down: 3, margin: 2 }
const along_side = Block { across: 3, down: 8, margin: 2 }

// A picture, and the level that each tile has from its own median.
pub type Relief { picture: read Tiles, levels: [u16], columns: Size, rows: Size }

pub fn Relief.new(picture: Tiles, levels: [u16]) -> Relief {
  Relief {
    picture,
    levels,
    columns: picture.width / tile_side,
    rows: levels.size / picture.columns,
  }
}

pub data Cover { index: Size, sky: u16 }

// Lists the covered tiles in order.
pub fn Relief.covers(self) -> List<Cover> {
  var found = List<Cover>()
  for row in 0..@rows {
    if @is_even(row) { continue }
    for column in 0..@columns {
      sky = @sky_under(column, row) else continue
      found.push(Cover { index: @index(column, row), sky })
    }
  }

  found
}

// The tile's sky, if it's covered.
fn Relief.sky_under(self, column: Int, row: Int) -> u16? {
  if not @stands_out(column, row) { return none }
  level = @level(column, row)
  sky = @filled_level(vast, column, row)
  if level - sky < least_rise or @tile(column, row).all(light => light - Int(sky) < bright) {
    return none
  }

  // A cloud is still broad at half of its height.
  is_narrow = [broad, along_top, along_side].all(block => {
    2 * Int(@filled_level(block, column, row)) <= Int(level) + sky
  })

  if is_narrow { sky } else { none }
}

// The highest level that some block around the tile has all through.
fn Relief.filled_level(self, block: Block, column: Int, row: Int) -> u16 {
  Block { margin, .. } = block
  (across, down) = (min(block.across, @columns + 2 * margin), min(block.down, @rows + 2 * margin))
  var highest: u16 = 0
  for top in max(row - down + 1, -margin)..=min(row, @rows + margin - down) {
    for left in max(column - across + 1, -margin)..=min(column, @columns + margin - across) {
      highest = max(highest, @lowest(left, top, across, down, highest))
    }
  }

  highest
}

// The lowest level in a block. It stops at any that's no more than `enough`.
fn Relief.lowest(self, left: Int, top: Int, across: Int, down: Int, enough: u16) -> u16 {
  var least: u16 = 65_535
  for row in top..top + down {
    for column in left..left + across {
      least = min(least, @level_or_rim(column, row))
      if least <= enough { return least }
    }
  }

  least
}

// Beyond an edge, it's the level of the nearest tile, or of any sky between that and the edge.
fn Relief.level_or_rim(self, column: Int, row: Int) -> u16 {
  level = @level(column, row)
  if 0 <= column < @columns and 0 <= row < @rows { return level }
  tile = @tile(column, row)
  var outer = List<u16>()
  for at, light in tile {
    (x, y) = (at % tile_side, at / tile_side)
    is_outer = (column < 0 and x < 4)
      or (column >= @columns and x >= 4)
      or (row < 0 and y < 4)
      or (row >= @rows and y >= 4)
    if is_outer and Int(level) - light >= darkness { outer.push(light) }
  }

  if outer.size < tile_side { level } else { outer.sorted()[tile_side - 1] }
}

// Whether it's well above the tiles two away on both sides, or bright against either. At the
// picture's edge, the sky on one side can only be in the tile itself.
fn Relief.stands_out(self, column: Int, row: Int) -> Bool {
  level = @level(column, row)
  is_bump(@level(column - 2, row), level, @level(column + 2, row))
    or is_bump(@level(column, row - 2), level, @level(column, row + 2))
    or (@is_at_edge(column, row) and @has_dark_pixel(column, row))
}

inline fn is_bump(before: u16, level: u16, after: u16) -> Bool {
  (level.saturating_sub(max(before, after)) >= least_rise)
    | (level.saturating_sub(min(before, after)) >= bright)
}

fn Relief.is_at_edge(self, column: Int, row: Int) -> Bool {
  column == 0 or column == @columns - 1 or row == 0 or row == @rows - 1
}

fn Relief.has_dark_pixel(self, column: Int, row: Int) -> Bool {
  (level, floor) = (@level(column, row), @picture.floors[@index(column, row)])
  may_be_dark(floor, level) and @tile(column, row).any(light => Int(level) - light >= darkness)
}

inline fn may_be_dark(floor: u16, level: u16) -> Bool {
  (floor == no_floor) | (level.saturating_sub(floor) >= darkness)
}

// Nearly every row has no tile that stands out, and this shows it quickly.
simd fn Relief.is_even(self, row: Int) -> Bool {
  size = @columns
  if size < 4 { return false }
  levels = @levels[@index(0, row)..][..size]
  above = @levels[@index(0, row - 2)..][..size]
  below = @levels[@index(0, row + 2)..][..size]
  var bumps: u16 = 0
  for i in 0..size { bumps |= u16(Int(is_bump(above[i], levels[i], below[i]))) }
  for i in 0..size - 4 {
    bumps |= u16(Int(is_bump(levels[i], levels[i + 2], levels[i + 4])))
  }

  for i in [0, 1, size - 2, size - 1] {
    bumps |= u16(Int(is_bump(levels[max(i - 2, 0)], levels[i], levels[min(i + 2, size - 1)])))
  }

  floors = @picture.floors[@index(0, row)..][..size]
  if row == 0 or row == @rows - 1 {
    for i in 0..size { bumps |= u16(Int(may_be_dark(floors[i], levels[i]))) }
  }

  for i in [0, size - 1] { bumps |= u16(Int(may_be_dark(floors[i], levels[i]))) }
  bumps == 0
}

// These three take the nearest tile that's in the picture.
fn Relief.index(self, column: Int, row: Int) -> Size {
  row.clamp(0, @rows - 1) * @picture.columns + column.clamp(0, @columns - 1)
}

fn Relief.level(self, column: Int, row: Int) -> u16 { @levels[@index(column, row)] }

fn Relief.tile(self, column: Int, row: Int) -> Tile { @picture.tile(@index(column, row)) }
