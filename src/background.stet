// The background stage. It remembers the sky's level in each tile, and subtracts it. A level is
// only estimated again when it no longer fits, so moving clouds make this stage expensive.
import masks { bitmask_x64 }
import ./frame { Frame, Glint, Point, Side, bright, tile_side }
import ./tiles { Group, Tile, Tiles, first_lane, floor_depth, group_size, no_floor, tile_size }
import ./vectors { bytes }

const half_tile: u8 = 32

// A remembered level is kept while it's within this much of the tile's median.
const tolerance: u8 = 16

// A median is nearly always close to the mean, so a group's search covers only these heights.
const lowest_median: u8 = floor_depth - 6
const median_steps: [u8; 4] = [8, 4, 2, 1]
const highest_median: u8 = lowest_median + 15

pub type Background { levels: List<u16>, frames_seen: Size = 0 }

pub fn Background.new(width: Side, height: Side) -> Background {
  Background { levels: List.filled(tiles.count(width, height), u16(0)) }
}

// Lists the pixels that are still bright once the sky's light is subtracted. No later stage needs
// any others, so the picture is only read.
pub fn Background.subtract(edit self, edit picture: Frame) {
  require picture.number == @frames_seen

  picture.glints.clear()
  sky = picture.calibrated
  for index in settle_groups(sky, edit @levels) {
    if sky.floors[index] == no_floor or sky.is_padding(index) { continue }
    subtract_tile(
      sky.unpack(index),
      corner_of(index, sky),
      edit @levels[index],
      edit picture.glints,
    )
  }

  for tile in sky.whole {
    subtract_tile(
      tile.pixels,
      corner_of(tile.index, sky),
      edit @levels[tile.index],
      edit picture.glints,
    )
  }

  picture.glints.sort_by_int(glint => glint.point.rank())
  picture.sky_level = u16(total(@levels) / (picture.width * picture.height / tile_size))
  @frames_seen += 1
}

simd fn total(levels: [u16]) -> Int {
  var sum = 0
  for start in 0..levels.size by 1 << 16 {
    var part: u32 = 0
    for level in levels[start..].first_items(1 << 16) { part += level }
    sum += part
  }

  sum
}

fn corner_of(index: Size, sky: Tiles) -> Point {
  Point { x: u16(index % sky.columns * tile_side), y: u16(index / sky.columns * tile_side) }
}

// Updates the levels of nearly all the tiles that have floors, and returns the rest's numbers.
simd fn settle_groups(sky: Tiles, edit levels: [u16]) -> List<Size> {
  var unsettled = List<Size>()
  for i in 0..sky.groups.size {
    sky.groups.prefetch(i + 8)
    first = i * group_size
    lanes = settle_group(
      sky.groups[i],
      sky.floors[first..][..group_size],
      edit levels[first..][..group_size],
    )
    if lanes == 0 { continue }
    for tile in 0..group_size {
      if (lanes >> first_lane(tile)) & 1 == 1 { unsettled.push(first + tile) }
    }
  }

  unsettled
}

// Updates eight levels at once, and returns the lanes of the tiles that it had to leave. The others
// end up with levels far above their floors, so none of their bytes can be bright.
inline fn settle_group(group: Group, floors: [u16], edit levels: [u16]) -> u64 {
  require floors.size == group_size, levels.size == group_size

  var heights = [u16(0); group_size]
  for tile in 0..group_size {
    heights[tile] = min(levels[tile].saturating_sub(floors[tile]), 255)
  }

  if are_near_medians(group, bytes(k => u8.wrap(heights[tiles.tile_in_lane(k)]))) { return 0 }

  var found = [lowest_median; 64]
  for step in median_steps {
    guess = bytes(k => found[k] +% step)
    darker = darker_than(group, guess)
    found = bytes(k => if darker[k] <= half_tile { guess[k] } else { found[k] })
  }

  for tile in 0..group_size { heights[tile] = found[first_lane(tile)] }
  for tile in 0..group_size {
    middle = floors[tile].saturating_add(heights[tile])
    is_known = (floors[tile] != no_floor) & is_inside_search(heights[tile])
    has_moved = max(middle, levels[tile]) - min(middle, levels[tile]) > tolerance
    levels[tile] = if is_known & has_moved { middle } else { levels[tile] }
  }

  bitmask_x64(k => not is_inside_search(found[k]))
}

// A result at either end of the search may stand for a median that's beyond it.
inline fn is_inside_search(height: u16) -> Bool {
  (height != lowest_median) & (height != highest_median)
}

// Under a steady sky, two counts show that all eight levels still fit. They're only worth taking if
// every level is near its tile's mean.
inline fn are_near_medians(group: Group, heights: [u8; 64]) -> Bool {
  if bitmask_x64(k => (heights[k] < floor_depth - 20) | (heights[k] > floor_depth + 20)) != 0 {
    return false
  }

  low = darker_than(group, bytes(k => heights[k] -% tolerance))
  high = darker_than(group, bytes(k => heights[k] +% (tolerance + 1)))
  bitmask_x64(k => (low[k] > half_tile) | (high[k] <= half_tile)) == 0
}

// Counts each tile's pixels that are below its limit. The count is in all eight of its lanes.
inline fn darker_than(group: Group, limits: [u8; 64]) -> [u8; 64] {
  var counts = [u8(0); 64]
  for y in 0..tile_side {
    counts = bytes(k => if group[y][k] < limits[k] { counts[k] + 1 } else { counts[k] })
  }

  counts = bytes(k => counts[k] + counts[k ^ 4])
  counts = bytes(k => counts[k] + counts[k ^ 2])
  bytes(k => counts[k] + counts[k ^ 1])
}

simd fn subtract_tile(tile: Tile, corner: Point, edit level: u16, edit glints: List<Glint>) {
  if not is_near_median(tile, level) { level = median(tile) }
  var lit = bitmask_x64(at => tile[at].saturating_sub(level) >= bright)
  while lit != 0 {
    at = masks.first_set_bit(lit)
    point = Point { x: corner.x + u16(at % tile_side), y: corner.y + u16(at / tile_side) }
    glints.push(Glint { point, light: tile[at] - level })
    lit = masks.clear_first_set_bit(lit)
  }
}

// This takes two counts, where finding the median takes sixteen.
inline fn is_near_median(tile: Tile, level: u16) -> Bool {
  if not median_reaches(tile, level.saturating_sub(tolerance)) { return false }
  too_high = level.checked_add(tolerance + 1) else return true
  not median_reaches(tile, too_high)
}

// Finds the upper median a bit at a time, which needs no sorting and no branches.
inline fn median(tile: Tile) -> u16 {
  var found: u16 = 0
  for bit in reverse 0..16 {
    guess = found | (u16(1) << bit)
    found = if median_reaches(tile, guess) { guess } else { found }
  }

  found
}

inline fn median_reaches(tile: Tile, level: u16) -> Bool {
  var darker: u16 = 0
  for at in 0..tile_size {
    darker += if tile[at] < level { 1 } else { 0 }
  }

  darker <= half_tile
}
