// The background stage. It finds each tile's sky, which is a level of light, and subtracts it.
//
// That takes two steps. First a tile gets its own level: its last sky if that's still near its
// median, and otherwise the median, so moving clouds make this stage expensive. That's its new sky,
// unless something narrow covers the tile, and then it gets the level around it instead.
part proofs/background

import masks { bitmask_x64 }
import ./cover { Relief }
import ./frame { Frame, Glint, Point, Side, bright, tile_side }
import ./scenery { Scenery }
import ./tiles { Group, Tile, Tiles, first_lane, floor_depth, group_size, no_floor, tile_size }
import ./vectors { bytes }

const half_tile: u8 = 32

// A remembered level is kept while it's within this much of the tile's median.
const tolerance: u8 = 16

// A median is nearly always close to the mean, so a group's search covers only these heights.
const lowest_median: u8 = floor_depth - 6
const median_steps: [u8; 4] = [8, 4, 2, 1]
const highest_median: u8 = lowest_median + 15

// It remembers each tile's latest sky. It only remembers the scenery if that's to be ignored.
pub type Background { skies: List<u16>, scenery: Scenery?, frames_seen: Size = 0 }

pub fn Background.new(width: Side, height: Side, ignores_still: Bool = false) -> Background {
  claim (result.scenery is not none) == ignores_still
  claim every point: Point { result.hides(point) == ignores_still }

  Background {
    skies: List.filled(tiles.count(width, height), u16(0)),
    scenery: if ignores_still { some(Scenery.new()) } else { none },
  }
}

// Leaves the picture with just the glints that streaks may be made of.
pub fn Background.pick_glints(edit self, edit picture: Frame) {
  claim (@scenery is none) == (old @scenery is none)

  // Each bright pixel is listed once unless it was to be ignored, and nothing else is.
  claim every glint: Glint {
    is_in_padding(glint.point, picture.calibrated)
      or picture.glints.count_of(glint)
        == Int(is_glint(glint, picture.calibrated, @skies) and not (old self).hides(glint.point))
  }

  // A pixel that's to be ignored never reaches streak finding, however bright it is.
  claim every glint in picture.glints { not (old self).hides(glint.point) }

  // The next frame will ignore just the pixels that are bright in this one.
  claim every glint: Glint {
    if @scenery is not none and is_glint(glint, picture.calibrated, @skies) {
      @hides(glint.point) or is_in_padding(glint.point, picture.calibrated)
    }
  }

  claim every point: Point {
    if @hides(point) { is_bright(point, picture.calibrated, @skies) }
  }

  @subtract(edit picture)
  picture.ignored.clear()
  if edit @scenery is some(still) { still.ignore(edit picture.glints, edit picture.ignored) }
}

// Lists the pixels that are still bright once the sky's light is subtracted. No later stage needs
// any others, so the picture is only read.
fn Background.subtract(edit self, edit picture: Frame) {
  require picture.number == @frames_seen
  require picture.calibrated.is_complete(), picture.calibrated.floors.size == @skies.size
  claim @frames_seen == old @frames_seen + 1 and picture.calibrated == old picture.calibrated
  claim picture.sky_level == @skies.sum() / (picture.width * picture.height / tile_size)

  // Each tile has its own level, unless something narrow covers it.
  claim any own_levels: List<u16> {
    are_next_levels(picture.calibrated, old @skies, own_levels)
      and Relief.new(picture.calibrated, own_levels).are_skies(@skies)
  }

  // Each bright pixel is listed once, row by row, and nothing else is.
  claim are_listed(picture.glints, picture.calibrated, @skies)
  claim every i in 1..picture.glints.size {
    picture.glints[i - 1].point.rank() <= picture.glints[i].point.rank()
  }

  picture.glints.clear()
  own_levels = follow_medians(picture.calibrated, replace(edit @skies, []), edit picture.glints)
  @skies = uncover(picture.calibrated, own_levels, edit picture.glints)
  picture.glints.sort_by_int(glint => glint.point.rank())
  picture.sky_level = u16(total(@skies) / (picture.width * picture.height / tile_size))
  @frames_seen += 1
}

// Returns each tile's own level, and lists the pixels that are bright above that.
fn follow_medians(
  calibrated: Tiles,
  take last_skies: List<u16>,
  edit glints: List<Glint>,
) -> List<u16> {
  require calibrated.is_complete(), calibrated.floors.size == last_skies.size, glints.is_empty()
  claim are_next_levels(calibrated, old last_skies, result)
  claim are_listed(glints, calibrated, result)

  var levels = last_skies
  unsettled = settle_groups(calibrated, edit levels)
  for i, index in unsettled {
    invariant is_subtracted(
      calibrated,
      old last_skies,
      levels,
      glints,
      each => is_done(calibrated, unsettled, i, 0, each),
    )

    if calibrated.floors[index] == no_floor or calibrated.is_padding(index) { continue }
    subtract_at(calibrated, index, calibrated.unpack(index), edit levels, edit glints)
  }

  for i, tile in calibrated.whole {
    invariant is_subtracted(
      calibrated,
      old last_skies,
      levels,
      glints,
      each => is_done(calibrated, unsettled, unsettled.size, i, each),
    )

    subtract_at(calibrated, tile.index, tile.pixels, edit levels, edit glints)
  }

  levels
}

// Returns each tile's sky, and lists the bright pixels again in the tiles that are covered.
fn uncover(calibrated: Tiles, take own_levels: List<u16>, edit glints: List<Glint>) -> List<u16> {
  proved require are_listed(glints, calibrated, own_levels)
  claim Relief.new(calibrated, old own_levels).are_skies(result)
  claim are_listed(glints, calibrated, result)

  skies = Relief.new(calibrated, own_levels).skies() else return own_levels
  if skies == own_levels { return skies }
  glints.retain(glint => {
    index = glint.point.y / tile_side * calibrated.columns + glint.point.x / tile_side
    skies[index] == own_levels[index]
  })

  for index, sky in skies {
    invariant every glint: Glint {
      at = index_of(glint.point, calibrated)
      if index <= at < skies.size and skies[at] != own_levels[at] {
        not glints.has(glint)
      } else {
        is_listed(glint, glints, calibrated, skies)
      }
    }

    if sky == own_levels[index] { continue }
    list_glints(calibrated.tile(index), corner_of(index, calibrated), sky, edit glints)
  }

  skies
}

inline fn subtract_at(
  calibrated: Tiles,
  index: Size,
  tile: Tile,
  edit levels: [u16],
  edit glints: List<Glint>,
) {
  proved require every at in 0..64 { calibrated.pixel(index, at / 8, at % 8) == tile[at] }
  claim is_next_level(pixels_at(calibrated, index), (old levels)[index], levels[index])
  claim every other in 0..levels.size { other == index or levels[other] == (old levels)[other] }
  claim every glint: Glint {
    glints.count_of(glint)
      == (old glints).count_of(glint)
        + Int(index_of(glint.point, calibrated) == index and is_glint(glint, calibrated, levels))
  }

  subtract_tile(tile, corner_of(index, calibrated), edit levels[index], edit glints)
}

simd fn total(levels: [u16]) -> Int {
  claim result == levels.sum()

  var sum = 0
  for start in 0..levels.size by 1 << 16 {
    var part: u32 = 0
    for level in levels[start..].first_items(1 << 16) { part += level }
    sum += part
  }

  sum
}

fn corner_of(index: Size, calibrated: Tiles) -> Point {
  claim result.x % 8 == 0 and result.y % 8 == 0
  claim every point: Point {
    (index_of(point, calibrated) == index)
      == (point.x / 8 == result.x / 8 and point.y / 8 == result.y / 8)
  }

  Point {
    x: u16(index % calibrated.columns * tile_side),
    y: u16(index / calibrated.columns * tile_side),
  }
}

// Updates the levels of nearly all the tiles that have floors, and returns the rest's numbers.
simd fn settle_groups(calibrated: Tiles, edit levels: [u16]) -> List<Size> {
  claim are_settled_but(result, calibrated, old levels, levels, calibrated.floors.size)

  var unsettled = List<Size>()
  for i in 0..calibrated.groups.size {
    invariant are_settled_but(unsettled, calibrated, old levels, levels, i * group_size)

    calibrated.groups.prefetch(i + 8)
    first = i * group_size
    lanes = settle_group(
      calibrated.groups[i],
      calibrated.floors[first..][..group_size],
      edit levels[first..][..group_size],
    )

    if lanes == 0 { continue }
    spec earlier = unsettled
    for tile in 0..group_size {
      invariant every j in 0..unsettled.size {
        every k in 0..j { unsettled[k] < unsettled[j] }
      }

      invariant every index in unsettled { index < first + tile }
      invariant every index in 0..first + tile {
        unsettled.has(index)
          == if index < first {
            earlier.has(index)
          } else {
            has_bit(lanes, first_lane(index - first))
          }
      }

      if (lanes >> first_lane(tile)) & 1 == 1 { unsettled.push(first + tile) }
    }
  }

  unsettled
}

// Updates eight levels at once, and returns the lanes of the tiles that it had to leave. The others
// end up with levels far above their floors, so none of their bytes can be bright.
inline fn settle_group(group: Group, floors: [u16], edit levels: [u16]) -> u64 {
  require floors.size == group_size, levels.size == group_size
  proved require every floor in floors { floor < 8192 or floor == no_floor }
  claim every tile in 0..group_size {
    if floors[tile] == no_floor or has_bit(result, first_lane(tile)) {
      levels[tile] == (old levels)[tile]
    } else {
      is_next_level(pixels_in(group, tile, floors[tile]), (old levels)[tile], levels[tile])
        and floors[tile] + 255 - levels[tile] < bright
    }
  }

  proof floors_shift_counts(group)

  var heights = [u16(0); group_size]
  for tile in 0..group_size {
    heights[tile] = min(levels[tile].saturating_sub(floors[tile]), 255)
  }

  if are_near_medians(group, bytes(k => u8.wrap(heights[tiles.tile_in_lane(k)]))) { return 0 }

  found = search_medians(group)
  for tile in 0..group_size { heights[tile] = found[first_lane(tile)] }
  prove every tile in 0..group_size {
    pixels = pixels_in(group, tile, floors[tile])
    middle = floors[tile] + heights[tile]
    if is_inside_search(heights[tile]) {
      is_median(pixels, middle)
        and fits(pixels, levels[tile]) == ((Int(middle) - levels[tile]).abs() <= 16)
    }
  } by {
    fits_near_median(
      pixels_in(group, tile, floors[tile]),
      floors[tile] + heights[tile],
      levels[tile],
    )
  }

  for tile in 0..group_size {
    middle = floors[tile].saturating_add(heights[tile])
    is_known = (floors[tile] != no_floor) & is_inside_search(heights[tile])
    has_moved = max(middle, levels[tile]) - min(middle, levels[tile]) > tolerance
    levels[tile] = if is_known & has_moved { middle } else { levels[tile] }
  }

  bitmask_x64(k => not is_inside_search(found[k]))
}

inline fn search_medians(group: Group) -> [u8; 64] {
  claim is_by_tile(result)
  claim every tile in 0..group_size {
    height = result[first_lane(tile)]
    lowest_median <= height <= highest_median
      and (height == lowest_median
        or height == highest_median
        or is_median(pixels_in(group, tile, 0), height))
  }

  var found = [lowest_median; 64]
  for i, step in median_steps {
    invariant is_by_tile(found)
    invariant every tile in 0..group_size {
      (low, high) = (found[first_lane(tile)], found[first_lane(tile)] + (16 >> i))
      lowest_median <= low
        and high <= highest_median + 1
        and (low == lowest_median or darker(pixels_in(group, tile, 0), low) <= 32)
        and (high == highest_median + 1 or darker(pixels_in(group, tile, 0), high) > 32)
    }

    guess = bytes(k => found[k] +% step)
    counts = darker_than(group, guess)
    found = bytes(k => if counts[k] <= half_tile { guess[k] } else { found[k] })
  }

  found
}

// A result at either end of the search may stand for a median that's beyond it.
inline fn is_inside_search(height: u16) -> Bool {
  (height != lowest_median) & (height != highest_median)
}

// Under a steady sky, two counts show that all eight levels still fit. They're only worth taking if
// every level is near its tile's mean.
inline fn are_near_medians(group: Group, heights: [u8; 64]) -> Bool {
  proved require is_by_tile(heights)
  claim every tile in 0..group_size {
    height = heights[first_lane(tile)]
    if result {
      108 <= height <= 148 and fits(pixels_in(group, tile, 0), height)
    }
  }

  if bitmask_x64(k => (heights[k] < floor_depth - 20) | (heights[k] > floor_depth + 20)) != 0 {
    return false
  }

  low = darker_than(group, bytes(k => heights[k] -% tolerance))
  high = darker_than(group, bytes(k => heights[k] +% (tolerance + 1)))
  bitmask_x64(k => (low[k] > half_tile) | (high[k] <= half_tile)) == 0
}

// Counts each tile's pixels that are below its limit. The count is in all eight of its lanes.
inline fn darker_than(group: Group, limits: [u8; 64]) -> [u8; 64] {
  proved require is_by_tile(limits)
  claim is_by_tile(result)
  claim every tile in 0..group_size {
    result[first_lane(tile)] == darker(pixels_in(group, tile, 0), limits[first_lane(tile)])
  }

  var counts = [u8(0); 64]
  for y in 0..tile_side {
    invariant every k in 0..64 { counts[k] == darker_in_lane(group, k, limits[k], y) }

    counts = bytes(k => if group[y][k] < limits[k] { counts[k] + 1 } else { counts[k] })
  }

  totals = by_tile(counts)
  prove every tile in 0..group_size {
    totals[first_lane(tile)] == darker(pixels_in(group, tile, 0), limits[first_lane(tile)])
  } by {
    lanes_add_up(group, tile, limits[first_lane(tile)], 8)
  }

  totals
}

// Adds up each tile's lanes.
inline fn by_tile(counts: [u8; 64]) -> [u8; 64] {
  claim every k in 0..64 {
    at = k / 8 * 8
    result[k]
      == counts[at]
        + counts[at + 1]
        + counts[at + 2]
        + counts[at + 3]
        + counts[at + 4]
        + counts[at + 5]
        + counts[at + 6]
        + counts[at + 7]
  }

  pairs = bytes(k => counts[k] + counts[k ^ 4])
  fours = bytes(k => pairs[k] + pairs[k ^ 2])
  bytes(k => fours[k] + fours[k ^ 1])
}

simd fn subtract_tile(tile: Tile, corner: Point, edit level: u16, edit glints: List<Glint>) {
  claim is_next_level(pixels_of(tile), old level, level)
  claim every glint: Glint {
    glints.count_of(glint)
      == (old glints).count_of(glint) + Int(is_glint_in(glint, pixels_of(tile), corner, level))
  }

  if not is_near_median(tile, level) { level = median(tile) }
  list_glints(tile, corner, level, edit glints)
}

inline fn list_glints(tile: Tile, corner: Point, level: u16, edit glints: List<Glint>) {
  claim every glint: Glint {
    glints.count_of(glint)
      == (old glints).count_of(glint) + Int(is_glint_in(glint, pixels_of(tile), corner, level))
  }

  var lit = bitmask_x64(at => tile[at].saturating_sub(level) >= bright)
  spec var from = 0
  while lit != 0 {
    invariant every k in 0..64 { has_bit(lit, k) == (k >= from and tile[k] - level >= bright) }
    invariant every glint: Glint {
      at = 8 * (glint.point.y - corner.y) + glint.point.x - corner.x
      glints.count_of(glint)
        == (old glints).count_of(glint)
          + Int(at < from and is_glint_in(glint, pixels_of(tile), corner, level))
    }

    at = masks.first_set_bit(lit)
    point = Point { x: corner.x + u16(at % tile_side), y: corner.y + u16(at / tile_side) }
    glints.push(Glint { point, light: tile[at] - level })
    lit = masks.clear_first_set_bit(lit)
    spec from = at + 1
  }
}

// This takes two counts, where finding the median takes sixteen.
inline fn is_near_median(tile: Tile, level: u16) -> Bool {
  claim result == fits(pixels_of(tile), level)

  if not median_reaches(tile, level.saturating_sub(tolerance)) { return false }
  too_high = level.checked_add(tolerance + 1) else return true
  not median_reaches(tile, too_high)
}

// Finds the upper median a bit at a time, which needs no sorting and no branches.
inline fn median(tile: Tile) -> u16 {
  claim is_median(pixels_of(tile), result)

  var found: u16 = 0
  for bit in reverse 0..16 {
    invariant darker(pixels_of(tile), found) <= 32 < darker(pixels_of(tile), found + (1 << bit))

    prove found | (u16(1) << bit) == found + (1 << bit)
      and (found + (1 << bit)) % (1 << bit) == 0
      and found % (1 << bit) == 0

    guess = found | (u16(1) << bit)
    found = if median_reaches(tile, guess) { guess } else { found }
  }

  found
}

inline fn median_reaches(tile: Tile, level: u16) -> Bool {
  claim result == (darker(pixels_of(tile), level) <= 32)

  var count: u16 = 0
  for at in 0..tile_size {
    count += if tile[at] < level { 1 } else { 0 }
  }

  count <= half_tile
}
