// The plain rule for a tile's level, and why counting in lanes follows it.
part of background

spec fn darker(pixels: [Int], level: Int) -> Int { pixels.count(pixel => pixel < level) }

// It's the upper median of 64 pixels.
spec fn is_median(pixels: [Int], level: Int) -> Bool {
  darker(pixels, level) <= 32 < darker(pixels, level + 1)
}

// Whether the median is within 16 of the level.
spec fn fits(pixels: [Int], level: Int) -> Bool {
  darker(pixels, level - 16) <= 32 < darker(pixels, level + 17)
}

spec fn is_next_level(pixels: [Int], before: Int, after: Int) -> Bool {
  if fits(pixels, before) { after == before } else { is_median(pixels, after) }
}

proof fn fits_near_median(pixels: [Int], middle: Int, level: Int) {
  claim if is_median(pixels, middle) { fits(pixels, level) == ((middle - level).abs() <= 16) }
}

spec fn pixels_of(tile: Tile) -> [Int] { tile.map(pixel => Int(pixel)) }

spec fn pixels_in(group: Group, tile: Int, floor: Int) -> [Int] {
  require 0 <= tile < group_size

  range_list(0, 64).map(at => floor + group[at / 8][first_lane(tile) + at % 8])
}

proof fn floors_shift_counts(group: Group) {
  claim every tile in 0..group_size {
    every floor: u16 {
      every level: Int {
        darker(pixels_in(group, tile, floor), level)
          == darker(pixels_in(group, tile, 0), level - floor)
      }
    }
  }
}

// Whether a tile's eight lanes all have the same value.
spec fn is_by_tile(lanes: [u8; 64]) -> Bool {
  every k in 0..64 { lanes[k] == lanes[k / 8 * 8] }
}

spec fn darker_in_lane(group: Group, lane: Int, limit: Int, rows: Int) -> Int {
  require 0 <= lane < 64, 0 <= rows <= 8
  claim 0 <= result <= rows

  if rows == 0 {
    0
  } else {
    darker_in_lane(group, lane, limit, rows - 1) + Int(group[rows - 1][lane] < limit)
  }
}

spec fn darker_in_lanes(group: Group, first: Int, limit: Int, rows: Int) -> Int {
  require 0 <= first <= 56, 0 <= rows <= 8

  darker_in_lane(group, first, limit, rows)
    + darker_in_lane(group, first + 1, limit, rows)
    + darker_in_lane(group, first + 2, limit, rows)
    + darker_in_lane(group, first + 3, limit, rows)
    + darker_in_lane(group, first + 4, limit, rows)
    + darker_in_lane(group, first + 5, limit, rows)
    + darker_in_lane(group, first + 6, limit, rows)
    + darker_in_lane(group, first + 7, limit, rows)
}

proof fn lanes_add_up(group: Group, tile: Int, limit: Int, rows: Int) {
  require 0 <= tile < group_size, 0 <= rows <= 8
  claim darker(pixels_in(group, tile, 0)[..8 * rows], limit)
    == darker_in_lanes(group, first_lane(tile), limit, rows)

  if rows > 0 {
    lanes_add_up(group, tile, limit, rows - 1)
    spec pixels = pixels_in(group, tile, 0)
    spec start = 8 * rows - 8
    prove every x in 0..8 { pixels[start + x] == group[rows - 1][first_lane(tile) + x] }
    prove every x in 0..8 {
      darker(pixels[..start + x + 1], limit)
        == darker(pixels[..start + x], limit) + Int(pixels[start + x] < limit)
    }
  }
}

spec fn pixels_at(calibrated: Tiles, index: Int) -> [Int] {
  range_list(0, 64).map(at => calibrated.pixel(index, at / 8, at % 8))
}

// Whether the tile has its next level, and no pixel is bright above that.
spec fn is_settled(calibrated: Tiles, index: Int, before: Int, after: Int) -> Bool {
  is_next_level(pixels_at(calibrated, index), before, after)
    and every at in 0..64 { pixels_at(calibrated, index)[at] - after < bright }
}

// The number of the tile that has this point, or -1.
spec fn index_of(point: Point, calibrated: Tiles) -> Int {
  if point.x / 8 < calibrated.columns { point.y / 8 * calibrated.columns + point.x / 8 } else { -1 }
}

// Whether it's a pixel of the tile at `corner` that's bright above the level, with just that light.
spec fn is_glint_in(glint: Glint, pixels: [Int], corner: Point, level: Int) -> Bool {
  (x, y) = (glint.point.x - corner.x, glint.point.y - corner.y)
  0 <= x < 8
    and 0 <= y < 8
    and glint.light >= bright
    and pixels.get(8 * y + x) is some(pixel)
    and pixel - level == glint.light
}

spec fn is_glint(glint: Glint, calibrated: Tiles, levels: [u16]) -> Bool {
  index = index_of(glint.point, calibrated)
  level = levels.get(index) else return false
  glint.light >= bright
    and glint.light == calibrated.pixel(index, glint.point.y % 8, glint.point.x % 8) - level
}

spec fn is_bright(point: Point, calibrated: Tiles, levels: [u16]) -> Bool {
  index = index_of(point, calibrated)
  level = levels.get(index) else return false
  calibrated.pixel(index, point.y % 8, point.x % 8) - level >= 250
}

spec fn is_in_padding(point: Point, calibrated: Tiles) -> Bool {
  index_of(point, calibrated) >= 0 and calibrated.is_padding(index_of(point, calibrated))
}

// Whether the point would be ignored in the next frame.
spec fn Background.hides(self, point: Point) -> Bool {
  @scenery is some(still) and still.hides(point)
}

// Whether the tiles that are done have their next levels and their glints, and the rest have
// neither.
spec fn is_subtracted(
  calibrated: Tiles,
  before: [u16],
  levels: [u16],
  glints: [Glint],
  has_done: fn(Int) -> Bool,
) -> Bool {
  levels.size == before.size
    and (every index in 0..levels.size {
      if has_done(index) {
        is_next_level(pixels_at(calibrated, index), before[index], levels[index])
      } else {
        levels[index] == before[index]
      }
    })
    and every glint: Glint {
      glints.count_of(glint)
        == Int(has_done(index_of(glint.point, calibrated)) and is_glint(glint, calibrated, levels))
    }
}

// Whether `follow_medians` has done a tile, after this many of the unsettled ones and of the whole
// ones.
spec fn is_done(
  calibrated: Tiles,
  unsettled: [Size],
  passed: Int,
  wholes: Int,
  index: Int,
) -> Bool {
  require 0 <= passed <= unsettled.size, 0 <= wholes <= calibrated.whole.size

  floor = calibrated.floors.get(index) else return false
  if floor == no_floor {
    return any i in 0..wholes { calibrated.whole[i].index == index }
  }

  every i in 0..unsettled.size {
    unsettled[i] != index or (i < passed and not calibrated.is_padding(unsettled[i]))
  }
}

// Whether the tiles before `end` are settled, apart from those that are left or have no floor.
spec fn are_settled_but(
  left: [Size],
  calibrated: Tiles,
  before: [u16],
  levels: [u16],
  end: Int,
) -> Bool {
  levels.size == before.size
    and (every index in left { index < end })
    and (every j in 0..left.size {
      every i in 0..j { left[i] < left[j] }
    })
    and every index in 0..levels.size {
      if index >= end or left.has(index) or calibrated.floors.get(index) == no_floor {
        levels[index] == before[index]
      } else {
        is_settled(calibrated, index, before[index], levels[index])
      }
    }
}

// Sorting glints by rank puts them row by row, from left to right.
pub proof fn ranks_go_by_rows(a: Point, b: Point) {
  claim (a.rank() < b.rank()) == (a.y < b.y or (a.y == b.y and a.x < b.x))
}

// A level is kept if it's near its tile's median, and otherwise becomes that median. The black
// tiles that pad a row may be skipped.
spec fn are_next_levels(calibrated: Tiles, before: [u16], after: [u16]) -> Bool {
  after.size == before.size and every index in 0..after.size {
    is_next_level(pixels_at(calibrated, index), before[index], after[index])
      or (calibrated.is_padding(index) and after[index] == before[index])
  }
}

// Whether each bright pixel is listed once, and nothing else is. The padding's may be left out.
spec fn are_listed(glints: [Glint], calibrated: Tiles, levels: [u16]) -> Bool {
  every glint: Glint { is_listed(glint, glints, calibrated, levels) }
}

spec fn is_listed(glint: Glint, glints: [Glint], calibrated: Tiles, levels: [u16]) -> Bool {
  glints.count_of(glint) == Int(is_glint(glint, calibrated, levels))
    or (not glints.has(glint) and is_in_padding(glint.point, calibrated))
}
