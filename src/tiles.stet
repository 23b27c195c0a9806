// A calibrated picture, in half the space. Fetching it from another core's cache is most of what
// the background stage costs, and only one thread may run that.
//
// A calibrated sky is smooth, so nearly every tile is kept as a floor, and a byte for each pixel's
// height above it. The few that don't fit, as where a meteor passes, are kept whole.
part proofs/tiles

import masks { bitmask_x64 }
import ./frame { Side, tile_side }
import ./vectors { Words, bytes, words }

pub const tile_size = tile_side * tile_side
pub const group_size = 8
const group_width = group_size * tile_side

// A floor is about this far below its tile's mean.
pub const floor_depth: u8 = 128

// This stands in for the floor of a tile that's kept whole.
pub const no_floor: u16 = 65_535

pub type Tile = [u16; tile_size]

// The rows of eight neighboring tiles, each of which has eight lanes.
pub type Group = [[u8; group_width]; tile_side]

pub data WholeTile { index: Size, pixels: Tile }

// Tiles are numbered row by row. Each row is padded with black tiles to a whole number of groups.
pub type Tiles {
  pub readonly width: Side,
  pub readonly columns: Size,
  pub readonly groups: List<Group>,
  pub readonly floors: List<u16>,
  pub readonly whole: List<WholeTile> = [],
  pub readonly filled: Size = 0,  // Tiles from this one on are left from an earlier picture.
}
  claim @columns == @width.ceil_div(group_width) * group_size
  claim @floors.size == @groups.size * group_size
  claim every floor in @floors { floor < 8192 or floor == no_floor }
  claim @filled % group_size == 0 and @is_stored_up_to(@filled)

pub fn Tiles.new(width: Side, height: Side) -> Tiles {
  size = count(width, height)
  Tiles {
    width,
    columns: count(width, tile_side),
    groups: List.filled(size / group_size, [[u8(0); group_width]; tile_side]),
    floors: List.filled(size, u16(0)),
  }
}

// How many tiles a picture has, with its padding.
pub fn count(width: Side, height: Side) -> Size { width.round_up(group_width) * height / tile_size }

pub fn Tiles.is_complete(self) -> Bool { @filled == @floors.size }

pub fn Tiles.is_padding(self, index: Size) -> Bool {
  // No pixel of the picture is in such a tile, so skipping it can't hide a meteor.
  claim every x in 0..@width {
    if result { x / tile_side != index % @columns }
  }

  index % @columns * tile_side >= @width
}

// A group's two halves take turns in its lanes, since one instruction packs them in that order.
pub inline fn first_lane(tile: Int) -> Int { tile % 4 * 16 + tile / 4 * 8 }

pub inline fn tile_in_lane(lane: Int) -> Int { lane / 16 + lane / 8 % 2 * 4 }

// Overwrites the rows from `top` on. A picture has to be stored from the top down.
pub fn Tiles.store(edit self, top: Size, pixels: [u16]) {
  require top % tile_side == 0, pixels.size % (tile_side * @width) == 0
  require top == 0 or top / tile_side * @columns == @filled

  // Every pixel reads back as it was given, whatever was there before, and those above are kept.
  spec first = top / tile_side * old @columns
  spec rows = pixels.size / (tile_side * old @width)
  claim @filled == first + rows * @columns and keeps_tiles(old self, self, first)
  claim @has_rows(top, pixels)

  if top == 0 {
    @whole.clear()
    @filled = 0
  }

  for row in 0..pixels.size / (tile_side * @width) {
    invariant @filled == first + row * @columns and keeps_tiles(old self, self, first)
    invariant every done in 0..row {
      @has_row(first + done * @columns, pixels, done * tile_side * @width)
    }

    @store_row(pixels[row * tile_side * @width..][..tile_side * @width])
  }
}

fn Tiles.store_row(edit self, band: [u16]) {
  claim @filled == old @filled + @columns and keeps_tiles(old self, self, old @filled)
  claim @has_row(old @filled, band, 0)

  @store_groups(band, @width)
  done = @width.round_down(group_width)
  if done < @width { @store_groups(padded(band, done, @width), group_width) }
}

// The columns from `start` on, filled up to a group with black.
inline fn padded(band: [u16], start: Size, width: Side) -> [u16; tile_side * group_width] {
  proved require 0 <= width - start <= group_width
  claim every y in 0..tile_side {
    every x in 0..group_width {
      result[y * group_width + x] == if start + x < width { band[y * width + start + x] } else { 0 }
    }
  }

  var group = [u16(0); tile_side * group_width]
  for y in 0..tile_side {
    group[y * group_width..][..width - start].copy_from(band[y * width..][start..width])
  }

  group
}

// Stores each full group of a row of tiles.
simd fn Tiles.store_groups(edit self, band: [u16], width: Side) {
  require band.size == tile_side * width
  spec first = old @filled
  claim @filled == first + width / group_width * group_size and keeps_tiles(old self, self, first)
  claim every tile in 0..@filled - first { @has_tile(first + tile, band, tile * tile_side, width) }

  for i in 0..width / group_width {
    invariant @filled == first + i * group_size and keeps_tiles(old self, self, first)

    @groups.prefetch(@filled / group_size + 4)
    @store_group(band[i * group_width..][..(tile_side - 1) * width + group_width], width)
  }
}

// `pixels` begins at the group's corner.
inline fn Tiles.store_group(edit self, pixels: [u16], width: Side) {
  require pixels.size == (tile_side - 1) * width + group_width
  claim @filled == old @filled + group_size and keeps_tiles(old self, self, old @filled)
  claim every tile in 0..group_size {
    @has_tile(old @filled + tile, pixels, tile * tile_side, width)
  }

  first = @filled
  @filled += group_size
  misfits =
    pack(pixels, width, edit @groups[first / group_size], edit @floors[first..][..group_size])
  prove keeps_tiles(old self, self, first)
  if misfits == 0 { return }
  for tile in 0..group_size {
    invariant every floor in @floors { floor < 8192 or floor == no_floor }
    invariant @is_stored_up_to(first + tile) and keeps_tiles(old self, self, first)
    invariant every done in 0..tile { @has_tile(first + done, pixels, done * tile_side, width) }
    invariant every later in tile..group_size {
      @floors[first + later] != no_floor
        and (u8.wrap(misfits >> first_lane(later)) != 0
          or @has_tile(first + later, pixels, later * tile_side, width))
    }

    if u8.wrap(misfits >> first_lane(tile)) == 0 { continue }
    @floors[first + tile] = no_floor
    @whole.push(WholeTile {
      index: first + tile,
      pixels: cut_tile(pixels[tile * tile_side..], width),
    })
  }
}

// Returns the lanes whose pixels didn't fit.
inline fn pack(pixels: [u16], width: Side, edit group: Group, edit floors: [u16]) -> u64 {
  require pixels.size == (tile_side - 1) * width + group_width, floors.size == group_size
  claim every tile in 0..group_size { floors[tile] < 8192 }
  claim every tile in 0..group_size {
    every y in 0..tile_side {
      every x in 0..tile_side {
        u8.wrap(result >> first_lane(tile)) != 0
          or pixels[tile * tile_side + y * width + x]
            == floors[tile] + group[y][first_lane(tile) + x]
      }
    }
  }

  var left = [[u16(0); 32]; tile_side], right = [[u16(0); 32]; tile_side]
  for y in 0..tile_side {
    invariant every done in 0..y {
      every k in 0..32 {
        left[done][k] == pixels[done * width + k]
          and right[done][k] == pixels[done * width + 32 + k]
      }
    }

    left[y] = words(k => pixels[y * width + k])
    right[y] = words(k => pixels[y * width + 32 + k])
  }

  (left_floors, left_excess) = lower_to_floors(edit left)
  (right_floors, right_excess) = lower_to_floors(edit right)
  for y in 0..tile_side {
    invariant every done in 0..y { group[done] == to_bytes(left[done], right[done]) }

    group[y] = to_bytes(left[y], right[y])
  }

  for tile in 0..group_size {
    floors[tile] = if tile < 4 { left_floors[8 * tile] } else { right_floors[8 * tile - 32] }
  }

  excess = to_bytes(left_excess, right_excess)
  misfits = bitmask_x64(k => excess[k] != 0)
  prove every tile in 0..group_size {
    every x in 0..tile_side {
      u8.wrap(misfits >> first_lane(tile)) != 0 or excess[first_lane(tile) + x] == 0
    }
  }

  misfits
}

// Subtracts their floors from four tiles. It returns the floors, and a vector that isn't zero in
// any column whose pixels don't then fit in bytes. Those include the ones that wrapped.
inline fn lower_to_floors(edit rows: [Words; tile_side]) -> (Words, Words) {
  claim every k in 0..32 {
    result.0[k] == result.0[k / 8 * 8] and result.0[k] < 8192 and result.1[k] < 256
  }

  claim every y in 0..tile_side {
    every k in 0..32 {
      if result.1[k] == 0 {
        rows[y][k] < 256 and result.0[k] + rows[y][k] == (old rows)[y][k]
      }
    }
  }

  // The sums wrap if the sky is very bright, which only leads to a floor that doesn't fit.
  var sums = rows[0]
  for y in 1..tile_side { sums = words(k => sums[k] +% rows[y][k]) }
  sums = words(k => sums[k] / 8)
  sums = words(k => sums[k] +% sums[k ^ 4])
  sums = words(k => sums[k] +% sums[k ^ 2])
  sums = words(k => sums[k] +% sums[k ^ 1])
  floors = words(k => (sums[k] / 8).saturating_sub(floor_depth))

  prove every k in 0..32 { floors[k] < 8192 }
  prove every k in 0..32 { sums[k] == sums[k / 8 * 8] } by { cases k }

  var all_bits = [u16(0); 32]
  for y in 0..tile_side {
    invariant every later in y..tile_side { rows[later] == (old rows)[later] }
    invariant every done in 0..y {
      every k in 0..32 {
        all_bits[k] >= 256
          or (rows[done][k] < 256 and floors[k] + rows[done][k] == (old rows)[done][k])
      }
    }

    prove every k in 0..32 {
      (rows[y][k] -% floors[k]) >= 256 or floors[k] + (rows[y][k] -% floors[k]) == rows[y][k]
    }

    spec row = rows[y]
    prove row == (old rows)[y]
    rows[y] = words(k => rows[y][k] -% floors[k])
    prove every k in 0..32 { rows[y][k] == row[k] -% floors[k] }
    prove every k in 0..32 {
      rows[y][k] >= 256 or floors[k] + rows[y][k] == (old rows)[y][k]
    }

    prove every k in 0..32 {
      ((all_bits[k] | rows[y][k]) < 256) == (all_bits[k] < 256 and rows[y][k] < 256)
    }

    all_bits = words(k => all_bits[k] | rows[y][k])
  }

  (floors, words(k => all_bits[k] >> 8))
}

inline fn to_bytes(left: Words, right: Words) -> [u8; group_width] {
  claim every tile in 0..group_size {
    every x in 0..tile_side {
      word = if tile < 4 { left[8 * tile + x] } else { right[8 * tile - 32 + x] }
      if word < 256 { result[first_lane(tile) + x] == word }
    }
  }

  bytes(k => {
    word = if k & 8 == 0 { left[k / 16 * 8 + k % 8] } else { right[k / 16 * 8 + k % 8] }
    u8(i16.wrap(word).clamp(0, 255))
  })
}

// `pixels` begins at the tile's corner.
fn cut_tile(pixels: [u16], width: Side) -> Tile {
  claim is_cut_from(result, pixels, 0, width)

  var tile: Tile = [0; tile_size]
  for y in 0..tile_side {
    tile[y * tile_side..][..tile_side].copy_from(pixels[y * width..][..tile_side])
  }

  tile
}

pub inline fn Tiles.unpack(self, index: Size) -> Tile {
  require @floors[index] != no_floor
  claim every y in 0..tile_side {
    every x in 0..tile_side { result[y * tile_side + x] == @packed_pixel(index, y, x) }
  }

  var tile: Tile = [0; tile_size]
  for y in 0..tile_side {
    row = @groups[index / group_size][y][first_lane(index % group_size)..][..tile_side]
    for x in 0..tile_side { tile[y * tile_side + x] = @floors[index] + row[x] }
  }

  tile
}

// The tile's pixels, however they're kept.
pub fn Tiles.tile(self, index: Size) -> Tile {
  require index < @filled
  claim every at in 0..tile_size { result[at] == @pixel(index, at / tile_side, at % tile_side) }

  if @floors[index] == no_floor { @whole[@whole_place(index)].pixels } else { @unpack(index) }
}

// One pixel, or none if that's outside the picture.
pub fn Tiles.light_at(self, x: Int, y: Int) -> Int? {
  index = y / tile_side * @columns + x / tile_side
  if not 0 <= x < @width or y < 0 or index >= @floors.size { return none }
  (row, column) = (y % tile_side, x % tile_side)
  if @floors[index] == no_floor {
    return Int(@whole[@whole_place(index)].pixels[row * tile_side + column])
  }

  Int(@floors[index]) + @groups[index / group_size][row][first_lane(index % group_size) + column]
}

fn Tiles.whole_place(self, index: Size) -> Size {
  claim if index < @filled and @floors.get(index) == no_floor {
    result < @whole.size and @whole[result].index == index
  }

  @whole.partition_point(tile => tile.index < index)
}
