// A calibrated picture, in half the space. Fetching it from another core's cache is most of what
// the background stage costs, and only one thread may run that.
//
// A calibrated sky is smooth, so nearly every tile is kept as a floor, and a byte for each pixel's
// height above it. The few that don't fit, as where a meteor passes, are kept whole.
import masks { bitmask_x64 }
import ./frame { Side, tile_side }
import ./vectors { Words, bytes, words }

pub const tile_size = tile_side * tile_side
pub const group_size = 8
const group_width = group_size * tile_side

// A floor is about this far below its tile's mean.
pub const floor_depth: u8 = 128

// This stands in for the floor of a tile that's kept whole.
pub const no_floor: u16 = 65_535

pub type Tile = [u16; tile_size]

// The rows of eight neighboring tiles, each of which has eight lanes.
pub type Group = [[u8; group_width]; tile_side]

pub data WholeTile { index: Size, pixels: Tile }

// Tiles are numbered row by row. Each row is padded with black tiles to a whole number of groups.
pub type Tiles {
  width: Side,
  pub readonly columns: Size,
  pub readonly groups: List<Group>,
  pub readonly floors: List<u16>,
  pub readonly whole: List<WholeTile> = [],
}

pub fn Tiles.new(width: Side, height: Side) -> Tiles {
  size = count(width, height)
  Tiles {
    width,
    columns: count(width, tile_side),
    groups: List.filled(size / group_size, [[u8(0); group_width]; tile_side]),
    floors: List.filled(size, u16(0)),
  }
}

// How many tiles a picture has, with its padding.
pub fn count(width: Side, height: Side) -> Size { width.round_up(group_width) * height / tile_size }

pub fn Tiles.is_padding(self, index: Size) -> Bool { index % @columns * tile_side >= @width }

// A group's two halves take turns in its lanes, since one instruction packs them in that order.
pub inline fn first_lane(tile: Int) -> Int { tile % 4 * 16 + tile / 4 * 8 }

pub inline fn tile_in_lane(lane: Int) -> Int { lane / 16 + lane / 8 % 2 * 4 }

// Overwrites the rows from `top` on. A picture has to be stored from the top down.
pub fn Tiles.store(edit self, top: Size, pixels: [u16]) {
  require top % tile_side == 0, pixels.size % (tile_side * @width) == 0

  if top == 0 { @whole.clear() }
  var first = top / tile_side * @columns
  for band in pixels.chunks(tile_side * @width) {
    @store_groups(first, band, @width)
    done = @width.round_down(group_width)
    if done < @width {
      var padded = [u16(0); tile_side * group_width]
      for y in 0..tile_side {
        padded[y * group_width..][..@width - done].copy_from(band[y * @width..][done..@width])
      }

      @store_groups(first + done / tile_side, padded, group_width)
    }

    first += @columns
  }
}

// Stores each full group of a row of tiles, the first of which has the number `first`.
simd fn Tiles.store_groups(edit self, first: Size, band: [u16], width: Side) {
  require band.size == tile_side * width

  edit groups = @groups[first / group_size..][..width / group_width]
  edit floors = @floors[first..][..width / group_width * group_size]
  for i in 0..width / group_width {
    groups.prefetch(i + 4)
    var left = [[u16(0); 32]; tile_side], right = [[u16(0); 32]; tile_side]
    pixels = band[i * group_width..][..(tile_side - 1) * width + group_width]
    for y in 0..tile_side {
      left[y] = words(k => pixels[y * width + k])
      right[y] = words(k => pixels[y * width + 32 + k])
    }

    (left_floors, left_excess) = lower_to_floors(edit left)
    (right_floors, right_excess) = lower_to_floors(edit right)
    for y in 0..tile_side { groups[i][y] = to_bytes(left[y], right[y]) }
    edit group_floors = floors[i * group_size..][..group_size]
    for tile in 0..group_size {
      group_floors[tile] = if tile < 4 {
        left_floors[8 * tile]
      } else {
        right_floors[8 * tile - 32]
      }
    }

    excess = to_bytes(left_excess, right_excess)
    misfits = bitmask_x64(k => excess[k] != 0)
    if misfits == 0 { continue }
    for tile in 0..group_size {
      if u8.wrap(misfits >> first_lane(tile)) == 0 { continue }
      group_floors[tile] = no_floor
      index = first + i * group_size + tile
      @whole.push(WholeTile { index, pixels: cut_tile(pixels[tile * tile_side..], width) })
    }
  }
}

// Subtracts their floors from four tiles. It returns the floors, and a vector that isn't zero in
// any column whose pixels don't then fit in bytes. Those include the ones that wrapped.
inline fn lower_to_floors(edit rows: [Words; tile_side]) -> (Words, Words) {
  // The sums wrap if the sky is very bright, which only leads to a floor that doesn't fit.
  var sums = rows[0]
  for y in 1..tile_side { sums = words(k => sums[k] +% rows[y][k]) }
  sums = words(k => sums[k] / 8)
  sums = words(k => sums[k] +% sums[k ^ 4])
  sums = words(k => sums[k] +% sums[k ^ 2])
  sums = words(k => sums[k] +% sums[k ^ 1])
  floors = words(k => (sums[k] / 8).saturating_sub(floor_depth))

  var all_bits = [u16(0); 32]
  for y in 0..tile_side {
    rows[y] = words(k => rows[y][k] -% floors[k])
    all_bits = words(k => all_bits[k] | rows[y][k])
  }

  (floors, words(k => all_bits[k] >> 8))
}

inline fn to_bytes(left: Words, right: Words) -> [u8; group_width] {
  bytes(k => {
    word = if k & 8 == 0 { left[k / 16 * 8 + k % 8] } else { right[k / 16 * 8 + k % 8] }
    u8(i16.wrap(word).clamp(0, 255))
  })
}

// `pixels` begins at the tile's corner.
fn cut_tile(pixels: [u16], width: Side) -> Tile {
  var tile: Tile = [0; tile_size]
  for y in 0..tile_side {
    tile[y * tile_side..][..tile_side].copy_from(pixels[y * width..][..tile_side])
  }

  tile
}

pub inline fn Tiles.unpack(self, index: Size) -> Tile {
  require @floors[index] != no_floor

  var tile: Tile = [0; tile_size]
  for y in 0..tile_side {
    row = @groups[index / group_size][y][first_lane(index % group_size)..][..tile_side]
    for x in 0..tile_side { tile[y * tile_side + x] = @floors[index] + row[x] }
  }

  tile
}
