// What a stored picture reads back as.
part of tiles

// What the tile reads back as, in its row y and column x.
pub spec fn Tiles.pixel(self, index: Int, y: Int, x: Int) -> Int {
  require 0 <= y < tile_side, 0 <= x < tile_side

  tile = @whole.first_where(each => each.index == index) else return @packed_pixel(index, y, x)
  tile.pixels[y * tile_side + x]
}

pub spec fn Tiles.packed_pixel(self, index: Int, y: Int, x: Int) -> Int {
  require 0 <= y < tile_side, 0 <= x < tile_side

  group = @groups.get(index / group_size) else return 0
  floor = @floors.get(index) else return 0
  floor + group[y][first_lane(index % group_size) + x]
}

// Whether `whole` has each tile before `end` that has no floor, once, and nothing else.
pub spec fn Tiles.is_stored_up_to(self, end: Int) -> Bool {
  (every tile in @whole { tile.index < end and @floors.get(tile.index) == no_floor })
    and (every j in 0..@whole.size {
      every i in 0..j { @whole[i].index < @whole[j].index }
    })
    and every index in 0..end {
      @floors.get(index) != no_floor or @whole.any(tile => tile.index == index)
    }
}

// Whether the rows from `top` on read back as these pixels, and are padded with black.
pub spec fn Tiles.has_rows(self, top: Int, pixels: [u16]) -> Bool {
  every row in 0..pixels.size / (tile_side * @width) {
    @has_row(top / tile_side * @columns + row * @columns, pixels, row * tile_side * @width)
  }
}

spec fn Tiles.has_row(self, first: Int, pixels: [u16], start: Int) -> Bool {
  (every column in 0..@width / tile_side {
    @has_tile(first + column, pixels, start + column * tile_side, @width)
  }) and every column in @width / tile_side..@columns { @is_black(first + column) }
}

spec fn Tiles.has_tile(self, index: Int, pixels: [u16], corner: Int, width: Int) -> Bool {
  every y in 0..tile_side {
    every x in 0..tile_side {
      pixels.get(corner + y * width + x) is some(light) and light == @pixel(index, y, x)
    }
  }
}

pub spec fn Tiles.is_black(self, index: Int) -> Bool {
  every y in 0..tile_side {
    every x in 0..tile_side { @pixel(index, y, x) == 0 }
  }
}

spec fn keeps_tiles(before: Tiles, after: Tiles, end: Int) -> Bool {
  every index in 0..end {
    every y in 0..tile_side {
      every x in 0..tile_side { after.pixel(index, y, x) == before.pixel(index, y, x) }
    }
  }
}

spec fn is_cut_from(tile: Tile, pixels: [u16], corner: Int, width: Int) -> Bool {
  every y in 0..tile_side {
    every x in 0..tile_side {
      pixels.get(corner + y * width + x) == tile[y * tile_side + x]
    }
  }
}
