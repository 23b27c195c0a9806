// The rule for a covered tile's sky, in plain numbers.
part of cover

spec fn Relief.nearest(self, column: Int, row: Int) -> Int {
  max(min(row, @rows - 1), 0) * @calibrated.columns + max(min(column, @columns - 1), 0)
}

spec fn Relief.own(self, column: Int, row: Int) -> Int {
  @own_levels.get(@nearest(column, row)) else 0
}

spec fn Relief.pixel(self, column: Int, row: Int, at: Int) -> Int {
  require 0 <= at < 64

  @calibrated.pixel(@nearest(column, row), at / 8, at % 8)
}

spec fn rises(before: Int, level: Int, after: Int) -> Bool {
  (level - before >= 80 and level - after >= 80) or level - before >= 250 or level - after >= 250
}

spec fn Relief.is_prominent(self, column: Int, row: Int) -> Bool {
  level = @own(column, row)
  rises(@own(column - 2, row), level, @own(column + 2, row))
    or rises(@own(column, row - 2), level, @own(column, row + 2))
    or ((column == 0 or column == @columns - 1 or row == 0 or row == @rows - 1)
      and any at in 0..64 { @pixel(column, row, at) <= level - 168 })
}

// The nearest tile's pixels. Those outside the half that faces the place are too bright to count.
spec fn Relief.facing(self, column: Int, row: Int) -> [Int] {
  range_list(0, 64).map(at => {
    is_facing = (column < 0 and at % 8 < 4)
      or (column >= @columns and at % 8 >= 4)
      or (row < 0 and at < 32)
      or (row >= @rows and at >= 32)
    if is_facing { @pixel(column, row, at) } else { 65_536 }
  })
}

spec fn below(pixels: [Int], level: Int) -> Int { pixels.count(light => light < level) }

// Whether a place is at least at this level. One beyond the edge isn't if eight of the pixels that
// face it are below that, and are dark for their tile.
spec fn Relief.reaches(self, column: Int, row: Int, level: Int) -> Bool {
  level <= @own(column, row)
    and below(@facing(column, row), min(level, @own(column, row) - 167)) < 8
}

spec fn Relief.is_filled(self, left: Int, top: Int, across: Int, down: Int, level: Int) -> Bool {
  every row in top..top + down {
    every column in left..left + across { @reaches(column, row, level) }
  }
}

// Whether some such block has the tile, and reaches the level all through. It's cut down to fit a
// small picture.
spec fn Relief.fills(self, block: Block, column: Int, row: Int, level: Int) -> Bool {
  across = min(block.across, @columns + 2 * block.margin)
  down = min(block.down, @rows + 2 * block.margin)
  any top in max(row - down + 1, -block.margin)..min(row, @rows + block.margin - down) + 1 {
    any left in max(column - across + 1, -block.margin)
        ..min(column, @columns + block.margin - across) + 1 {
      @is_filled(left, top, across, down, level)
    }
  }
}

// Whether the tile is covered, and this is the sky under it.
spec fn Relief.is_covered(self, column: Int, row: Int, sky: Int) -> Bool {
  over_half = (@own(column, row) + sky) / 2 + 1
  @is_prominent(column, row)
    and @fills(Block { across: 5, down: 5, margin: 1 }, column, row, sky)
    and not @fills(Block { across: 5, down: 5, margin: 1 }, column, row, sky + 1)
    and @own(column, row) - sky >= 80
    and (any at in 0..64 { @pixel(column, row, at) - sky >= 250 })
    and not @fills(Block { across: 3, down: 3, margin: 1 }, column, row, over_half)
    and not @fills(Block { across: 8, down: 3, margin: 2 }, column, row, over_half)
    and not @fills(Block { across: 3, down: 8, margin: 2 }, column, row, over_half)
}

spec fn Relief.is_sky(self, column: Int, row: Int, sky: Int) -> Bool {
  @is_covered(column, row, sky)
    or (sky == @own(column, row) and every under: Int { not @is_covered(column, row, under) })
}

// Whether the tiles before this one have their skies, and the rest and the padding their own
// levels.
spec fn Relief.are_skies_before(self, skies: [u16], column: Int, row: Int) -> Bool {
  skies.size == @own_levels.size and every index in 0..skies.size {
    (x, y) = (index % @calibrated.columns, index / @calibrated.columns)
    if x < @columns and (y < row or (y == row and x < column)) {
      @is_sky(x, y, skies[index])
    } else {
      skies[index] == @own_levels[index]
    }
  }
}

pub spec fn Relief.are_skies(self, skies: [u16]) -> Bool { @are_skies_before(skies, 0, @rows) }

proof fn fills_lower(relief: Relief, block: Block, column: Int, row: Int, high: Int, low: Int) {
  claim if low <= high and relief.fills(block, column, row, high) {
    relief.fills(block, column, row, low)
  }
}
