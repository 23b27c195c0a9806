// Counts the votes of a Hough transform for sixteen directions at once, one in each lane.
//
// The points of a small cell vote for at most eight neighboring lines in any direction. So a cell's
// votes are added up in the nibbles of a lane, and reach the tally in one addition.
import ./frame { Bounds, Point }
import ./lines { unit_bits }
import ./vectors { Integers, Weights, add_products, bytes, integers, split }

// A count stops here.
pub const most_votes: u8 = 255

// Its diagonal is shorter than seven pixels.
const cell_width: u16 = 6
const cell_height: u16 = 5

// Sixteen directions, each as its -sin and cos in fixed point.
pub type Fan = Weights

// A place has x in its low word and y in its high one. The cell's points end at `end` in `places`.
data Cell { corner: i32, end: u32 }

pub type Ballot {
  bounds: Bounds,
  cells: List<Cell>,
  places: List<i32>,  // From their cells' corners.
  tally: List<u8>,    // A row for each direction, which is zero between counts.
}

// The points have to be within the bounds.
pub fn Ballot.new(points: [Point], bounds: Bounds) -> Ballot {
  Bounds { width, height, .. } = bounds
  var cells = List<Cell>(), places = List<i32>()
  for (corner, mask) in occupied_cells(points, bounds) {
    var left = mask
    while left != 0 {
      bit = left.trailing_zeros()
      places.push(place(bit % 8, bit / 8))
      left &= left - 1
    }

    cells.push(Cell { corner, end: u32(places.size) })
  }

  row_size = ((width * width + height * height).isqrt() + 24).round_up(64)
  Ballot { bounds, cells, places, tally: List.filled(16 * row_size, u8(0)) }
}

fn place(x: Int, y: Int) -> i32 { i32((y << 16) + x) }

// Returns each cell's corner, and a byte of bits for each of its rows. The points come row by row.
fn occupied_cells(points: [Point], bounds: Bounds) -> List<(i32, u64)> {
  var cells = List<(i32, u64)>(), latest = List.filled(bounds.width.ceil_div(cell_width), u32(0))
  for point in points {
    (x, y) = ((point.x - bounds.corner.x) % cell_width, (point.y - bounds.corner.y) % cell_height)
    corner = place(point.x - x, point.y - y)
    edit index = latest[(point.x - bounds.corner.x) / cell_width]
    if index >= cells.size or cells[index].0 != corner {
      index = u32(cells.size)
      cells.push((corner, 0))
    }

    cells[index].1 |= u64(1) << (8 * y + x)
  }

  cells
}

// Returns the votes of each direction's best line.
pub simd fn Ballot.count(edit self, fan: Fan) -> [u8; 16] {
  row_size = @tally.size / 16
  cell_least = least_beside(fan, cell_width - 1, cell_height - 1)
  least = add_products(
    least_beside(fan, @bounds.width + cell_width, @bounds.height + cell_height),
    fan,
    split([place(@bounds.corner.x, @bounds.corner.y); 16]),
  )
  rows = integers(k => i32(k * row_size) - (least[k] >> unit_bits))

  var first: Size = 0
  for cell in @cells {
    // No sum here wraps, since a side has 13 bits and a sine has 14.
    corner = add_products([0; 16], fan, split([cell.corner; 16]))
    first_line = integers(k => (corner[k] +% cell_least[k]) >> unit_bits)
    start = integers(k => corner[k] -% (first_line[k] <<% unit_bits))
    var nibbles = [u32(0); 16]
    for point in @places[first..cell.end] {
      beside = add_products(start, fan, split([point; 16]))
      for k in 0..16 {
        nibbles[k] = nibbles[k] +% (u32(1) << Int((beside[k] >> (unit_bits - 2)) & 28))
      }
    }

    var counts = [u8(0); 128]
    for k in 0..128 { counts[k] = u8.wrap(nibbles[k / 8] >> (k % 8 / 2 * 8)) }
    for k in 0..128 {
      counts[k] = if k % 2 == 0 { counts[k] & 15 } else { counts[k] >> 4 }
    }

    offsets = integers(k => rows[k] +% first_line[k])
    add_counts(edit @tally, offsets, counts)
    first = cell.end
  }

  var best = [u8(0); 16]
  for k in 0..16 {
    best[k] = take_highest(edit @tally[k * row_size..][..row_size])
  }

  best
}

inline fn add_counts(edit tally: [u8], offsets: Integers, counts: [u8; 128]) {
  for k in 0..16 {
    edit lines = tally[offsets[k]..][..8]
    for i in 0..8 { lines[i] = lines[i].saturating_add(counts[8 * k + i]) }
  }
}

// The least offset beside each direction, in fixed point, of any point from (0, 0) to (x, y).
inline fn least_beside(fan: Fan, x: Int, y: Int) -> Integers {
  var falling = fan
  for k in 0..32 { falling[k] = min(fan[k], 0) }
  add_products([0; 16], falling, split([place(x, y); 16]))
}

inline fn take_highest(edit row: [u8]) -> u8 {
  var highest = [u8(0); 64], most: u8 = 0
  for start in 0..row.size - 63 by 64 {
    highest = bytes(k => max(highest[k], row[start + k]))
    for k in 0..64 { row[start + k] = 0 }
  }

  for votes in highest { most = max(most, votes) }
  most
}
