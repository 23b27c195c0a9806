// An Axis, rounded to whole pixels. Votes are counted for each whole pixel to the side, and whole
// numbers let sixteen points be tested at once. So a Line picks out the points that may be a
// streak, and an Axis, which is exact, measures them.
import masks
import ./axis { Axis }
import ./frame { Point }

pub const unit_bits = 14

type Unit = i16 where -(1 << unit_bits) <= it <= 1 << unit_bits

// A unit vector, in fixed point.
pub data Direction { cos: Unit, sin: Unit }

// The points that are `offset` pixels beside the origin, for someone who faces `direction`.
pub data Line { direction: Direction, offset: i32 }

pub fn Direction.at(angle: F64) -> Direction {
  Direction { cos: fixed_point(angle.cos()), sin: fixed_point(angle.sin()) }
}

fn fixed_point(x: F64) -> i16 {
  i16((x * F64(1 << unit_bits)).round().to_int() else panic("a sine is finite"))
}

pub inline fn Direction.along(self, point: Point) -> i32 { project(point, @cos, @sin) }

pub inline fn Direction.beside(self, point: Point) -> i32 { project(point, -@sin, @cos) }

inline fn project(point: Point, x: Unit, y: Unit) -> i32 {
  (i32(point.x) * i32(x) + i32(point.y) * i32(y)) >> unit_bits
}

pub fn Line.on(axis: Axis) -> Line {
  Axis { middle, direction } = axis
  offset =
    (middle.y * direction.x - middle.x * direction.y).floor().to_int() else panic("no points")
  Line {
    direction: Direction { cos: fixed_point(direction.x), sin: fixed_point(direction.y) },
    offset: i32(offset),
  }
}

inline fn Line.is_near(self, point: Point, half_width: i32) -> Bool {
  beside = @direction.beside(point)
  (beside >= @offset - half_width) & (beside <= @offset + half_width)
}

// Returns the indexes of the points that are up to `half_width` pixels to either side. Most are far
// from any one line, so it tests sixteen at a time.
pub simd fn Line.indexes_near(self, points: [Point], half_width: i32) -> List<Size> {
  var near = List<Size>(), at: Size = 0
  near.reserve(points.size)
  while at + 16 <= points.size {
    var hits = u64(masks.bitmask_x16(k => @is_near(points[at + k], half_width)))
    while hits != 0 {
      near.push(at + masks.first_set_bit(hits))
      hits = masks.clear_first_set_bit(hits)
    }

    at += 16
  }

  for i in at..points.size {
    if @is_near(points[i], half_width) { near.push(i) }
  }

  near
}
