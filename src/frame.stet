// A picture on its way through the pipeline, with what the stages have found in it so far.
import ./axis { Vector }
import ./camera { Exposure }
import ./pgm { Maximum }
import ./tiles { Tiles }

// The background is estimated in square tiles of this many pixels a side.
pub const tile_side = 8

pub type Side = Int
  where 0 < it <= 8192 and it % tile_side == 0, "has to be a multiple of 8, from 8 to 8192"

pub data Point { x: u16, y: u16 }

// This much light above the background is more than noise.
pub const bright: u16 = 250

// A bright pixel, and the light that it has above the sky's.
pub data Glint { point: Point, light: u16 }

// Glints are listed row by row, like pixels.
pub fn Point.rank(self) -> Int { (Int(@y) << 16) + @x }

pub fn Point.squared_distance(self, other: Point) -> Int {
  (Int(@x) - other.x).pow(2) + (Int(@y) - other.y).pow(2)
}

// A rectangle of pixels.
pub data Bounds { corner: Point, width: Size, height: Size }

// The smallest that has all of the points, which go row by row.
pub fn Bounds.of(points: [Point]) -> Bounds {
  require not points.is_empty()

  var left = points[0].x, right = left
  for point in points { (left, right) = (min(left, point.x), max(right, point.x)) }
  (top, bottom) = (points[0].y, points[points.size - 1].y)
  Bounds { corner: Point { x: left, y: top }, width: right - left + 1, height: bottom - top + 1 }
}

// One frame doesn't show which way a streak was drawn, so its ends are in no special order. They
// may be at its corners, so `path` has where its axis begins and ends, in the same order.
pub data Streak { ends: (Point, Point), path: (Vector, Vector), light: Int }

pub fn Streak.reversed(self) -> Streak {
  Streak { ..self, ends: (@ends.1, @ends.0), path: (@path.1, @path.0) }
}

// Capture and calibration work on this many rows at a time. It's a whole number of tiles, and of
// rows of stars.
const strip_height = 40

// Some rows of raw pixels, one after another.
pub data Strip { top: Size = 0, pixels: List<u16> = [] }

// It's unique so that a handoff can never copy it.
pub unique type Frame {
  pub readonly width: Side,
  pub readonly height: Side,
  pub exposure: Exposure? = none,
  pub maximum: Maximum = 1,     // Of its samples, if it was read from the input.
  pub strip: Strip = Strip {},  // The one that's being worked on, if any.
  pub calibrated: Tiles,
  pub number: Size = 0,
  pub stars: Size = 0,
  pub sky_level: u16 = 0,
  pub glints: List<Glint> = [],
  pub ignored: List<Point> = [],  // Bright pixels that stand still, row by row.
  pub streaks: List<Streak> = [],
}

pub fn Frame.new(width: Side, height: Side) -> Frame {
  Frame { width, height, calibrated: Tiles.new(width, height) }
}

pub fn Frame.strip_count(self) -> Size { @height.ceil_div(strip_height) }

// Whether the pixel was left out for standing still, so that a streak may be behind it.
pub fn Frame.has_ignored(self, point: Point) -> Bool {
  @ignored.get(@ignored.partition_point(each => each.rank() < point.rank())) == point
}

// Lends the frame a buffer, to hold one of its strips while `work` runs.
pub fn Frame.with_strip<E>(
  edit self,
  index: Size,
  edit buffer: List<u16>,
  work: fn(edit Frame) fails E,
) {
  top = index * strip_height
  size = min(strip_height, @height - top) * @width
  buffer.truncate(size)
  buffer.grow_to(size, 0)
  @strip = Strip { top, pixels: replace(edit buffer, []) }
  work(edit self)
  buffer = replace(edit @strip.pixels, [])
}
