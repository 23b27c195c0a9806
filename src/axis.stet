// Straight lines that needn't run through the middles of pixels.
import ./frame { Point }

pub data Vector { x: F64, y: F64 }

pub fn Vector.to(point: Point) -> Vector { Vector { x: F64(point.x), y: F64(point.y) } }

pub fn Vector.between(from: Vector, to: Vector) -> Vector {
  Vector { x: to.x - from.x, y: to.y - from.y }
}

pub fn Vector.length(self) -> F64 { (@x * @x + @y * @y).sqrt() }

pub fn Vector.along(self, axis: Vector) -> F64 { (@x * axis.x + @y * axis.y) / axis.length() }

pub fn Vector.beside(self, axis: Vector) -> F64 { (@y * axis.x - @x * axis.y) / axis.length() }

// `direction` is a unit vector, which never points left.
pub data Axis { middle: Vector, direction: Vector }

// The line with the least sum of squared distances from the points.
pub fn Axis.through(points: [Point]) -> Axis {
  middle = Vector {
    x: F64(points.sum(point => Int(point.x))) / F64(points.size),
    y: F64(points.sum(point => Int(point.y))) / F64(points.size),
  }

  var skew = 0.0, stretch = 0.0
  for point in points {
    (dx, dy) = (F64(point.x) - middle.x, F64(point.y) - middle.y)
    skew += 2.0 * dx * dy
    stretch += dx * dx - dy * dy
  }

  angle = skew.atan2(stretch) / 2.0
  Axis { middle, direction: Vector { x: angle.cos(), y: angle.sin() } }
}

pub fn Axis.at(self, along: F64) -> Vector {
  Vector { x: @middle.x + along * @direction.x, y: @middle.y + along * @direction.y }
}

pub fn Axis.along(self, place: Vector) -> F64 {
  (place.x - @middle.x) * @direction.x + (place.y - @middle.y) * @direction.y
}

pub fn Axis.beside(self, place: Vector) -> F64 {
  (place.y - @middle.y) * @direction.x - (place.x - @middle.x) * @direction.y
}

pub fn Axis.distance(self, point: Point) -> F64 { @beside(Vector.to(point)).abs() }

pub fn Axis.is_steep(self) -> Bool { @direction.y.abs() > @direction.x }

// How far it goes from one column of pixels to the next, or from one row if it's steep.
pub fn Axis.step(self) -> F64 { 1.0 / max(@direction.x, @direction.y.abs()) }

// The row that's nearest to it in this column, or the column in this row if it's steep.
pub fn Axis.height_at(self, place: Int) -> Int {
  height = if @is_steep() {
    @middle.x + (F64(place) - @middle.y) * @direction.x / @direction.y
  } else {
    @middle.y + (F64(place) - @middle.x) * @direction.y / @direction.x
  }

  height.round().to_int() else panic("it's nearer to level or to upright")
}
