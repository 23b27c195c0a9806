// Decides whether some glints have the shape of a streak, and measures it.
import ./axis { Axis, Vector }
import ./flanks
import ./frame { Glint, Point, Streak }
import ./tiles { Tiles }

// These are in pixels.
pub const least_length = 20

// On a slant, the middles of the end pixels may be this close in a streak of the least length.
const least_reach = 18.25

// A pixel this near the axis is part of the streak's core.
const core_radius = 1.5

// Pixels that are this nearly level with each other are both at an end.
const end_depth = 0.25

// The glints in one column of the picture, or in one row if the axis is steep. `core` is the
// nearest of them to the axis, if that's part of the core.
data Section { core: Point? = none }

// The glints go row by row. They reach from `start` to `end` along the axis.
pub type Outline { glints: [Glint], axis: Axis, start: F64, end: F64, sections: List<Section> }

pub fn Outline.new(glints: [Glint]) -> Outline {
  require not glints.is_empty()

  points = glints.map(glint => glint.point)
  axis = Axis.through(points)
  var start = 0.0, end = 0.0, first = 8192, last = 0
  for point in points {
    (along, place) = (axis.along(Vector.to(point)), place_of(point, axis))
    (start, end) = (min(start, along), max(end, along))
    (first, last) = (min(first, place), max(last, place))
  }

  var sections = List.filled(last - first + 1, Section {})
  for point in points {
    edit section = sections[place_of(point, axis) - first]
    nearest = if section.core is some(core) { axis.distance(core) } else { core_radius }
    if axis.distance(point) <= nearest { section.core = point }
  }

  Outline { glints, axis, start, end, sections }
}

fn place_of(point: Point, axis: Axis) -> Int {
  if axis.is_steep() { point.y } else { point.x }
}

pub fn Outline.streak(self, picture: Tiles) -> Streak? {
  if @glints.size < least_length or @end - @start < least_reach or not @has_core() { return none }
  if not flanks.are_sky(@sections.filter_map(section => section.core), @axis, picture) {
    return none
  }

  head = @glints.first_where(glint => @along(glint) <= @start + end_depth) else never
  tail = @glints.last_where(glint => @along(glint) >= @end - end_depth) else never
  Streak { ends: (head.point, tail.point), light: @glints.sum(glint => Int(glint.light)) }
}

fn Outline.along(self, glint: Glint) -> F64 { @axis.along(Vector.to(glint.point)) }

// Stars and grain can line up by chance, but seldom straight and without a gap. So the core has to
// be unbroken for the least length, or else have that many pixels.
fn Outline.has_core(self) -> Bool {
  var unbroken = 0
  for section in @sections {
    unbroken = if section.core is not none { unbroken + 1 } else { 0 }
    if F64(unbroken) * @axis.step() >= least_reach { return true }
  }

  @sections.count(section => section.core is not none) >= least_length
}
