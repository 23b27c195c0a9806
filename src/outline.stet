// Decides whether some glints have the shape of a streak, and measures it.
import ./axis { Axis, Vector }
import ./clusters { longest_gap }
import ./flanks
import ./frame { Frame, Glint, Point, Streak }

// These are in pixels.
pub const least_length = 20

// On a slant, the middles of the end pixels may be this close in a streak of the least length.
pub const least_reach = 18.01

// Any streak that's up to 12 wide, and three times as long, has to be found. These leave room for
// measuring that in whole pixels.
const greatest_width = 14.0
const least_slenderness = 2.5

// A pair of stars that's longer than this is too wide to pass for a streak.
const longest_pair = 30.0

// A pixel this near the axis is part of the streak's core.
const core_radius = 1.5

// Pixels that are this nearly level with each other are both at an end.
const end_depth = 0.25

// The glints in one column of the picture, from `low` to `high`, or in one row if the axis is
// steep. `core` is the nearest of them to the axis, if that's part of the core.
data Section {
  low: Int = 8192,
  high: Int = -1,
  size: Size = 0,
  core: Point? = none,
  nearest: F64 = core_radius,
}

fn Section.is_solid(self) -> Bool { @size > @high - @low }

// The glints go row by row. They reach from `start` to `end` along the axis.
pub type Outline {
  glints: [Glint],
  pub readonly axis: Axis,
  start: F64,
  end: F64,
  first: Int,  // The column or row of the first section.
  sections: List<Section>,
  filled_in: Size = 0,  // How many ignored pixels the sections have, besides the glints.
}

pub fn Outline.new(glints: [Glint], picture: Frame) -> Outline {
  require not glints.is_empty()

  points = glints.map(glint => glint.point)
  axis = Axis.through(points)
  var start = 0.0, end = 0.0, first = 8192, last = 0
  for point in points {
    (along, place) = (axis.along(Vector.to(point)), turned(point, axis).0)
    if along < start { start = along }
    if along > end { end = along }
    (first, last) = (min(first, place), max(last, place))
  }

  sections = List.filled(last - first + 1, Section {})
  var outline = Outline { glints, axis, start, end, first, sections }
  for point in points { outline.add(point) }
  if not picture.ignored.is_empty() { outline.fill_in(picture) }
  outline
}

inline fn Outline.add(edit self, point: Point) {
  (place, height) = turned(point, @axis)
  edit section = @sections[place - @first]
  (section.low, section.high) = (min(section.low, height), max(section.high, height))
  section.size += 1
  distance = @axis.distance(point)
  if distance <= section.nearest { (section.core, section.nearest) = (point, distance) }
}

// A streak may pass behind a wire or a mast. So an ignored pixel that's between its own, or between
// them and its axis, counts toward its shape. It's never an end, and adds no light.
fn Outline.fill_in(edit self, picture: Frame) {
  for index in 0..@sections.size {
    middle = @axis.height_at(@first + index)
    Section { low, high, size, .. } = copy @sections[index]
    if size == 0 {
      _ = @add_if_ignored(index, middle, picture)
      continue
    }

    if size <= high - low {
      for height in low..high { _ = @add_if_ignored(index, height, picture) }
    }

    var below = high + 1, above = low - 1
    while below <= middle and @add_if_ignored(index, below, picture) { below += 1 }
    while above >= middle and @add_if_ignored(index, above, picture) { above -= 1 }
  }
}

fn Outline.add_if_ignored(edit self, index: Size, height: Int, picture: Frame) -> Bool {
  if height < 0 or not picture.has_ignored(@point_at(index, height)) { return false }
  @add(@point_at(index, height))
  @filled_in += 1
  true
}

// The point's section, and where it is in that.
fn turned(point: Point, axis: Axis) -> (Int, Int) {
  if axis.is_steep() { (point.y, point.x) } else { (point.x, point.y) }
}

fn Outline.point_at(self, index: Size, height: Int) -> Point {
  (a, b) = (u16(@first + index), u16(height))
  if @axis.is_steep() { Point { x: b, y: a } } else { Point { x: a, y: b } }
}

fn Outline.beside(self, index: Size, height: Int) -> F64 {
  @axis.beside(Vector.to(@point_at(index, height)))
}

// A quarter of the sections are at least this wide, so its ends may be of any shape.
fn Outline.width(self) -> F64 {
  var sizes = @sections.map(section => section.size)
  sizes.retain(size => size > 0)
  sizes.sort()
  F64(sizes[sizes.size * 3 / 4]) / @axis.step()
}

// Whether it's one straight, solid piece that's narrow enough, with nothing that branches off. It
// may swell and taper, as a fireball does.
pub fn Outline.is_one_piece(self) -> Bool {
  widest = F64(@sections.map(section => section.size).max() else never) / @axis.step()
  if widest > greatest_width { return false }
  for index, section in @sections {
    if section.size == 0 { continue }
    furthest = max(@beside(index, section.low).abs(), @beside(index, section.high).abs())
    if not section.is_solid() or furthest > widest / 2.0 + core_radius { return false }
  }

  not @has_gap()
}

// Whether it's only one pixel thick, on average.
fn Outline.is_thin(self) -> Bool { @glints.size <= @sections.size }

// Whether two neighbors are further apart along the axis than the longest gap leaves them, with
// some slack for rounding to pixels. A thin line goes a section at a time, which is further on a
// slant.
fn Outline.has_gap(self) -> Bool {
  apart = F64(longest_gap + 1)
  too_far = quarters(if @is_thin() { (apart + 0.5) * @axis.step() } else { apart + 0.75 })
  var is_lit = List.filled(quarters(@end - @start) + 1, false), dark = 0
  for glint in @glints { is_lit[quarters(@along(glint) - @start)] = true }
  for lit in is_lit {
    dark = if lit { 0 } else { dark + 1 }
    if dark >= too_far { return true }
  }

  false
}

fn quarters(pixels: F64) -> Int { (4.0 * pixels).to_int() else panic("a length is finite") }

pub fn Outline.streak(self, picture: Frame) -> Streak? {
  if @is_streak(picture) { @measured() } else { none }
}

// This is the whole rule for what a streak is. Most clusters are refused before they need a width.
fn Outline.is_streak(self, picture: Frame) -> Bool {
  if not (@is_long_enough() and @has_core()) { return false }
  width = @width()
  @is_slender(width) and not @is_pair_of_stars() and @has_sky_on_both_sides(width, picture)
}

fn Outline.measured(self) -> Streak {
  head = @glints.first_where(glint => @along(glint) <= @start + end_depth) else never
  tail = @glints.last_where(glint => @along(glint) >= @end - end_depth) else never
  Streak {
    ends: (head.point, tail.point),
    path: (@axis.at(@start), @axis.at(@end)),
    light: @glints.sum(glint => Int(glint.light)),
  }
}

fn Outline.along(self, glint: Glint) -> F64 { @axis.along(Vector.to(glint.point)) }

fn Outline.is_long_enough(self) -> Bool {
  @glints.size + @filled_in >= least_length and @end - @start >= least_reach
}

// Stars and grain can line up by chance, but seldom straight and without gaps. A core that has
// fewer pixels than the least length can only reach it on a slant, and then has to be nearly
// unbroken.
fn Outline.has_core(self) -> Bool {
  var unbroken = 0
  for section in @sections {
    unbroken = if section.core is not none { unbroken + 1 } else { 0 }
    if F64(unbroken) * @axis.step() >= least_reach { return true }
  }

  size = @sections.count(section => section.core is not none)
  size >= least_length
    or (@sections.size - size <= longest_gap and F64(size) * @axis.step() >= F64(least_length - 1))
}

fn Outline.is_slender(self, width: F64) -> Bool {
  width <= greatest_width and @end - @start + 1.0 >= least_slenderness * width
}

// Two large stars that are corner to corner look slender a section at a time. But both edges step
// aside where they meet, which a streak's only do behind something that's ignored.
fn Outline.is_pair_of_stars(self) -> Bool {
  if @filled_in > 0 or @end - @start >= longest_pair { return false }
  var before: (F64, F64)? = none, has_step = false
  for index, section in @sections {
    if section.size == 0 { continue }
    if section.size < 4 or not section.is_solid() { return false }
    (low, high) = (@beside(index, section.low), @beside(index, section.high))
    if before is some((a, b))
        and (min(low - a, high - b) >= 2.0 or max(low - a, high - b) <= -2.0) {
      has_step = true
    }

    before = (low, high)
  }

  has_step
}

fn Outline.has_sky_on_both_sides(self, width: F64, picture: Frame) -> Bool {
  core = @sections.filter_map(section => section.core)
  flanks.are_sky(core, @axis, width, picture.calibrated)
}
