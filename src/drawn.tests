// Pictures that tests draw by x and y, so that they know what's really in them.
import ./background { Background }
import ./frame { Frame, Point, Side }
import ./recorder { Meteor, Recorder }
import ./streaks

// Whatever is drawn has its light given above the flat `sky`. The numbers are calibrated light, or
// samples if the canvas is written as a PGM picture.
pub data Canvas { width: Side, height: Side, sky: u16, pixels: List<u16> }

pub fn Canvas.new(width: Side, height: Side, sky: u16 = 320) -> Canvas {
  Canvas { width, height, sky, pixels: List.filled(width * height, sky) }
}

// Returns a copy with one more shape on top. `is_lit` takes a pixel's x and y.
pub fn Canvas.lit(self, light: Int, is_lit: fn(Int, Int) -> Bool) -> Canvas {
  pixels = List.filled_by(@pixels.size, at => {
    if is_lit(at % @width, at / @width) { u16(@sky + light) } else { @pixels[at] }
  })

  Canvas { ..self, pixels }
}

pub fn Canvas.fill(edit self, points: [Point], light: Int) {
  for point in points { @pixels[point.y * @width + point.x] = u16(@sky + light) }
}

// It may reach beyond the picture.
pub fn Canvas.fill_box(edit self, left: Int, top: Int, width: Int, height: Int, light: Int) {
  for y in max(top, 0)..min(top + height, @height) {
    for x in max(left, 0)..min(left + width, @width) { @pixels[y * @width + x] = u16(@sky + light) }
  }
}

// Adds the light that each pixel's x and y call for.
pub fn Canvas.glow(edit self, light: fn(F64, F64) -> F64) {
  for at in 0..@pixels.size {
    @pixels[at] += u16(light(F64(at % @width), F64(at / @width)).round().to_int() else never)
  }
}

// The points that are at least 250 above the flat sky.
pub fn Canvas.bright_points(self) -> List<Point> {
  var points = List<Point>()
  for at, light in @pixels {
    if light >= @sky + 250 {
      points.push(Point { x: u16(at % @width), y: u16(at / @width) })
    }
  }

  points
}

// A rectangle with its middle at (x, y). Its heading is in radians.
pub data Bar { x: F64, y: F64, heading: F64, length: F64, width: F64 }

pub fn Bar.along(self, x: F64, y: F64) -> F64 {
  (x - @x) * @heading.cos() + (y - @y) * @heading.sin()
}

pub fn Bar.beside(self, x: F64, y: F64) -> F64 {
  (y - @y) * @heading.cos() - (x - @x) * @heading.sin()
}

pub fn Bar.moved(self, along: F64, beside: F64 = 0.0) -> Bar {
  (cos, sin) = (@heading.cos(), @heading.sin())
  Bar { ..self, x: @x + along * cos - beside * sin, y: @y + along * sin + beside * cos }
}

// How far it reaches from its middle, across the picture and down it.
pub fn Bar.reach(self) -> (F64, F64) {
  (cos, sin) = (@heading.cos().abs(), @heading.sin().abs())
  ((@length * cos + @width * sin) / 2.0, (@length * sin + @width * cos) / 2.0)
}

// The pixels of the canvas whose middles are inside it.
pub fn Bar.points(self, canvas: Canvas) -> List<Point> {
  var points = List<Point>()
  (across, down) = @reach()
  for y in (@y - down).to_int_clamped(0, 8192)..(@y + down + 1.0).to_int_clamped(0, canvas.height) {
    for x in (@x - across).to_int_clamped(0, 8192)..(@x + across + 1.0).to_int_clamped(
      0,
      canvas.width,
    ) {
      if @along(F64(x), F64(y)).abs() < @length / 2.0
          and @beside(F64(x), F64(y)).abs() < @width / 2.0 {
        points.push(Point { x: u16(x), y: u16(y) })
      }
    }
  }

  points
}

// Whether the meteor's ends are among the points, and within `slack` of the first and last of them.
pub fn Bar.has_ends(self, meteor: Meteor, points: [Point], slack: F64 = 1.0) -> Bool {
  places = points.map(point => @along(F64(point.x), F64(point.y)))
  ends = [meteor.from, meteor.to].map(point => @along(F64(point.x), F64(point.y)))
  points.has(meteor.from)
    and points.has(meteor.to)
    and min(ends[0], ends[1]) <= (places.min() else never) + slack
    and max(ends[0], ends[1]) >= (places.max() else never) - slack
}

pub fn Canvas.frame(self, number: Size) -> Frame {
  var picture = Frame.new(@width, @height)
  picture.number = number
  picture.calibrated.store(0, @pixels)
  picture
}

// What the last three stages make of a night.
pub data Findings { meteors: List<Meteor> = [], sky_levels: List<u16> = [] }

pub fn search(night: [Canvas], ignores_still: Bool = false) -> Findings {
  var background = Background.new(night[0].width, night[0].height, ignores_still)
  var logbook = Recorder.new(), found = Findings {}
  for number, canvas in night {
    var picture = canvas.frame(number)
    background.pick_glints(edit picture)
    picture.streaks = streaks.find(picture)
    found.meteors.append(logbook.record(picture))
    found.sky_levels.push(picture.sky_level)
  }

  found.meteors.append(logbook.finish())
  found
}
