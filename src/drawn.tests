// Calibrated pictures that tests draw, so that they know what's really in them.
import ./background { Background }
import ./frame { Frame, Point, Side }
import ./recorder { Meteor, Recorder }
import ./streaks

pub const sky = 320

pub data Canvas { width: Side, height: Side, pixels: List<u16> }

pub fn Canvas.new(width: Side, height: Side) -> Canvas {
  Canvas { width, height, pixels: List.filled(width * height, u16(sky)) }
}

pub fn Canvas.fill(edit self, points: [Point], light: Int) {
  for point in points { @pixels[point.y * @width + point.x] = u16(sky + light) }
}

// It may reach beyond the picture.
pub fn Canvas.fill_box(edit self, left: Int, top: Int, width: Int, height: Int, light: Int) {
  for y in max(top, 0)..min(top + height, @height) {
    for x in max(left, 0)..min(left + width, @width) { @pixels[y * @width + x] = u16(sky + light) }
  }
}

pub fn Canvas.frame(self, number: Size) -> Frame {
  var picture = Frame.new(@width, @height)
  picture.number = number
  picture.calibrated.store(0, @pixels)
  picture
}

// What the last three stages make of a night.
pub data Findings { meteors: List<Meteor> = [], sky_levels: List<u16> = [] }

pub fn search(night: [Canvas], ignores_still: Bool = false) -> Findings {
  var background = Background.new(night[0].width, night[0].height, ignores_still)
  var logbook = Recorder.new(), found = Findings {}
  for number, canvas in night {
    var picture = canvas.frame(number)
    background.pick_glints(edit picture)
    picture.streaks = streaks.find(picture)
    found.meteors.append(logbook.record(picture, number == night.size - 1))
    found.sky_levels.push(picture.sky_level)
  }

  found
}
