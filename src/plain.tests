// Plain versions of the image processing, which the fast ones have to match exactly.
import ./frame { Glint, Point, Side }

// The bright pixels of a picture whose background has been subtracted.
pub fn glints(pixels: [u16], width: Side) -> List<Glint> {
  var found = List<Glint>()
  for at, light in pixels {
    if light >= 250 {
      found.push(Glint { point: Point { x: u16(at % width), y: u16(at / width) }, light })
    }
  }

  found
}
