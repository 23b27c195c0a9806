// The calibration stage for a real camera. It turns samples into light, and takes the dark
// picture's light away.
import io
import ./feed { Feed }
import ./frame { Frame }
import ./pgm { Damage, Header, Maximum }
import ./vectors

// The light of a picture that was taken with the lens covered.
pub type Dark { pub readonly header: Header, pixels: List<u16> }

pub type DarkError = empty | damaged(Damage) | extra

// It goes after the file's name.
pub DarkError is Shown {
  fn text(self) -> LogLine {
    match self {
      :empty => "has no picture"
      :damaged(damage) => "{damage}"
      :extra => "has to end after one picture"
    }
  }
}

// The input has to be exactly one good picture.
pub fn Dark.read(take reader: io.Reader) -> Dark {
  var source = Feed.new(reader)
  _ = source.receive()
  if source.damage() is some(damage) { fail DarkError.damaged(damage) }
  header = copy source.first else fail DarkError.empty

  var pixels = List.filled(header.width * header.height, u16(0))
  maximum = source.copy_samples(0, edit pixels)
  to_light(edit pixels, maximum)
  if source.receive() is not :end or source.damage() is not none { fail DarkError.extra }
  Dark { header, pixels }
}

// Does the frame's strip, and adds it to the calibrated picture. They have to come from the top
// down.
pub fn calibrate(dark: Dark?, edit picture: Frame) {
  // The tiles get each pixel's light, less the dark picture's at the same place.
  spec before = (old picture).strip
  claim every i, sample in before.pixels {
    covered = if dark is some(known) { known.pixels[before.top * picture.width + i] } else { 0 }
    if sample <= picture.maximum {
      picture.strip.pixels[i] == max(light_of(sample, picture.maximum) - covered, 0)
    }
  }

  claim picture.calibrated.has_rows(before.top, picture.strip.pixels)
  claim picture.stars == 0

  picture.stars = 0
  to_light(edit picture.strip.pixels, picture.maximum)
  if dark is some(known) {
    subtract(edit picture.strip.pixels, known.pixels[picture.strip.top * picture.width..])
  }

  picture.calibrated.store(picture.strip.top, picture.strip.pixels)
}

spec fn light_of(sample: Int, maximum: Maximum) -> Int { sample * 4096 / (maximum + 1) }

// Vectors can't divide, so it multiplies by a reciprocal with 32 bits after the point.
simd fn to_light(edit pixels: [u16], maximum: Maximum) {
  claim every i, sample in old pixels {
    if sample <= maximum { pixels[i] == light_of(sample, maximum) }
  }

  factor = (4096 << 32).ceil_div(maximum + 1)
  (whole, fraction) = (u32(factor >> 32), u32.wrap(factor))
  vectors.update(edit pixels, (_, sample) => {
    u16.wrap(u32(sample) * whole + u32((u64(sample) * u64(fraction)) >> 32))
  })
}

simd fn subtract(edit pixels: [u16], dark: [u16]) {
  claim every i, light in old pixels { pixels[i] == max(light - dark[i], 0) }

  covered = dark[..pixels.size]
  vectors.update(edit pixels, (i, light) => light.saturating_sub(covered[i]))
}
