// Plain versions of the image processing, which the fast ones have to match exactly.
import random
import ./frame { Glint, Point, Side }

pub data Star { corner: Size, brightness: F32 }

pub data Optics { dark: List<u16>, transmission: List<u16>, gain: List<u16>, catalog: List<Star> }

pub fn optics_for(width: Side, height: Side) -> Optics {
  var rng = random.new(0)
  dark = List.filled_by(width * height, _ => {
    is_hot = rng.below(2000) == 0
    u16(if is_hot { 3000 } else { 200 + rng.below(100) })
  })

  transmission = List.filled_by(width * height, at => {
    (dx, dy) = (F64(at % width) / F64(width) - 0.5, F64(at / width) / F64(height) - 0.5)
    u16((65_535.0 * (1.0 - 0.6 * (dx * dx + dy * dy))).to_int_clamped(0, 65_535))
  })

  gain = transmission.map(share => u16((65_536 << 14) / Int(share)))
  var catalog = List<Star>()
  for row in 0..height / 10 {
    for column in 0..width / 10 {
      x = column * 10 + rng.below(3)
      y = row * 10 + rng.below(3)
      catalog.push(Star { corner: y * width + x, brightness: F32(600 + rng.below(600)) })
    }
  }

  Optics { dark, transmission, gain, catalog }
}

pub fn expose(edit pixels: [u16], lens: Optics) {
  for i in 0..pixels.size {
    pixels[i] = u16((u32(pixels[i]) * u32(lens.transmission[i])) >> 16).saturating_add(lens.dark[i])
  }
}

pub fn flatten(edit pixels: [u16], lens: Optics) {
  for i in 0..pixels.size {
    light = (u32(pixels[i].saturating_sub(lens.dark[i])) * u32(lens.gain[i])) >> 14
    pixels[i] = u16(min(light, 65_535))
  }
}

// The bright pixels of a picture whose background has been subtracted.
pub fn glints(pixels: [u16], width: Side) -> List<Glint> {
  var found = List<Glint>()
  for at, light in pixels {
    if light >= 250 {
      found.push(Glint { point: Point { x: u16(at % width), y: u16(at / width) }, light })
    }
  }

  found
}
