// PGM pictures for tests, and the ways that one can be damaged.
import random
import ./drawn { Canvas }
import ./frame { Side }
import ./pgm { Damage, Maximum }

pub data Picture { width: Side, height: Side, maximum: Maximum, samples: List<u16> }

pub fn Picture.flat(width: Side, height: Side, maximum: Maximum, sample: u16) -> Picture {
  Picture { width, height, maximum, samples: List.filled(width * height, sample) }
}

pub fn Picture.bytes(self, gap: Str = "\n") -> List<u8> {
  var bytes = concat(["P5{gap}{@width}{gap}{@height}{gap}{@maximum}\n"])
  for sample in @samples {
    if @maximum > 255 { bytes.put_be16(sample) } else { bytes.push(u8(sample)) }
  }

  bytes
}

// Writes the canvases one after another, as a camera would.
pub fn as_pgm(night: [Canvas], maximum: Maximum = 255) -> List<u8> {
  night.flat_map(canvas => {
    Picture { width: canvas.width, height: canvas.height, maximum, samples: canvas.pixels }.bytes()
  })
}

// A noisy sky of any depth. It usually has a streak, which carries on from the last number's.
pub fn any_picture(width: Side, height: Side, number: Int, edit rng: random.Rng) -> Picture {
  maximum = [1, 100, 255, 256, 4095, 65_535, 1 + rng.below(65_535)][rng.below(7)]
  (sky, noise) = (rng.below(maximum / 2 + 1), maximum / 40 + 1)
  var samples = List.filled_by(width * height, _ => u16(sky + rng.below(noise)))
  if rng.below(4) > 0 {
    (y, start) = (height - 1 - number / 3 % height, number % 3 * 24)
    for x in min(start, width)..min(start + 24, width) { samples[y * width + x] = u16(maximum) }
  }

  Picture { width, height, maximum, samples }
}

// Writes the pictures one after another, with any whitespace and comments.
pub fn any_recording(pictures: [Picture], edit rng: random.Rng) -> List<u8> {
  var bytes = List<u8>()
  for picture in pictures {
    bytes.extend(["", "\n", " \r\n\t"][rng.below(3)])
    bytes.extend(picture.bytes([" ", "\r\n", "# P5 8 8\n"][rng.below(3)]))
  }

  bytes.extend(["", "\n"][rng.below(2)])
  bytes
}

// Returns a damaged picture, with a good one after it unless it's cut short, and what's wrong.
pub fn any_damage(
  good: Picture,
  may_change_size: Bool,
  edit rng: random.Rng,
) -> (List<u8>, Damage) {
  whole = good.bytes()
  var too_bright = Picture.flat(good.width, good.height, [100, 1000][rng.below(2)], 0)
  too_bright.samples[rng.below(good.samples.size)] = u16(too_bright.maximum + 1)
  match rng.below(if may_change_size { 5 } else { 4 }) {
    0 => (
      copy whole[..[1, 5, whole.size - 1, 1 + rng.below(whole.size - 1)][rng.below(4)]],
      :cut_short,
    )
    1 => (concat(["\u{0}", whole]), :bad_header)
    2 => (concat(["P5 8 9 255\n", whole]), :bad_size)
    3 => (too_bright.bytes() + whole, :above_maximum)
    else => (Picture.flat(good.width, good.height + 8, 255, 0).bytes() + whole, :changed_size)
  }
}
