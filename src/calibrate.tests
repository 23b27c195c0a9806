import random
import ./camera { Camera }
import ./night { Night }
import ./plain
import ./samples

// Returns a frame's pixels and its number of stars.
fn calibrated(spell: Str, seed: Int, width: Side = 64) -> (List<u16>, Size) {
  (lens, source) = (Optics.new(width, 48), Camera.new(seed, Night.parse([spell]), width))
  var picture = Frame.new(width, 48), buffer = List<u16>(), pixels = List<u16>()
  picture.number = 5
  for index in 0..picture.strip_count() {
    picture.with_strip(index, edit buffer, (edit lent) => {
      source.capture(lens, edit lent)
      calibrate(lens, edit lent)
    })

    pixels.extend(buffer)
  }

  (pixels, picture.stars)
}

test "a dark sky comes out flat, but for its noise" {
  (pixels, stars) = calibrated("dark:6", 1)
  expect stars == 0
  expect pixels.all(pixel => 997 <= pixel < 1064)
}

test "every star is counted and removed" {
  (pixels, stars) = calibrated("stars:6", each(1..4))
  expect stars == 6 * 4
  expect pixels.all(pixel => 930 < pixel < 1130)
}

test "a generated frame comes out as the plain version's does" (seed: Int, is_cloudy: Bool) {
  spell = if is_cloudy { "stars+clouds+meteors:6" } else { "stars+meteors:6" }
  lens = plain.optics_for(72, 48)
  var pixels = plain.capture(seed, Night.parse([spell]), 5, lens, 72), stars = 0
  plain.flatten(edit pixels, lens)
  for star in lens.catalog {
    stars += Int(plain.remove_star(edit pixels, 72, star.corner))
  }

  expect calibrated(spell, seed, 72) == (pixels, stars)
}

test "so do stars that the camera would never draw" (seed: Int) {
  var rng = random.new(seed), removed = 0
  stars = List.filled_by(1 + rng.below(40), i => Star { corner: u16(64 * i), brightness: 0 })
  most = [2500, 2500, 4000, 70_000][rng.below(4)]
  var pixels = stars.flat_map(_ => samples.any_patch(most, edit rng)), expected = copy pixels
  for star in stars {
    removed += Int(plain.remove_star(edit expected, 8, star.corner))
  }

  expect remove_stars(stars, edit pixels, 8) == removed
  expect pixels == expected
}
