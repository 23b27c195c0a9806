import ./plain

// Returns all the strips of a picture, which pass through one buffer.
fn Camera.photograph(self, lens: Optics, edit picture: Frame, edit buffer: List<u16>) -> List<u16> {
  var pixels = List<u16>()
  for index in 0..picture.strip_count() {
    picture.with_strip(index, edit buffer, (edit lent) => @capture(lens, edit lent))
    pixels.extend(buffer)
  }

  pixels
}

test "a frame depends on its number and the seed, and not on what its buffer held" {
  lens = Optics.new(48, 32)
  spells = Night.parse(["stars+clouds+meteors:9"])
  var picture = Frame.new(48, 32), buffer = List<u16>()
  fresh = Camera.new(1, spells, 48).photograph(lens, edit picture, edit buffer)

  for (seed, number) in [(1, 8), (2, 0), (1, 0)] {
    picture.number = number
    reused = Camera.new(seed, spells, 48).photograph(lens, edit picture, edit buffer)
    expect (reused == fresh) == (seed == 1 and number == 0)
  }
}

test "each feature adds light to the dark sky" {
  lens = Optics.new(48, 32)
  light = ["dark:6", each("stars:6", "clouds:6", "meteors:6")].map(spell => {
    var picture = Frame.new(48, 32), buffer = List<u16>()
    picture.number = 5
    pixels = Camera.new(1, Night.parse([spell]), 48).photograph(lens, edit picture, edit buffer)
    pixels.sum(pixel => Int(pixel))
  })

  expect light[1] > light[0] + 10_000
}

test "a meteor is drawn where it is at its age, and cut off at the edge" {
  var pixels = List.filled(128, u16(0))
  meteor = Meteor { x: 0.5, y: 0.5, dx: 10.0, dy: 0.0, frames: 2, brightness: 9 }
  for spark in meteor.trail(1, 16, 8) { pixels[spark.index] += spark.light }
  expect pixels == List.filled_by(128, at => u16(if at < 32 and at % 16 >= 10 { 9 } else { 0 }))
}

test "the strips make up the picture that the plain version draws" (
  seed: Int,
  across: u8,
  down: u8,
  number: u16,
) {
  (width, height) = (8 + 8 * (Int(across) % 12), 8 + 8 * (Int(down) % 12))
  sky = [
    "dark", "clouds", "clouds+meteors", "stars+meteors", "stars+clouds+meteors",
  ][seed.floor_mod(5)]
  weather = Night.parse(["{sky}:65536"])
  var picture = Frame.new(width, height), buffer = List<u16>()
  picture.number = number
  expect Camera.new(seed, weather, width)
      .photograph(Optics.new(width, height), edit picture, edit buffer)
    == plain.capture(seed, weather, number, plain.optics_for(width, height), width)
}

test "the brightest star on the brightest sky is dim enough for `patches.try_add`" {
  (source, lens) = (Camera.new(1, Night.parse([]), 640), Optics.new(640, 480))
  sky = Int(source.noisy_glow.max() else never) + 2 * (source.wave.max() else never)
  for top in 0..480 by star_spacing {
    expect lens.stars_from(top).all(star => F32(sky) + twinkled(star.brightness, 255) < 4095.0)
  }
}
