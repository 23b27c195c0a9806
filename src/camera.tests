test "a frame depends on its number and the seed, and not on what its buffer held" {
  lens = Optics.new(48, 32)
  spells = Night.parse(["stars+clouds+meteors:9"])
  var fresh = Frame.new(48, 32), reused = Frame.new(48, 32)
  Camera.new(1, spells, 48).capture(lens, edit fresh)

  for (seed, number) in [(1, 8), (2, 0), (1, 0)] {
    reused.number = number
    Camera.new(seed, spells, 48).capture(lens, edit reused)
    expect (reused.pixels == fresh.pixels) == (seed == 1 and number == 0)
  }
}

test "each feature adds light to the dark sky" {
  lens = Optics.new(48, 32)
  light = ["dark:6", each("stars:6", "clouds:6", "meteors:6")].map(spell => {
    var picture = Frame.new(48, 32)
    picture.number = 5
    Camera.new(1, Night.parse([spell]), 48).capture(lens, edit picture)
    picture.pixels.sum(pixel => Int(pixel))
  })

  expect light[1] > light[0] + 10_000
}

test "a meteor is drawn where it is at its age, and cut off at the edge" {
  var picture = Frame.new(16, 8)
  meteor = Meteor { x: 0.5, y: 0.5, dx: 10.0, dy: 0.0, frames: 2, brightness: 9 }
  draw_meteor(meteor, 1, edit picture)
  expect picture.pixels
    == List.filled_by(128, at => u16(if at < 32 and at % 16 >= 10 { 9 } else { 0 }))
}
