test "each frame shows the features of its own spell" {
  night = Night.parse(["dark:1", "clouds:0", "stars+clouds:2", "stars:1"])
  expect night.frames == 4
  expect List.filled_by(4, number => night.shows(:stars, number)) == [false, true, true, true]
  expect List.filled_by(4, number => night.shows(:clouds, number)) == [false, true, true, false]
}

type Few = Int where 0 <= it <= 3

test "any night shows what its spells do when they're written out" (spells: List<(Feature, Few)>) {
  words = spells.map(((feature, frames)) => "{feature.name}:{frames}")
  night = Night.parse(words)
  skies = spells.flat_map(((feature, frames)) => List.filled(frames, feature))
  expect night.frames == skies.size
  for number, sky in skies {
    expect Feature.all.filter(feature => night.shows(feature, number)) == [sky]
  }
}

test "a bad spell is refused" {
  expect Night.parse([each("fog:1", ":1", "stars+:1", "dark+stars:1")]) fails :bad_sky
  expect Night.parse([each("stars", "stars:", "stars:-1", "stars:1.5")]) fails :bad_count
  expect Night.parse(["dark:{1 << 56}", "dark:1"]) fails :too_long
}
