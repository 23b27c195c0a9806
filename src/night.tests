test "each frame shows the features of its own spell" {
  night = Night.parse(["dark:1", "clouds:0", "stars+clouds:2", "stars:1"])
  expect night.frames == 4
  expect List.filled_by(4, number => night.shows(:stars, number)) == [false, true, true, true]
  expect List.filled_by(4, number => night.shows(:clouds, number)) == [false, true, true, false]
}

test "a bad spell is refused" {
  expect Night.parse([each("fog:1", ":1", "stars+:1", "dark+stars:1")]) fails :bad_sky
  expect Night.parse([each("stars", "stars:", "stars:-1", "stars:1.5")]) fails :bad_count
  expect Night.parse(["dark:{1 << 56}", "dark:1"]) fails :too_long
}
