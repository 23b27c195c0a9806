// The night that the camera is shown: spells of weather, one after another.

pub type Feature = stars | clouds | meteors

// A spell with no features is a dark, hazy sky. The next one begins at frame `end`.
data Spell { features: List<Feature>, end: Size }

pub type Night { spells: List<Spell>, pub readonly frames: Size }

pub table NightError | message: LogLine {
  bad_sky            | "a sky is dark, or any of stars, clouds and meteors joined by +"
  bad_count          | "a spell ends with its number of frames, as in stars:300"
  too_long           | "the night has too many frames to count"
}

// Reads spells such as "dark:100" and "stars+meteors:50".
pub fn Night.parse(words: [Text]) -> Night {
  var night = Night { spells: [], frames: 0 }
  for word in words {
    (features, frames) = parse_spell(word)
    night.frames = Size.of(night.frames + frames) else fail NightError.too_long
    night.spells.push(Spell { features, end: night.frames })
  }

  night
}

// Returns the spell's features, and its number of frames.
fn parse_spell(word: Str) -> (List<Feature>, Size) {
  (sky, some(digits)) = word.cut(':') else fail NightError.bad_count
  count = digits.parse_digits(10) else fail NightError.bad_count
  frames = Size.of(count) else fail NightError.too_long
  if sky == "dark" { return ([], frames) }
  (sky.split('+').map(name => Feature.from_name(name) else fail NightError.bad_sky), frames)
}

// Whether the frame that has this number shows the feature.
pub fn Night.shows(self, feature: Feature, number: Size) -> Bool {
  require number < @frames

  @spells[@spells.partition_point(spell => spell.end <= number)].features.has(feature)
}
