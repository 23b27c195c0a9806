// The night that the camera is shown: spells of weather, one after another.

pub type Feature = stars | clouds | meteors

// A spell with no features is a dark, hazy sky.
pub data Spell { features: List<Feature>, frames: Size }

pub type Night { spells: List<Spell>, pub readonly frames: Size }

pub table NightError | message: LogLine {
  bad_sky            | "a sky is dark, or any of stars, clouds and meteors joined by +"
  bad_count          | "a spell ends with its number of frames, as in stars:300"
  too_long           | "the night has too many frames to count"
}

// Reads spells such as "dark:100" and "stars+meteors:50".
pub fn Night.parse(words: [Str]) -> Night {
  spells = words.map(parse_spell)
  var frames: Size = 0
  for spell in spells {
    frames = Size.of(frames + spell.frames) else fail NightError.too_long
  }

  Night { spells, frames }
}

fn parse_spell(word: Str) -> Spell {
  (sky, some(digits)) = word.cut(':') else fail NightError.bad_count
  count = digits.parse_digits(10) else fail NightError.bad_count
  frames = Size.of(count) else fail NightError.too_long
  if sky == "dark" { return Spell { features: [], frames } }
  features = sky.split('+').map(name => Feature.from_name(name) else fail NightError.bad_sky)
  Spell { features, frames }
}

// Whether the frame that has this number shows the feature.
pub fn Night.shows(self, feature: Feature, number: Size) -> Bool {
  var end = 0
  for spell in @spells {
    end += spell.frames
    if number < end { return spell.features.has(feature) }
  }

  panic("the frame comes after the end of the night")
}
