// The recording stage. It joins the streaks of successive frames into meteors, and keeps the
// night's totals.
import ./axis { Vector }
import ./frame { Frame, Point, Streak }

// A streak continues a track if it starts this near the track's end, in pixels. Crossing streaks
// blur where each one ends, so there's more slack along the track than beside it. A star that a
// meteor touches can pass for a streak's end, and put it half of `slack_beside` to either side.
const slack_along = 35.0
const slack_beside = 9.0

// If it was seen in just one frame, it may have gone either way between its two points.
pub data Meteor { first_frame: Size, last_frame: Size, from: Point, to: Point, light: Int }

// A meteor, and where the axis of its path begins and ends.
data Track { meteor: Meteor, path: (Vector, Vector) }

pub type Recorder {
  tracks: List<Track> = [],  // The meteors that were in the latest frame.
  frames: Size = 0,
  meteors: Size = 0,
  checksum: u64 = 0xcbf2_9ce4_8422_2325,
}

pub fn Recorder.new() -> Recorder { Recorder {} }

// Returns the meteors that this frame doesn't continue.
pub fn Recorder.record(edit self, picture: Frame) -> List<Meteor> {
  require picture.number == @frames

  ended = follow(edit @tracks, picture.streaks, picture.number)
  @meteors += ended.size

  @add_to_checksum([picture.number, picture.stars, picture.sky_level])
  for streak in picture.streaks {
    (a, b) = streak.ends
    @add_to_checksum([a.x, a.y, b.x, b.y, streak.light])
  }

  @frames += 1
  ended
}

// Ends the meteors that are still under way, and returns them. A second call finds none.
pub fn Recorder.finish(edit self) -> List<Meteor> {
  @meteors += @tracks.size
  replace(edit @tracks, []).map(track => track.meteor)
}

// This is FNV-1a, a number at a time. It lets two runs be compared on frames with no meteor too.
fn Recorder.add_to_checksum(edit self, numbers: [Int]) {
  for number in numbers {
    @checksum = (@checksum ^ u64.wrap(number)) *% 0x100_0000_01b3
  }
}

// A way that a streak could continue a track, given their indexes.
data Join { track: Size, streak: Size, longer: Track, misfit: F64 }

// Leaves a track for each streak, and returns the meteors that none continues. A streak may be near
// enough to several tracks, so the pairs that fit best are joined first.
fn follow(edit tracks: List<Track>, streaks: [Streak], number: Size) -> List<Meteor> {
  var joins = List<Join>()
  for i, track in tracks {
    for k, streak in streaks {
      (longer, misfit) = track.extended_by(streak) else continue
      joins.push(Join { track: i, streak: k, longer, misfit })
    }
  }

  joins.sort_by(join => join.misfit)
  var left = tracks.map(track => some(track.meteor))
  tracks = streaks.map(streak => Track.new(streak, number))
  for join in joins {
    is_new = tracks[join.streak].meteor.first_frame == number
    if is_new and left[join.track].take() is not none { tracks[join.streak] = join.longer }
  }

  left.filter_map(meteor => meteor)
}

fn Track.new(streak: Streak, number: Size) -> Track {
  (from, to) = streak.ends
  meteor = Meteor { first_frame: number, last_frame: number, from, to, light: streak.light }
  Track { meteor, path: streak.path }
}

fn Track.reversed(self) -> Track {
  Track {
    meteor: Meteor { ..@meteor, from: @meteor.to, to: @meteor.from },
    path: (@path.1, @path.0),
  }
}

// Returns the longer track, and how badly the streak fits. One frame doesn't show which way a
// meteor goes, so the streak is tried each way round, and so is a track that has only been in one
// frame.
fn Track.extended_by(self, streak: Streak) -> (Track, F64)? {
  ahead = @followed_by(streak) else @followed_by(streak.reversed())
  if ahead is not none or @meteor.first_frame < @meteor.last_frame { return ahead }
  turned = @reversed()
  turned.followed_by(streak) else turned.followed_by(streak.reversed())
}

// The same, with both of them taken just the way round that they are.
fn Track.followed_by(self, streak: Streak) -> (Track, F64)? {
  misfit = try misfit_of(@path.0, @path.1, streak.path.0, streak.path.1)
  meteor = Meteor {
    ..@meteor,
    last_frame: @meteor.last_frame + 1,
    to: streak.ends.1,
    light: @meteor.light + streak.light,
  }

  (Track { meteor, path: (@path.0, streak.path.1) }, misfit)
}

// How far the path from c to d is from going straight on where the one from a to b ends. It's none
// if that's too far for one meteor.
fn misfit_of(a: Vector, b: Vector, c: Vector, d: Vector) -> F64? {
  (track, jump, streak) = (Vector.between(a, b), Vector.between(b, c), Vector.between(c, d))

  // Stray ends tilt both the streak and the track, and tilt a short one more.
  drift = streak.beside(track).abs() / (1.0 + streak.length() / track.length())
  continues = jump.along(track).abs() <= slack_along
    and jump.beside(track).abs() <= slack_beside
    and drift <= slack_beside
    and streak.along(track) > 0.0
    and jump.along(track) + streak.along(track) > 0.0
  if not continues { return none }

  // A shutter leaves gaps along a path, so only a step aside tells it from a neighbor's.
  jump.beside(track).abs() + drift + jump.along(track).abs() / 10.0
}

pub Meteor is Shown {
  fn text(self) -> Text {
    "frames {@first_frame}-{@last_frame}: meteor from ({@from.x}, {@from.y})"
      + " to ({@to.x}, {@to.y}), light {@light}"
  }
}

pub fn Recorder.summary(self) -> Text {
  "recorded {@frames.with_noun("frame", "frames")} and {@meteors.with_noun("meteor", "meteors")},"
    + " checksum {@checksum.hex(16)}"
}
