// The recording stage. It joins the streaks of successive frames into meteors, and keeps the
// night's totals.
import ./frame { Frame, Point, Streak }

// A streak continues a track if it starts this near the track's end, in pixels. Crossing streaks
// blur where each one ends, so there's more slack along the track than beside it. A star that a
// meteor touches can pass for a streak's end, and put it half of `slack_beside` to either side.
const slack_along = 35.0
const slack_beside = 9.0

// If it was seen in just one frame, it may have gone either way between its two points.
pub data Meteor { first_frame: Size, last_frame: Size, from: Point, to: Point, light: Int }

pub type Recorder {
  tracks: List<Meteor> = [],  // The meteors that were in the latest frame.
  frames: Size = 0,
  meteors: Size = 0,
  checksum: u64 = 0xcbf2_9ce4_8422_2325,
}

pub fn Recorder.new() -> Recorder { Recorder {} }

// Returns the meteors that have ended. At the night's last frame, that's all of them.
pub fn Recorder.record(edit self, picture: Frame, is_last: Bool) -> List<Meteor> {
  require picture.number == @frames

  var ended = replace(edit @tracks, [])
  for streak in picture.streaks { @tracks.push(follow(edit ended, streak, picture.number)) }
  @meteors += ended.size
  if is_last { ended.append(@finish()) }

  @add_to_checksum([picture.number, picture.stars, picture.sky_level])
  for streak in picture.streaks {
    (a, b) = streak.ends
    @add_to_checksum([a.x, a.y, b.x, b.y, streak.light])
  }

  @frames += 1
  ended
}

// Returns the meteors that are still under way, for a night whose last frame wasn't known to be.
pub fn Recorder.finish(edit self) -> List<Meteor> {
  @meteors += @tracks.size
  replace(edit @tracks, [])
}

// This is FNV-1a, a number at a time. It lets two runs be compared on frames with no meteor too.
fn Recorder.add_to_checksum(edit self, numbers: [Int]) {
  for number in numbers {
    @checksum = (@checksum ^ u64.wrap(number)) *% 0x100_0000_01b3
  }
}

// Takes the track that the streak continues and returns it extended, or else starts a new one.
fn follow(edit tracks: List<Meteor>, streak: Streak, number: Size) -> Meteor {
  for i in 0..tracks.size {
    longer = tracks[i].extended_by(streak) else continue
    _ = tracks.remove(i)
    return longer
  }

  (from, to) = streak.ends
  Meteor { first_frame: number, last_frame: number, from, to, light: streak.light }
}

fn Meteor.extended_by(self, streak: Streak) -> Meteor? {
  ways = [(@from, @to), (@to, @from)]
  for (from, head) in ways[..if @first_frame == @last_frame { 2 } else { 1 }] {
    for (tail, to) in [streak.ends, (streak.ends.1, streak.ends.0)] {
      if continues(from, head, tail, to) {
        return Meteor {
          ..self,
          last_frame: @last_frame + 1,
          from,
          to,
          light: @light + streak.light,
        }
      }
    }
  }

  none
}

// Whether the path from c to d goes on from where the one from a to b ends.
fn continues(a: Point, b: Point, c: Point, d: Point) -> Bool {
  (track, jump, streak) = (Vector.between(a, b), Vector.between(b, c), Vector.between(c, d))

  // Stray ends tilt both the streak and the track, and tilt a short one more.
  most_drift = slack_beside * (1.0 + streak.length() / track.length())
  jump.along(track).abs() <= slack_along
    and jump.beside(track).abs() <= slack_beside
    and streak.beside(track).abs() <= most_drift
    and streak.along(track) > 0.0
    and jump.along(track) + streak.along(track) > 0.0
}

data Vector { x: F64, y: F64 }

fn Vector.between(from: Point, to: Point) -> Vector {
  Vector { x: F64(to.x) - F64(from.x), y: F64(to.y) - F64(from.y) }
}

fn Vector.length(self) -> F64 { (@x * @x + @y * @y).sqrt() }

fn Vector.along(self, axis: Vector) -> F64 { (@x * axis.x + @y * axis.y) / axis.length() }

fn Vector.beside(self, axis: Vector) -> F64 { (@y * axis.x - @x * axis.y) / axis.length() }

pub Meteor is Shown {
  fn text(self) -> Text {
    "frames {@first_frame}-{@last_frame}: meteor from ({@from.x}, {@from.y})"
      + " to ({@to.x}, {@to.y}), light {@light}"
  }
}

pub fn Recorder.summary(self) -> Text {
  "recorded {@frames.with_noun("frame", "frames")} and {@meteors.with_noun("meteor", "meteors")},"
    + " checksum {@checksum.hex(16)}"
}
