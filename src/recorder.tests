import random

fn streak(x1: u16, y1: u16, x2: u16, y2: u16) -> Streak {
  streak_between(Point { x: x1, y: y1 }, Point { x: x2, y: y2 })
}

fn streak_between(a: Point, b: Point) -> Streak {
  Streak { ends: (a, b), path: (Vector.to(a), Vector.to(b)), light: 100 }
}

// Records a night that has these streaks in its frames.
fn record_night(frames: [List<Streak>]) -> (List<Meteor>, Recorder) {
  var recorder = Recorder.new(), picture = Frame.new(8, 8), found = List<Meteor>()
  for number, streaks in frames {
    picture.number = number
    picture.streaks = streaks
    found.append(recorder.record(picture))
  }

  found.append(recorder.finish())
  (found, recorder)
}

fn lines_for(frames: [List<Streak>]) -> List<Text> {
  record_night(frames).0.map(meteor => "{meteor}")
}

test "streaks that follow on are one meteor, whichever way it goes" {
  expect lines_for([[], [streak(80, 5, 120, 5)], [streak(40, 5, 79, 5)], [streak(39, 5, 0, 5)], []])
    == ["frames 1-3: meteor from (120, 5) to (0, 5), light 300"]
}

test "a meteor that's still in view at the end of the night is recorded" {
  expect lines_for([[streak(0, 0, 30, 30)]])
    == ["frames 0-0: meteor from (0, 0) to (30, 30), light 100"]
}

test "a streak that's far off, turns or doubles back is another meteor" {
  next =
    each(streak(76, 0, 120, 0), streak(41, 10, 80, 10), streak(41, 0, 80, 20), streak(40, 0, 0, 0))
  expect lines_for([[streak(0, 0, 40, 0)], [next]]).size == 2
}

test "a streak that a crossing has lengthened still continues its meteor" {
  expect lines_for([[streak(417, 7, 334, 269)], [streak(342, 259, 320, 322)]])
    == ["frames 0-1: meteor from (417, 7) to (320, 322), light 200"]
}

test "a streak continues the track that's in line with it, in whatever order they come" {
  (upper, lower) = (streak(0, 0, 39, 0), streak(30, 6, 69, 6))
  (next_upper, next_lower) = (streak(70, 0, 109, 0), streak(100, 6, 139, 6))
  night: List<List<Streak>> = [
    each([upper, lower], [lower, upper]),
    each([next_upper, next_lower], [next_lower, next_upper]),
  ]
  expect lines_for(night).sorted() == [
    "frames 0-1: meteor from (0, 0) to (109, 0), light 200",
    "frames 0-1: meteor from (30, 6) to (139, 6), light 200",
  ]
}

test "a meteor can't skip a frame, or grow at its start" {
  (first, second, third) = (streak(0, 0, 39, 0), streak(40, 0, 79, 0), streak(80, 0, 119, 0))
  expect lines_for([[first], [], [second]]).size == 2
  expect lines_for([[second], [third], [first]]).size == 2
}

// With rounding, each end is up to 4.4 pixels beside the path.
test "streaks along one path are one meteor, though their ends stray from it" (seed: Int) {
  var rng = random.new(seed)
  (heading, frames) = (F64(rng.below(360)).to_radians(), 2 + rng.below(5))
  var streaks = List<List<Streak>>(), start = 0.0
  for _ in 0..frames {
    end = start + [22.0, 40.0, 80.0][rng.below(3)]
    ends = [start, end].map(along => {
      beside = 3.7 * F64(rng.between(-1, 1))
      Point {
        x: pixel_near(along * heading.cos() - beside * heading.sin()),
        y: pixel_near(along * heading.sin() + beside * heading.cos()),
      }
    })

    first = rng.below(2)
    streaks.push([streak_between(ends[first], ends[1 - first])])
    start = end + 1.0
  }

  expect record_night(streaks).0 is [meteor] and meteor.light == 100 * frames
}

fn pixel_near(position: F64) -> u16 { u16((500.0 + position).round().to_int() else never) }

type Place = u16 where it < 4

test "every streak ends up in exactly one meteor" (places: List<List<Place>>) {
  (found, recorder) =
    record_night(places.map(each => each.map(at => streak(40 * at, 0, 40 * at + 39, 0))))
  expect found.sum(meteor => meteor.light) == 100 * places.sum(each => each.size)
  expect recorder.frames == places.size and recorder.meteors == found.size
}

test "the checksum notices two frames that are swapped" {
  seen: List<Streak> = [streak(0, 0, 40, 0)]
  expect record_night([seen, []]).1.checksum != record_night([[], seen]).1.checksum
}
