// These tests run the real stages on simulated threads, and compare a whole night's detections with
// those of the plain versions, which use no threads, pool or strips.
import random
import system { FakeDisk, FakeStdin, FakeStdout }
import ./axis { Vector }
import ./controller { Policy }
import ./crew { Stopwatch }
import ./drawn { Canvas }
import ./frame { Glint, Point, Streak }
import ./pictures { Picture }
import ./plain
import ./plain_streaks
import ./plan { Plan }
import ./planner { Capacity, Nanos }
import ./stages { Source }

// What the first two stages make of a frame.
data Calibrated { pixels: List<u16>, stars: Size = 0 }

// The last three stages, which are the same for both kinds of night.
fn plain_search(night: [Calibrated], shift: Shift) -> List<Text> {
  Shift { width, height, ignores_still, .. } = shift
  var levels = List.filled(width * height / 64, 0), logbook = Recorder.new(), found = List<Meteor>()
  var before: List<u16>? = none
  for number, calibrated in night {
    var picture = Frame.new(width, height)
    (picture.number, picture.stars) = (number, calibrated.stars)
    picture.calibrated.store(0, calibrated.pixels)
    var pixels = plain.subtract(edit levels, calibrated.pixels, width)
    picture.ignored = plain.still(before, pixels, width)
    if ignores_still { pixels = plain.moving(edit before, pixels) }
    picture.glints = plain.glints(pixels, width)
    picture.sky_level = u16(levels.sum() / levels.size)
    picture.streaks = plain_streaks.find(picture)
    found.append(logbook.record(picture))
  }

  found.append(logbook.finish())
  found.map(meteor => "{meteor}") + [logbook.summary()]
}

fn plain_detections(weather: Night, seed: Int, shift: Shift) -> List<Text> {
  lens = plain.optics_for(shift.width, shift.height)
  night = List.filled_by(weather.frames, number => {
    var pixels = plain.capture(seed, weather, number, lens, shift.width), stars = 0
    plain.flatten(edit pixels, lens)
    for star in lens.catalog {
      stars += Int(plain.remove_star(edit pixels, shift.width, star.corner))
    }

    Calibrated { pixels, stars }
  })

  plain_search(night, shift)
}

with Stdout, Console = FakeStdout.new()
with Stdin = FakeStdin.new([]), Fs, Disk, FileInfo, FileControl = FakeDisk.new()

fn printed_lines() -> List<Text> { Stdout.out.utf8_lossy().lines().map(line => "{line}") }

fn printed_detections() -> List<Text> {
  printed_lines().filter(line => line.starts_with("frames ") or line.starts_with("recorded "))
}

// Every reading is far from the last, by a random amount, so the plan keeps changing.
locked type ErraticStopwatch { rng: random.Rng, now: Nanos = 0 }

ErraticStopwatch is Stopwatch {
  fn read(edit self) -> Nanos {
    @now += 1 << @rng.below(30)
    @now
  }
}

// A night, and a crew whose pool is small enough that each of its frames is used again.
data Scene { seed: Int, weather: Night, shift: Shift, supervisor: Controller }

fn any_scene(ignores_still: Bool, edit rng: random.Rng) -> Scene {
  skies = ["dark", "stars", "clouds", "meteors", "stars+meteors", "stars+clouds+meteors"]
  spells = List.filled_by(4, _ => "{skies[rng.below(skies.size)]}:{1 + rng.below(3)}")
  weather = Night.parse(spells)
  (width, height) = (8 + 8 * rng.below(10), 8 + 8 * rng.below(12))
  shift = Shift {
    frames: weather.frames,
    width,
    height,
    threads: 3 + rng.below(5),
    pool: 2 + rng.below(2),
    ignores_still,
  }

  first = Plan.parse(
    [
      "capture,calibrate+background,streaks+record",
      "capture+calibrate:2,background+streaks+record",
    ][rng.below(2)]
  )
  policy = Policy {
    margin: 0,
    window: 1,
    capacity: Capacity { threads: shift.threads, at_once: 8 },
  }

  Scene { seed: rng.below(1 << 40), weather, shift, supervisor: Controller.new(policy, first) }
}

test "any night's detections are the plain ones, while the plan keeps changing" (choice: Int) {
  var rng = random.new(choice)
  Scene { seed, weather, shift, supervisor } = any_scene(each(false, true), edit rng)
  with Stopwatch = ErraticStopwatch { rng } {
    simulate(only: [], () => observe(weather, seed, shift, supervisor))
    expect printed_detections() == plain_detections(weather, seed, shift)
  }
}

// Fills with rubbish whatever the stage is about to overwrite, or has no business reading.
fn scribble(stage: Stage, edit picture: Frame, rig: Rig) {
  var rng = random.new(picture.number)
  if stage is not :calibrate {
    for edit pixel in picture.strip.pixels { pixel = u16(rng.below(65_536)) }
  }

  if stage is not :capture or picture.strip.top > 0 { return }
  :generated(source, lens) = rig.equipment else panic("the night is generated")
  source.capture(lens, edit picture)
  picture.calibrated.store(
    0,
    List.filled_by(picture.width * picture.height, _ => u16(rng.below(300) << rng.below(2))),
  )
  (picture.stars, picture.sky_level) = (99, 99)
  picture.glints =
    List.filled_by(picture.width, x => Glint { point: Point { x: u16(x), y: 0 }, light: 999 })
  picture.ignored = List.filled_by(picture.width, x => Point { x: u16(x), y: 3 })
  (a, b) = (Point { x: 0, y: 0 }, Point { x: 7, y: 7 })
  picture.streaks = [Streak { ends: (a, b), path: (Vector.to(a), Vector.to(b)), light: 999 }]
  for edit pixel in picture.strip.pixels { pixel = u16(rng.below(65_536)) }
}

test "nothing that a frame or a buffer held before shows in the detections" (choice: Int) {
  var rng = random.new(choice)
  Scene { seed, weather, shift, supervisor } = any_scene(each(false, true), edit rng)
  Shift { width, height, .. } = shift
  rig = Rig.generated(weather, seed, shift)
  with Stopwatch = ErraticStopwatch { rng },
      Input = Socket { feed: none },
      Sky = Background.new(width, height, shift.ignores_still),
      Logbook = Recorder.new() {
    crew.run(
      shift,
      supervisor,
      () => :picture,
      (stage, edit picture) => {
        scribble(stage, edit picture, rig)
        rig.run_stage(stage, edit picture)
      },
      (_, _) => {},
    )
    expect printed_detections() + [Logbook.summary()] == plain_detections(weather, seed, shift)
  }
}

fn plain_input_detections(good: [Picture], covered: Picture?, shift: Shift) -> List<Text> {
  night = good.map(given => Calibrated {
    pixels: List.filled_by(given.samples.size, at => {
      u16(max(given.plain_light(at) - (covered?.plain_light(at) else 0), 0))
    }),
  })

  plain_search(night, shift)
}

fn Picture.plain_light(self, at: Int) -> Int { Int(@samples[at]) * 4096 / (@maximum + 1) }

test "an input's detections are the plain ones of its good pictures, however they arrive" (
  choice: Int,
  is_damaged: Bool,
  has_dark: Bool,
) {
  var rng = random.new(choice)
  (width, height) = (24 + 8 * rng.below(8), 8 + 40 * rng.below(2))
  var good = List.filled_by(
    1 + rng.below(9),
    number => pictures.any_picture(width, height, number, edit rng),
  )

  // A lamp stands in the meteors' way, and is sometimes off.
  ignores_still = each(false, true)
  if ignores_still {
    (start, length) = ((height - 3) * width + rng.below(width), 1 + rng.below(2 * width))
    for edit picture in good {
      if rng.below(4) > 0 {
        picture.samples[start..][..length].fill(u16(picture.maximum))
      }
    }
  }

  covered = if has_dark { some(pictures.any_picture(width, height, 7, edit rng)) } else { none }
  var dark: Dark? = none
  if covered is some(picture) {
    Fs.write_file("dark.pgm", picture.bytes())
    dark = Dark.read(io.reader("dark.pgm"))
  }

  (tail, damage) = pictures.any_damage(good[0], true, edit rng)
  var bytes = pictures.any_recording(good, edit rng), time = 0ms
  if is_damaged { bytes.extend(tail) }
  for piece in bytes.chunks(300 + rng.below(9000)) {
    time += 1ms * (rng.below(2) * rng.below(50))
    Stdin.after(time, piece)
  }

  (threads, pool) = (4 + rng.below(3), 1 + rng.below(4))
  shift = Shift {
    frames: Size.largest(),
    width,
    height,
    threads,
    pool,
    source: :input,
    ignores_still,
  }

  supervisor = Controller.new(
    Policy { margin: 0, window: 1, capacity: Capacity { threads, at_once: 8, source: :input } },
    Plan.parse("capture,calibrate:2,background+streaks+record"),
  )

  with Stopwatch = ErraticStopwatch { rng } {
    simulate(only: [], () => {
      left = observe_input(Feed.new(io.stdin()), dark, shift, supervisor)
      expect left.number == good.size
      expect left.damage() == if is_damaged { some(damage) } else { none }
    })

    expect printed_detections() == plain_input_detections(good, covered, shift)
  }
}

test "the last meteor is listed before the last frame's new plan, unless it's an input's" {
  source = each(Source.generated, Source.input)
  frames = if source is :input { Size.largest() } else { 1 }
  shift = Shift { frames, width: 640, height: 480, threads: 4, pool: 2, source }
  capacity = Capacity { threads: 4, at_once: 2, source }
  supervisor = Controller.new(Policy { margin: 0, window: 1, capacity }, Plan.fused())
  with Stopwatch = ErraticStopwatch { rng: random.new(0) } {
    match source {
      :generated => observe(Night.parse(["meteors:1"]), 3, shift, supervisor)
      :input => {
        streak = Canvas.new(640, 480, sky: 46).lit(74, (x, y) => x < 30 and y == 9)
        Stdin.after(0ms, pictures.as_pgm([streak]))
        _ = observe_input(Feed.new(io.stdin()), none, shift, supervisor)
      }
    }
  }

  meteor = printed_lines().find_where(line => line.starts_with("frames 0-0: meteor")) else never
  change = printed_lines().find_where(line => line.starts_with("frame 0: new plan")) else never
  expect (meteor < change) == (source is :generated)
}
