const starry = Timings { stages: [90, 400, 30, 10, 1] }
const cloudy = Timings { stages: [30, 20, 300, 60, 1] }

fn controller_with(margin: Percent, window: Window, threads: plan.Threads) -> Controller {
  capacity = Capacity { threads, at_once: threads }
  Controller.new(Policy { margin, window, capacity }, Plan.fused())
}

// Returns the frames at which the plan changed, with each new plan.
fn Controller.changes(take self, frames: [Timings]) -> List<Text> {
  var changes = List<Text>()
  for number, timings in frames {
    if @observe(timings) is some(change) { changes.push("{number} {change.to}") }
  }

  changes
}

test "the plan follows the bottleneck, and rests while the costs do" {
  expect controller_with(10, 3, 4).changes(List.filled(9, starry) + List.filled(9, cloudy)) == [
    "2 capture+calibrate:3,background+streaks+record",
    "11 capture+calibrate:2,background,streaks+record",
  ]
}

test "a gain that only equals the margin isn't enough" {
  timings = Timings { stages: [25, 0, 75, 0, 0] }
  expect controller_with(25, 1, 2).changes([timings]).is_empty()
  expect controller_with(24, 1, 2).changes([timings]).size == 1
}

test "the costs are the window's averages" {
  var controller = controller_with(0, 2, 2)
  controller.current = Plan.parse("capture+calibrate+background,streaks+record")
  expect controller.observe(Timings { stages: [100, 0, 50, 8, 2], handoffs: 8, handoff_time: 72 })
    is none
  change =
    controller.observe(Timings { stages: [300, 10, 70, 0, 2], handoffs: 24, handoff_time: 88 })
  expect change?.costs == Costs { stages: [200, 5, 60, 4, 2], handoff: 5, raw_handoff: 200 }
}

test "cheap stages are joined once handoffs prove costly, and stay joined" {
  alone = Timings { stages: [4, 4, 4, 4, 4] }
  apart = Timings { ..alone, handoffs: 32, handoff_time: 640 }
  left_over = Timings { ..alone, handoffs: 32, handoff_time: 32 }
  changes = controller_with(10, 1, 2).changes([alone, apart, left_over, alone, alone])
  expect changes is [_, "1 capture+calibrate+background+streaks+record"]
}

test "short windows save up their handoffs until there are 32" {
  apart = Timings { stages: [4, 4, 4, 4, 4], handoffs: 2, handoff_time: 40 }
  changes = controller_with(10, 1, 2).changes(List.filled(20, apart))
  expect changes is [_, "16 capture+calibrate+background+streaks+record"]
}

test "costs of zero, or of days, are handled" {
  expect controller_with(0, 1, 4).changes([Timings {}]).is_empty()
  expect controller_with(0, 1, 256).changes([Timings { stages: [1 << 50; 5] }]).size == 1
}

test "capture is only separated from calibration if that pays for passing raw pixels" {
  expect controller_with(10, 1, 2).changes([Timings { stages: [50, 50, 0, 0, 0] }]).is_empty()
  expect controller_with(10, 1, 2).changes([Timings { stages: [30, 70, 0, 0, 0] }])
    == ["0 capture,calibrate+background+streaks+record"]
}

// Returns the plan that two threads end up with, under a sky that never changes. A frame takes 30
// us on one thread and 17 us on two. In one frame, a handoff takes `delay` longer than its usual 2
// us.
fn plan_after_delay(window: Window, delayed: Int, delay: Nanos) -> Text {
  var controller = controller_with(10, window, 2)
  for number in 0..200 {
    handoffs = if controller.current.steps.size > 1 { 2 } else { 0 }
    _ = controller.observe(Timings {
      stages: [5000, 5000, 5000, 15_000, 0],
      handoffs,
      handoff_time: 2000 * handoffs + if number == delayed and handoffs > 0 { delay } else { 0 },
    })
  }

  "{controller.current}"
}

const shared_evenly = "capture+calibrate+background,streaks+record"

test "a thread that's slow to wake for its first frame is still used" {
  expect plan_after_delay(1, 1, 150_000) == shared_evenly
}

type ShortWindow = Int where 1 <= it <= 20
type EarlyFrame = Int where 0 <= it < 100
type Delay = Int where 0 <= it <= 300_000

test "no one handoff decides the night, even if it takes as long as ten frames" (
  window: ShortWindow,
  delayed: EarlyFrame,
  delay: Delay,
) {
  expect plan_after_delay(window, delayed, delay) == shared_evenly
}

const all_joined = "capture+calibrate+background+streaks+record"

// Runs that same sky, with what a handoff would take in each frame. Returns the frames at which the
// plan changed, with each change.
fn Controller.steady_night(
  edit self,
  frames: Size,
  handoff_in: fn(Int) -> Nanos,
) -> Map<Int, Change> {
  var changes = Map<Int, Change>()
  for number in 0..frames {
    handoffs = if @current.steps.size > 1 { 2 } else { 0 }
    timings = Timings {
      stages: [5000, 5000, 5000, 15_000, 0],
      handoffs,
      handoff_time: handoffs * handoff_in(number),
    }

    if @observe(timings) is some(change) { changes[number] = change }
  }

  changes
}

test "stages that a slow moment joined are separated again after 4,096 frames" {
  var controller = controller_with(10, 16, 2)
  changes = controller.steady_night(9000, number => if number < 32 { 50_000 } else { 2000 })
  expect changes.map((number, change) => "{number} {change.to}")
    == ["15 {shared_evenly}", "31 {all_joined}", "4127 {shared_evenly}"]
}

test "handoffs that are dear again are averaged alone, and start the 4,096 frames again" {
  var controller = controller_with(10, 16, 2)
  changes = controller.steady_night(8250, number => if number < 32 { 90_000 } else { 50_000 })
  expect changes.keys() == [15, 31, 4127, 4143, 8239]
  expect changes.map((_, change) => change.costs.handoff) == [none, 90_000, none, 50_000, none]
}

test "a cost is only forgotten at the end of a window" {
  var controller = controller_with(10, 1000, 2)
  expect controller.steady_night(7500, _ => 50_000).keys() == [999, 1999, 6999]
}

test "no handoff from before a cost was forgotten counts toward the next 32" {
  // Even the frames of the joined plan have handoffs here.
  apart = Timings { stages: [4, 4, 4, 4, 4], handoffs: 2, handoff_time: 40 }
  changes = controller_with(10, 1, 2).changes(List.filled(4200, apart))
  expect changes is [_, _, separated, joined]
    and separated.starts_with("4112 ")
    and joined == "4128 {all_joined}"
}

test "forgetting changes no plan until the gain is above the margin" {
  even = Timings { stages: [0, 50, 50, 0, 0], handoffs: 2, handoff_time: 2000 }
  uneven = Timings { stages: [0, 10, 90, 0, 0] }
  frames = List.filled(32, even) + List.filled(4800, uneven) + List.filled(16, even)
  expect controller_with(10, 16, 2).changes(frames) == [
    "15 capture+calibrate,background+streaks+record",
    "31 {all_joined}",
    "4847 capture+calibrate,background+streaks+record",
  ]
}

test "stages that are joined again on the same cost keep it for another 4,096 frames" {
  cheap = Timings { stages: [0, 50, 50, 0, 0] }
  slow_moment = Timings { ..cheap, handoffs: 32, handoff_time: 32_000 }
  dear = Timings { stages: [0, 5000, 5000, 0, 0] }
  frames = List.filled(2, slow_moment) + List.filled(98, cheap) + [dear] + List.filled(4200, cheap)
  expect controller_with(10, 1, 2).changes(frames).map(change => "{change.cut(' ').0}")
    == ["0", "1", "100", "101", "4197"]
}

test "nothing is forgotten under a plan of two steps" {
  var controller = controller_with(10, 16, 2)
  expect controller.steady_night(32, _ => 2000).keys() == [15]
  for _ in 0..5000 {
    expect controller.observe(Timings { stages: [5000, 5000, 5000, 15_000, 0] }) is none
  }

  expect controller.handoff == 2000
}

type AnyWindow = Int where 1 <= it <= 5000
type Stretch = Int where 0 <= it <= 5000

test "the crew recovers from any busy spell, with any window" (
  window: AnyWindow,
  start: Stretch,
  length: Stretch,
  delay: u32,
) {
  longest = 4096.round_up(window)
  var controller = controller_with(10, window, 2)
  changes = controller.steady_night(
    start + length + 2 * longest,
    number => if start <= number < start + length { 50_000 + Int(delay) } else { 2000 },
  )

  for number, change in changes {
    if change.to == Plan.fused() { expect changes.has(number + longest) }
  }

  expect "{controller.current}" == shared_evenly
}
