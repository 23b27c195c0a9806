import ./controller { Controller, Policy, Timings }
import ./plan { Threads }
import ./planner { Capacity }

test "a rearrangement comes with its costs, its gain and what moved" {
  change = Change {
    costs: planner.Costs { stages: [30_000, 20_000, 30_000, 449_000, 1200], handoff: 5000 },
    from: Plan.parse("capture+calibrate:3,background+streaks+record"),
    to: Plan.parse("capture+calibrate+background,streaks:2,record"),
    old_time: 485_200,
    new_time: 227_000,
    margin: 10,
  }

  expect rearrangement(63, change).lines() == [
    "frame 63: new plan capture+calibrate+background,streaks:2,record",
    "  measured: capture 30.0, calibrate 20.0, background 30.0, streaks 449.0, record 1.2,"
      + " handoff 5.0 us",
    "  slowest step: background+streaks+record",
    "  predicted: 485.2 -> 227.0 us a frame, a gain of 53.2% (margin 10%)",
    "  changes: joined calibrate to background, separated background from streaks,"
      + " separated streaks from record, capture threads 3 -> 1, calibrate threads 3 -> 1,"
      + " streaks threads 1 -> 2",
  ]
}

fn controller_for(first: Plan, threads: Threads) -> Controller {
  Controller.new(
    Policy { margin: 10, window: 1, capacity: Capacity { threads, at_once: threads } },
    first,
  )
}

test "a first change that separates capture gives both of its assumptions" {
  var supervisor = controller_for(Plan.fused(), 2)
  change = supervisor.observe(Timings { stages: [30_000, 50_000, 10_000, 9500, 500] })
    else panic("two threads are quicker")
  expect rearrangement(0, change).lines() == [
    "frame 0: new plan capture,calibrate+background+streaks+record",
    "  measured: capture 30.0, calibrate 50.0, background 10.0, streaks 9.5, record 0.5 us",
    "  assumed: handoffs are free until measured",
    "  assumed: separating capture doubles its cost",
    "  slowest step: capture+calibrate+background+streaks+record",
    "  predicted: 100.0 -> 70.0 us a frame, a gain of 30.0% (margin 10%)",
    "  changes: separated capture from calibrate",
  ]
}

test "a handoff that's measured at zero isn't called assumed" {
  first = Plan.parse("capture+calibrate+background+streaks,record")
  var supervisor = controller_for(first, 2)
  change = supervisor.observe(Timings { stages: [30_000, 70_000, 0, 0, 0], handoffs: 32 })
    else panic("the first step has all the work")
  expect rearrangement(0, change).lines()[1..4] == [
    "  measured: capture 30.0, calibrate 70.0, background 0.0, streaks 0.0, record 0.0,"
      + " handoff 0.0 us",
    "  assumed: separating capture doubles its cost",
    "  slowest step: capture+calibrate+background+streaks",
  ]
}

test "31 handoffs still count as free, and capture that's already apart isn't doubled" {
  first = Plan.parse("capture,calibrate+background+streaks+record")
  var supervisor = controller_for(first, 3)
  timings = Timings { stages: [90_000, 0, 10_000, 0, 0], handoffs: 31, handoff_time: 31_000 }
  change = supervisor.observe(timings) else panic("capture can use the third thread")
  expect rearrangement(0, change).lines()[..4] == [
    "frame 0: new plan capture:2,calibrate+background+streaks+record",
    "  measured: capture 90.0, calibrate 0.0, background 10.0, streaks 0.0, record 0.0 us",
    "  assumed: handoffs are free until measured",
    "  slowest step: capture",
  ]
}

// Works out a plan's time for a frame as a reader would, from just the costs that a reason names.
fn time_by_hand(reason: Str, arrangement: Plan, cores: Int) -> Int {
  var costs = Map<Text, Int>()
  for item in reason.lines()[1].trim_prefix("  measured: ").trim_suffix(" us").split_text(", ") {
    (name, some(figure)) = item.cut(' ') else panic("a cost has a name and a figure")
    costs[name] = 100 * (figure.replace(".", "").to_int() else panic("a cost is a number"))
  }

  if reason.contains("handoffs are free") { costs["handoff"] = 0 }
  var slowest = 0, total = 0
  for step in arrangement.steps {
    var work = "{step.span}".split('+').map(name => costs[name]).sum()
    if "{step.span}" == "capture" and reason.contains("doubles its cost") { work *= 2 }
    if arrangement.steps.size > 1 { work += costs["handoff"] }
    slowest = max(slowest, work.ceil_div(step.threads))
    total += work
  }

  max(slowest, total.ceil_div(cores))
}

// A frame's costs, in whole microseconds so that printing them loses nothing. It has either no
// handoffs, or enough to average.
data Sample { stages: [u8; 5], handoff: u8? }
type Crew = Int where 2 <= it <= 6

test "any prediction can be worked out from its reason, which tells measured from assumed" (
  samples: List<Sample>,
  threads: Crew,
) {
  var supervisor = controller_for(Plan.fused(), threads), is_measured = false
  for number, sample in samples {
    var timings = Timings {}
    for stage, cost in sample.stages { timings.stages[stage] = 1000 * Int(cost) }
    if sample.handoff is some(cost) and supervisor.current.steps.size > 1 {
      (timings.handoffs, timings.handoff_time) = (32, 32_000 * Int(cost))
      is_measured = true
    }

    change = supervisor.observe(timings) else continue
    reason = rearrangement(number, change)
    expect time_by_hand(reason, change.from, threads) == change.old_time
    expect time_by_hand(reason, change.to, threads) == change.new_time
    expect reason.contains(", handoff ") == is_measured
    expect reason.contains("handoffs are free") != is_measured
    expect reason.contains("doubles its cost") == reason.contains("separated capture from")
  }
}
