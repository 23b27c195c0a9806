import ./controller { Controller, Policy, Timings, Window }
import ./plan { Threads }
import ./planner { Capacity }

test "a rearrangement comes with its costs, its gain and what moved" {
  change = Change {
    costs: planner.Costs { stages: [30_000, 20_000, 30_000, 449_000, 1200], handoff: 5000 },
    from: Plan.parse("capture+calibrate:3,background+streaks+record"),
    to: Plan.parse("capture+calibrate+background,streaks:2,record"),
    old_time: 485_200,
    new_time: 227_000,
    margin: 10,
  }

  expect rearrangement(63, change).lines() == [
    "frame 63: new plan capture+calibrate+background,streaks:2,record",
    "  measured: capture 30.0, calibrate 20.0, background 30.0, streaks 449.0, record 1.2,"
      + " handoff 5.0 us",
    "  slowest step: background+streaks+record",
    "  predicted: 485.2 -> 227.0 us a frame, a gain of 53.2% (margin 10%)",
    "  changes: joined calibrate to background, separated background from streaks,"
      + " separated streaks from record, capture threads 3 -> 1, calibrate threads 3 -> 1,"
      + " streaks threads 1 -> 2",
  ]
}

fn controller_for(first: Plan, window: Window, threads: Threads) -> Controller {
  Controller.new(
    Policy { margin: 10, window, capacity: Capacity { threads, at_once: threads } },
    first,
  )
}

test "a first change that separates capture gives both of its assumptions" {
  var supervisor = controller_for(Plan.fused(), 1, 2)
  change = supervisor.observe(Timings { stages: [30_000, 50_000, 10_000, 9500, 500] })
    else panic("two threads are quicker")
  expect rearrangement(0, change).lines() == [
    "frame 0: new plan capture,calibrate+background+streaks+record",
    "  measured: capture 30.0, calibrate 50.0, background 10.0, streaks 9.5, record 0.5 us",
    "  assumed: handoffs are free until measured",
    "  assumed: separating capture doubles its cost",
    "  slowest step: capture+calibrate+background+streaks+record",
    "  predicted: 100.0 -> 70.0 us a frame, a gain of 30.0% (margin 10%)",
    "  changes: separated capture from calibrate",
  ]
}
