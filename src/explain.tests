test "a rearrangement comes with its costs, its gain and what moved" {
  change = Change {
    costs: planner.Costs { stages: [30_000, 20_000, 30_000, 449_000, 1200], handoff: 5000 },
    from: Plan.parse("capture+calibrate:3,background+streaks+record"),
    to: Plan.parse("capture+calibrate+background,streaks:2,record"),
    old_time: 485_200,
    new_time: 227_000,
    margin: 10,
  }

  expect rearrangement(63, change).lines() == [
    "frame 63: new plan capture+calibrate+background,streaks:2,record",
    "  measured: capture 30.0, calibrate 20.0, background 30.0, streaks 449.0, record 1.2,"
      + " handoff 5.0 us",
    "  slowest step: background+streaks+record",
    "  predicted: 485.2 -> 227.0 us a frame, a gain of 53.2% (margin 10%)",
    "  changes: joined calibrate to background, separated background from streaks,"
      + " separated streaks from record, capture threads 3 -> 1, calibrate threads 3 -> 1,"
      + " streaks threads 1 -> 2",
  ]
}
