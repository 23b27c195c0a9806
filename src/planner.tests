fn best_for(
  times: [Nanos; stage_count],
  handoff: Nanos,
  threads: Threads,
  at_once: Threads,
) -> Text {
  "{best_plan(Costs { stages: times, handoff }, Capacity { threads, at_once })}"
}

test "the threads go to the expensive stage" {
  expect best_for([90, 400, 30, 10, 1], 5, 4, 4) == "capture+calibrate:3,background+streaks+record"
  expect best_for([30, 20, 300, 10, 1], 5, 4, 4) == "capture+calibrate:2,background,streaks+record"
  expect best_for([30, 20, 30, 450, 1], 5, 4, 4) == "capture+calibrate+background,streaks:2,record"
}

test "capture keeps to one thread if it reads the input, but calibration needn't" {
  capacity = Capacity { threads: 4, at_once: 4, source: :input }
  expect "{best_plan(Costs { stages: [90, 400, 30, 10, 1], handoff: 5 }, capacity)}"
    == "capture,calibrate:2,background+streaks+record"
  expect "{best_plan(Costs { stages: [400, 90, 30, 10, 1], handoff: 5 }, capacity)}"
    == "capture,calibrate+background+streaks+record"
}

test "stages stay joined if a handoff would gain nothing" {
  fused = "capture+calibrate+background+streaks+record"
  expect best_for([2, 2, 2, 2, 2], 8, 4, 4) == fused
  expect best_for([90, 400, 30, 10, 1], 0, 4, 1) == fused
  expect best_for([0, 0, 0, 0, 0], 0, 256, 256) == fused
}

test "a prediction counts the handoffs, the threads and the pool" {
  costs = Costs { stages: [100, 500, 50, 20, 10], handoff: 30 }
  steps = Plan.parse("capture+calibrate:3,background+streaks+record").steps
  expect predict(Plan.fused().steps, costs, 4) == 680
  expect predict(steps, costs, 4) == 630 / 3
  expect predict(steps, costs, 2) == (630 + 110) / 2
}

// Every legal way to run the stages from `start` on, with at most this many threads.
fn every_plan(start: Int, threads: Int, source: Source) -> List<List<Step>> {
  if start == 5 { return [[]] }
  var plans = List<List<Step>>()
  for end in start + 1..=5 {
    remembers = start <= 2 < end or end == 5 or (start == 0 and source is :input)
    for count in 1..=if remembers { min(1, threads) } else { threads } {
      first: List<Step> = [Step { span: Span { start, end }, threads: count }]
      for rest in every_plan(end, threads - count, source) { plans.push(first + rest) }
    }
  }

  plans
}

type Few = Int where 1 <= it <= 9

test "no plan is quicker than the best, or as quick with fewer handoffs" (
  times: [u16; stage_count],
  handoff: u8,
  raw_handoff: u16,
  threads: Few,
  at_once: Few,
  source: Source,
) {
  costs = Costs { stages: [times[0], times[1], times[2], times[3], times[4]], handoff, raw_handoff }
  best = best_plan(costs, Capacity { threads, at_once, source }).steps
  plans = every_plan(0, threads, source)
  expect plans.has(best)
  for other in plans {
    expect (predict(best, costs, at_once), best.size)
      <= (predict(other, costs, at_once), other.size)
  }
}
