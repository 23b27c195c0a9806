// Predicts how quick a plan would be, and finds the quickest.
part proofs/planner

import ./plan { Plan, Step, Threads, crew_size, has_one_reader, is_in_order, is_legal }
import ./stages { Source, Span, Stage, stage_count }

pub type Nanos = Size

// The processor time that a frame takes in each stage, and to pass from one thread to another.
// `handoff` is none until it's been measured, and counts as free until then.
// `raw_handoff` is what capture would take besides, to pass raw pixels on.
pub data Costs { stages: [Nanos; stage_count], handoff: Nanos?, raw_handoff: Nanos = 0 }

// `at_once` is how many frames can be worked on together, given the cores and the pool.
pub data Capacity { threads: Threads, at_once: Threads, source: Source = :generated }

// What a step's threads spend on each frame, all told.
spec fn work_in(span: Span, costs: Costs) -> Int {
  claim result >= 0

  is_alone = span.has(:capture) and span.has(:record)
  passes_raw_pixels = span.has(:capture) and not span.has(:calibrate)
  costs.stages[span.start..span.end].sum()
    + (if is_alone { 0 } else { costs.handoff else 0 })
    + (if passes_raw_pixels { costs.raw_handoff } else { 0 })
}

// Whether the steps could finish a frame once in every `period`.
pub spec fn keeps_up(steps: [Step], costs: Costs, at_once: Threads, period: Int) -> Bool {
  (every step in steps { work_in(step.span, costs) <= period * step.threads })
    and steps.sum(step => work_in(step.span, costs)) <= period * at_once
}

// The time from one finished frame to the next. The slowest step sets it, unless the cores or the
// pool run out first.
pub fn predict(steps: [Step], costs: Costs, at_once: Threads) -> Nanos {
  // It never promises more than a step's threads could do.
  claim every step in steps {
    result * step.threads >= costs.stages[step.span.start..step.span.end].sum()
  }

  // It's the shortest time in which every step, and the machine as a whole, can keep up.
  claim keeps_up(steps, costs, at_once, result)
  claim every period: Size {
    if period < result { not keeps_up(steps, costs, at_once, period) }
  }

  var slowest: Nanos = 0, total = 0
  for i, step in steps {
    invariant total == steps[..i].sum(each => work_in(each.span, costs))
    invariant every k in 0..i { work_in(steps[k].span, costs) <= slowest * steps[k].threads }

    slowest = max(slowest, pace(step, costs))
    total += load(step.span, costs)
  }

  max(slowest, total.ceil_div(at_once))
}

fn pace(step: Step, costs: Costs) -> Nanos {
  claim (result - 1) * step.threads < work_in(step.span, costs) <= result * step.threads

  load(step.span, costs).ceil_div(step.threads)
}

// A step gets each frame from another thread, unless it's the only step. Even the first does, by
// way of the pool.
fn load(span: Span, costs: Costs) -> Nanos {
  claim result == work_in(span, costs)

  handoff = if span == stages.all_stages { 0 } else { costs.handoff else 0 }
  raw_handoff = if span.end == Int(Stage.calibrate) { costs.raw_handoff } else { 0 }
  costs.stages[span.start..span.end].sum() + handoff + raw_handoff
}

pub fn slowest_step(steps: [Step], costs: Costs) -> Step {
  steps.max_by(step => pace(step, costs)) else panic("a plan has a step")
}

// Whether the crew could run these steps.
pub spec fn is_possible(steps: [Step], capacity: Capacity) -> Bool {
  is_legal(steps)
    and has_one_reader(steps, capacity.source)
    and crew_size(steps) <= capacity.threads
}

// Tries all 16 ways to join the stages. Among equally quick plans, the fewest handoffs win.
pub fn best_plan(costs: Costs, capacity: Capacity) -> Plan {
  claim Plan.new never failed
  claim is_possible(result.steps, capacity)

  // No other plan is quicker, or as quick with fewer handoffs.
  claim every other: List<Step> {
    every period: Int {
      if is_possible(other, capacity) and keeps_up(other, costs, capacity.at_once, period) {
        keeps_up(result.steps, costs, capacity.at_once, period)
          and (result.steps.size <= other.size
            or keeps_up(result.steps, costs, capacity.at_once, period - 1))
      }
    }
  }

  joinings = List.filled_by(1 << (stage_count - 1), cut_at)
  fitting = joinings.filter(steps => steps.size <= capacity.threads)
  candidates = fitting.map(steps => with_spare_threads(steps, costs, capacity))
  best = candidates.min_by(steps => (predict(steps, costs, capacity.at_once), steps.size))
    else panic("one step fits any crew")
  prove every other: List<Step> {
    every period: Int {
      if is_possible(other, capacity) and keeps_up(other, costs, capacity.at_once, period) {
        keeps_up(best, costs, capacity.at_once, period)
          and (best.size <= other.size or keeps_up(best, costs, capacity.at_once, period - 1))
      }
    }
  } by {
    spec joining = joinings[cuts_of(other)]
    same_cuts_give_same_spans(joining, other)
    needs_a_thread_for_each_step(other)
    prove fitting.has(joining)
    spec at = fitting.find(joining) else 0
    spec rival = candidates[at]
    prove has_same_spans(rival, other)
    well_staffed_is_quickest(rival, other, costs, capacity, period)
    spec (best_time, rival_time) =
      (predict(best, costs, capacity.at_once), predict(rival, costs, capacity.at_once))
    prove (best_time, best.size) <= (rival_time, rival.size)
    keeps_up_given_longer(rival, costs, capacity.at_once, period, rival_time - 1)
    prove rival_time <= period
    keeps_up_given_longer(best, costs, capacity.at_once, best_time, period)
    keeps_up_given_longer(best, costs, capacity.at_once, best_time, period - 1)
  }

  Plan.new(best) catch _ { panic("the planner made a plan that breaks the rules") }
}

// Separates stage n from the next if bit n of `cuts` is set. Each step gets one thread.
fn cut_at(cuts: Int) -> List<Step> {
  claim is_in_order(result) and every step in result { step.threads == 1 }
  claim if 0 <= cuts < 16 { cuts_of(result) == cuts }

  var steps = List<Step>(), start = 0
  for end in 1..=stage_count {
    if end == stage_count or (cuts >> (end - 1)) & 1 == 1 {
      steps.push(Step { span: Span { start, end } })
      start = end
    }
  }

  steps
}

// Gives each spare thread in turn to the slowest step that can use one.
fn with_spare_threads(take steps: List<Step>, costs: Costs, capacity: Capacity) -> List<Step> {
  proved require steps.size <= capacity.threads
  proved require is_in_order(steps) and every step in steps { step.threads == 1 }
  claim has_same_spans(result, old steps) and is_possible(result, capacity)
  claim is_well_staffed(result, costs, capacity)

  for posted in steps.size..capacity.threads {
    invariant has_same_spans(steps, old steps) and crew_size(steps) == posted
    invariant is_balanced(steps, costs, capacity)

    neediest = steps.find_max_by(step => (can_grow(step, capacity), pace(step, costs))) else break
    if not can_grow(steps[neediest], capacity) { break }
    steps[neediest].threads += 1
  }

  steps
}

fn can_grow(step: Step, capacity: Capacity) -> Bool {
  not step.span.is_serial(capacity.source) and step.threads < capacity.at_once
}
