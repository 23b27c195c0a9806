// Why the planner's plan is the quickest: it tries every way to join the stages, and shares the
// threads out as well as they can be for each.
part of planner

spec fn has_same_spans(a: [Step], b: [Step]) -> Bool {
  a.size == b.size and every i in 0..a.size { a[i].span == b[i].span }
}

spec fn ends_at(steps: [Step], boundary: Int) -> Bool {
  any step in steps { step.span.end == boundary }
}

// The number that `cut_at` turns into these spans.
spec fn cuts_of(steps: [Step]) -> Int {
  claim 0 <= result < 16

  Int(ends_at(steps, 1))
    + 2 * Int(ends_at(steps, 2))
    + 4 * Int(ends_at(steps, 3))
    + 8 * Int(ends_at(steps, 4))
}

proof fn same_cuts_give_same_spans(a: [Step], b: [Step]) {
  require is_in_order(a), is_in_order(b), cuts_of(a) == cuts_of(b)
  claim has_same_spans(a, b)

  prove every j in 0..a.size {
    every i in 0..j { a[i].span.end <= a[j].span.start }
  }

  prove every j in 0..b.size {
    every i in 0..j { b[i].span.end <= b[j].span.start }
  }

  prove every i in 0..min(a.size, b.size) { a[i].span == b[i].span } by {
    prove ends_at(b, a[i].span.end) and ends_at(a, b[i].span.end)
  }
}

proof fn needs_a_thread_for_each_step(steps: [Step]) { claim steps.size <= crew_size(steps) }

// Whether `step` would keep up with any period that `giver` could with a thread less.
spec fn has_no_use_for(step: Step, giver: Step, costs: Costs) -> Bool {
  every period: Int {
    if work_in(giver.span, costs) <= period * (giver.threads - 1) and period >= 0 {
      work_in(step.span, costs) <= period * step.threads
    }
  }
}

// Whether no thread would be better spent on another step.
spec fn is_balanced(steps: [Step], costs: Costs, capacity: Capacity) -> Bool {
  every giver in steps {
    every step in steps {
      if giver.threads > 1 and can_grow(step, capacity) { has_no_use_for(step, giver, costs) }
    }
  }
}

spec fn is_well_staffed(steps: [Step], costs: Costs, capacity: Capacity) -> Bool {
  is_balanced(steps, costs, capacity)
    and (crew_size(steps) == capacity.threads
      or every step in steps { not can_grow(step, capacity) })
}

// A step that fell behind would have more threads in `other`, and no step there could have fewer.
proof fn well_staffed_is_quickest(
  steps: [Step],
  other: [Step],
  costs: Costs,
  capacity: Capacity,
  period: Int,
) {
  require is_well_staffed(steps, costs, capacity), has_same_spans(steps, other)
  require is_possible(other, capacity), keeps_up(other, costs, capacity.at_once, period)
  claim keeps_up(steps, costs, capacity.at_once, period)

  prove period >= 0
  prove steps.sum(step => work_in(step.span, costs)) == other.sum(step => work_in(step.span, costs))

  if steps.find_where(step => work_in(step.span, costs) > period * step.threads) is some(late) {
    prove work_in(steps[late].span, costs) <= steps.sum(step => work_in(step.span, costs))

    // The other plan keeps up there, so it has more threads there.
    prove steps[late].threads < other[late].threads
    prove can_grow(steps[late], capacity)
    prove every i in 0..steps.size { steps[i].threads <= other[i].threads } by {
      prove if steps[i].threads > 1 { has_no_use_for(steps[late], steps[i], costs) }
      prove if steps[i].threads > 1 {
        work_in(steps[i].span, costs) > period * (steps[i].threads - 1)
      }
    }

    prove crew_size(steps) < crew_size(other)
  }
}

proof fn keeps_up_given_longer(
  steps: [Step],
  costs: Costs,
  at_once: Threads,
  period: Int,
  longer: Int,
) {
  claim if keeps_up(steps, costs, at_once, period) and period <= longer {
    keeps_up(steps, costs, at_once, longer)
  }
}
