// Averages the stages' costs over a window of frames, and decides whether to change the plan.
import ./plan { Plan, Step, has_one_reader }
import ./planner { Capacity, Costs, Nanos, is_possible, keeps_up, predict }
import ./stages { Stage, stage_count }

pub type Percent = Int where 0 <= it <= 100
pub type Window = Int where it >= 1

// Joined stages measure no handoffs, so a cost that joins them stands until it's forgotten. It's
// taken from at least this many, which is what two steps have in the default window.
const least_handoffs = 32

// That cost may come from a busy moment, so it's forgotten after this many frames in one step.
const frames_to_forget = 4096

pub data Policy { margin: Percent, window: Window, capacity: Capacity }

// The time that was spent on one frame, or on several.
pub data Timings {
  stages: [Nanos; stage_count] = [0; stage_count],
  handoffs: Size = 0,
  handoff_time: Nanos = 0,
}

// A rearrangement and its grounds. The two times are what `costs` predict for a frame.
pub data Change {
  costs: Costs,
  from: Plan,
  to: Plan,
  old_time: Nanos,
  new_time: Nanos,
  margin: Percent,
}

pub type Controller {
  pub readonly policy: Policy,
  pub readonly current: Plan,
  plan_age: Size = 0,  // The frames that have been measured since the plan last changed.
  frames: Size = 0,    // In this window so far.
  totals: Timings = Timings {},
  handoff: Nanos? = none,  // The latest average that was measured, unless it's been forgotten.
}
  claim @frames < @policy.window
  claim @current.posts.size <= @policy.capacity.threads
  claim has_one_reader(@current.steps, @policy.capacity.source)

  // An old cost keeps the stages all joined for at most 4,096 frames, rounded up to a whole window.
  claim if @current.steps.size == 1 and @handoff is not none { @plan_age - @frames < 4096 }

pub fn Controller.new(policy: Policy, take first: Plan) -> Controller {
  proved require first.posts.size <= policy.capacity.threads
  proved require has_one_reader(first.steps, policy.capacity.source)
  claim result.policy == policy and result.current == old first
  claim result.frames == 0 and result.totals == Timings {} and result.handoff is none
  claim result.plan_age == 0

  Controller { policy, current: first }
}

// Takes in a finished frame's timings, and reconsiders the plan if that fills the window.
pub fn Controller.observe(edit self, timings: Timings) -> Change? {
  claim @policy == old @policy
  claim @plan_age == if result is none { old @plan_age + 1 } else { 0 }
  claim if result is none { @current == old @current }
  claim if result is some(change) {
    change.from == old @current and change.to == @current and is_justified(change, @policy)
  }

  // Each frame's timings count toward just one average, and nothing is decided mid-window.
  spec is_full = old @frames + 1 >= old @policy.window
  claim if is_full {
    @frames == 0 and @totals == carried_over(old self, timings)
  } else {
    result is none
      and @frames == old @frames + 1
      and is_sum(@totals, old @totals, timings)
      and @handoff == old @handoff
  }

  // The costs behind a change are the measured ones, so none of them can make up a gain.
  claim if is_full { @handoff == handoff_cost(old self, timings) }
  claim if result is some(change) { are_measured(change.costs, old self, timings) }

  // If any plan that the crew could run would gain more than the margin, the plan changes.
  claim every costs: Costs {
    if is_full
        and are_measured(costs, old self, timings)
        and could_gain(old @current, costs, @policy) {
      result is not none
    }
  }

  // The new plan is one that no other would improve on.
  claim if result is some(change) {
    not could_gain(change.to, change.costs, Policy { ..@policy, margin: 0 })
  }

  @totals.add(timings)
  @plan_age += 1
  @frames += 1
  if @frames < @policy.window { return none }

  // A plan of one step only has a few handoffs left over from the plan before. Nobody sleeps for
  // those, so they'd make separating the stages again look cheaper than it is.
  var carried = Timings {}
  if @current.steps.size > 1 {
    if @totals.handoffs >= least_handoffs {
      @handoff = @totals.handoff_time / @totals.handoffs
    } else {
      carried = Timings { handoffs: @totals.handoffs, handoff_time: @totals.handoff_time }
    }
  } else if @plan_age >= frames_to_forget {
    @handoff = none
  }

  var costs = Costs { stages: @totals.stages, handoff: @handoff }
  for edit cost in costs.stages { cost /= @frames }
  (@frames, @totals) = (0, carried)

  // While it's joined to calibration, capture writes to one strip that stays in the cache. Writing
  // whole pictures for another core takes about as long again.
  if not @current.passes_raw_pixels() { costs.raw_handoff = costs.stages[Int(Stage.capture)] }

  prove every other: Costs { are_measured(other, old self, timings) == (other == costs) }
  change = try judge(@current, planner.best_plan(costs, @policy.capacity), costs, @policy)
  (@current, @plan_age) = (change.to, 0)
  change
}

fn Timings.add(edit self, more: Timings) {
  claim is_sum(self, old self, more)

  for stage in 0..stage_count { @stages[stage] += more.stages[stage] }
  @handoffs += more.handoffs
  @handoff_time += more.handoff_time
}

spec fn is_sum(sum: Timings, a: Timings, b: Timings) -> Bool {
  sum.handoffs == a.handoffs + b.handoffs
    and sum.handoff_time == a.handoff_time + b.handoff_time
    and every stage in 0..stage_count { sum.stages[stage] == a.stages[stage] + b.stages[stage] }
}

// Whether these are the costs for the window that `last` completes.
spec fn are_measured(costs: Costs, before: Controller, last: Timings) -> Bool {
  shares_a_strip = before.current.steps[0].span.has(:calibrate)
  costs.handoff == handoff_cost(before, last)
    and costs.raw_handoff == (if shares_a_strip { costs.stages[Int(Stage.capture)] } else { 0 })
    and every stage in 0..stage_count {
      costs.stages[stage]
        == (before.totals.stages[stage] + last.stages[stage]) / before.policy.window
    }
}

// The new average, or the last one if there are too few handoffs. While the stages are all joined,
// it's the last one until that's forgotten.
spec fn handoff_cost(before: Controller, last: Timings) -> Int? {
  if before.current.steps.size == 1 {
    return if before.plan_age + 1 < 4096 { before.handoff } else { none }
  }

  count = before.totals.handoffs + last.handoffs
  if count < 32 { return before.handoff }
  (before.totals.handoff_time + last.handoff_time) / count
}

// Handoffs that are too few to average wait for those of the next window.
spec fn carried_over(before: Controller, last: Timings) -> Timings {
  handoffs = before.totals.handoffs + last.handoffs
  if handoffs >= 32 or before.current.steps.size == 1 { return Timings {} }
  Timings { handoffs, handoff_time: before.totals.handoff_time + last.handoff_time }
}

// Whether a change reports the true predictions, and they gain more than the margin.
spec fn is_justified(change: Change, policy: Policy) -> Bool {
  change.old_time == predict(change.from.steps, change.costs, policy.capacity.at_once)
    and change.new_time == predict(change.to.steps, change.costs, policy.capacity.at_once)
    and change.margin == policy.margin
    and 100 * change.new_time < (100 - policy.margin) * change.old_time
}

// Whether the crew has a way to beat this plan's time by more than the margin.
spec fn could_gain(current: Plan, costs: Costs, policy: Policy) -> Bool {
  any other: List<Step> {
    any period: Int {
      is_possible(other, policy.capacity)
        and keeps_up(other, costs, policy.capacity.at_once, period)
        and 100 * period
          < (100 - policy.margin) * predict(current.steps, costs, policy.capacity.at_once)
    }
  }
}

// The planner only proposes. This decides.
fn judge(current: Plan, proposed: Plan, costs: Costs, policy: Policy) -> Change? {
  claim if result is some(change) {
    change.from == current and change.to == proposed and is_justified(change, policy)
  }

  claim if result is some(change) { change.costs == costs }
  claim if result is none {
    100 * predict(proposed.steps, costs, policy.capacity.at_once)
      >= (100 - policy.margin) * predict(current.steps, costs, policy.capacity.at_once)
  }

  // The crew is never moved for nothing, or to a plan that's expected to be slower.
  claim if result is some(change) { change.new_time < change.old_time and proposed != current }
  claim if policy.margin == 100 { result is none }

  old_time = predict(current.steps, costs, policy.capacity.at_once)
  new_time = predict(proposed.steps, costs, policy.capacity.at_once)
  if 100 * (old_time - new_time) <= policy.margin * old_time { return none }
  Change { costs, from: current, to: proposed, old_time, new_time, margin: policy.margin }
}
