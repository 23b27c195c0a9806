// Puts a rearrangement into words.
import ./controller { Change }
import ./plan { Plan, Step }
import ./planner { Costs, Nanos }
import ./stages { Stage }

// `number` is the last frame that was measured.
pub fn rearrangement(number: Size, change: Change) -> Text {
  slowest = planner.slowest_step(change.from.steps, change.costs)
  (old_time, new_time) = (micros(change.old_time), micros(change.new_time))
  gain = (100.0 * F64(change.old_time - change.new_time) / F64(change.old_time)).to_fixed(1)
  var lines: List<Text> = [
    "frame {number}: new plan {change.to}",
    "  measured: {measurements(change.costs).join(", ")} us",
  ]

  lines += assumptions(change).map(assumption => "  assumed: {assumption}")
  lines += [
    "  slowest step: {slowest}",
    "  predicted: {old_time} -> {new_time} us a frame, a gain of {gain}% (margin {change.margin}%)",
    "  changes: {differences(change.from, change.to).join(", ")}",
  ]

  lines.join("\n")
}

fn measurements(costs: Costs) -> List<Text> {
  var measured = Stage.all.map(stage => "{stage.name} {micros(costs.stages[Int(stage)])}")
  if costs.handoff is some(cost) { measured.push("handoff {micros(cost)}") }
  measured
}

fn assumptions(change: Change) -> List<Text> {
  var assumed = List<Text>()
  if change.costs.handoff is none { assumed.push("handoffs are free until measured") }
  if change.to.passes_raw_pixels() and not change.from.passes_raw_pixels() {
    assumed.push("separating capture doubles its cost")
  }

  assumed
}

fn differences(from: Plan, to: Plan) -> List<Text> {
  var seams = List<Text>(), threads = List<Text>()
  for i, stage in Stage.all {
    (before, after) = (step_with(from, stage), step_with(to, stage))
    if before.span.start == i and after.span.start < i {
      seams.push("joined {Stage.all[i - 1].name} to {stage.name}")
    } else if before.span.start < i and after.span.start == i {
      seams.push("separated {Stage.all[i - 1].name} from {stage.name}")
    }

    if before.threads != after.threads {
      threads.push("{stage.name} threads {before.threads} -> {after.threads}")
    }
  }

  seams + threads
}

fn step_with(arrangement: Plan, stage: Stage) -> Step {
  arrangement.steps.first_where(step => step.span.has(stage)) else panic("a plan has every stage")
}

fn micros(time: Nanos) -> Text { (F64(time) / 1000.0).to_fixed(1) }
