import cores
import net { ThisCore }
import sim
import tasks
import ./controller { Percent, Policy }
import ./plan { Plan }
import ./planner { Capacity }

// A frame's start or end in a stage.
data Event { stage: Stage, number: Int, thread: Int, is_end: Bool }

type Diary { events: List<Event> = [], changes: List<Change> = [] }

fn Diary.note(edit self, event: Event) { @events.push(event) }

fn Diary.events_in(self, stage: Stage) -> List<Event> {
  @events.filter(event => event.stage == stage)
}

fn Diary.note_change(edit self, change: Change) { @changes.push(change) }

fn Diary.all_changes(self) -> List<Change> { @changes }

locked port Witness = Diary { note, events_in, note_change, all_changes }

// The expensive stage is another one every six frames.
fn cost_of(stage: Stage, number: Int) -> Int {
  if stage == [Stage.calibrate, :background, :streaks][number / 6 % 3] { 400 } else { 50 }
}

// A thread's time is the cost of the stages that it has finished.
type FakeStopwatch {}

FakeStopwatch is Stopwatch {
  fn read(self) -> Nanos {
    thread = ThisCore.me()
    Stage.all
      .flat_map(stage => Witness.events_in(stage))
      .filter(event => event.is_end and event.thread == thread)
      .sum(event => cost_of(event.stage, event.number))
  }
}

with Witness = Diary {}, Stopwatch = FakeStopwatch {}

fn supervisor_for(shift: Shift, margin: Percent, window: Int, first: Plan) -> Controller {
  capacity = Capacity { threads: shift.threads, at_once: shift.pool, source: shift.source }
  Controller.new(Policy { margin, window, capacity }, first)
}

fn no_input() -> Arrival { panic("a generated night reads nothing") }

fn watched_run(shift: Shift, supervisor: Controller) {
  simulate(
    only: [],
    () => run(
      shift,
      supervisor,
      no_input,
      watched_work,
      (_, change) => Witness.note_change(change),
    ),
  )
}

// Stands in for the stages. Frames take different times, so that they overtake each other. Each
// stage leaves a mark in the frame, which the next one has to find.
fn watched_work(stage: Stage, edit picture: Frame) {
  number = picture.number
  Witness.note(Event { stage, number, thread: ThisCore.me(), is_end: false })
  if stage is not :capture and picture.stars != 10 * number + Int(stage) - 1 {
    panic("a stage got another frame, or came out of turn")
  }

  _ = tasks.sleep(10ms * ((number * 7 + Int(stage) * 3) % 5))
  picture.stars = 10 * number + Int(stage)
  if stage is :capture { picture.strip.pixels[0] = u16(number) }
  if stage is :calibrate and picture.strip.pixels[0] != number {
    panic("calibration got another frame's pixels")
  }

  Witness.note(Event { stage, number, thread: ThisCore.me(), is_end: true })
}

// Whether the stage got each frame once, and if it remembers, in order and one at a time.
fn kept_the_rules(stage: Stage, frames: Size) -> Bool {
  seen = Witness.events_in(stage).map(event => 2 * event.number + Int(event.is_end))
  seen.sorted() == List.filled_by(2 * frames, i => i) and (seen.is_sorted() or not stage.remembers)
}

fn threads_in(stage: Stage) -> Set<Int> {
  Set.of(Witness.events_in(stage).map(event => event.thread))
}

test "every stage gets every frame, however the threads take turns" {
  arrangement = Plan.parse(
    each(
      "capture+calibrate+background+streaks+record",
      "capture+calibrate:3,background+streaks+record",
      "capture:2,calibrate,background,streaks:2,record",
    )
  )

  shift = Shift { frames: 7, width: 8, height: 8, threads: 7, pool: each(1, 4) }
  watched_run(shift, supervisor_for(shift, 100, 1, arrangement))
  for stage in Stage.all { expect kept_the_rules(stage, 7) }
  expect Witness.all_changes().is_empty()
  expect threads_in(:background).size == 1 and threads_in(:record).size == 1
}

type Few = Int where 1 <= it <= 6

test "no frame is lost or out of order while the plan changes" (
  threads: Few,
  pool: Few,
  window: Few,
) {
  shift = Shift { frames: 20, width: 8, height: 8, threads, pool }
  watched_run(shift, supervisor_for(shift, 0, window, Plan.fused()))
  for stage in Stage.all { expect kept_the_rules(stage, 20) }
  expect Witness.all_changes().is_empty() == (threads == 1 or pool == 1)
  expect threads_in(:background).size == 1
}

test "the threads follow the bottleneck" {
  is_punctual = each(true, false)
  if is_punctual { sim.set_max_delay(0s) }
  shift = Shift { frames: 18, width: 8, height: 8, threads: 4, pool: 3 }
  watched_run(shift, supervisor_for(shift, 10, 1, Plan.fused()))
  changes = Witness.all_changes()
  expect changes.map(change => "{change.to}") == [
    "capture+calibrate:3,background+streaks+record",
    "capture+calibrate:2,background,streaks+record",
    "capture+calibrate+background,streaks:2,record",
  ]
  expect changes[1].costs.stages == [50, 50, 400, 50, 50]

  // The plans were carried out, and not just announced. The last thread is only called while the
  // others are busy, which may never happen if threads wake late.
  expect [0, 1, 2].all(thread => threads_in(:calibrate).has(thread))
  if is_punctual { expect threads_in(:calibrate).size == 4 }
  expect Witness.events_in(:record).last()?.thread == 1
}

const arrivals = tasks.Notify.new()

// Frames 1 to 3 can only leave calibration once all three are in it.
fn work_together(stage: Stage, edit picture: Frame) {
  number = picture.number
  Witness.note(Event { stage, number, thread: ThisCore.me(), is_end: false })
  if stage is :calibrate and 1 <= number <= 3 {
    arrivals.wake_all()
    _ = arrivals.wait_until(
      () => Witness.events_in(:calibrate).count(event => not event.is_end) >= 4
    )
  }

  Witness.note(Event { stage, number, thread: ThisCore.me(), is_end: true })
}

test "every thread that a new plan gives work is woken, however late threads wake" {
  shift = Shift { frames: 5, width: 8, height: 8, threads: 4, pool: 3 }
  supervisor = supervisor_for(shift, 10, 1, Plan.fused())
  simulate(only: [], () => run(shift, supervisor, no_input, work_together, (_, _) => {}))
  for stage in Stage.all { expect kept_the_rules(stage, 5) }
  expect threads_in(:calibrate).size == 4
}

type Broken {}

fn failing_work(stage: Stage, edit picture: Frame) {
  if stage is :record and picture.number == 3 { fail Broken {} }
}

test "a stage that fails stops the crew" {
  shift = Shift { frames: 1000, width: 8, height: 8, threads: 4, pool: 4 }
  first = Plan.parse("capture+calibrate:2,background+streaks+record")
  expect run(
    shift,
    supervisor_for(shift, 100, 1, first),
    no_input,
    failing_work,
    (_, _) => {},
  ) fails Broken {}
}

// The rest of these tests measure frames of several strips, on clocks that only the test advances.
type Clocks { used: Map<Int, Nanos> = Map(), hands: Map<(Int, Stage), Int> = Map() }

fn Clocks.spend(edit self, thread: Int, time: Nanos) -> Nanos {
  @used.get_or_insert(thread, 0) += time
  @used[thread]
}

fn Clocks.sign(edit self, number: Int, stage: Stage, thread: Int) {
  @hands[(number, stage)] = thread
}

fn Clocks.thread_of(self, number: Int, stage: Stage) -> Int? { @hands.get((number, stage)) }

locked port Meter = Clocks { spend, sign, thread_of }

// A reading takes a nanosecond, which is all that a thread spends between two jobs.
type TickingStopwatch {}

TickingStopwatch is Stopwatch {
  fn read(self) -> Nanos { Meter.spend(ThisCore.me(), 1) }
}

// In microseconds. The first two stages are charged for the rows from `top` to `end`. As in the
// real ones, the top strip has more to do, and some rows cost more than others.
fn price_of(stage: Stage, number: Int, top: Int, end: Int) -> Int {
  match stage {
    :capture => 2 * (end - top) + if top == 0 { 300 } else { 0 }
    :calibrate => end * end / 16 - top * top / 16
    :background => if number / 4 % 2 == 0 { 30 } else { 3000 }
    :streaks => 70 + number
    :record => 11
  }
}

fn metered_work(stage: Stage, edit picture: Frame) {
  top = picture.strip.top
  price = price_of(stage, picture.number, top, top + picture.strip.pixels.size / picture.width)
  _ = Meter.spend(ThisCore.me(), 1000 * price)
  Meter.sign(picture.number, stage, ThisCore.me())
}

// Returns the timings that the controller was given for each frame. Announcing a change takes a
// second, which mustn't be charged to anything.
fn metered_run(shift: Shift, margin: Percent, first: Plan) -> List<Timings> {
  with Desk = Dispatcher.new(shift, first), Supervisor = supervisor_for(shift, margin, 1, first) {
    simulate(only: [], () => cores.each(shift.threads, thread => {
      serve(thread, :generated, no_input, metered_work, (_, _) => {
        _ = Meter.spend(thread, 1_000_000_000)
      })
    }))

    Supervisor.observe.calls.map(call => call.args.timings)
  }
}

// How often a frame changed threads, counting from the last frame that had its place in the pool.
fn moves_of(number: Int, pool: Int) -> Int {
  path = [Meter.thread_of(number - pool, :record)].filter_map(thread => thread)
    + Stage.all.filter_map(stage => Meter.thread_of(number, stage))
  path.chunks_by(thread => thread).size - 1
}

test "each frame is charged its own work, and a handoff each time that it moves"
    with Meter = Clocks {}, Stopwatch = TickingStopwatch {} {
  (text, margin) = each(
    ("capture+calibrate+background+streaks+record", 100),
    ("capture+calibrate:2,background+streaks+record", 100),
    ("capture,calibrate,background,streaks,record", 100),
    ("capture,calibrate+background,streaks:2,record", 0),
  )
  height = each(8, 40, 48, 96, 120)
  shift = Shift { frames: 10, width: 8, height, threads: 5, pool: 3 }
  measured = metered_run(shift, margin, Plan.parse(text))
  expect measured.size == 10
  for number, timings in measured {
    expect timings.stages.map(time => time / 1000)
      == Stage.all.map(stage => price_of(stage, number, 0, height))
    expect timings.handoffs == moves_of(number, 3) and timings.handoff_time == timings.handoffs
  }
}

test "frames that cost the same are charged the same, though the last strip is short"
    with Meter = Clocks {}, Stopwatch = TickingStopwatch {} {
  shift = Shift { frames: 2, width: 8, height: 48, threads: 1, pool: 1 }
  for timings in metered_run(shift, 100, Plan.fused()) {
    expect timings.stages[..2].map(time => time / 1000) == [396, 144]
  }
}

fn input_shift(threads: Int, pool: Int) -> Shift {
  Shift { frames: Size.largest(), width: 8, height: 8, threads, pool, source: :input }
}

fn frames_through(stage: Stage) -> Int { Witness.events_in(stage).count(event => event.is_end) }

// A camera that sends its pictures in bursts. After each, it sends nothing more, and doesn't end,
// until the crew has recorded them all.
fn receive_in_bursts(burst: Int, total: Int) -> Arrival {
  next = frames_through(:capture)
  for _ in 0..1000 {
    if (next % burst != 0 and next < total) or frames_through(:record) == next {
      return if next < total { :picture } else { :end }
    }

    if tasks.sleep(100ms) is not :woke { return :interrupted }
  }

  panic("a frame was left waiting for the camera's next one")
}

test "no frame waits for a camera that has paused, while the plan changes" (
  threads: Few,
  pool: Few,
  burst: Few,
) {
  shift = input_shift(threads, pool)
  supervisor = supervisor_for(shift, 0, 1, Plan.fused())
  simulate(
    only: [],
    () => run(
      shift,
      supervisor,
      () => receive_in_bursts(burst, 20),
      watched_work,
      (_, change) => Witness.note_change(change),
    ),
  )
  for stage in Stage.all { expect kept_the_rules(stage, 20) }
  expect Witness.events_in(:capture).map(event => 2 * event.number + Int(event.is_end)).is_sorted()
  expect Witness.all_changes().all(change => change.to.steps[0].threads == 1)
  expect Witness.all_changes().is_empty() == (threads == 1 or pool == 1)
}

// The first thread takes frame 1 as far as it can, and then waits, before frame 0 is recorded.
fn slow_recording(stage: Stage, edit picture: Frame) {
  if stage is :record { _ = tasks.sleep(5s) }
  watched_work(stage, edit picture)
}

test "a thread that's waiting for the camera leaves it to record a frame that has come" {
  shift = input_shift(4, 4)
  supervisor =
    supervisor_for(shift, 10, 1, Plan.parse("capture+calibrate+background+streaks,record"))
  simulate(
    only: [],
    () => run(shift, supervisor, () => receive_in_bursts(2, 3), slow_recording, (_, _) => {}),
  )
  for stage in Stage.all { expect kept_the_rules(stage, 3) }
  expect Witness.events_in(:record).map(event => event.thread) == [1, 1, 0, 0, 0, 0]
}

test "a stage that fails stops a crew that's waiting for the camera" {
  shift = input_shift(2, 4)
  supervisor =
    supervisor_for(shift, 100, 1, Plan.parse("capture,calibrate+background+streaks+record"))
  expect run(
    shift,
    supervisor,
    () => receive_in_bursts(4, 8),
    (stage, edit picture) => {
      failing_work(stage, edit picture)
      watched_work(stage, edit picture)
    },
    (_, _) => {},
  ) fails Broken {}
}

// Each picture takes 40 us of processor time to read, and the odd ones come after a wait.
fn receive_metered(thread: Int) -> Arrival {
  next = [0, 1, 2, 3].count(number => Meter.thread_of(number, :capture) is not none)
  _ = Meter.spend(thread, 40_000)
  if next % 2 == 1 { _ = tasks.sleep(40ms) }
  if next < 4 { :picture } else { :end }
}

test "reading is charged to capture, and waiting for the camera to nothing"
    with Meter = Clocks {}, Stopwatch = TickingStopwatch {} {
  sim.set_max_delay(0s)
  (shift, first) = (input_shift(2, 3), Plan.parse("capture,calibrate+background+streaks+record"))
  with Desk = Dispatcher.new(shift, first), Supervisor = supervisor_for(shift, 100, 1, first) {
    cores.each(
      2,
      thread => serve(thread, :input, () => receive_metered(thread), metered_work, (_, _) => {}),
    )
    measured = Supervisor.observe.calls.map(call => call.args.timings)
    expect measured.map(timings => timings.stages[0] / 1000) == [356, 316, 356, 316]
    expect measured.all(timings => timings.handoff_time < 1000)
  }
}
