// The crew's threads. They start once, and do the jobs that they're given until the night is over.
import cores
import tasks
import unix
import ./controller { Change, Controller, Timings }
import ./dispatcher { Dispatcher, Job, Load, Shift }
import ./feed { Arrival }
import ./frame { Frame }
import ./planner { Nanos }
import ./stages { Source, Stage }

// The processor time that the calling thread has used. Unlike the wall clock, it leaves out sleep
// and other programs, so a busy machine doesn't make a stage look expensive.
pub port Stopwatch {
  read() -> Nanos
}

pub data ThreadClock {}

pub ThreadClock is Stopwatch {
  fn read(self) -> Nanos { unix.Process.read_clock(:thread) }
}

locked port Desk = Dispatcher { has_job, collect, is_recalled, hand_in, hand_back, adopt }
locked port Supervisor = Controller { observe }

// Calls `work` for every stage of every frame, and for each strip in the first two. It calls
// `announce` before each change of plan, with the last frame that was measured. If either fails,
// the whole crew stops. If the frames come from an input, it first calls `receive` for each, which
// has to give up its wait when it's canceled.
pub fn run<E: Copy>(
  shift: Shift,
  take supervisor: Controller,
  receive: concurrent fn() -> Arrival,
  work: concurrent fn(Stage, edit Frame) fails E,
  announce: concurrent fn(Size, Change) fails E,
) {
  // The threads start on the controller's own plan, and there are no more than the crew.
  claim before Dispatcher.new(given, first) { given == shift and first == (old supervisor).current }
  claim before serve(thread, source, _, _, _) {
    0 <= thread < shift.threads and source == shift.source
  }

  desk = Dispatcher.new(shift, supervisor.current)
  with Desk = desk, Supervisor = supervisor {
    cores.each(shift.threads, thread => serve(thread, shift.source, receive, work, announce))
  }
}

fn serve<E>(
  thread: Int,
  source: Source,
  receive: fn() -> Arrival,
  work: fn(Stage, edit Frame) fails E,
  announce: fn(Size, Change) fails E,
) {
  // The threads only ever move to a plan that the controller has just chosen.
  claim before Desk.adopt(adopted) {
    last Supervisor.observe returned some(change) and change.to == adopted
  }

  // A thread that stops without failing was told to, and has run and handed in every job it took,
  // except for those whose pictures didn't come.
  claim if succeeds { last wait_for_job(thread) returned false }
  claim if succeeds {
    Desk.hand_in.calls.size + Desk.hand_back.calls.size == Desk.collect.calls.size
  }

  claim if succeeds { run_timed.calls.size == Desk.hand_in.calls.size }

  // Only the input can end the night early.
  claim before Desk.hand_back(_, _, is_end) {
    source is :input
      and last receive_timed returned arrival
      and arrival is not :picture
      and is_end == (arrival is :end)
  }

  var mark = Stopwatch.read(), buffer = List<u16>()
  while wait_for_job(thread) {
    var job = Desk.collect(thread)
    if source is :input and job.ticket.span.has(:capture) {
      arrival = receive_timed(thread, edit job.load.timings, edit mark, receive)
      if arrival is not :picture {
        Desk.hand_back(thread, job, arrival is :end)
        mark = Stopwatch.read()
        continue
      }
    }

    run_timed(edit job, edit buffer, edit mark, work)

    // No other thread can record until this job is handed in, so announcements stay in order.
    if job.ticket.span.has(:record) {
      reconsider(job.ticket.number, replace(edit job.load.timings, Timings {}), announce)
      mark = Stopwatch.read()
    }

    Desk.hand_in(thread, job)
  }
}

// Returns false once the night is over, or another thread has failed.
fn wait_for_job(thread: Int) -> Bool {
  dispatcher.bell(thread).wait_for_item(() => Desk.has_job(thread)) is :ok(true)
}

// Waits for the next picture, unless the thread is needed elsewhere first. None of that time counts
// toward a handoff.
fn receive_timed(
  thread: Int,
  edit timings: Timings,
  edit mark: Nanos,
  receive: fn() -> Arrival,
) -> Arrival {
  began = Clock.monotonic()
  var start = Stopwatch.read()
  arrival = tasks.cancel_when(receive, () => {
    _ = dispatcher.bell(thread).wait_until(() => Desk.is_recalled(thread))
  })

  spent = lap(edit start)
  mark += spent

  // Reading is capture's work, but waiting for the camera isn't. Even sleeping and waking take
  // processor time, which can be far more than a picture does.
  was_waiting = (Clock.monotonic() - began).micros() > 2 * spent.ceil_div(1000)
  if not was_waiting { timings.stages[Int(Stage.capture)] += spent }
  arrival
}

// `mark` is when the thread's last job ended. What it has spent since then, on the lock and on
// sleeping and waking, is the cost of a handoff.
fn run_timed<E>(
  edit job: Job,
  edit buffer: List<u16>,
  edit mark: Nanos,
  work: fn(Stage, edit Frame) fails E,
) {
  // It runs all of the job's stages and no others, and begins none before the one ahead of it.
  spec given = (old job).ticket.span
  claim every stage: Stage {
    if succeeds and given.has(stage) { run_stage(stage) returned _ }
  }

  claim before run_stage(stage, _, _) {
    given.has(stage)
      and (Int(stage) == given.start or run_stage(Stage.all[Int(stage) - 1]) returned _)
  }

  spec before = (old job).load.timings
  claim job.load.timings.handoffs == before.handoffs + Int(job.is_handoff)

  // Only the job's own stages are charged, and never for more time than the thread has used.
  claim every stage: Stage {
    job.ticket.span.has(stage) or job.load.timings.stages[Int(stage)] == before.stages[Int(stage)]
  }

  claim time_in(job.load.timings) - time_in(before) <= mark - old mark
  claim if succeeds and job.is_handoff {
    time_in(job.load.timings) - time_in(before) == mark - old mark
  }

  between_jobs = lap(edit mark)
  if job.is_handoff {
    job.load.timings.handoffs += 1
    job.load.timings.handoff_time += between_jobs
  }

  span = job.ticket.span
  is_fused = span.has(:capture) and span.has(:calibrate)
  if is_fused { run_fused(edit job.load, edit buffer, edit mark, work) }
  for i, stage in Stage.all[span.start..span.end] {
    invariant every done: Stage {
      if span.start <= Int(done) < span.start + i or (is_fused and Int(done) < 2) {
        run_stage(done) returned _
      }
    }

    match stage {
      :capture | :calibrate if is_fused => continue
      :capture | :calibrate => run_apart(stage, edit job.load, work)
      :background | :streaks | :record => run_stage(stage, edit job.load.picture, work)
    }

    job.load.timings.stages[Int(stage)] += lap(edit mark)
  }
}

spec fn time_in(timings: Timings) -> Int { timings.stages.sum() + timings.handoff_time }

// Calibrates each strip as soon as it's captured, so raw pixels never leave the thread's own
// buffer. Strips differ too much in cost for one to stand for the rest, so each is timed.
fn run_fused<E>(
  edit load: Load,
  edit buffer: List<u16>,
  edit mark: Nanos,
  work: fn(Stage, edit Frame) fails E,
) {
  claim if succeeds {
    run_stage(:capture) returned _ and run_stage(:calibrate) returned _
  }

  load.raw.clear()
  for index in 0..load.picture.strip_count() {
    load.picture.with_strip(index, edit buffer, (edit picture) => {
      run_stage(:capture, edit picture, work)
      load.timings.stages[Int(Stage.capture)] += lap(edit mark)
      run_stage(:calibrate, edit picture, work)
      load.timings.stages[Int(Stage.calibrate)] += lap(edit mark)
    })
  }
}

fn run_apart<E>(stage: Stage, edit load: Load, work: fn(Stage, edit Frame) fails E) {
  claim if succeeds { run_stage(stage) returned _ }

  load.raw.grow_to(load.picture.strip_count(), [])
  for index in 0..load.raw.size {
    load.picture.with_strip(
      index,
      edit load.raw[index],
      (edit picture) => run_stage(stage, edit picture, work),
    )
  }
}

// A claim can name this call, but not that of a closure.
fn run_stage<E>(stage: Stage, edit picture: Frame, work: fn(Stage, edit Frame) fails E) {
  work(stage, edit picture)
}

fn lap(edit mark: Nanos) -> Nanos {
  now = Stopwatch.read()
  now - replace(edit mark, now)
}

fn reconsider<E>(number: Size, timings: Timings, announce: fn(Size, Change) fails E) {
  // The threads are told of each change that the controller makes.
  claim if succeeds {
    last Supervisor.observe(timings) returned decision
      and if decision is some(change) { Desk.adopt(change.to) called }
  }

  change = Supervisor.observe(timings) else return
  announce(number, change)
  Desk.adopt(change.to)
}
