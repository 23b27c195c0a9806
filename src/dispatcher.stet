// Hands the pool's frames to the crew's threads. It's the one value that they all share.
part proofs/dispatcher

import tasks
import ./controller { Timings }
import ./frame { Frame, Side }
import ./plan { Plan, Threads }
import ./schedule { PoolSize, Schedule, Ticket }
import ./stages { Source, Span, Stage }

// What's fixed for the whole night. An input may end before it has had all of `frames`.
pub data Shift {
  frames: Size,
  width: Side,
  height: Side,
  threads: Threads,
  pool: PoolSize,
  source: Source = :generated,
  ignores_still: Bool = false,
}

// A frame of the pool, with the time spent on it so far, and the thread that had it last.
pub type Load {
  pub picture: Frame,
  // All of its strips, but only if capture and calibration are apart.
  pub raw: List<List<u16>> = [],
  pub timings: Timings = Timings {},
  holder: Int? = none,
}

// A thread owns the frame for as long as it has the job, so no other can touch it.
pub unique type Job { pub readonly ticket: Ticket, pub readonly is_handoff: Bool, pub load: Load }

type Seat = idle | called(Ticket) | working(Ticket)

spec fn Seat.ticket(self) -> Ticket? {
  match self {
    :idle => none
    :called(ticket) | :working(ticket) => ticket
  }
}

// Frame n always uses place n % pool.size, which is empty while a thread has the frame.
pub type Dispatcher { schedule: Schedule, arrangement: Plan, pool: List<Load?>, seats: List<Seat> }
  claim min(@schedule.pool, @schedule.total) <= @pool.size <= @schedule.pool
  claim @arrangement.posts.size <= @seats.size and @arrangement.suits(@schedule.source)

  // Each frame that the schedule has given out is with a thread, and with only one.
  claim every seat in @seats {
    if seat.ticket() is some(ticket) { @schedule.is_running(ticket) }
  }
  claim every number in @schedule.finished..@schedule.admitted() {
    @schedule.progress(number).done == @schedule.progress(number).begun
      or any seat in @seats { seat.ticket()?.number == number }
  }
  claim every j in 0..@seats.size {
    every i in 0..j {
      @seats[i] is :idle or @seats[i].ticket()?.number != @seats[j].ticket()?.number
    }
  }

  // A frame's place is its own. It's empty only while a thread works on that very frame, and
  // otherwise has what the frame's last job left there.
  claim every number in @schedule.finished..@schedule.admitted() {
    if @pool[number % @pool.size] is some(load) {
      not is_in_hand(@seats, number)
        and (@schedule.progress(number).done == 0 or load.picture.number == number)
    } else {
      is_in_hand(@seats, number)
    }
  }

  // Between operations, no thread is left idle while a frame is ready for it.
  claim every pub method {
    if (old self).is_settled() { @is_settled() }
  }

  // The crew and the pool keep their sizes, and so does the night until its input ends.
  claim every method {
    @seats.size == old @seats.size
      and @pool.size == old @pool.size
      and @schedule.source == old @schedule.source
  }
  claim every method except [hand_back] { @schedule.total == old @schedule.total }

  // A stage only counts as done once a thread has handed it in, so none can be skipped.
  claim every method except [hand_in] {
    every number in 0..@schedule.total { @stages_done(number) == (old self).stages_done(number) }
  }

  // Each new job is at the thread's post in the plan that was last adopted.
  claim every method except [adopt] { @arrangement == old @arrangement }
  claim every pub method {
    every thread, seat in @seats {
      if seat is :called(_) and (old @seats).get(thread) != seat { @is_called_to_post(thread) }
    }
  }

spec fn Dispatcher.stages_done(self, number: Int) -> Int { @schedule.progress(number).done }

spec fn Dispatcher.is_settled(self) -> Bool {
  every thread in 0..@seats.size { not @is_overlooked(thread) }
}

spec fn Dispatcher.is_overlooked(self, thread: Int) -> Bool {
  @seats.get(thread) == Seat.idle
    and @arrangement.posts.get(thread) is some(post)
    and @schedule.has_work_for(post)
}

spec fn is_in_hand(seats: [Seat], number: Int) -> Bool {
  any seat in seats { seat is :working(ticket) and ticket.number == number }
}

const bells = tasks.Notify.new()

// Each thread has its own, so that a handoff wakes only the one that gets the frame.
pub fn bell(thread: Int) -> tasks.Notify { bells.derive(thread) }

fn wake(thread: Int) { bell(thread).wake_all() }

pub fn Dispatcher.new(shift: Shift, take arrangement: Plan) -> Dispatcher {
  require arrangement.posts.size <= shift.threads, arrangement.suits(shift.source)
  claim result.seats.size == shift.threads and result.pool.size <= shift.pool
  claim result.schedule.total == shift.frames and result.schedule.finished == 0
  claim result.schedule.source == shift.source
  claim every number in 0..shift.frames { result.stages_done(number) == 0 }
  claim result.arrangement == old arrangement and result.is_settled()

  var dispatcher = Dispatcher {
    schedule: Schedule.new(shift.frames, shift.pool, shift.source),
    arrangement,
    pool: List.filled_by(min(shift.pool, shift.frames), _ => some(Load {
      picture: Frame.new(shift.width, shift.height),
    })),
    seats: List.filled(shift.threads, Seat.idle),
  }

  dispatcher.call_idle_threads()
  dispatcher
}

// Returns true if the thread has a job to collect, false if the night is over, and none if it has
// to wait for its bell.
pub fn Dispatcher.has_job(self, thread: Int) -> Bool? {
  // No thread goes home before the last frame is recorded, or waits after that.
  claim (result == false) == (@schedule.finished == @schedule.total)
  claim (result == true) == (@seats[thread] is :called(_))

  if @seats[thread] is :called(_) { true } else if @schedule.is_over() { false } else { none }
}

pub fn Dispatcher.collect(edit self, thread: Int) -> Job {
  require @seats.get(thread) is some(:called(_))
  claim never panics
  claim (old @seats)[thread] == :called(result.ticket)
  claim @seats == (old @seats).with_item_at(thread, :working(result.ticket))

  // It's a handoff just if another thread had this frame of the pool last.
  claim (old @pool)[result.ticket.number % @pool.size] is some(load)
    and result.is_handoff == (load.holder is not none and load.holder != thread)
    and result.load.timings == load.timings
  claim result.load.holder == thread

  // The job goes on with the same frame, unless it starts a new one.
  claim (old @pool)[result.ticket.number % @pool.size] is some(load)
    and (result.ticket.span.start == 0 or identical(result.load.picture, load.picture))
    and result.load.raw == load.raw
  claim result.load.picture.number == result.ticket.number

  :called(ticket) = copy @seats[thread] else never
  @seats[thread] = :working(ticket)
  var load = @pool[ticket.number % @pool.size].take() else panic("two threads have one frame")
  load.picture.number = ticket.number
  is_handoff = load.holder is some(last) and last != thread
  load.holder = thread
  Job { ticket, is_handoff, load }
}

pub fn Dispatcher.hand_in(edit self, thread: Int, take job: Job) {
  require @seats[thread] == :working(job.ticket), job.load.picture.number == job.ticket.number

  // Just this job's stages are counted as done, and its thread is rid of it.
  spec handed = (old job).ticket
  claim every number in 0..@schedule.total {
    @stages_done(number)
      == if number == handed.number { handed.span.end } else { (old self).stages_done(number) }
  }

  claim @seats[thread] is not :working(_)

  // The frame goes back to its own place, and no other is touched.
  spec place = handed.number % (old @pool).size
  claim identical(@pool, (old @pool).with_item_at(place, some((old job).load)))

  // Every other thread that now has a reason to stop waiting is woken.
  claim every other in 0..@seats.size {
    if other != thread and has_news(old self, self, other) { wake(other) called }
  }

  Job { ticket, load, .. } = take job
  proof places_differ(ticket.number, @schedule.finished, @pool.size)
  @pool[ticket.number % @pool.size] = load
  @schedule.finish(ticket)
  @seats[thread] = :idle

  // This thread is already awake, so it gets the first choice.
  _ = @call(thread)
  @call_idle_threads()
}

// Whether the thread should stop waiting for its job's picture. Frames that have come may need it
// at its new post, and the camera could keep them waiting for any time.
pub fn Dispatcher.is_recalled(self, thread: Int) -> Bool {
  @schedule.source is :input
    and @seats[thread] is :working(ticket)
    and ticket.span.has(:capture)
    and @arrangement.posts.get(thread) != ticket.span
}

// Takes back a job whose picture hasn't come. If none will, the night ends just before its frame.
pub fn Dispatcher.hand_back(edit self, thread: Int, take job: Job, is_end: Bool) {
  require @seats[thread] == :working(job.ticket)
  require @schedule.source is :input, job.ticket.span.has(:capture)
  claim @schedule.total == if is_end { (old job).ticket.number } else { old @schedule.total }
  claim @seats[thread] is not :working(_)

  spec place = (old job).ticket.number % (old @pool).size
  claim identical(@pool, (old @pool).with_item_at(place, some((old job).load)))
  claim every other in 0..@seats.size {
    if other != thread and has_news(old self, self, other) { wake(other) called }
  }

  Job { ticket, load, .. } = take job
  proof places_differ(ticket.number, @schedule.finished, @pool.size)
  @pool[ticket.number % @pool.size] = load
  @schedule.withdraw(ticket, is_end)
  @seats[thread] = :idle
  @call_idle_threads()
}

// Jobs that have been given out go on as they are, unless they're still waiting for the camera.
// Each thread's next one is at its new post.
pub fn Dispatcher.adopt(edit self, take arrangement: Plan) {
  require arrangement.posts.size <= @seats.size, arrangement.suits(@schedule.source)
  claim @arrangement == old arrangement and identical(@pool, old @pool)
  claim every thread in 0..@seats.size {
    if has_news(old self, self, thread) or @is_recalled(thread) { wake(thread) called }
  }

  @arrangement = arrangement
  @call_idle_threads()
  for thread in 0..@seats.size {
    if @is_recalled(thread) { wake(thread) }
  }
}

// Whether a thread that was waiting for its bell would get another answer from `has_job`.
spec fn has_news(before: Dispatcher, after: Dispatcher, thread: Int) -> Bool {
  before.seats.get(thread) != after.seats.get(thread)
    or after.schedule.finished == after.schedule.total
}

fn Dispatcher.call_idle_threads(edit self) {
  claim @is_settled() and only_calls(old self, self)
  claim every thread in 0..@seats.size {
    if has_news(old self, self, thread) { wake(thread) called }
  }

  for thread in 0..@seats.size {
    invariant every later in thread..@seats.size { @seats[later] == (old @seats)[later] }

    if @call(thread) or @schedule.is_over() { wake(thread) }
  }
}

// Sets a frame aside for the thread, if it's idle and one is ready for its post.
fn Dispatcher.call(edit self, thread: Int) -> Bool {
  claim only_calls(old self, self) and not @is_overlooked(thread)
  claim every other in 0..@seats.size {
    (result and other == thread) or @seats[other] == (old @seats)[other]
  }

  if @seats[thread] is not :idle { return false }
  post = @arrangement.posts.get(thread) else return false
  ticket = @schedule.begin(post) else return false
  @seats[thread] = :called(ticket)
  true
}

spec fn Dispatcher.is_called_to_post(self, thread: Int) -> Bool {
  @seats.get(thread) is some(:called(ticket))
    and @arrangement.posts.get(thread) is some(post)
    and post.start <= ticket.span.start
    and ticket.span.end == post.end
}
