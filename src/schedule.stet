// Decides which frame a thread may work on next.
//
// The schedule knows how far each frame has come, and nothing about plans. So there are no queues
// to drain when the plan changes: a frame goes on from where it is, on whichever thread now runs
// its next stage. The claims here hold whatever posts the threads ask with.
import ./stages { Boundary, Source, Span, Stage, stage_count }

// The pool is meant to be small, and is searched at each handoff.
pub type PoolSize = Int where 1 <= it <= 256

// Permission to run some stages on the frame that has this number.
pub data Ticket { number: Size, span: Span }

// A frame's way through the stages. A thread is running those between `done` and `begun`, if any.
pub data Progress { done: Boundary = 0, begun: Boundary = 0 } where done <= begun

// Frames finish in order, so `flights[i]` is the progress of frame `finished + i`. An input's
// `total` is only an upper limit, until its end is found.
pub type Schedule {
  pub readonly source: Source,
  pub readonly total: Size,
  pub readonly pool: PoolSize,
  pub readonly finished: Size,
  flights: List<Progress>,
}
  // Each frame in flight has a place in the pool, and no place is empty while a frame needs one.
  claim @flights.size == min(@pool, @total - @finished)
  claim every flight in @flights { flight.done < stage_count }

  // No frame overtakes another in a stage that remembers, or in reading the input.
  claim every later in 0..@flights.size {
    every earlier in 0..later {
      may_follow(@flights[earlier], @flights[later].begun, @source)
    }
  }

  // A frame that's being read is behind all the earlier ones, as far as its job goes.
  claim every later in 0..@flights.size {
    every earlier in 0..later {
      if @source is :input and @flights[later].done == 0 {
        @flights[later].begun <= @flights[earlier].begun
      }
    }
  }

// Whether a frame may go as far as `end`, given the progress of an earlier one.
fn may_follow(earlier: Progress, end: Boundary, source: Source) -> Bool {
  end <= earlier.done or not Span { start: earlier.done, end }.is_serial(source)
}

pub fn Schedule.new(total: Size, pool: PoolSize, source: Source = :generated) -> Schedule {
  claim result.source == source
  claim result.total == total and result.pool == pool and result.finished == 0
  claim every number in 0..total { result.progress(number) == Progress {} }

  Schedule { source, total, pool, finished: 0, flights: List.filled(min(pool, total), Progress {}) }
}

pub fn Schedule.progress(self, number: Int) -> Progress {
  if number < @finished { return Progress { done: stage_count, begun: stage_count } }
  @flights.get(number - @finished) else Progress {}
}

pub fn Schedule.is_running(self, ticket: Ticket) -> Bool {
  progress = @progress(ticket.number)
  progress.done == ticket.span.start and progress.begun == ticket.span.end
}

// The frames from `finished` up to this one are in flight.
pub spec fn Schedule.admitted(self) -> Int { min(@finished + @pool, @total) }

// Whether the frame is waiting for a stage of this post, with no earlier frame in its way.
pub spec fn Schedule.is_ready(self, number: Int, post: Span) -> Bool {
  @finished <= number < @admitted()
    and @progress(number).begun == @progress(number).done
    and post.start <= @progress(number).done < post.end
    and every earlier in @finished..number { may_follow(@progress(earlier), post.end, @source) }
}

pub spec fn Schedule.has_work_for(self, post: Span) -> Bool {
  any number in @finished..@admitted() { @is_ready(number, post) }
}

pub fn Schedule.is_over(self) -> Bool {
  claim result == (@finished == @total)

  // The night doesn't end until every frame has been through every stage.
  claim if result {
    every number in 0..@total { @progress(number).done == stage_count }
  }

  claim if not result {
    @finished < @total and @progress(@finished).done < stage_count
  }

  @flights.is_empty()
}

// Gives a thread the oldest frame that's ready for its post, if there is one.
pub fn Schedule.begin(edit self, post: Span) -> Ticket? {
  claim @total == old @total and @pool == old @pool and @finished == old @finished

  // A thread is only turned away if no frame is ready for it.
  claim if result is some(ticket) {
    (old self).is_ready(ticket.number, post)
      and every earlier in 0..ticket.number { not (old self).is_ready(earlier, post) }
  } else {
    not @has_work_for(post) and self == old self
  }

  claim every other: Span {
    if @has_work_for(other) { (old self).has_work_for(other) }
  }

  // The frame goes on from just where it stopped, and nobody else has it.
  claim if result is some(ticket) {
    ticket.number < @total
      and (old self).progress(ticket.number).done == ticket.span.start
      and (old self).progress(ticket.number).begun == ticket.span.start
      and @is_running(ticket)
  }

  claim every number in 0..@total {
    result?.number == number or @progress(number) == (old self).progress(number)
  }

  // The thread runs only the stages of its own post.
  claim if result is some(ticket) {
    post.start <= ticket.span.start and ticket.span.end == post.end
  }

  // A stage that remembers or reads has finished every earlier frame, and hasn't begun a later one.
  claim every stage: Stage {
    reads = stage is :capture and @source is :input
    if result is some(ticket) and (stage.remembers or reads) and ticket.span.has(stage) {
      (every earlier in 0..ticket.number { @progress(earlier).done > Int(stage) })
        and (every later in ticket.number + 1..@total { @progress(later).begun <= Int(stage) })
    }
  }

  // The oldest frame is never refused, so the pipeline can't get stuck.
  spec oldest = old @progress(@finished)
  claim if old @finished < @total
      and oldest.done == oldest.begun
      and post.start <= oldest.done < post.end {
    result is not none
  }

  for i in 0..@flights.size {
    flight = @flights[i]
    if flight.begun > flight.done or not (post.start <= flight.done < post.end) { continue }
    if i > 0 and not may_follow(@flights[i - 1], post.end, @source) { continue }
    @flights[i] = Progress { done: flight.done, begun: post.end }
    return Ticket { number: @finished + i, span: Span { start: flight.done, end: post.end } }
  }

  none
}

// Notes that a ticket's stages have run. After the last stage, a new frame gets its place.
pub fn Schedule.finish(edit self, ticket: Ticket) {
  require @is_running(ticket)
  claim @total == old @total and @pool == old @pool
  claim @finished == if ticket.span.end == stage_count { ticket.number + 1 } else { old @finished }
  claim @progress(ticket.number) == Progress { done: ticket.span.end, begun: ticket.span.end }
  claim every number in 0..@total {
    number == ticket.number or @progress(number) == (old self).progress(number)
  }

  if ticket.span.end < stage_count {
    @flights[ticket.number - @finished] = Progress { done: ticket.span.end, begun: ticket.span.end }
    return
  }

  // The last stage remembers, so this is the oldest frame.
  _ = @flights.remove(0)
  @finished += 1
  if @finished + @flights.size < @total { @flights.push(Progress {}) }
}

// Takes back a ticket whose picture hasn't come. If none will, the night ends just before its
// frame.
pub fn Schedule.withdraw(edit self, ticket: Ticket, is_end: Bool) {
  require @source is :input, ticket.span.start == 0, @is_running(ticket)
  claim @pool == old @pool and @finished == old @finished
  claim @total == if is_end { ticket.number } else { old @total }
  claim every number in 0..@total {
    @progress(number)
      == if number == ticket.number { Progress {} } else { (old self).progress(number) }
  }

  @flights[ticket.number - @finished] = Progress {}
  if is_end {
    @flights.truncate(ticket.number - @finished)
    @total = ticket.number
  }
}
