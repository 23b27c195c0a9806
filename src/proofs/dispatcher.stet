// Lemmas about the dispatcher's seats and its pool.
part of dispatcher

// The crew can't all be asleep while a frame is unfinished, whatever the plan has changed to.
pub proof fn never_stalls(desk: Dispatcher) {
  require desk.is_settled(), not desk.schedule.is_over()
  claim any seat in desk.seats { seat is not :idle }

  // Nothing holds the oldest frame back, and its next stage has a thread.
  spec oldest = desk.schedule.finished
  spec stage = Stage.all[desk.schedule.progress(oldest).done]
  prove any post in desk.arrangement.posts { post.has(stage) }
  spec thread = desk.arrangement.posts.find_where(post => post.has(stage)) else 0
  prove not desk.is_overlooked(thread)
}

// A thread that goes on waiting for the camera isn't needed by any frame that has come.
pub proof fn waiting_holds_nothing_up(desk: Dispatcher, thread: Int) {
  require desk.schedule.source is :input, not desk.is_recalled(thread)
  require desk.seats.get(thread) is some(:working(ticket)) and ticket.span.has(:capture)
  claim desk.arrangement.posts.get(thread) is some(post) and not desk.schedule.has_work_for(post)
}

// No two frames in flight share a place, since they're less than the pool's size apart.
proof fn places_differ(number: Int, first: Int, size: Int) {
  require 0 <= first <= number < first + size
  claim every other in first..first + size { other == number or other % size != number % size }
  claim (number + size) % size == number % size
}

// Whether all that has happened is that idle threads were called to their own posts.
spec fn only_calls(before: Dispatcher, after: Dispatcher) -> Bool {
  after.arrangement == before.arrangement
    and identical(after.pool, before.pool)
    and after.schedule.total == before.schedule.total
    and after.schedule.finished == before.schedule.finished
    and (every post: Span {
      if after.schedule.has_work_for(post) { before.schedule.has_work_for(post) }
    })
    and after.seats.size == before.seats.size
    and every thread, seat in after.seats {
      seat == before.seats[thread]
        or (before.seats[thread] is :idle and after.is_called_to_post(thread))
    }
}
