const front = Span { start: 0, end: 2 }
const back = Span { start: 2, end: 5 }

fn Schedule.must_begin(edit self, post: Span) -> Ticket { @begin(post) else panic("no ticket") }

test "a frame that overtakes another waits at the stage that remembers" {
  var schedule = Schedule.new(2, 4)
  slow = schedule.must_begin(front)
  quick = schedule.must_begin(front)
  schedule.finish(quick)
  expect schedule.begin(back) is none

  schedule.finish(slow)
  expect schedule.begin(back) == Ticket { number: 0, span: back }
  expect schedule.begin(back) is none
}

test "a frame that's between two stages when they're joined runs only what it has left" {
  var schedule = Schedule.new(1, 1)
  schedule.finish(schedule.must_begin(front))
  expect schedule.begin(stages.all_stages) == Ticket { number: 0, span: back }
}

test "a new frame waits for a place in the pool" {
  var schedule = Schedule.new(2, 1)
  schedule.finish(schedule.must_begin(front))
  expect schedule.begin(front) is none

  schedule.finish(schedule.must_begin(back))
  expect schedule.begin(front) == Ticket { number: 1, span: front }
}

type Action = begin(Span) | finish(u8)
type Few = Int where 1 <= it <= 6

test "every stage gets every frame once, however the posts change" (
  actions: List<Action>,
  total: Few,
  pool: Few,
) {
  var schedule = Schedule.new(total, pool), issued = List<Ticket>(), running = List<Ticket>()
  for action in actions {
    match action {
      :begin(post) => if schedule.begin(post) is some(ticket) {
        issued.push(ticket)
        running.push(ticket)
      }
      :finish(which) => if not running.is_empty() {
        schedule.finish(running.remove(Int(which) % running.size))
      }
    }
  }

  for ticket in running { schedule.finish(ticket) }
  while not schedule.is_over() {
    ticket = schedule.must_begin(stages.all_stages)
    issued.push(ticket)
    schedule.finish(ticket)
  }

  for stage in Stage.all {
    seen = issued.filter(ticket => ticket.span.has(stage)).map(ticket => Int(ticket.number))
    expect seen.sorted() == List.filled_by(total, number => number)
    expect seen.is_sorted() or not stage.remembers
  }
}

type InputAction = begin(Span) | finish(u8) | withdraw(u8)

test "an input's frames are read in order, and every one before its end is finished" (
  actions: List<InputAction>,
  pictures: Few,
  pool: Few,
) {
  var schedule = Schedule.new(Size.largest(), pool, :input)
  var running = List<Ticket>(), done = List<Ticket>()
  ending: List<InputAction> = [:finish(0), :begin(stages.all_stages)]
  for action in actions + List.filled(20, ending).flatten() {
    match action {
      :begin(post) => if schedule.begin(post) is some(ticket) { running.push(ticket) }
      :finish(which) | :withdraw(which) => if not running.is_empty() {
        ticket = running.remove(Int(which) % running.size)
        if ticket.span.has(:capture) and (action is :withdraw(_) or ticket.number == pictures) {
          schedule.withdraw(ticket, action is :finish(_))
        } else {
          schedule.finish(ticket)
          done.push(ticket)
        }
      }
    }

    expect running.count(ticket => ticket.span.has(:capture)) <= 1
  }

  expect schedule.is_over() and schedule.finished == pictures
  for stage in Stage.all {
    seen = done.filter(ticket => ticket.span.has(stage)).map(ticket => Int(ticket.number))
    expect seen.sorted() == List.filled_by(pictures, number => number)
    expect seen.is_sorted() or stage is :calibrate | :streaks
  }
}
