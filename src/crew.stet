// The crew's threads. They start once, and do the jobs that they're given until the night is over.
import cores
import ./dispatcher { Dispatcher, Shift }
import ./frame { Frame }
import ./plan { Plan }
import ./stages { Stage }

locked port Desk = Dispatcher { has_job, collect, hand_in }

// Calls `work` for every stage of every frame. If it fails, the whole crew stops.
pub fn run<E: Copy>(
  shift: Shift,
  arrangement: Plan,
  work: concurrent fn(Stage, edit Frame) fails E,
) {
  with Desk = Dispatcher.new(shift, arrangement) {
    cores.each(shift.threads, thread => {
      while dispatcher.bell(thread).wait_for_item(() => Desk.has_job(thread)) is :ok(true) {
        var job = Desk.collect(thread)
        span = job.ticket.span
        for stage in Stage.all[span.start..span.end] { work(stage, edit job.picture) }
        Desk.hand_in(thread, job)
      }
    })
  }
}
