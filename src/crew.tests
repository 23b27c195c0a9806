import tasks

// A frame's start or end in a stage.
data Event { stage: Stage, number: Int, is_end: Bool }

type Diary { events: List<Event> = [] }

fn Diary.note(edit self, event: Event) { @events.push(event) }

fn Diary.events_in(self, stage: Stage) -> List<Event> {
  @events.filter(event => event.stage == stage)
}

locked port Witness = Diary { note, events_in }

// Stands in for the stages. Frames take different times, so that they overtake each other. Each
// stage leaves a mark in the pixels, which the next one has to find.
fn watched_work(stage: Stage, edit picture: Frame) {
  number = picture.number
  Witness.note(Event { stage, number, is_end: false })
  if stage is not :capture and picture.pixels[0] != 10 * number + Int(stage) - 1 {
    panic("a stage got another frame's pixels, or came out of turn")
  }

  _ = tasks.sleep(10ms * ((number * 7 + Int(stage) * 3) % 5))
  picture.pixels[0] = u16(10 * number + Int(stage))
  Witness.note(Event { stage, number, is_end: true })
}

// Whether the stage got each frame once, and if it remembers, in order and one at a time.
fn kept_the_rules(stage: Stage, frames: Size) -> Bool {
  seen = Witness.events_in(stage).map(event => 2 * event.number + Int(event.is_end))
  seen.sorted() == List.filled_by(2 * frames, i => i) and (seen.is_sorted() or not stage.remembers)
}

test "every stage gets every frame, however the threads take turns" with Witness = Diary {} {
  arrangement = Plan.parse(
    each(
      "capture+calibrate+background+streaks+record",
      "capture+calibrate:3,background+streaks+record",
      "capture:2,calibrate,background,streaks:2,record",
    )
  )

  shift = Shift { frames: 7, width: 8, height: 8, threads: 7, pool: each(1, 4) }
  simulate(only: [], () => run(shift, arrangement, watched_work))
  for stage in Stage.all { expect kept_the_rules(stage, 7) }
}

type Broken {}

test "a stage that fails stops the crew" {
  shift = Shift { frames: 1000, width: 8, height: 8, threads: 4, pool: 4 }
  arrangement = Plan.parse("capture+calibrate:2,background+streaks+record")
  expect run(shift, arrangement, (stage, edit picture) => {
    if stage is :record and picture.number == 3 { fail Broken {} }
  }) fails Broken {}
}
