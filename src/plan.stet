// A plan says which stages are joined, and which threads run them.
import ./stages { Span, Stage, all_stages, stage_count }

// The runtime can't start more threads than this.
pub type Threads = Int where 1 <= it <= 256

// Joined stages, and the number of threads that run them, each on a frame of its own.
pub data Step { span: Span, threads: Threads = 1 }

// `posts[n]` is what thread n runs. Any other threads of the crew are spare.
pub type Plan { pub readonly steps: List<Step>, pub readonly posts: List<Span> }
  claim every stage: Stage { is_staffed(@posts, stage) }

pub table PlanError | message: LogLine {
  wrong_stages      | "name capture, calibrate, background, streaks and record once each, in order"
  bad_threads       | "a step takes from 1 to 256 threads"
  shared_memory     | "background and record remember earlier frames, so each takes one thread"
}

// Whether the stage has a thread, and just one if it remembers earlier frames.
fn is_staffed(posts: [Span], stage: Stage) -> Bool {
  threads = posts.count(post => post.has(stage))
  if stage.remembers { threads == 1 } else { threads >= 1 }
}

pub fn Plan.new(take steps: List<Step>) -> Plan {
  var reached = 0
  for step in steps {
    if step.span.start != reached { fail PlanError.wrong_stages }
    reached = step.span.end
  }

  if reached != stage_count { fail PlanError.wrong_stages }

  // Steps that remember get the first threads, so that their memory seldom has to change cores.
  var posts = List<Span>()
  for step in steps.sorted_by(step => not step.span.remembers()) {
    posts.grow_by(step.threads, step.span)
  }

  if not Stage.all.all(stage => is_staffed(posts, stage)) { fail PlanError.shared_memory }
  Plan { steps, posts }
}

// The plan in which one thread does everything.
pub fn Plan.fused() -> Plan {
  Plan.new([Step { span: all_stages }]) catch _ { panic("one thread can run every stage") }
}

// Reads a plan as it's printed, such as "capture+calibrate:3,background+streaks+record".
pub fn Plan.parse(text: Str) -> Plan { Plan.new(text.split(',').map(parse_step)) }

fn parse_step(text: Str) -> Step {
  (names, count) = text.cut(':')
  number = (count else "1").parse_digits(10) else fail PlanError.bad_threads
  threads = Threads.of(number) else fail PlanError.bad_threads
  places = names.split('+').map(name => Int(Stage.from_name(name) else fail PlanError.wrong_stages))
  for i, place in places {
    if place != places[0] + i { fail PlanError.wrong_stages }
  }

  Step { span: Span { start: places[0], end: places[0] + places.size }, threads }
}

pub Step is Shown {
  fn text(self) -> Text {
    if @threads == 1 { "{@span}" } else { "{@span}:{@threads}" }
  }
}

pub Plan is Shown {
  fn text(self) -> Text { @steps.map(step => "{step}").join(",") }
}
