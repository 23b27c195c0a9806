// A plan says which stages are joined, and which threads run them.
import ./stages { Source, Span, Stage, all_stages, stage_count }

// The runtime can't start more threads than this.
pub type Threads = Int where 1 <= it <= 256

// Joined stages, and the number of threads that run them, each on a frame of its own.
pub data Step { span: Span, threads: Threads = 1 }

// `posts[n]` is what thread n runs. Any other threads of the crew are spare.
pub type Plan { pub readonly steps: List<Step>, pub readonly posts: List<Span> }
  claim every stage: Stage { is_staffed(@posts, stage) }
  claim is_legal(@steps)

  // The threads are posted just as the steps say.
  claim @posts.size == crew_size(@steps)
  claim every step in @steps { @posts.count_of(step.span) == step.threads }
  claim @posts.count(post => post.has(:capture)) == @steps[0].threads

  // Whatever the plan, background estimation is on the first thread.
  claim @posts.size > 0 and @posts[0].has(:background)

// Whether the steps take each stage once, in order.
pub spec fn is_in_order(steps: [Step]) -> Bool {
  steps.size > 0
    and steps[0].span.start == 0
    and steps[steps.size - 1].span.end == stage_count
    and every i in 1..steps.size { steps[i].span.start == steps[i - 1].span.end }
}

pub spec fn is_legal(steps: [Step]) -> Bool {
  is_in_order(steps) and every step in steps { step.threads == 1 or not step.span.remembers() }
}

pub spec fn has_one_reader(steps: [Step], source: Source) -> Bool {
  source is :generated or every step in steps { step.threads == 1 or not step.span.has(:capture) }
}

pub spec fn crew_size(steps: [Step]) -> Int { steps.sum(step => step.threads) }

pub table PlanError | message: LogLine {
  wrong_stages      | "name capture, calibrate, background, streaks and record once each, in order"
  bad_threads       | "a step takes from 1 to 256 threads"
  shared_memory     | "background and record remember earlier frames, so each takes one thread"
}

// Whether the stage has a thread, and just one if it remembers earlier frames.
fn is_staffed(posts: [Span], stage: Stage) -> Bool {
  threads = posts.count(post => post.has(stage))
  if stage.remembers { threads == 1 } else { threads >= 1 }
}

pub fn Plan.new(take steps: List<Step>) -> Plan {
  claim succeeds == is_legal(old steps)
  claim if succeeds { result.steps == old steps }

  var reached = 0
  for i, step in steps {
    invariant reached == if i == 0 { 0 } else { steps[i - 1].span.end }
    invariant i == 0 or steps[0].span.start == 0
    invariant every k in 1..i { steps[k].span.start == steps[k - 1].span.end }

    if step.span.start != reached { fail PlanError.wrong_stages }
    reached = step.span.end
  }

  if reached != stage_count { fail PlanError.wrong_stages }

  // Steps that remember get the first threads, so that their memory seldom has to change cores.
  var posts = List<Span>()
  posted = steps.sorted_by(step => not step.span.remembers())
  for i, step in posted {
    invariant posts.size == crew_size(posted[..i])
    invariant i == 0 or (posts.size > 0 and posts[0] == posted[0].span)
    invariant every stage: Stage {
      posts.count(post => post.has(stage)) == threads_for(posted[..i], stage)
    }

    invariant every span: Span { posts.count_of(span) == threads_at(posted[..i], span) }

    posts.grow_by(step.threads, step.span)
  }

  prove every stage: Stage { threads_for(posted, stage) == threads_for(steps, stage) }
  prove every span: Span { threads_at(posted, span) == threads_at(steps, span) }
  proof each_stage_has_one_step(steps)
  prove every j in 0..steps.size {
    every i in 0..j { steps[i].span.end <= steps[j].span.start }
  }

  prove any step in posted { step.span.has(:background) }
  prove posted[0].span.remembers()
  prove posted[0].span.has(:background)

  if not Stage.all.all(stage => is_staffed(posts, stage)) { fail PlanError.shared_memory }
  Plan { steps, posts }
}

spec fn threads_for(steps: [Step], stage: Stage) -> Int {
  steps.sum(step => if step.span.has(stage) { step.threads } else { 0 })
}

spec fn threads_at(steps: [Step], span: Span) -> Int {
  steps.sum(step => if step.span == span { step.threads } else { 0 })
}

proof fn each_stage_has_one_step(steps: [Step]) {
  require is_in_order(steps)
  claim every stage: Stage {
    any step in steps { step.span.has(stage) }
  }

  claim every step in steps { threads_at(steps, step.span) == step.threads }
  claim every step in steps {
    every stage: Stage {
      if step.span.has(stage) { threads_for(steps, stage) == step.threads }
    }
  }
}

// The plan in which one thread does everything.
pub fn Plan.fused() -> Plan {
  Plan.new([Step { span: all_stages }]) catch _ { panic("one thread can run every stage") }
}

// Whether the plan may be used on frames from this source.
pub fn Plan.suits(self, source: Source) -> Bool {
  claim result == has_one_reader(@steps, source)

  // It never lets two threads read the input.
  claim if result and source is :input { @posts.count(post => post.has(:capture)) == 1 }

  @steps.all(step => step.threads == 1 or not step.span.is_serial(source))
}

// Whether capture is separated from calibration.
pub fn Plan.passes_raw_pixels(self) -> Bool { not @steps[0].span.has(:calibrate) }

// Reads a plan as it's printed, such as "capture+calibrate:3,background+streaks+record".
pub fn Plan.parse(text: Str) -> Plan { Plan.new(text.split(',').map(parse_step)) }

fn parse_step(text: Str) -> Step {
  (names, count) = text.cut(':')
  number = (count else "1").parse_digits(10) else fail PlanError.bad_threads
  threads = Threads.of(number) else fail PlanError.bad_threads
  places = names.split('+').map(name => Int(Stage.from_name(name) else fail PlanError.wrong_stages))
  for i, place in places {
    if place != places[0] + i { fail PlanError.wrong_stages }
  }

  Step { span: Span { start: places[0], end: places[0] + places.size }, threads }
}

pub Step is Shown {
  fn text(self) -> Text {
    if @threads == 1 { "{@span}" } else { "{@span}:{@threads}" }
  }
}

pub Plan is Shown {
  fn text(self) -> Text { @steps.map(step => "{step}").join(",") }
}
