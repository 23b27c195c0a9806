// The stages that every frame passes through, in order.

// A stage that `remembers` keeps something from earlier frames, so it needs them in order.
pub table Stage | remembers: Bool {
  capture       | false
  calibrate     | false
  background    | true
  streaks       | false
  record        | true
}

pub const stage_count = Stage.all.size

// Where the frames come from. Capture remembers its place in an input, but can generate any frame.
pub type Source = generated | input

// A place between two stages, given as the number of stages that come before it.
pub type Boundary = Int where 0 <= it <= stage_count

// Neighboring stages that one thread runs back to back, with no handoff between them.
pub data Span { start: Boundary, end: Boundary } where start < end

pub const all_stages = Span { start: 0, end: stage_count }

pub fn Span.has(self, stage: Stage) -> Bool { @start <= Int(stage) < @end }

pub fn Span.remembers(self) -> Bool {
  claim result == (@has(:background) or @has(:record))

  Stage.all.any(stage => stage.remembers and @has(stage))
}

// Whether it has to get frames in order, on one thread.
pub fn Span.is_serial(self, source: Source) -> Bool {
  claim result == (@has(:background) or @has(:record) or (source is :input and @has(:capture)))

  @remembers() or (source is :input and @has(:capture))
}

pub Span is Shown {
  fn text(self) -> Text { Stage.all[@start..@end].map(stage => stage.name).join("+") }
}
