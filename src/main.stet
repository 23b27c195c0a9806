// skywatch [OPTION]... [SKY:FRAMES]...
//
// Reads or generates a night of frames, passes them through the pipeline, and lists their meteors.
import cli
import cores
import io
import ./controller { Controller, Percent, Policy, Window }
import ./crew { Stopwatch }
import ./dispatcher { Shift }
import ./feed { Feed }
import ./frame { Side, tile_side }
import ./light { Dark }
import ./night { Night }
import ./pipeline
import ./plan { Plan, Threads }
import ./planner { Capacity }
import ./schedule { PoolSize }
import ./stages { Source }

const sample_night: List<Text> = ["stars:300", "clouds:300", "meteors:60", "dark:300"]

// Finds meteors in a camera's frames, or in a generated night. A sky is dark, or any of stars,
// clouds and meteors joined by +.
data Options {
  spells: List<Text>,  // the night's weather, such as stars:300 clouds+meteors:50
  // the night's frames, as binary PGM pictures
  input: cli.FileOrDash?,
  dark: cli.File?,  // a picture taken with the lens covered, to subtract from the input's
  seed: Int?,       // which night to generate (1 by default)
  width: Side?,     // in pixels (640 by default)
  height: Side?,    // in pixels (480 by default)
  // leave out what stands still: all of frame 0, and pixels that were bright in the frame before
  ignore_still: Bool,
  threads: Threads = 4,  // the size of the crew
  pool: PoolSize = 8,    // how many frames may be in flight
  margin: Percent = 10,  // the gain in percent that a new plan must beat; 100 keeps the first
  window: Window = 16,   // how many frames are measured for each decision
  plan: Text?,           // the first plan, such as capture+calibrate:3,background+streaks+record
}

Options is cli.Cli {
  spells as "SKY:FRAMES", input as "--input FILE", dark as "--dark FILE", plan as "--plan PLAN"
}

fn refusal(reason: LogLine) -> cli.Error { cli.invalid("skywatch", reason) }

fn Options.source(self) -> Source {
  if @input is none { :generated } else { :input }
}

// Refuses an option that belongs to the other kind of night.
fn Options.check_source(self) {
  claim succeeds
    == if @input is none {
      @dark is none
    } else {
      @spells.is_empty() and @seed is none and @width is none and @height is none
    }

  if @input is none {
    if @dark is not none { fail refusal("--dark needs --input") }
    return
  }

  if not @spells.is_empty() { fail refusal("SKY:FRAMES can't be given with --input") }
  if @seed is not none { fail refusal("--seed can't be given with --input") }
  if @width is not none { fail refusal("--width can't be given with --input") }
  if @height is not none { fail refusal("--height can't be given with --input") }
}

fn Options.weather(self) -> Night {
  claim if succeeds and not @spells.is_empty() {
    Night.parse(@spells) returns asked and result == asked
  }

  words = if @spells.is_empty() { sample_night[..] } else { @spells[..] }
  Night.parse(words) catch e { fail refusal(e.message) }
}

// Nothing has been measured yet, so by default there's no reason for any handoff.
fn Options.first_plan(self) -> Plan {
  // A plan that's given is the one that's used. It's only refused if it's wrong or too big, or
  // would have two threads reading the input.
  claim if @plan is some(text) and Plan.parse(text) returns asked {
    succeeds == (asked.posts.size <= @threads and (@input is none or asked.steps[0].threads == 1))
      and if succeeds { result == asked }
  }

  text = @plan else return Plan.fused()
  first = Plan.parse(text) catch e { fail refusal("--plan: {e.message}") }
  if first.posts.size > @threads {
    fail refusal("--plan needs {first.posts.size} threads, but --threads is {@threads}")
  }

  if not first.suits(@source()) {
    fail refusal("--plan: capture remembers its place in the input, so it takes one thread")
  }

  first
}

// A claim can name this call, but not the library's.
fn core_count() -> Threads { cores.count() }

fn main() -> u8 {
  // A generated night is run with just the options that were given.
  claim before pipeline.observe(weather, seed, shift, _) {
    any cli.read<Options>(_, _, _, _, _) returned options {
      Options { threads, pool, ignore_still: ignores_still, .. } = options
      (width, height) = (options.width else 640, options.height else 480)
      options.input is none
        and seed == (options.seed else 1)
        and options.weather() returns asked
        and weather == asked
        and shift == Shift {
          frames: asked.frames,
          width,
          height,
          threads,
          pool,
          source: :generated,
          ignores_still,
        }
    }
  }

  claim before pipeline.observe(_, _, _, supervisor) {
    any cli.read<Options>(_, _, _, _, _) returned options {
      any core_count returned count { options.asks_for(supervisor, count) }
    }
  }

  // So is an input. Nothing but its own end limits its length.
  claim before pipeline.observe_input(_, _, shift, supervisor) {
    any cli.read<Options>(_, _, _, _, _) returned options {
      options.input is not none
        and shift == Shift {
          ..shift,
          frames: 1 << 56,
          threads: options.threads,
          pool: options.pool,
          source: :input,
          ignores_still: options.ignore_still,
        }
        and any core_count returned count { options.asks_for(supervisor, count) }
    }
  }

  options = cli.read<Options>("skywatch") catch e { return cli.report(e) }
  with Stopwatch = crew.ThreadClock {} {
    options.search() catch e {
      match e {
        cli.Error(refused) => cli.report(refused)
        // Like other commands, it ends quietly once its reader has gone.
        io.Error { reason: :closed, .. } => 141
        io.Error(lost) => io.report(3, "skywatch: output was lost: {lost}")
      }
    }
  }
}

spec fn Options.asks_for(self, supervisor: Controller, cores: Int) -> Bool {
  Policy { margin, window, capacity } = supervisor.policy
  (margin, window, capacity.threads) == (@margin, @window, @threads)
    and capacity.at_once == min(@pool, cores)
    and (capacity.source is :input) == (@input is not none)
    and @first_plan() returns first
    and supervisor.current == first
}

fn Options.supervisor(self) -> Controller {
  Options { threads, pool, margin, window, .. } = self
  capacity = Capacity { threads, at_once: min(pool, core_count()), source: @source() }
  Controller.new(Policy { margin, window, capacity }, @first_plan())
}

fn Options.shift(self, frames: Size, width: Side, height: Side) -> Shift {
  Options { threads, pool, ignore_still: ignores_still, .. } = self
  Shift { frames, width, height, threads, pool, source: @source(), ignores_still }
}

// Returns the exit code.
fn Options.search(self) -> u8 {
  @check_source()
  if @input is some(file) { @search_input(file.path()) } else { @search_generated() }
}

fn Options.search_generated(self) -> u8 {
  weather = @weather()
  shift = @shift(weather.frames, @width else 640, @height else 480)
  pipeline.observe(weather, @seed else 1, shift, @supervisor())
  0
}

// Reads standard input if there's no path.
fn Options.search_input(self, path: Path?) -> u8 {
  // A bad plan is refused before any wait for the camera.
  supervisor = @supervisor()
  var pictures = Feed.new(io.reader_or_stdin(path) catch e { fail refusal("--input: {e}") })
  dark = @read_dark()

  // The first picture sets the night's size. Without a good one there are no frames, so any will
  // do.
  _ = pictures.receive()
  (width, height) = (pictures.first?.width else tile_side, pictures.first?.height else tile_side)
  if dark is some(covered)
      and pictures.first is some(first)
      and not covered.header.has_size_of(first) {
    fail refusal(
      "--dark is {covered.header.width}x{covered.header.height}, but the frames are {width}x{height}"
    )
  }

  shift = @shift(Size.largest(), width, height)
  left = pipeline.observe_input(pictures, dark, shift, supervisor)
  damage = left.damage() else return 0
  io.report(4, "skywatch: frame {left.number} {damage}")
}

fn Options.read_dark(self) -> Dark? {
  file = try @dark
  reader = io.reader(file.path()) catch e { fail refusal("--dark: {e}") }
  Dark.read(reader) catch e { fail refusal("--dark: {file} {e}") }
}
