// skywatch [OPTION]... [SKY:FRAMES]...
//
// Generates a night of frames, passes them through the pipeline, and lists the meteors in them.
import cli
import cores
import io
import ./controller { Controller, Percent, Policy, Window }
import ./crew { Stopwatch }
import ./dispatcher { Shift }
import ./frame { Side }
import ./night { Night }
import ./pipeline
import ./plan { Plan, Threads }
import ./planner { Capacity }
import ./schedule { PoolSize }

const sample_night: List<Text> = ["stars:300", "clouds:300", "meteors:60", "dark:300"]

// Finds meteors in a generated night. A sky is dark, or any of stars, clouds and meteors joined
// by +.
data Options {
  spells: List<Text>,    // the night's weather, such as stars:300 clouds+meteors:50
  seed: Int = 1,         // which night to generate
  width: Side = 640,     // in pixels
  height: Side = 480,    // in pixels
  threads: Threads = 4,  // the size of the crew
  pool: PoolSize = 8,    // how many frames may be in flight
  margin: Percent = 10,  // the gain in percent that a new plan must beat; 100 keeps the first
  window: Window = 16,   // how many frames are measured for each decision
  plan: Text?,           // the first plan, such as capture+calibrate:3,background+streaks+record
}

Options is cli.Cli { spells as "SKY:FRAMES", plan as "--plan PLAN" }

fn Options.weather(self) -> Night {
  claim if succeeds and not @spells.is_empty() {
    Night.parse(@spells) returns asked and result == asked
  }

  words = if @spells.is_empty() { sample_night[..] } else { @spells[..] }
  Night.parse(words) catch e { fail cli.invalid("skywatch", e.message) }
}

// Nothing has been measured yet, so by default there's no reason for any handoff.
fn Options.first_plan(self) -> Plan {
  // A plan that's given is the one that's used. It's only refused if it's wrong or too big.
  claim if @plan is some(text) and Plan.parse(text) returns asked {
    succeeds == (asked.posts.size <= @threads) and if succeeds { result == asked }
  }

  text = @plan else return Plan.fused()
  first = Plan.parse(text) catch e { fail cli.invalid("skywatch", "--plan: {e.message}") }
  if first.posts.size > @threads {
    fail cli.invalid(
      "skywatch",
      "--plan needs {first.posts.size} threads, but --threads is {@threads}",
    )
  }

  first
}

// A claim can name this call, but not the library's.
fn core_count() -> Threads { cores.count() }

fn main() -> u8 {
  // The night is run with just the options that were given.
  claim before pipeline.observe(weather, seed, shift, _) {
    any cli.read<Options>(_, _, _, _, _) returned options {
      Options { width, height, threads, pool, .. } = options
      seed == options.seed
        and options.weather() returns asked
        and weather == asked
        and shift == Shift { frames: asked.frames, width, height, threads, pool }
    }
  }

  claim before pipeline.observe(_, _, _, supervisor) {
    any cli.read<Options>(_, _, _, _, _) returned options {
      supervisor.policy.margin == options.margin
        and supervisor.policy.window == options.window
        and supervisor.policy.capacity.threads == options.threads
        and (options.first_plan() returns first and supervisor.current == first)
        and any core_count returned count {
          supervisor.policy.capacity.at_once == min(options.pool, count)
        }
    }
  }

  options = cli.read<Options>("skywatch") catch e { return cli.report(e) }
  weather = options.weather() catch e { return cli.report(e) }
  first_plan = options.first_plan() catch e { return cli.report(e) }

  Options { seed, width, height, threads, pool, margin, window, .. } = options
  shift = Shift { frames: weather.frames, width, height, threads, pool }
  capacity = Capacity { threads, at_once: min(pool, core_count()) }
  supervisor = Controller.new(Policy { margin, window, capacity }, first_plan)

  with Stopwatch = crew.ThreadClock {} {
    pipeline.observe(weather, seed, shift, supervisor) catch e {
      // Like other commands, it ends quietly once its reader has gone.
      return if e.reason is :closed { 141 } else { io.report(3, "skywatch: output was lost: {e}") }
    }
  }

  0
}
