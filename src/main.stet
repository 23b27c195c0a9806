// skywatch [OPTION]... [SKY:FRAMES]...
//
// Generates a night of frames, passes them through the pipeline, and lists the meteors in them.
import cli
import io
import ./frame { Side }
import ./night { Night }
import ./pipeline { Scene }

const sample_night: List<Text> = ["stars:300", "clouds:300", "meteors:60", "dark:300"]

// Finds meteors in a generated night. A sky is dark, or any of stars, clouds and meteors joined
// by +.
data Options {
  spells: List<Text>,  // the night's weather, such as stars:300 clouds+meteors:50
  seed: Int = 1,       // which night to generate
  width: Side = 640,   // in pixels
  height: Side = 480,  // in pixels
}

Options is cli.Cli { spells as "SKY:FRAMES" }

fn Options.scene(self) -> Scene {
  words = if @spells.is_empty() { sample_night[..] } else { @spells[..] }
  weather = Night.parse(words.map(word => word[..])) catch e {
    fail cli.invalid("skywatch", e.message)
  }

  Scene { night: weather, seed: @seed, width: @width, height: @height }
}

fn main() -> u8 {
  options = cli.read<Options>("skywatch") catch e { return cli.report(e) }
  scene = options.scene() catch e { return cli.report(e) }
  pipeline.observe(scene) catch e {
    // Like other commands, it ends quietly once its reader has gone.
    return if e.reason is :closed { 141 } else { io.report(3, "skywatch: output was lost: {e}") }
  }

  0
}
