// Puts the five stages together, and prints what they find.
import io
import ./background { Background }
import ./calibrate
import ./camera { Camera }
import ./frame { Frame, Side }
import ./night { Night }
import ./optics { Optics }
import ./recorder { Recorder }
import ./stages { Stage }
import ./streaks

// Everything that the detections depend on.
pub data Scene { night: Night, seed: Int, width: Side, height: Side }

// What the stages read, and never change.
type Rig { camera: Camera, lens: Optics, frames: Size }

// What they remember from frame to frame. Nobody waits for these locks, since each of the two
// stages is on one thread.
locked port Sky = Background { subtract }
locked port Logbook = Recorder { record, summary }

pub fn observe(scene: Scene) {
  rig = Rig {
    camera: Camera.new(scene.seed, scene.night, scene.width),
    lens: Optics.new(scene.width, scene.height),
    frames: scene.night.frames,
  }

  with Sky = Background.new(scene.width, scene.height), Logbook = Recorder.new() {
    var picture = Frame.new(scene.width, scene.height)
    for number in 0..rig.frames {
      picture.number = number
      for stage in Stage.all { rig.run_stage(stage, edit picture) }
    }

    print(Logbook.summary())
  }
}

fn Rig.run_stage(self, stage: Stage, edit picture: Frame) {
  // A stage that may run on several threads has no memory, and prints nothing.
  claim if not stage.remembers {
    Sky.subtract never called and Logbook.record never called and print never called
  }

  match stage {
    :capture => @camera.capture(@lens, edit picture)
    :calibrate => calibrate.calibrate(@lens, edit picture)
    :background => Sky.subtract(edit picture)
    :streaks => picture.streaks = streaks.find(picture)
    :record => for meteor in Logbook.record(picture, picture.number == @frames - 1) {
      print("{meteor}")
    }
  }
}

// It doesn't buffer, so lines stay in order when recording moves to another thread.
fn print(line: Str) { io.write_stdout("{line}\n") }
