// Puts the five stages together, and prints what they find.
import io
import ./background { Background }
import ./calibrate
import ./camera { Camera }
import ./controller { Controller }
import ./crew
import ./dispatcher { Dispatcher, Shift }
import ./explain
import ./frame { Frame }
import ./night { Night }
import ./optics { Optics }
import ./recorder { Recorder }
import ./stages { Stage }
import ./streaks

// What the stages read, and never change.
type Rig { camera: Camera, lens: Optics, frames: Size }

// What they remember from frame to frame. Nobody waits for these locks, since each of the two
// stages is on one thread.
locked port Sky = Background { subtract }
locked port Logbook = Recorder { record, summary }

pub fn observe(weather: Night, seed: Int, shift: Shift, take supervisor: Controller) {
  claim before crew.run(given_shift, given_supervisor, _, _, _) {
    given_shift == shift and given_supervisor == old supervisor
  }

  // The threads move to no plan until its reason has been printed.
  claim before Dispatcher.adopt(_, adopted) {
    any explain.rearrangement(_, change) returned reason {
      change.to == adopted and print(reason) returned _
    }
  }

  rig = Rig {
    camera: Camera.new(seed, weather, shift.width),
    lens: Optics.new(shift.width, shift.height),
    frames: shift.frames,
  }

  with Sky = Background.new(shift.width, shift.height), Logbook = Recorder.new() {
    crew.run(
      shift,
      supervisor,
      () => :picture,
      (stage, edit picture) => rig.run_stage(stage, edit picture),
      (number, change) => print(explain.rearrangement(number, change)),
    )

    print(Logbook.summary())
  }
}

fn Rig.run_stage(self, stage: Stage, edit picture: Frame) {
  // A stage that may run on several threads has no memory, and prints nothing.
  claim if not stage.remembers {
    Sky.subtract never called and Logbook.record never called and print never called
  }

  match stage {
    :capture => @camera.capture(@lens, edit picture)
    :calibrate => calibrate.calibrate(@lens, edit picture)
    :background => Sky.subtract(edit picture)
    :streaks => picture.streaks = streaks.find(picture)
    :record => for meteor in Logbook.record(picture, picture.number == @frames - 1) {
      print("{meteor}")
    }
  }
}

// It doesn't buffer, so lines stay in order when recording moves to another thread.
fn print(line: Str) { io.write_stdout("{line}\n") }
