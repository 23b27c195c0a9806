// Puts the five stages together, and prints what they find.
import io
import ./background { Background }
import ./calibrate
import ./camera { Camera }
import ./controller { Controller }
import ./crew
import ./dispatcher { Dispatcher, Shift }
import ./explain
import ./feed { Arrival, Feed }
import ./frame { Frame }
import ./light { Dark }
import ./night { Night }
import ./optics { Optics }
import ./recorder { Meteor, Recorder }
import ./stages { Stage }
import ./streaks

// What the stages read, and never change.
type Rig { equipment: Equipment, frames: Size }
type Equipment = generated(camera: Camera, lens: Optics) | real(dark: Dark?)

// What they remember from frame to frame. Nobody waits for these locks, since each of the three
// stages is on one thread.
locked port Input = Socket { unplug, plug, capture }
locked port Sky = Background { pick_glints }
locked port Logbook = Recorder { record, finish, summary }

// A thread can't wait while it holds a lock, so it takes the feed out to receive a picture.
type Socket { feed: Feed? }

fn Socket.unplug(edit self) -> Feed { @feed.take() else panic("two threads are reading the input") }

fn Socket.plug(edit self, take feed: Feed) { @feed = feed }

fn Socket.capture(edit self, edit picture: Frame) {
  edit plugged = @feed else panic("two threads are reading the input")
  plugged.capture(edit picture)
}

// Searches a generated night.
pub fn observe(weather: Night, seed: Int, shift: Shift, take supervisor: Controller) {
  claim before run_night(_, given_shift, given_supervisor) {
    given_shift == shift and given_supervisor == old supervisor
  }

  with Input = Socket { feed: none } {
    run_night(Rig.generated(weather, seed, shift), shift, supervisor)
  }
}

// Searches the input's pictures, and returns the feed as they left it.
pub fn observe_input(
  take pictures: Feed,
  take dark: Dark?,
  shift: Shift,
  take supervisor: Controller,
) -> Feed {
  claim before run_night(_, given_shift, given_supervisor) {
    given_shift == shift and given_supervisor == old supervisor
  }

  with Input = Socket { feed: pictures } {
    run_night(Rig { equipment: :real(dark), frames: shift.frames }, shift, supervisor)
    Input.unplug()
  }
}

fn Rig.generated(weather: Night, seed: Int, shift: Shift) -> Rig {
  Shift { frames, width, height, .. } = shift
  Rig { equipment: :generated(Camera.new(seed, weather, width), Optics.new(width, height)), frames }
}

fn run_night(rig: Rig, shift: Shift, take supervisor: Controller) {
  claim before crew.run(given_shift, given_supervisor, _, _, _) {
    given_shift == shift and given_supervisor == old supervisor
  }

  claim before Background.new(_, _, ignores_still) { ignores_still == shift.ignores_still }

  // The threads move to no plan until its reason has been printed.
  claim before Dispatcher.adopt(_, adopted) {
    any explain.rearrangement(_, change) returned reason {
      change.to == adopted and print(reason) returned _
    }
  }

  with Sky = Background.new(shift.width, shift.height, shift.ignores_still),
      Logbook = Recorder.new() {
    crew.run(
      shift,
      supervisor,
      receive,
      (stage, edit picture) => rig.run_stage(stage, edit picture),
      (number, change) => print(explain.rearrangement(number, change)),
    )

    // Nothing shows that an input's frame is its last until after it has been recorded.
    list(Logbook.finish())
    print(Logbook.summary())
  }
}

fn receive() -> Arrival {
  var pictures = Input.unplug()
  arrival = pictures.receive()
  Input.plug(pictures)
  arrival
}

fn Rig.run_stage(self, stage: Stage, edit picture: Frame) {
  // A stage that may run on several threads has no memory, and prints nothing.
  claim if not stage.remembers {
    Sky.pick_glints never called
      and Logbook.record never called
      and Logbook.finish never called
      and print never called
  }

  claim if stage is not :capture or @equipment is :generated(_, _) { Input.capture never called }

  match stage {
    :capture => match @equipment {
      :generated(source, lens) => source.capture(lens, edit picture)
      :real(_) => Input.capture(edit picture)
    }
    :calibrate => match @equipment {
      :generated(_, lens) => calibrate.calibrate(lens, edit picture)
      :real(dark) => light.calibrate(dark, edit picture)
    }
    :background => Sky.pick_glints(edit picture)
    :streaks => picture.streaks = streaks.find(picture)
    :record => {
      list(Logbook.record(picture))

      // A rearrangement may be printed after any frame, even the last. A generated night's last
      // meteors come before that, so they can't wait for `run_night` to finish them.
      if picture.number == @frames - 1 { list(Logbook.finish()) }
    }
  }
}

fn list(meteors: [Meteor]) {
  for meteor in meteors { print("{meteor}") }
}

// It doesn't buffer, so lines stay in order when recording moves to another thread.
fn print(line: Str) { io.write_stdout("{line}\n") }
