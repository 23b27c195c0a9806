// These tests run the real main on a simulated machine.
import server/scenarios { CommandResult, run_command, start_command }

const small = "--width 64 --height 48"

fn with_tool(scene: fn()) { scenarios.run(main, autostart: false, scene) }

test "stars and clouds aren't taken for meteors" with scenarios {
  with_tool(() => {
    result = run_command("{small} dark:2 stars:4 clouds:4 stars+clouds:4")
    expect result.exit_code == 0 and result.stdout.contains("recorded 14 frames and 0 meteors,")
  })
}

test "meteors are listed, and counted at the end" with scenarios {
  with_tool(() => {
    output = run_command("{small} stars+clouds+meteors:10").stdout
    listed = output.count(": meteor from ")
    expect listed >= 5 and output.contains("recorded 10 frames and {listed} meteors,")
  })
}

test "a lone meteor is listed once, though stars beside it move its streaks' ends" with scenarios {
  // An end jumps sideways in the first night, and a short streak is tilted in the second.
  seed = each(1206, 256)
  with_tool(() => {
    output = run_command("--width 320 --height 240 --seed {seed} stars+meteors:1 stars:5").stdout
    expect output.contains("recorded 6 frames and 1 meteor,")
  })
}

test "the detections are the same wherever the stages are separated" with scenarios {
  // The steps before and after the background get two threads if they can.
  front = each(
    "capture+calibrate+",
    "capture:2,calibrate+",
    "capture+calibrate:2,",
    "capture:2,calibrate:2,",
  )
  back = each("+streaks+record", "+streaks,record", ",streaks+record", ",streaks:2,record")
  scene = "{small} stars+meteors:4 clouds+meteors:4 dark:2"
  with_tool(() => {
    expected = run_command("{scene} --threads 1 --pool 1")
    expect expected.stdout.contains("meteor from")
    expect run_command("{scene} --threads 8 --pool 3 --margin 100 --plan {front}background{back}")
      == expected
  })
}

test "a night may be empty" with scenarios {
  with_tool(() => {
    expect run_command("{small} dark:0").stdout.contains("recorded 0 frames and 0 meteors,")
  })
}

test "a bad command line is refused, with the reason" with scenarios {
  (arguments, reason) = each(
    ("fog:3", "a sky is dark"),
    ("stars", "number of frames"),
    ("--width 100", "multiple of 8"),
    ("--height 0", "multiple of 8"),
    ("--threads 0", "--threads"),
    ("--pool 0", "--pool"),
    ("--plan capture,calibrate,background,streaks,record", "needs 5 threads"),
    ("--plan capture+calibrate+background:2,streaks+record", "each takes one thread"),
  )
  with_tool(() => {
    result = run_command(arguments)
    expect result.exit_code == 2 and result.stdout == "" and result.stderr.contains(reason)
  })
}

test "a reader that goes away ends the run" with scenarios {
  with_tool(() => {
    process = start_command("{small} meteors:1000000")
    process.close_output()
    expect process.wait_for_exit(1m) == 141
  })
}
