// These tests run the real main on a simulated machine.
import server/scenarios { CommandResult, run_command, becomes_true, start_command, write_file }
import ./drawn { Canvas }
import ./pictures { as_pgm }

const small = "--width 64 --height 48"

fn with_tool(scene: fn()) { scenarios.run(main, autostart: false, scene) }

test "stars and clouds aren't taken for meteors" with scenarios {
  with_tool(() => {
    result = run_command("{small} dark:2 stars:4 clouds:4 stars+clouds:4")
    expect result.exit_code == 0 and result.stdout.contains("recorded 14 frames and 0 meteors,")
  })
}

test "meteors are listed, and counted at the end" with scenarios {
  with_tool(() => {
    output = run_command("{small} stars+clouds+meteors:10").stdout
    listed = output.count(": meteor from ")
    expect listed >= 5 and output.contains("recorded 10 frames and {listed} meteors,")
  })
}

test "a lone meteor is listed once, though stars beside it move its streaks' ends" with scenarios {
  // An end jumps sideways in the first night, and a short streak is tilted in the second.
  seed = each(1206, 256)
  with_tool(() => {
    output = run_command("--width 320 --height 240 --seed {seed} stars+meteors:1 stars:5").stdout
    expect output.contains("recorded 6 frames and 1 meteor,")
  })
}

test "the detections are the same wherever the stages are separated" with scenarios {
  // The steps before and after the background get two threads if they can.
  front = each(
    "capture+calibrate+",
    "capture:2,calibrate+",
    "capture+calibrate:2,",
    "capture:2,calibrate:2,",
  )
  back = each("+streaks+record", "+streaks,record", ",streaks+record", ",streaks:2,record")
  scene = "{small} stars+meteors:4 clouds+meteors:4 dark:2"
  with_tool(() => {
    expected = run_command("{scene} --threads 1 --pool 1")
    expect expected.stdout.contains("meteor from")
    expect run_command("{scene} --threads 8 --pool 3 --margin 100 --plan {front}background{back}")
      == expected
  })
}

test "a night may be empty" with scenarios {
  with_tool(() => {
    expect run_command("{small} dark:0").stdout.contains("recorded 0 frames and 0 meteors,")
  })
}

test "a bad command line is refused, with the reason" with scenarios {
  (arguments, reason) = each(
    ("fog:3", "a sky is dark"),
    ("fog:3 --plan fog", "a sky is dark"),
    ("stars", "number of frames"),
    ("--width 100", "multiple of 8"),
    ("--height 0", "multiple of 8"),
    ("--threads 0", "--threads"),
    ("--pool 0", "--pool"),
    ("--ignore-still=yes", "--ignore-still"),
    ("--plan capture,calibrate,background,streaks,record", "needs 5 threads"),
    ("--plan capture+calibrate+background:2,streaks+record", "each takes one thread"),
  )
  with_tool(() => {
    result = run_command(arguments)
    expect result.exit_code == 2 and result.stdout == "" and result.stderr.contains(reason)
  })
}

test "a reader that goes away ends the run" with scenarios {
  with_tool(() => {
    process = start_command("{small} meteors:1000000")
    process.close_output()
    expect process.wait_for_exit(1m) == 141
  })
}

// Five pictures, with a meteor in the middle three.
fn crossing(sky: u16 = 48, light: Int = 74) -> List<Canvas> {
  clear = Canvas.new(96, 8, sky)
  [
    clear,
    clear.lit(light, (x, y) => x is 4..=33 and y == 3),
    clear.lit(light, (x, y) => x is 34..=63 and y == 3),
    clear.lit(light, (x, y) => x is 64..=93 and y == 3),
    clear,
  ]
}

const crossing_meteor = "frames 1-3: meteor from (4, 3) to (93, 3), light 106560\n"

const crossing_found =
  crossing_meteor + "recorded 5 frames and 1 meteor, checksum d1e4900ab9a1edfc\n"

const nothing_found = "recorded 0 frames and 0 meteors, checksum cbf29ce484222325\n"

test "a recording is searched, from a file or a pipe, at 8 or 16 bits" with scenarios {
  with_tool(() => {
    write_file("night.pgm", concat(["P5\n# roof camera", as_pgm(crossing())[2..], "\n"]))
    expect run_command("--input night.pgm") == CommandResult { stdout: crossing_found }
    expect run_command(
      "--input - --margin 100 --plan capture,calibrate:2,background+streaks+record",
      input: as_pgm(crossing(0x300a, 0x4a00), maximum: 65_535),
    ) == CommandResult { stdout: crossing_found }
  })
}

test "a dark picture hides the camera's own streak, and the last meteor is listed" with scenarios {
  flawed = Canvas.new(96, 8, sky: 80).lit(46, (x, y) => x is 10..=49 and y == 6)
  night = [
    flawed,
    flawed.lit(42, (x, y) => x is 60..=89 and y == 1),
    flawed.lit(42, (x, y) => x is 30..=59 and y == 1),
  ]
  dark = Canvas.new(96, 8, sky: 32)
    .lit(88, (x, y) => x == 0 and y == 0)
    .lit(68, (x, y) => x is 10..=49 and y == 6)
  with_tool(() => {
    write_file("night.pgm", as_pgm(night))
    write_file("dark.pgm", as_pgm([dark]))
    expect run_command("--input night.pgm --dark dark.pgm --threads 1") == CommandResult {
      stdout: "frames 1-2: meteor from (89, 1) to (30, 1), light 40320\n"
        + "recorded 3 frames and 1 meteor, checksum 17a16e915b9264ec\n",
    }
  })
}

test "a picture that's cut short ends the night just before it" with scenarios {
  night = as_pgm(crossing()[..4])
  with_tool(() => {
    expect run_command(
      "--input - --threads 5 --margin 100 --plan capture,calibrate,background,streaks,record",
      input: night[..night.size - 1],
    )
      == CommandResult {
        exit_code: 4,
        stdout: "frames 1-2: meteor from (4, 3) to (63, 3), light 71040\n"
          + "recorded 3 frames and 1 meteor, checksum 1744d7438ec6a504\n",
        stderr: "skywatch: frame 3 is cut short\n",
      }
  })
}

test "nothing is recorded after a picture of another size" with scenarios {
  clear = Canvas.new(96, 8, sky: 32)
  night = [
    clear.lit(8, (x, y) => x is 10..=29 and y == 2),
    clear.lit(7, (x, y) => x is 30..=59 and y == 2),
    Canvas.new(8, 8, sky: 32),
    clear,
  ]
  with_tool(() => {
    write_file("night.pgm", as_pgm(night, maximum: 127))
    expect run_command("--input night.pgm --pool 1") == CommandResult {
      exit_code: 4,
      stdout: "frames 0-0: meteor from (10, 2) to (29, 2), light 5120\n"
        + "recorded 2 frames and 1 meteor, checksum 00c2c89bd0782517\n",
      stderr: "skywatch: frame 2 isn't the size of the first picture\n",
    }
  })
}

test "an input with no good picture is a night of no frames, whatever the dark's size"
    with scenarios {
  arguments = each("--input -", "--input - --dark dark.pgm")
  (input, complaint) = each(
    ("", ""),
    (" \n", ""),
    ("P5 8 8 255\n0", "skywatch: frame 0 is cut short\n"),
    ("P6 8 8 255\n", "skywatch: frame 0 has a bad header\n"),
    ("P5 8 7 255\n", "skywatch: frame 0 has a side that isn't a multiple of 8, from 8 to 8192\n"),
  )
  with_tool(() => {
    write_file("dark.pgm", as_pgm(crossing()[..1]))
    expect run_command(arguments, input: input) == CommandResult {
      exit_code: if complaint == "" { 0 } else { 4 },
      stdout: nothing_found,
      stderr: complaint,
    }
  })
}

test "a meteor is printed while the camera is still running" with scenarios {
  with_tool(() => {
    process = start_command("--input -")
    process.type_bytes(as_pgm(crossing()))
    expect becomes_true(1s, () => process.stdout() == crossing_meteor)
    expect process.wait_for_exit(1h) is none

    process.close_input()
    expect process.wait_for_exit(1s) == 0 and process.stdout() == crossing_found
  })
}

test "a reader that goes away ends the run, though the camera has paused" with scenarios {
  with_tool(() => {
    process = start_command("--input - --plan capture,calibrate+background+streaks+record")
    process.close_output()
    process.type_bytes(as_pgm(crossing()))
    expect process.wait_for_exit(1m) == 141
  })
}

test "options and files that don't suit an input are refused by name" with scenarios {
  (arguments, reason) = each(
    ("--input night.pgm dark:0", "SKY:FRAMES"),
    ("--input night.pgm --seed 1", "--seed"),
    ("--input night.pgm --width 640", "--width"),
    ("--input night.pgm --height 480", "--height"),
    ("--input night.pgm --plan capture+calibrate:3,background+streaks+record", "--plan"),
    ("--input night.pgm --plan capture:2,calibrate+background+streaks+record", "--plan"),
    ("--dark small.pgm", "--dark"),
    ("--input missing.pgm", "--input"),
    ("--input missing.pgm --plan fog", "--plan"),
    ("--input night.pgm --dark missing.pgm", "--dark"),
    ("--input night.pgm --dark night.pgm", "--dark"),
    ("--input - --dark empty.pgm", "--dark"),
    ("--input night.pgm --dark small.pgm", "--dark is 8x8, but the frames are 96x8"),
  )
  with_tool(() => {
    write_file("night.pgm", as_pgm(crossing()))
    write_file("small.pgm", as_pgm([Canvas.new(8, 8, sky: 0)]))
    write_file("empty.pgm", "")
    result = run_command(arguments)
    expect result.exit_code == 2 and result.stdout == "" and result.stderr.contains(reason)
  })
}

test "a time stamp is listed in every frame, unless what stands still is ignored" with scenarios {
  stamped = Canvas.new(64, 16, sky: 46).lit(74, (x, y) => x is 2..=61 and y == 14)
  night = as_pgm([
    stamped,
    stamped.lit(64, (x, y) => x is 3..=27 and y == 2),
    stamped.lit(64, (x, y) => x is 28..=52 and y == 2),
    stamped,
  ])
  meteor = "frames 1-2: meteor from (3, 2) to (52, 2), light 51200\n"
  with_tool(() => {
    write_file("night.pgm", night)
    expect run_command("--input night.pgm --ignore-still") == CommandResult {
      stdout: meteor + "recorded 4 frames and 1 meteor, checksum a501ce8f5ddcb129\n",
    }

    expect run_command("--input night.pgm") == CommandResult {
      stdout: "frames 0-0: meteor from (2, 14) to (61, 14), light 71040\n"
        + "frames 1-1: meteor from (2, 14) to (61, 14), light 71040\n"
        + "frames 2-2: meteor from (2, 14) to (61, 14), light 71040\n"
        + meteor
        + "frames 3-3: meteor from (2, 14) to (61, 14), light 71040\n"
        + "recorded 4 frames and 5 meteors, checksum 0398ca02a82ecf03\n",
    }
  })
}

test "a mast adds no light to a meteor that crosses it, and nor does an overlap" with scenarios {
  clear = Canvas.new(64, 8, sky: 46)
  behind_mast = [
    clear,
    clear.lit(64, (x, y) => x is 3..=30 and y == 3),
    clear.lit(64, (x, y) => x is 27..=58 and y == 3),
    clear,
  ]
  night = as_pgm(behind_mast.map(canvas => canvas.lit(74, (x, _) => x is 15 | 16)))
  with_tool(() => {
    expect run_command("--input - --ignore-still", input: night) == CommandResult {
      stdout: "frames 1-2: meteor from (3, 3) to (58, 3), light 55296\n"
        + "recorded 4 frames and 1 meteor, checksum 4fe3326721cb1931\n",
    }
  })
}

test "a light that stands still is listed each time that it comes on" with scenarios {
  off = Canvas.new(64, 8, sky: 46)
  on = off.lit(74, (x, y) => x is 10..=39 and y == 4)
  with_tool(() => {
    write_file("night.pgm", as_pgm([off, on, on, on, off, on]))
    expect run_command("--input night.pgm --ignore-still") == CommandResult {
      stdout: "frames 1-1: meteor from (10, 4) to (39, 4), light 35520\n"
        + "frames 5-5: meteor from (10, 4) to (39, 4), light 35520\n"
        + "recorded 6 frames and 2 meteors, checksum 1e74d5effb980330\n",
    }
  })
}

test "a pixel stands still once it has been 250 above its sky, however it grows" with scenarios {
  clear = Canvas.new(32, 8, sky: 272)
  night = [0, 249, 250, 2048].map(light => clear.lit(light, (x, y) => x is 4..=27 and y == 4))
  with_tool(() => {
    write_file("night.pgm", as_pgm(night, maximum: 4095))
    expect run_command("--input night.pgm --ignore-still") == CommandResult {
      stdout: "frames 2-2: meteor from (4, 4) to (27, 4), light 6000\n"
        + "recorded 4 frames and 1 meteor, checksum 398c9ad06f0925a2\n",
    }
  })
}

test "frame 0 has no streak, and what's left of an overlap has to be 20 long" with scenarios {
  clear = Canvas.new(64, 8, sky: 46)
  first = clear.lit(64, (x, y) => x is 0..=29 and y == 3)
  night = as_pgm([
    first,
    clear.lit(64, (x, y) => x is 20..=49 and y == 3),
    clear,
    first,
    clear.lit(64, (x, y) => x is 20..=48 and y == 3),
  ])
  with_tool(() => {
    write_file("night.pgm", night)
    expect run_command("--input night.pgm --ignore-still") == CommandResult {
      stdout: "frames 1-1: meteor from (30, 3) to (49, 3), light 20480\n"
        + "frames 3-3: meteor from (0, 3) to (29, 3), light 30720\n"
        + "recorded 5 frames and 2 meteors, checksum 3b549643691224cd\n",
    }
  })
}

test "what stands still is judged after the dark picture, and up to any damage" with scenarios {
  clear = Canvas.new(64, 8, sky: 46)
  night = as_pgm([34, 74, 74, 0].map(light => clear.lit(light, (x, y) => x is 5..=44 and y == 2)))
  dark = Canvas.new(64, 8, sky: 10).lit(34, (x, y) => x is 5..=44 and y == 2)
  with_tool(() => {
    write_file("night.pgm", night[..night.size - 424])
    write_file("dark.pgm", as_pgm([dark]))
    expect run_command("--input night.pgm --dark dark.pgm --ignore-still") == CommandResult {
      exit_code: 4,
      stdout: "frames 1-1: meteor from (5, 2) to (44, 2), light 25600\n"
        + "recorded 3 frames and 1 meteor, checksum 8d42ce97f530a381\n",
      stderr: "skywatch: frame 3 is cut short\n",
    }
  })
}

test "what stands still can be ignored on a generated night" with scenarios {
  with_tool(() => {
    expect run_command("--ignore-still stars+clouds:10 --width 16 --height 8")
      == CommandResult { stdout: "recorded 10 frames and 0 meteors, checksum ab5b773d7496799f\n" }

    // This seed's meteor is in view in frame 0.
    night = "--seed 3 meteors:1"
    expect run_command(night).stdout.contains("recorded 1 frame and 1 meteor,")
    expect run_command("{night} --ignore-still").stdout.contains("recorded 1 frame and 0 meteors,")
  })
}

test "a thin line of 20 or more pixels is a meteor, and one of 19 isn't" with scenarios {
  clear = Canvas.new(112, 96, sky: 46)
  night = as_pgm([
    clear.lit(74, (x, y) => x is 75..=109 and y == 77 + ((x - 75) * 26 + 34) / 68),
    clear.lit(74, (x, y) => x is 10..=29 and y == 10 + ((x - 10) * 14 + 19) / 38),
    clear.lit(74, (x, y) => x is 60..=78 and y == 50),
  ])
  with_tool(() => {
    expect run_command("--input -", input: night) == CommandResult {
      stdout: "frames 0-0: meteor from (75, 77) to (109, 90), light 41440\n"
        + "frames 1-1: meteor from (10, 10) to (29, 17), light 23680\n"
        + "recorded 3 frames and 2 meteors, checksum e55d2b80f39b1f2b\n",
    }
  })
}

test "a fireball is listed once, with all of its light, and leaves the sky level alone"
    with scenarios {
  level =
    Canvas.new(96, 48, sky: 46).lit(74, (x, y) => (y - 19).abs() <= min(2, min(x - 8, 87 - x)))
  moving = [96, 52, 8].map(left => {
    Canvas.new(144, 64, sky: 46)
      .lit(74, (x, y) => (y - 29).abs() <= min(5, min(x - left, left + 43 - x)))
  })

  slanted = Canvas.new(80, 80, sky: 46)
    .lit(74, (x, y) => x is 14..=65 and y is 14..=65 and (x - y).abs() <= 5)
  with_tool(() => {
    expect run_command("--input -", input: as_pgm([level])) == CommandResult {
      stdout: "frames 0-0: meteor from (8, 19) to (87, 19), light 459392\n"
        + "recorded 1 frame and 1 meteor, checksum e14c5aa6395ff8a4\n",
    }

    expect run_command("--input -", input: as_pgm(moving)) == CommandResult {
      stdout: "frames 0-2: meteor from (139, 29) to (8, 29), light 1506048\n"
        + "recorded 3 frames and 1 meteor, checksum 320aa6be8b3f4efb\n",
    }

    expect run_command("--input -", input: as_pgm([slanted])) == CommandResult {
      stdout: "frames 0-0: meteor from (14, 14) to (65, 65), light 641728\n"
        + "recorded 1 frame and 1 meteor, checksum a64d0ee7d4cdb403\n",
    }
  })
}

test "a streak that's 4 or 12 pixels wide is one meteor" with scenarios {
  (top, bottom) = each((16, 19), (22, 33))
  clear = Canvas.new(256, 64, sky: 46)
  night = as_pgm([clear.lit(74, (x, y) => x is 24..=223 and top <= y <= bottom)])
  light = 200 * (bottom - top + 1) * 1184
  with_tool(() => {
    expect run_command("--input -", input: night).stdout.starts_with(
      "frames 0-0: meteor from (24, {top}) to (223, {bottom}), light {light}\nrecorded 1 frame and"
    )
  })
}

test "a wire or a mast doesn't hide a meteor, and isn't listed after it" with scenarios {
  clear = Canvas.new(96, 40, sky: 46)
  wire = clear.lit(74, (_, y) => y is 16 | 17)
  beside_wire = as_pgm([wire, wire.lit(74, (x, y) => x is 8..=87 and y is 21 | 22), wire, wire])
  mast = clear.lit(74, (x, _) => x is 43 | 44)
  behind_mast = as_pgm([mast, mast.lit(74, (x, y) => x is 24..=63 and y is 18..=20), mast])
  with_tool(() => {
    expect run_command("--input - --ignore-still", input: beside_wire) == CommandResult {
      stdout: "frames 1-1: meteor from (8, 21) to (87, 22), light 189440\n"
        + "recorded 4 frames and 1 meteor, checksum 7532ceab565c5c3b\n",
    }

    expect run_command("--input - --ignore-still", input: behind_mast) == CommandResult {
      stdout: "frames 1-1: meteor from (24, 18) to (63, 20), light 134976\n"
        + "recorded 3 frames and 1 meteor, checksum 30cfd35d2531b715\n",
    }
  })
}

test "stars and a moonlit half of the sky aren't meteors, and hide none" with scenarios {
  stars: List<(Int, Int)> = [
    (30, 2),
    (3, 3),
    (52, 5),
    (75, 8),
    (15, 9),
    (41, 13),
    (25, 19),
    (7, 22),
    (48, 27),
  ] + [(99, 30), (50, 50), (12, 52), (117, 55), (33, 57)]
  still = Canvas.new(128, 64, sky: 46)
    .lit(44, (x, _) => x >= 64)
    .lit(74, (x, y) => stars.any(((left, top)) => x - left is 0..=2 and y - top is 0..=2))
  night = as_pgm([still, still.lit(74, (x, y) => x is 10..=49 and y == 40)])
  with_tool(() => {
    expect run_command("--input -", input: night) == CommandResult {
      stdout: "frames 1-1: meteor from (10, 40) to (49, 40), light 47360\n"
        + "recorded 2 frames and 1 meteor, checksum 6f190e6edc5b7e83\n",
    }
  })
}

test "two meteors that fly side by side keep their own paths" with scenarios {
  night = List.filled_by(4, number => {
    Canvas.new(224, 40, sky: 46)
      .lit(74, (x, y) => x / 50 == number and y == 20)
      .lit(74, (x, y) => number > 0 and x / 55 == number and y == 28)
  })

  with_tool(() => {
    expect run_command("--input -", input: as_pgm(night)) == CommandResult {
      stdout: "frames 1-3: meteor from (55, 28) to (219, 28), light 195360\n"
        + "frames 0-3: meteor from (0, 20) to (199, 20), light 236800\n"
        + "recorded 4 frames and 2 meteors, checksum e35617f0f2198075\n",
    }
  })
}

fn expect_output(night: [Canvas], stdout: Text) {
  with_tool(() => {
    expect run_command("--input -", input: as_pgm(night)) == CommandResult { stdout }
  })
}

test "a gap of two pixels is part of a streak, and one of three cuts it" with scenarios {
  clear = Canvas.new(80, 16, sky: 46)
  night = [
    clear.lit(74, (x, y) => x is 4..=33 | 36..=65 and y == 4),
    clear,
    clear.lit(74, (x, y) => x is 4..=27 | 31..=70 and y == 12),
  ]
  expect_output(
    night,
    "frames 0-0: meteor from (4, 4) to (65, 4), light 71040\n"
      + "frames 2-2: meteor from (31, 12) to (70, 12), light 47360\n"
      + "frames 2-2: meteor from (4, 12) to (27, 12), light 28416\n"
      + "recorded 3 frames and 3 meteors, checksum b04e9dbd66b7e0c1\n",
  )
}

test "a meteor may jump 35 pixels between its streaks, but not 36" with scenarios {
  clear = Canvas.new(96, 8, sky: 46)
  first = clear.lit(74, (x, y) => x is 0..=29 and y == 3)
  night = [
    first,
    clear.lit(74, (x, y) => x is 64..=93 and y == 3),
    clear,
    first,
    clear.lit(74, (x, y) => x is 65..=94 and y == 3),
  ]
  expect_output(
    night,
    "frames 0-1: meteor from (0, 3) to (93, 3), light 71040\n"
      + "frames 3-3: meteor from (0, 3) to (29, 3), light 35520\n"
      + "frames 4-4: meteor from (65, 3) to (94, 3), light 35520\n"
      + "recorded 5 frames and 3 meteors, checksum 472c47fe2133b1cf\n",
  )
}

test "two streaks that cross are both listed, with the light where they meet" with scenarios {
  cross = Canvas.new(64, 48, sky: 46)
    .lit(74, (x, y) => x is 2..=61 and y == 24)
    .lit(74, (x, y) => x == 32 and y is 4..=43)
  expect_output(
    [cross],
    "frames 0-0: meteor from (2, 24) to (61, 24), light 78144\n"
      + "frames 0-0: meteor from (32, 4) to (32, 43), light 54464\n"
      + "recorded 1 frame and 2 meteors, checksum 8dfe22ceecfbeea7\n",
  )
}

test "a band that's 16 pixels wide isn't a meteor, and nor is a square" with scenarios {
  clear = Canvas.new(96, 48, sky: 46)
  band = clear.lit(74, (x, y) => x is 8..=87 and y is 16..=31)
  square = clear.lit(74, (x, y) => x is 36..=55 and y is 14..=33)
  expect_output(
    [band, clear, square],
    "recorded 3 frames and 0 meteors, checksum b64bc8a4b9a1d290\n",
  )
}

test "a streak along the picture's edge is listed if it's 3 wide, but not 6" with scenarios {
  clear = Canvas.new(80, 40, sky: 46)
  thin = clear.lit(74, (x, y) => x is 8..=71 and y is 0..=2)
  wide = clear.lit(74, (x, y) => x is 8..=71 and y is 0..=5)
  expect_output(
    [thin, clear, wide],
    "frames 0-0: meteor from (8, 0) to (71, 2), light 227328\n"
      + "recorded 3 frames and 1 meteor, checksum 45f48b43d13b6c12\n",
  )
}

test "a dark thing that moves isn't a meteor" with scenarios {
  dusk = Canvas.new(112, 40, sky: 100)
  night = [
    dusk.lit(-80, (x, y) => x is 8..=55 and y is 16..=20),
    dusk.lit(-80, (x, y) => x is 56..=103 and y is 16..=20),
  ]
  expect_output(night, "recorded 2 frames and 0 meteors, checksum 2d7abca07f7a325a\n")
}

test "each picture has its own maximum, and its header may have any whitespace" with scenarios {
  night = concat([
    as_pgm([Canvas.new(8, 8, sky: 46)]),
    "\nP5\u{b}8\u{c}8 # warm\r255\t",
    List.filled(8 * 8, u8(47)),
    as_pgm([Canvas.new(8, 8, sky: 24)], maximum: 127),
    as_pgm([Canvas.new(8, 8, sky: 19)], maximum: 100),
  ])
  with_tool(() => {
    expect run_command("--input -", input: night)
      == CommandResult { stdout: "recorded 4 frames and 0 meteors, checksum f2729c65888218d1\n" }
  })
}

test "a last sample that's above the maximum ends the night before its picture" with scenarios {
  clear = Canvas.new(64, 8, sky: 20)
  night = [
    clear.lit(70, (x, y) => x is 0..=23 and y == 3),
    clear.lit(70, (x, y) => x is 24..=47 and y == 3),
    clear.lit(70, (x, y) => x is 48..=63 and y == 3).lit(81, (x, y) => x == 63 and y == 7),
  ]
  with_tool(() => {
    write_file("night.pgm", as_pgm(night, maximum: 100))
    expect run_command("--input night.pgm") == CommandResult {
      exit_code: 4,
      stdout: "frames 0-1: meteor from (0, 3) to (47, 3), light 136224\n"
        + "recorded 2 frames and 1 meteor, checksum 93c310d18cf878d0\n",
      stderr: "skywatch: frame 2 has a sample above its maximum\n",
    }
  })
}

test "README.md's examples print just what it shows" with scenarios {
  night = List.filled_by(3, number => {
    Canvas.new(96, 16, sky: 20).lit(180, (x, y) => x / 30 == number and y == 8)
  })

  with_tool(() => {
    expect run_command("stars+meteors:4") == CommandResult {
      stdout: "frames 2-3: meteor from (299, 465) to (363, 328), light 324429\n"
        + "frames 2-3: meteor from (148, 4) to (73, 118), light 314227\n"
        + "frames 3-3: meteor from (292, 214) to (334, 163), light 141611\n"
        + "recorded 4 frames and 3 meteors, checksum e44825c35e66b851\n",
    }

    expect run_command("--input -", input: as_pgm(night)) == CommandResult {
      stdout: "frames 0-2: meteor from (0, 8) to (89, 8), light 259200\n"
        + "recorded 3 frames and 1 meteor, checksum 4c7ec7a5e8589851\n",
    }
  })
}
