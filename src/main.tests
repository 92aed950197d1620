// These tests run the real main on a simulated machine.
import codec
import server/scenarios {
  CommandResult, check_all_or_nothing, read_file, read_file_bytes, run_command,
}

const whole_triangle = "#585960: 1,0,0 0,1,0 0,0,1\n"

fn with_tool(scene: fn()) {
  scenarios.run(
    main,
    autostart: false,
    files: [("whole.txt", whole_triangle), ("bad.txt", "\nred: 1,0,0 0,1,0\n")],
    scene,
  )
}

fn failure(exit_code: Int, message: Str) -> CommandResult {
  CommandResult { exit_code, stderr: "kaleidoscope: {message}\n" }
}

fn refusal(message: Str) -> CommandResult { failure(2, "{message} (see --help)") }

fn report(space: Str, pixels: Str = "0 pixels", limit: Str = "1,000 reflections") -> CommandResult {
  CommandResult { stderr: "{space}\n{pixels} exceeded the limit of {limit}\n" }
}

test "names the space, and says why" with scenarios {
  with_tool(() => {
    expect run_command("5 3 2 --width 4 -o a") == report("sphere, since 1/5 + 1/3 + 1/2 > 1")
    expect run_command("6 3 2 --width 4 -o a") == report("plane, since 1/6 + 1/3 + 1/2 = 1")
    expect run_command("7 3 2 --width 4 -o a")
      == report("hyperbolic disk, since 1/7 + 1/3 + 1/2 < 1")
  })
}

test "pixels over the limit get the border color, and are counted" with scenarios {
  with_tool(() => {
    expect run_command("3 3 3 --width 3 --height 2 --limit 1 --border '#414243'") == CommandResult {
      ..report("plane, since 1/3 + 1/3 + 1/3 = 1", "6 pixels", "1 reflection"),
      stdout: "P6\n3 2\n255\n" + "ABC".repeat(6),
    }
  })
}

test "draws the shards in a file" with scenarios {
  with_tool(() => {
    expect run_command("6 3 2 --width 2 --shards whole.txt").stdout
      == "P6\n2 2\n255\n" + "XY`".repeat(4)
  })
}

test "without smoothing, a checkerboard has only its two colors" with scenarios {
  with_tool(() => {
    expect run_command("6 3 2 --width 8 --checkerboard --smooth 1 -o a").exit_code == 0
    file = read_file_bytes("a") else panic("nothing was saved")
    seen = Set.of(file.last_items(8 * 8 * 3).chunks(3).map(rgb => codec.hex(rgb)))
    expect seen.keys().sorted() == ["0a327d", "f5cd82"]
  })
}

test "refuses shards that it can't use, and saves nothing" with scenarios {
  with_tool(() => {
    expect run_command("7 3 2 --shards bad.txt -o a")
      == failure(2, "line 2 of the shards: a shard needs at least three points")
    expect run_command("7 3 2 --shards gone.txt -o a")
      == failure(2, "couldn't read the shards: \"gone.txt\": no such file or folder")
    expect run_command("7 3 2 --shards whole.txt --checkerboard -o a")
      == refusal("a checkerboard has no shards")
    expect read_file("a") is none
  })
}

test "the poster can't overwrite the shards" with scenarios {
  with_tool(() => {
    expect run_command("7 3 2 --shards whole.txt -o ./whole.txt")
      == failure(2, "the poster would overwrite the shards")
    expect read_file("whole.txt") == whole_triangle
  })
}

test "whatever fails, the file is the old poster or the new one" with scenarios {
  with_tool(() => {
    expect run_command("5 3 2 --width 3 -o poster.ppm").exit_code == 0
    check_all_or_nothing("7 3 2 --width 4 -o poster.ppm")
  })
}

test "whatever fails, a new file is a whole poster or isn't there" with scenarios {
  with_tool(() => check_all_or_nothing("7 3 2 --width 4 --shards whole.txt -o poster.ppm"))
}

test "says when the poster can't be saved" with scenarios {
  with_tool(() => {
    expect run_command("7 3 2 --width 4 -o nowhere/a")
      == failure(3, "couldn't write the poster: \"nowhere/a\": no such file or folder")
  })
}

test "refuses options that are out of range" with scenarios {
  with_tool(() => {
    expect run_command("3 3 3 --width 0") == refusal("--width: has to be at least 1")
    expect run_command("3 3 3 --height 0") == refusal("--height: has to be at least 1")
    expect run_command("3 3 3 --smooth 0") == refusal("--smooth: has to be at least 1")
    expect run_command("3 3 3 --limit -1") == refusal("--limit: can't be negative")
    expect run_command("3 3 3 --border '#fff8'") == refusal("--border: can't be transparent")
    expect run_command("3 3 3 --width 4000000000") == refusal("that's too many pixels to count")
  })
}

test "refuses numbers that make no triangle" with scenarios {
  with_tool(() => {
    expect run_command("1 3 3") == refusal("P: has to be at least 2")
    expect run_command("3 -3 3") == refusal("Q: has to be at least 2")
    expect run_command("3 3 2.5") == refusal("R has to be an integer")
    expect run_command("3 3").exit_code == 2
  })
}
