// Where a poster goes, and the report that follows it.
import server/scenarios {
  CommandResult, check_all_or_nothing, read_file, run_command, start_command,
}
import /src/main { expect_prints, failure, filled, ppm_of, with_tool }

fn report(space: Str, pixels: Str = "0 pixels", limit: Str = "1,000 reflections") -> CommandResult {
  CommandResult { stderr: "{space}\n{pixels} exceeded the limit of {limit}\n" }
}

test "names the space, and says why" with scenarios {
  with_tool(() => {
    expect run_command("5 3 2 --width 4 -o a") == report("sphere, since 1/5 + 1/3 + 1/2 > 1")
    expect run_command("6 3 2 --width 4 -o a") == report("plane, since 1/6 + 1/3 + 1/2 = 1")
    expect run_command("2 3 6 --width 4 -o a") == report("plane, since 1/2 + 1/3 + 1/6 = 1")
    expect run_command("7 3 2 --width 4 -o a")
      == report("hyperbolic disk, since 1/7 + 1/3 + 1/2 < 1")
  })
}

test "a corner can be as large as 2^63 - 1" with scenarios {
  with_tool(() => {
    expect run_command("2 2 9223372036854775807 --width 1 -o a")
      == report("sphere, since 1/2 + 1/2 + 1/9223372036854775807 > 1", "1 pixel")
  })

  expect_prints("2 2 9223372036854775807 --width 1 --border '#2e2e2e'", "2e", over_limit: 1)
}

test "pixels over the limit get the border color, and are counted" with scenarios {
  with_tool(() => {
    expect run_command("3 3 3 --width 3 --height 2 --limit 1 --border '#414243'") == CommandResult {
      ..report("plane, since 1/3 + 1/3 + 1/3 = 1", "6 pixels", "1 reflection"),
      stdout: ppm_of(filled("414243", 3, 2)),
    }
  })
}

// Two of these pixels have their middles just inside the rim.
test "so are those at the disk's very rim" with scenarios {
  with_tool(() => {
    expect run_command("7 3 2 --width 25 --smooth 1 --limit 12 -o a")
      == report("hyperbolic disk, since 1/7 + 1/3 + 1/2 < 1", "181 pixels", "12 reflections")
  })
}

test "whatever fails, the file is the old poster or the new one" with scenarios {
  with_tool(() => {
    expect run_command("5 3 2 --width 3 -o poster.ppm").exit_code == 0
    check_all_or_nothing("7 3 2 --width 4 -o poster.ppm")
  })
}

test "whatever fails, a new file is a whole poster or isn't there" with scenarios {
  with_tool(() => check_all_or_nothing("7 3 2 --width 4 --shards s.txt -o poster.ppm"))
}

test "says when the poster can't be saved" with scenarios {
  with_tool(() => {
    expect run_command("7 3 2 --width 4 -o nowhere/a")
      == failure(3, "couldn't write the poster: \"nowhere/a\": no such file or folder")
  })
}

test "a terminal is refused a poster, before any shards are read" with scenarios {
  with_tool(() => {
    tool = start_command("7 3 2 --width 4 {each("", "--shards gone.txt")}", has_terminal: true)
    expect tool.wait_for_exit(1s) == 2
    expect tool.terminal_output().trim()
      == "kaleidoscope: a poster can't be shown in a terminal, so use -o FILE or > to save it"
  })
}

test "in a terminal, a pipe, --out and the help still work" with scenarios {
  with_tool(() => {
    (small, poster) = ("6 3 2 --width 1 --shards s.txt", ppm_of("414243"))
    piped = start_command(small, has_piped_output: true, has_terminal: true)
    expect piped.wait_for_exit(1s) == 0 and piped.stdout() == poster
    expect run_command("{small} -o a", has_terminal: true).exit_code == 0
    expect read_file("a") == poster
    expect run_command("--help", has_terminal: true).stdout.starts_with("usage:")
  })
}
