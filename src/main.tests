// These tests run the real main on a simulated machine.
import server/scenarios { CommandResult, run_command }

fn with_tool(scene: fn()) { scenarios.run(main, autostart: false, scene) }

fn refusal(message: Str) -> CommandResult {
  CommandResult { exit_code: 2, stderr: "kaleidoscope: {message} (see --help)\n" }
}

test "names the space, and says why" with scenarios {
  with_tool(() => {
    expect run_command("5 3 2").stdout == "sphere, since 1/5 + 1/3 + 1/2 > 1\n"
    expect run_command("6 3 2").stdout == "plane, since 1/6 + 1/3 + 1/2 = 1\n"
    expect run_command("7 3 2").stdout == "hyperbolic disk, since 1/7 + 1/3 + 1/2 < 1\n"
  })
}

test "refuses numbers that make no triangle" with scenarios {
  with_tool(() => {
    expect run_command("1 3 3") == refusal("P: has to be at least 2")
    expect run_command("3 -3 3") == refusal("Q: has to be at least 2")
    expect run_command("3 3 2.5") == refusal("R has to be an integer")
    expect run_command("3 3").exit_code == 2
  })
}
