// These tests run the real main on a simulated machine.
import server/scenarios { CommandResult, run_command }

fn with_tool(scene: fn()) { scenarios.run(main, autostart: false, scene) }

fn refusal(message: Str) -> CommandResult {
  CommandResult { exit_code: 2, stderr: "trade-places: {message}\n" }
}

test "lists how each scheme trades the colors" with scenarios {
  expected = """
    p6 has 2 schemes with 3 colors.

    Scheme 1
      sixth turn: gold <-> teal
      lower third turn: red -> gold -> teal -> red

    Scheme 2
      sixth turn: red -> gold -> teal -> red
      lower third turn: red -> teal -> gold -> red

    """
  with_tool(() => {
    expect run_command("p6 red gold teal") == CommandResult { stdout: expected }
  })
}

test "says so when no scheme exists" with scenarios {
  with_tool(() => {
    expect run_command("p3 red gold")
      == CommandResult { stdout: "No scheme exists for p3 with 2 colors.\n" }
  })
}

test "refuses a wrong group or wrong colors" with scenarios {
  with_tool(() => {
    expect run_command("p5 red gold").exit_code == 2
    expect run_command("p1 red") == refusal("expected two to four colors, but got 1")
    expect run_command("p1 red #f00") == refusal("red and #f00 are the same color")
  })
}
