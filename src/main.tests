// These tests run the real main on a simulated machine.
import server/scenarios { CommandResult, read_file, run_command, write_file }

fn with_tool(scene: fn()) {
  scenarios.run(main, autostart: false, files: [("flag", "0,0 4,1 1,3\n")], scene)
}

fn saved(path: Str) -> Text { read_file(path) else panic("{path} wasn't saved") }

fn refusal(message: Str) -> CommandResult {
  CommandResult { exit_code: 2, stderr: "trade-places: {message}\n" }
}

test "saves a swatch for each scheme, and lists how it trades the colors" with scenarios {
  expected = """
    p6 has 2 schemes with 3 colors.

    p6-3-colors-01.svg
      sixth turn: gold <-> teal
      lower third turn: red -> gold -> teal -> red

    p6-3-colors-02.svg
      sixth turn: red -> gold -> teal -> red
      lower third turn: red -> teal -> gold -> red

    """
  with_tool(() => {
    expect run_command("flag p6 red gold teal -o new/out") == CommandResult { stdout: expected }
    for number in 1..=2 {
      svg = saved("new/out/p6-3-colors-0{number}.svg")
      expect svg.contains("<title>p6 in 3 colors, scheme {number} of 2</title>")
      expect ["#ff0000", "#ffd700", "#008080"].all(color => svg.contains("fill=\"{color}\""))
    }

    expect read_file("new/out/p6-3-colors-03.svg") is none
  })
}

test "--first chooses the first copy's color" with scenarios {
  first_copy = `transform="matrix(1,0 0,1 0,0)" fill=`
  with_tool(() => {
    plain = run_command("flag p6 red gold teal -o plain")
    expect run_command("flag p6 red gold teal -o other --first teal") == plain
    expect saved("plain/p6-3-colors-01.svg").contains("{first_copy}\"#ff0000\"")
    expect saved("other/p6-3-colors-01.svg").contains("{first_copy}\"#008080\"")
    expect run_command("flag p6 red gold teal -o other --first navy")
      == refusal("navy isn't one of the colors that you listed")
  })
}

test "says so when no scheme exists" with scenarios {
  with_tool(() => {
    expect run_command("flag p3 red gold -o out")
      == CommandResult { stdout: "No scheme exists for p3 with 2 colors.\n" }
    expect read_file("out/p3-2-colors-01.svg") is none
  })
}

test "refuses a wrong group or wrong colors" with scenarios {
  with_tool(() => {
    expect run_command("flag p5 red gold -o out").exit_code == 2
    expect run_command("flag p1 red -o out") == refusal("expected two to four colors, but got 1")
    expect run_command("flag p1 red #f00 -o out") == refusal("red and #f00 are the same color")
  })
}

test "refuses a missing or damaged motif" with scenarios {
  with_tool(() => {
    expect run_command("bird p1 red gold -o out") == refusal("bird: no such file or folder")
    write_file("bird", "0,0\n4,l 1,3")
    expect run_command("bird p1 red gold -o out")
      == refusal("bird: line 2: expected a number, but got l")
  })
}

test "fails if it can't save the swatches" with scenarios {
  with_tool(() => {
    result = run_command("flag p1 red gold -o flag")
    expect result.exit_code == 3 and result.stdout == ""
    expect saved("flag") == "0,0 4,1 1,3\n"
  })
}
