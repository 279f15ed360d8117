import server/scenarios { read_file, write_file }
import ./testing/command { expect_missing, failed_save, run_tool, with_motif }
import ./testing/shapes { wedge }

test "says in one line that a folder before .. can't be found" with scenarios {
  with_motif(wedge, () => {
    expect run_tool("p1 red gold", "a/../b") == failed_save("a/../b: the folder can't be found")
    for folder in ["a", "b"] { expect_missing(folder) }
  })
}

test "any folder is made where its path leads, unless a .. follows one that's missing"
    with scenarios {
  run_as_written()
  set_time_limit(120s)

  steps = List.filled_by(each(1..=4), _ => each("in", "new", "..", "."))
  path = "in/in/in/in/{steps.join("/")}{each("", "/")}"

  // Only folders that are named `in` all the way down exist.
  var reached: List<Str> = ["in", "in", "in", "in"], is_lost = false, names_since_up = 0
  for step in steps {
    if step == ".." {
      is_lost = is_lost or reached.has("new")
      _ = reached.pop()
      names_since_up = 0
    } else if step != "." {
      reached.push(step)
      names_since_up += 1
    }
  }

  with_motif(wedge, () => {
    write_file("{"in/".repeat(8)}notes.txt", "")
    result = run_tool("p6 red gold", path)
    expect (read_file((reached + ["p6-2-colors-01.svg"]).join("/")) is none) == is_lost
    expect result.exit_code == (if is_lost { 3 } else { 0 })
    if is_lost {
      // README.md says why a longer way down still gets the other message.
      is_short = names_since_up == 0 or (names_since_up == 1 and not path.ends_with("/."))
      reason = if is_short { "the folder can't be found" } else { "access is denied" }
      expect result.stdout == "" and result.stderr.ends_with(": {reason}\n")
    }
  })
}
