// Runs the real main on a simulated machine.
import server/scenarios { CommandResult, read_file, run_command }
import ../main

// The tests' usual colors, as they're typed and as they're saved.
pub const usual_colors: List<Text> = ["red", "gold", "teal", "navy"]
pub const usual_fills: List<Text> = ["#ff0000", "#ffd700", "#008080", "#000080"]

// Plays a scene on a machine whose only file is motif.txt.
pub fn with_motif(points: Str, scene: fn()) {
  scenarios.run(main.main, autostart: false, files: [("motif.txt", points)], scene)
}

pub fn run_tool(arguments: Str, folder: Str = "out") -> CommandResult {
  run_command("motif.txt {arguments} -o {folder}")
}

pub fn expect_list(arguments: Str, expected: Str) {
  expect run_tool(arguments) == CommandResult { stdout: expected }
}

pub fn expect_refused(arguments: Str, message: Str) {
  expect run_tool(arguments) == refusal(message)
  expect_missing("out")
}

// Not even an empty folder may have this name, so the command is asked to read it as a motif.
pub fn expect_missing(path: Str) {
  expect run_command("{path} p1 red gold -o other") == refusal("{path}: no such file or folder")
}

pub fn refusal(message: Str) -> CommandResult {
  CommandResult { exit_code: 2, stderr: "trade-places: {message}\n" }
}

pub fn failed_save(message: Str) -> CommandResult {
  CommandResult { ..refusal(message), exit_code: 3 }
}

pub fn saved(path: Str) -> Text { read_file(path) else panic("{path} wasn't saved") }

pub fn listed_files(list: Str) -> List<Str> { list.lines().filter(line => line.ends_with(".svg")) }
