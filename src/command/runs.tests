// Runs the command on a scene, and reads back what it printed. The other files in this folder each
// test one subject in that way.
import json
import server/scenarios { CommandResult, run_command, write_file }
import /src/main { with_tool }
import /src/scene { Scene }

// Takes the steps on a new simulated machine, where scene.json holds the scene.
pub fn with_scene(scene: Scene, steps: fn()) {
  with_tool(() => {
    set_scene(scene)
    steps()
  })
}

pub fn set_scene(scene: Scene) { write_file("scene.json", json.encode(scene)) }

pub fn run_scene(options: Str = "") -> CommandResult { run_command("scene.json {options}") }

// The run must succeed, and print nothing but these lines.
pub fn expect_report(report: Str, options: Str = "") {
  expect run_scene(options) == CommandResult { stdout: "{report}\n" }
}

// One night in the printed list.
pub type Row { cells: List<Text> }

// Returns the listed nights, the best first. Theirs are the lines that begin with a number.
pub fn rows_of(outcome: CommandResult) -> List<Row> {
  outcome.stdout.lines()
    .filter(line => line.words().first()?.to_int() is not none)
    .map(line => Row { cells: line.words().map(word => "{word}") })
}

pub fn listed_nights(outcome: CommandResult) -> List<Int> {
  rows_of(outcome).map(row => row.night())
}

pub fn Row.night(self) -> Int { @cells[1].to_int() else panic("a night has a number") }
