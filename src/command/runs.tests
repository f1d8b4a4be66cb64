// Runs the command on a scene, and reads back what it printed and saved. The other files in this
// folder each test one subject in that way.
import json
import server/scenarios { CommandResult, read_file_bytes, run_command, write_file }
import /src/main { with_tool }
import /src/pictures { Captions, Picture }
import /src/scene { Scene }

// Takes the steps on a new simulated machine, where scene.json holds the scene.
pub fn with_scene(scene: Scene, steps: fn()) {
  with_tool(() => {
    set_scene(scene)
    steps()
  })
}

pub fn set_scene(scene: Scene) { write_file("scene.json", json.encode(scene)) }

pub fn run_scene(options: Str = "") -> CommandResult { run_command("scene.json {options}") }

// The run must succeed, and print nothing but these lines.
pub fn expect_report(report: Str, options: Str = "") {
  expect run_scene(options) == CommandResult { stdout: "{report}\n" }
}

// One night in the printed list.
pub type Row { cells: List<Text> }

// Returns the listed nights, the best first. Theirs are the lines that begin with a number.
pub fn rows_of(outcome: CommandResult) -> List<Row> {
  outcome.stdout.lines()
    .filter(line => line.words().first()?.to_int() is not none)
    .map(line => Row { cells: line.words().map(word => "{word}") })
}

pub fn listed_nights(outcome: CommandResult) -> List<Int> {
  rows_of(outcome).map(row => row.night())
}

pub fn Row.night(self) -> Int { @cells[1].to_int() else panic("a night has a number") }
pub fn Row.dust_tail(self) -> F64 { degrees_in(@cells[2]) }
pub fn Row.gas_tail(self) -> F64 { degrees_in(@cells[3]) }
pub fn Row.from_sun(self) -> F64 { degrees_in(@cells[4]) }

// A row has these only if the scene has a site.
pub fn Row.time(self) -> Str { @cells[5] }
pub fn Row.altitude(self) -> F64 { degrees_in(@cells[6]) }
pub fn Row.azimuth(self) -> F64 { degrees_in(@cells[7]) }

fn degrees_in(word: Str) -> F64 {
  word.strip_suffix("°")?.to_float() else panic("an angle ends in a degree sign")
}

// A caption must give just these angles. It has them in tenths, where the list has hundredths.
pub fn expect_angles(caption: Str, listed: [F64]) {
  shown = caption.words().filter(word => word.ends_with("°"))
  expect shown.size == listed.size
  for index, angle in listed { expect angle.is_near(degrees_in(shown[index]), 0.0501) }
}

// These frames are too small to read, and quick to draw.
pub const tiny_frames = "--out frames --width 64 --height 36"

// These frames have just enough room for their captions.
pub const small_frames = "-o show --width 340 --height 40"

// These frames have a dome that's just large enough for its captions to clear the circle.
pub const square_frames = "-o show --width 540 --height 540"

// The two functions below read frames that were saved in the folder `show`.
pub fn picture_of(view: Str, frame: Int) -> Picture {
  file = read_file_bytes("show/{view}-{frame.zero_pad(4)}.ppm") else panic("a frame is missing")
  Picture.parse(file)
}

pub fn captions_of(view: Str, frame: Int, dot: Int = 1) -> Captions {
  picture_of(view, frame).captions(dot)
}
