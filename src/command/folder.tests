// Which files a run saves in the --out folder, which it leaves alone, and when it's refused one.
import server/scenarios { CommandResult, read_file, read_file_bytes, write_file }
import /src/samples { light_lantern }
import /src/scene { Scene }
import /src/site { Site }
import ./runs { captions_of, expect_report, run_scene, small_frames, tiny_frames, with_scene }
import ./scenes { circling, with_lifetime }

with scenarios

test "frames are saved from the start of the show to its last night" {
  view = each("above", "sky")
  with_scene(light_lantern(), () => {
    expect run_scene("-o show/frames --hours 1440 --width 32 --height 18") == run_scene()
    for frame in ["0000", "0001", "0002"] {
      expect read_file_bytes("show/frames/{view}-{frame}.ppm") is some(file)
        and file.strip_prefix("P6\n32 18\n255\n")?.size == 32 * 18 * 3
    }

    expect read_file_bytes("show/frames/{view}-0003.ppm") is none
  })
}

test "frames that can't be saved fail the command" {
  with_scene(light_lantern(), () => { expect run_scene("-o scene.json").exit_code == 1 })
}

test "one frame that can't be saved fails the command, though the others could be" {
  blocked = each("above-0001.ppm", "sky-0002.ppm")
  with_scene(light_lantern(), () => {
    write_file("show/{blocked}/file", "This makes a folder with the frame's name.")
    outcome = run_scene("--hours 1440 {small_frames}")
    expect outcome.exit_code == 1 and outcome.stderr.contains(blocked)
  })
}

test "a run replaces frames with the same names, and leaves other files" {
  with_scene(light_lantern(), () => {
    for frame in ["0000", "001"] { write_file("show/sky-{frame}.ppm", "earlier") }
    expect run_scene("--hours 9999 {small_frames}").exit_code == 0
    expect captions_of("sky", 0).top_left == "COMET LANTERN, NIGHT 0"
    expect read_file("show/sky-001.ppm") == "earlier"
  })
}

test "files that aren't frames, and all that's in folders below, are left alone" {
  report = """
    Rank  Night  Dust tail  Gas tail  From sun
       1      1      0.00°    18.48°    42.88°
       2      2      0.00°    18.24°    42.75°

    Nights lost within 15° of the sun: 0 of 2
    Grains: 408 released = 0 still tracked + 408 retired
    """
  others = [
    "sky-final.ppm", "sky-0003.png", "sky-003.ppm", "sky-+0003.ppm", "sky--0003.ppm",
    "Sky-0003.ppm", "my-sky-0003.ppm", "sky-0003.ppm.bak", "old/sky-0003.ppm", "sky-0004.ppm/file",
  ]

  with_scene(with_lifetime(circling, 0.0), () => {
    write_file("frames/sky-0002.ppm", "old")
    for name in others { write_file("frames/{name}", "mine") }
    expect_report(report, tiny_frames)
    expect read_file_bytes("frames/sky-0002.ppm") is some(frame) and frame.starts_with("P6")
    for name in others { expect read_file("frames/{name}") == "mine" }
  })
}

fn refusal_of(leftover: Str) -> CommandResult {
  advice = "Clear the old frames or choose another folder."
  CommandResult {
    exit_code: 1,
    stderr: "comet: the --out folder has {leftover}, which this run wouldn't replace. {advice}\n",
  }
}

test "a shorter run is refused a longer run's folder, and leaves it as it was" {
  with_scene(Scene { ..circling, nights: 4 }, () => {
    expect run_scene("--hours 12 {tiny_frames}").exit_code == 0
    earlier = List.filled_by(9, frame => read_file_bytes("frames/sky-000{frame}.ppm"))
    expect run_scene("--hours 24 {tiny_frames}") == refusal_of("above-0005.ppm")
    expect List.filled_by(9, frame => read_file_bytes("frames/sky-000{frame}.ppm")) == earlier
    expect run_scene("--hours 12 {tiny_frames}").exit_code == 0
  })
}

test "one frame that wouldn't be replaced is enough, however its number is written" {
  leftover = each("sky-0003.ppm", "above-10000.ppm", "sky-00001.ppm", "sky-{"9".repeat(30)}.ppm")
  with_scene(with_lifetime(circling, 0.0), () => {
    write_file("frames/sky-0002.ppm", "old")
    write_file("frames/{leftover}", "old")
    expect run_scene(tiny_frames) == refusal_of(leftover)
    expect read_file("frames/sky-0002.ppm") == "old" and read_file("frames/{leftover}") == "old"
    expect read_file("frames/above-0000.ppm") is none
  })
}

test "a run with no site saves no dome, and is refused a folder that has one" {
  with_scene(with_lifetime(circling, 0.0), () => {
    expect run_scene(tiny_frames).exit_code == 0
    expect read_file_bytes("frames/dome-0001.ppm") is none
    write_file("frames/dome-0001.ppm", "old")
    expect run_scene(tiny_frames) == refusal_of("dome-0001.ppm")
  })
}

type FewNights = Int where 1 <= it <= 3
type SomeHours = Int where 12 <= it <= 80
type FrameNumber = Int where 0 <= it <= 7
type Digits = Int where 4 <= it <= 5
type Prefix = above | sky | dome

test "a run either leaves a folder with only its own frames, or is refused and does nothing" (
  nights: FewNights,
  hours: SomeHours,
  frames: List<(Prefix, FrameNumber, Digits)>,
  has_site: Bool,
) {
  earlier = frames.map(((view, number, digits)) => "{view.name}-{number.zero_pad(digits)}.ppm")
  site = if has_site { Site { latitude_deg: 0.0 } } else { none }
  with_scene(Scene { ..circling, nights, site }, () => {
    options = "--hours {hours} --width 4 --height 4"
    fresh = run_scene("{options} --out fresh")
    expect fresh.exit_code == 0

    for name in earlier { write_file("used/{name}", "old") }
    outcome = run_scene("{options} --out used")
    leftovers = earlier.filter(name => read_file_bytes("fresh/{name}") is none)
    if leftovers.is_empty() {
      expect outcome == fresh
      for name in earlier {
        expect read_file_bytes("used/{name}") == read_file_bytes("fresh/{name}")
      }
    } else {
      expect leftovers.any(name => outcome == refusal_of(name))
      for name in earlier { expect read_file("used/{name}") == "old" }
      expect earlier.has("above-0000.ppm") or read_file_bytes("used/above-0000.ppm") is none
    }
  })
}
