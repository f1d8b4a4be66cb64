// These tests run the real main on a simulated machine, with a wrong command line or scene. Those
// in command/ try the runs that get further.
import server/scenarios { CommandResult, read_file_bytes, run_command, write_file }
import ./command/runs { run_scene, with_scene }
import ./command/scenes { circling, neowise }
import ./nucleus { Dust, Outburst }
import ./samples { with_field }
import ./site { Site }

with scenarios

// Only this file can name main.
pub fn with_tool(steps: fn()) { scenarios.run(main, autostart: false, steps) }

fn refusal(exit_code: Int, message: Str) -> CommandResult {
  CommandResult { exit_code, stderr: "comet: {message}\n" }
}

test "a mistake gets a message and an exit code" {
  with_scene(circling, () => {
    expect run_command("x") == refusal(1, `"x": no such file or folder`)
    expect run_command("missing.json") == refusal(1, `"missing.json": no such file or folder`)
    expect run_scene("--out frames --width 8193")
      == refusal(2, "--width must be 1 to 8192 (see --help)")
    expect run_scene("--glare 181") == refusal(2, "--glare: must be 0 to 180 (see --help)")

    write_file("empty.json", `{}`)
    expect run_command("empty.json") == refusal(2, `in the scene: "nights": is needed`)
  })
}

test "a field that's out of range or unknown is refused" {
  (field, value, message) = each(
    ("site.latitude_deg", "89.5", `"site.latitude_deg": must be -89 to 89`),
    ("gas_tail", "1", "line 1: gas_tail isn't allowed here. Did you mean gas_tail_au?"),
    (
      "outbursts",
      `[{ "day": 4, "grains": 10 }]`,
      "each outburst's day must come before the last night",
    ),
  )

  with_tool(() => {
    write_file("scene.json", with_field(json.encode(Scene { ..circling, nights: 4 }), field, value))
    expect run_scene() == refusal(2, "in the scene: {message}")
  })
}

test "too many grains are refused before the folder is, with no list and no frame" {
  // The steady release is 2,448 grains, so that outburst makes one too many.
  scene = each(
    Scene { ..circling, dust: Dust { ..circling.dust, grains_per_day: 1_000_000_000 } },
    Scene { ..circling, outbursts: [Outburst { day: 1.0, grains: 19_997_553 }] },
  )

  message = "in the scene: more than 20000000 grains would be released. "
    + "Reduce grains_per_day, lifetime_days or the outbursts."
  with_scene(scene, () => {
    write_file("frames/sky-0003.ppm", "old")
    for options in ["", "--out frames", "--out fresh"] {
      expect run_scene(options) == refusal(2, message)
    }

    expect read_file_bytes("fresh/above-0000.ppm") is none
  })
}

test "a time that isn't HH:MM, from 00:00 to 23:59, is a wrong option" {
  time = each(
    "24:00",
    "9:30",
    "22:60",
    "22:3",
    "2230",
    "22.30",
    "22:30:00",
    "022:30",
    "+9:30",
    "-1:30",
    "２２:３０",
    "",
  )

  with_scene(neowise(Site { latitude_deg: 52.0 }), () => {
    expect run_scene("--at={time}")
      == refusal(2, "--at must be HH:MM, from 00:00 to 23:59 (see --help)")
  })
}

test "--at with no site is refused before the folder is, with no list and no frame" {
  with_scene(neowise(site: none), () => {
    write_file("used/dome-0000.ppm", "old")
    for options in ["", "--out used", "--out frames"] {
      expect run_scene("--at 22:30 {options}") == refusal(2, "--at needs a scene that has a site")
    }

    expect read_file_bytes("frames/above-0000.ppm") is none
  })
}

test "the help gives --at" {
  with_tool(() => { expect run_command("--help").stdout.contains("--at HH:MM") })
}
