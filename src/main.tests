// These tests run the real main on a simulated machine.
import server/scenarios { CommandResult, read_file, read_file_bytes, run_command, write_file }
import ./samples { light_lantern, light_lantern_json }

pub fn with_tool(steps: fn()) {
  scenarios.run(main, autostart: false, () => {
    write_file("scene.json", light_lantern_json())
    steps()
  })
}

test "a mistake gets a message and an exit code" with scenarios {
  with_tool(() => {
    expect run_command("x")
      == CommandResult { exit_code: 1, stderr: "comet: \"x\": no such file or folder\n" }
    expect run_command("scene.json --glare 181")
      == CommandResult { exit_code: 2, stderr: "comet: --glare: must be 0 to 180 (see --help)\n" }

    write_file("empty.json", `{}`)
    expect run_command("empty.json")
      == CommandResult { exit_code: 2, stderr: "comet: in the scene: \"nights\": is needed\n" }
  })
}

// The comet circles at 0.7 AU, where it releases 204.08 grains a day.
const circling_json = `
  {
    "nights": 2,
    "comet": { "perihelion_au": 0.7, "eccentricity": 0, "perihelion_argument_deg": 60 },
    "planet": { "perihelion_au": 1, "eccentricity": 0 },
    "dust": {
      "smallest_microns": 10, "largest_microns": 10,
      "grains_per_day": 100, "speed_m_s": 0, "lifetime_days": 10
    }
  }
  `

test "too many grains are refused before the folder is, with no list and no frame" with scenarios {
  // The steady release is 2,448 grains, so that outburst makes one too many.
  scene = each(
    circling_json.replace(": 100,", ": 1000000000,"),
    circling_json.replace(`"nights"`, `"outbursts": [{ "day": 1, "grains": 19997553 }], "nights"`),
  )

  stderr = "comet: in the scene: more than 20000000 grains would be released. "
    + "Reduce grains_per_day, lifetime_days or the outbursts.\n"
  with_tool(() => {
    write_file("scene.json", scene)
    write_file("frames/sky-0003.ppm", "old")
    for options in ["", "--out frames", "--out fresh"] {
      expect run_command("scene.json {options}") == CommandResult { exit_code: 2, stderr }
    }

    expect read_file_bytes("fresh/above-0000.ppm") is none
  })
}

// A real comet with no dust to measure, seen from the Earth.
fn real_comet_json(nights: Int, orbit: Str, earth_perihelion_day: F64) -> Text {
  """
    \{
      "nights": {nights},
      "comet": \{ {orbit} },
      "planet": \{
        "perihelion_au": 0.9833, "eccentricity": 0.0167, "perihelion_argument_deg": 102.9,
        "perihelion_day": {earth_perihelion_day}
      },
      "dust": \{
        "smallest_microns": 10, "largest_microns": 10, "grains_per_day": 100, "lifetime_days": 0
      }
    }
    """
}

const neowise_json = real_comet_json(
  110,
  `
    "perihelion_au": 0.2947, "eccentricity": 0.9992, "inclination_deg": 128.94,
    "ascending_node_deg": 61.01, "perihelion_argument_deg": 37.28, "perihelion_day": 63.68
    `,
  -117.5,
)

fn with_site(scene: Str, fields: Str) -> Text {
  scene.replace(`"nights"`, `"site": {` + fields + `}, "nights"`)
}

test "a site that's out of range is refused" with scenarios {
  stderr = "comet: in the scene: \"site.latitude_deg\": must be -89 to 89\n"
  with_tool(() => {
    write_file("scene.json", with_site(circling_json, `"latitude_deg": 89.5`))
    expect run_command("scene.json") == CommandResult { exit_code: 2, stderr }
  })
}

// Some nights of NEOWISE's show, which has those perihelia on days 63.68 and -117.5.
fn neowise_part(nights: Int, comet_day: F64, earth_day: F64, latitude: Int = 52) -> Text {
  part = neowise_json
    .replace("110", "{nights}")
    .replace("63.68", "{comet_day}")
    .replace("-117.5", "{earth_day}")
  with_site(part, "\"latitude_deg\": {latitude}")
}

test "a time that isn't HH:MM, from 00:00 to 23:59, is a wrong option" with scenarios {
  time = each(
    "24:00",
    "9:30",
    "22:60",
    "22:3",
    "2230",
    "22.30",
    "22:30:00",
    "022:30",
    "+9:30",
    "-1:30",
    "２２:３０",
    "",
  )
  stderr = "comet: --at must be HH:MM, from 00:00 to 23:59 (see --help)\n"
  with_tool(() => {
    write_file("scene.json", neowise_part(12, -11.32, -192.5))
    expect run_command("scene.json --at={time}") == CommandResult { exit_code: 2, stderr }
  })
}

test "--at with no site is refused before the folder is, with no list and no frame" with scenarios {
  stderr = "comet: --at needs a scene that has a site\n"
  with_tool(() => {
    write_file("scene.json", neowise_json)
    write_file("used/dome-0000.ppm", "old")
    for options in ["", "--out used", "--out frames"] {
      expect run_command("scene.json --at 22:30 {options}")
        == CommandResult { exit_code: 2, stderr }
    }

    expect read_file_bytes("frames/above-0000.ppm") is none
  })
}

test "the help gives --at" with scenarios {
  with_tool(() => { expect run_command("--help").stdout.contains("--at HH:MM") })
}
