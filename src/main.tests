// These tests run the real main on a simulated machine.
import server/scenarios { CommandResult, read_file, read_file_bytes, run_command, write_file }
import ./command/runs { captions_of, small_frames, square_frames }
import ./samples { light_lantern, light_lantern_json }

pub fn with_tool(steps: fn()) {
  scenarios.run(main, autostart: false, () => {
    write_file("scene.json", light_lantern_json())
    steps()
  })
}

test "a mistake gets a message and an exit code" with scenarios {
  with_tool(() => {
    expect run_command("x")
      == CommandResult { exit_code: 1, stderr: "comet: \"x\": no such file or folder\n" }
    expect run_command("scene.json --glare 181")
      == CommandResult { exit_code: 2, stderr: "comet: --glare: must be 0 to 180 (see --help)\n" }

    write_file("empty.json", `{}`)
    expect run_command("empty.json")
      == CommandResult { exit_code: 2, stderr: "comet: in the scene: \"nights\": is needed\n" }
  })
}

// The comet circles at 0.7 AU, where it releases 204.08 grains a day.
const circling_json = `
  {
    "nights": 2,
    "comet": { "perihelion_au": 0.7, "eccentricity": 0, "perihelion_argument_deg": 60 },
    "planet": { "perihelion_au": 1, "eccentricity": 0 },
    "dust": {
      "smallest_microns": 10, "largest_microns": 10,
      "grains_per_day": 100, "speed_m_s": 0, "lifetime_days": 10
    }
  }
  `

// The comet passed close to the sun 12 days before the show, and its dust trails back that way.
const departing_json = `
  {
    "nights": 1,
    "comet": {
      "perihelion_au": 0.1, "eccentricity": 1, "inclination_deg": 10,
      "perihelion_argument_deg": 260, "perihelion_day": -12
    },
    "planet": { "perihelion_au": 1, "eccentricity": 0 },
    "dust": {
      "smallest_microns": 10, "largest_microns": 10,
      "grains_per_day": 520, "speed_m_s": 0, "lifetime_days": 30
    }
  }
  `

test "too many grains are refused before the folder is, with no list and no frame" with scenarios {
  // The steady release is 2,448 grains, so that outburst makes one too many.
  scene = each(
    circling_json.replace(": 100,", ": 1000000000,"),
    circling_json.replace(`"nights"`, `"outbursts": [{ "day": 1, "grains": 19997553 }], "nights"`),
  )

  stderr = "comet: in the scene: more than 20000000 grains would be released. "
    + "Reduce grains_per_day, lifetime_days or the outbursts.\n"
  with_tool(() => {
    write_file("scene.json", scene)
    write_file("frames/sky-0003.ppm", "old")
    for options in ["", "--out frames", "--out fresh"] {
      expect run_command("scene.json {options}") == CommandResult { exit_code: 2, stderr }
    }

    expect read_file_bytes("fresh/above-0000.ppm") is none
  })
}

// A real comet with no dust to measure, seen from the Earth.
fn real_comet_json(nights: Int, orbit: Str, earth_perihelion_day: F64) -> Text {
  """
    \{
      "nights": {nights},
      "comet": \{ {orbit} },
      "planet": \{
        "perihelion_au": 0.9833, "eccentricity": 0.0167, "perihelion_argument_deg": 102.9,
        "perihelion_day": {earth_perihelion_day}
      },
      "dust": \{
        "smallest_microns": 10, "largest_microns": 10, "grains_per_day": 100, "lifetime_days": 0
      }
    }
    """
}

const neowise_json = real_comet_json(
  110,
  `
    "perihelion_au": 0.2947, "eccentricity": 0.9992, "inclination_deg": 128.94,
    "ascending_node_deg": 61.01, "perihelion_argument_deg": 37.28, "perihelion_day": 63.68
    `,
  -117.5,
)

const mcnaught_json = real_comet_json(
  90,
  `
    "perihelion_au": 0.1707, "eccentricity": 1, "inclination_deg": 77.84,
    "ascending_node_deg": 267.41, "perihelion_argument_deg": 155.97, "perihelion_day": 42.8
    `,
  33.5,
)

fn with_site(scene: Str, fields: Str) -> Text {
  scene.replace(`"nights"`, `"site": {` + fields + `}, "nights"`)
}

test "a site that's out of range is refused" with scenarios {
  stderr = "comet: in the scene: \"site.latitude_deg\": must be -89 to 89\n"
  with_tool(() => {
    write_file("scene.json", with_site(circling_json, `"latitude_deg": 89.5`))
    expect run_command("scene.json") == CommandResult { exit_code: 2, stderr }
  })
}

// Some nights of NEOWISE's show, which has those perihelia on days 63.68 and -117.5.
fn neowise_part(nights: Int, comet_day: F64, earth_day: F64, latitude: Int = 52) -> Text {
  part = neowise_json
    .replace("110", "{nights}")
    .replace("63.68", "{comet_day}")
    .replace("-117.5", "{earth_day}")
  with_site(part, "\"latitude_deg\": {latitude}")
}

test "--at sets every night's time, and the minutes still count over the whole night"
    with scenarios {
  expected = """
    Rank  Night  Dust tail  Gas tail  From sun   Time  Altitude  Azimuth  Minutes
       1      3      0.00°    31.70°    28.96°  22:30    14.63°     337°      249
       2      4      0.00°    31.63°    30.46°  22:30    15.72°     334°      253
       3      2      0.00°    31.57°    27.57°  22:30    13.42°     340°      245
       4      5      0.00°    31.36°    32.09°  22:30    16.67°     331°      257
       5      1      0.00°    31.27°    26.31°  22:30    12.10°     342°      241
       6      6      0.00°    30.90°    33.81°  22:30    17.47°     328°      263
       7      7      0.00°    30.26°    35.62°  22:30    18.10°     325°      267
       8      8      0.00°    29.45°    37.49°  22:30    18.55°     322°      271
       9      9      0.00°    28.49°    39.38°  22:30    18.82°     318°      277
      10     10      0.00°    27.42°    41.28°  22:30    18.91°     315°      239
      11     11      0.00°    26.25°    43.16°  22:30    18.83°     312°      212
      12     12      0.00°    25.03°    44.98°  22:30    18.60°     309°      196

    Nights lost within 15° of the sun: 0 of 12
    Other nights out of sight: 0 of 12
    Grains: 3705 released = 0 still tracked + 3705 retired
    """
  with_tool(() => {
    write_file("scene.json", neowise_part(12, -11.32, -192.5))
    expect run_command("scene.json --at 22:30 --top 12")
      == CommandResult { stdout: expected + "\n" }
  })
}

test "--at may be after midnight" with scenarios {
  expected = """
    Rank  Night  Dust tail  Gas tail  From sun   Time  Altitude  Azimuth  Minutes
       1     34      0.00°    30.17°    24.09°  01:45    10.84°      20°      233
       2     33      0.00°    29.38°    23.11°  01:45    10.34°      22°      229
       3     32      0.00°    28.44°    22.17°  01:45     9.67°      24°      225
       4     31      0.00°    27.35°    21.26°  01:45     8.86°      26°       88
       5     30      0.00°    26.10°    20.36°  01:45     7.91°      28°       51

    Nights lost within 15° of the sun: 19 of 34
    Other nights out of sight: 8 of 34
    Grains: 22376 released = 0 still tracked + 22376 retired
    """
  with_tool(() => {
    write_file("scene.json", neowise_part(34, 23.68, -157.5))
    expect run_command("scene.json --at 01:45 --top 5") == CommandResult { stdout: expected + "\n" }
  })
}

test "with --at, the longer tail still ranks a night" with scenarios {
  expected = """
    Rank  Night  Dust tail  Gas tail  From sun   Time  Altitude  Azimuth  Minutes
       1      5     35.24°    31.36°    32.09°  23:30    12.92°     341°      257
       2      4     32.37°    31.63°    30.46°  23:30    12.41°     344°      253
       3      3     29.51°    31.70°    28.96°  23:30    11.76°     347°      249
       4      2     26.71°    31.57°    27.57°  23:30    10.96°     350°      245
       5      1     23.98°    31.27°    26.31°  23:30    10.03°     352°      241

    Nights lost within 15° of the sun: 0 of 5
    Other nights out of sight: 0 of 5
    Grains: 138042 released = 136274 still tracked + 1768 retired
    """
  scene = neowise_part(5, -11.32, -192.5)
    .replace(`10, "largest_microns": 10`, `0.6, "largest_microns": 30`)
    .replace(`100, "lifetime_days": 0`, "500")
  with_tool(() => {
    write_file("scene.json", scene)
    expect run_command("scene.json --at 23:30") == CommandResult { stdout: expected + "\n" }
  })
}

test "--at may be the last minute of a polar night" with scenarios {
  expected = """
    Rank  Night  Dust tail  Gas tail  From sun   Time  Altitude  Azimuth  Minutes
       1      7      0.00°     4.75°    36.58°  11:59     5.54°      27°      555
       2      6      0.00°     4.68°    37.69°  11:59     6.21°      28°      871
       3      5      0.00°     4.62°    38.79°  11:59     6.88°      29°     1434

    Nights lost within 15° of the sun: 0 of 10
    Other nights out of sight: 3 of 10
    Grains: 930 released = 0 still tracked + 930 retired
    """
  with_tool(() => {
    write_file("scene.json", neowise_part(10, 43.68, -137.5, latitude: -89))
    expect run_command("scene.json --at 11:59 --top 3") == CommandResult { stdout: expected + "\n" }
  })
}

test "a night that isn't dark yet at --at is out of sight, though it has minutes" with scenarios {
  // Night 3 has the longest tail, and it's dark from 21:56. Night 6 is dark from 21:49.
  with_tool(() => {
    write_file("scene.json", neowise_part(12, -11.32, -192.5))
    printed = run_command("scene.json --at 21:50 --hours 72 {small_frames}").stdout
    expect listed_nights(printed) == [6, 7, 8, 9, 10, 11, 12]
    expect printed.contains("Other nights out of sight: 5 of 12\n")
    expect captions_of("sky", 1).top_right == "OUT OF SIGHT"
    expect captions_of("sky", 2).top_right == "BEST NIGHTS: NO. 1"

    expect run_command("scene.json --at 21:30").stdout.starts_with("No night can be recommended.")
  })
}

test "a night whose head is too low at --at is out of sight, and gives up its place"
    with scenarios {
  // Night 64 has the longest tail, and its five minutes are from 20:25.
  (time, nights, verdict) =
    each(("20:29", [64, 65], "BEST NIGHTS: NO. 1"), ("20:30", [65, 66], "OUT OF SIGHT"))
  site = `"latitude_deg": -34, "dark_deg": 18, "lowest_deg": 10`
  with_tool(() => {
    write_file("scene.json", with_site(mcnaught_json, site))
    outcome = run_command("scene.json --at {time} --top 2 --hours {64 * 24} {square_frames}")
    expect listed_nights(outcome.stdout) == nights
    for view in ["sky", "dome"] { expect captions_of(view, 1).top_right == verdict }
    expect captions_of("dome", 1).bottom_right == time
  })
}

fn listed_nights(printed: Str) -> List<Int> {
  printed.lines()
    .filter(line => line.contains("°  "))
    .filter_map(row => (try row.words().get(1)).to_int())
}

test "the horizon at --at cuts the dust tail, in the list and in every caption" with scenarios {
  // Left to itself this night's time is 05:59, when the whole tail of 4.64° has risen.
  site = `"latitude_deg": -22, "dark_deg": 0, "lowest_deg": 0`
  with_tool(() => {
    write_file("scene.json", with_site(departing_json, site))
    expect run_command("scene.json --at 05:07 {square_frames}").stdout.lines()[1]
      == "   1      1      3.17°    41.92°    24.43°  05:07     1.88°      75°       61"
    expect captions_of("sky", 1).bottom_left == "DUST 3.2°  GAS 41.9°  FROM SUN 24.4°"
    expect captions_of("dome", 1).bottom_left == "DUST 3.2°  GAS 41.9°"
  })
}

test "a time that isn't HH:MM, from 00:00 to 23:59, is a wrong option" with scenarios {
  time = each(
    "24:00",
    "9:30",
    "22:60",
    "22:3",
    "2230",
    "22.30",
    "22:30:00",
    "022:30",
    "+9:30",
    "-1:30",
    "２２:３０",
    "",
  )
  stderr = "comet: --at must be HH:MM, from 00:00 to 23:59 (see --help)\n"
  with_tool(() => {
    write_file("scene.json", neowise_part(12, -11.32, -192.5))
    expect run_command("scene.json --at={time}") == CommandResult { exit_code: 2, stderr }
  })
}

test "--at with no site is refused before the folder is, with no list and no frame" with scenarios {
  stderr = "comet: --at needs a scene that has a site\n"
  with_tool(() => {
    write_file("scene.json", neowise_json)
    write_file("used/dome-0000.ppm", "old")
    for options in ["", "--out used", "--out frames"] {
      expect run_command("scene.json --at 22:30 {options}")
        == CommandResult { exit_code: 2, stderr }
    }

    expect read_file_bytes("frames/above-0000.ppm") is none
  })
}

test "the help gives --at" with scenarios {
  with_tool(() => { expect run_command("--help").stdout.contains("--at HH:MM") })
}
