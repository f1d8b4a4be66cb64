// These tests run the real main on a simulated machine.
import server/scenarios { CommandResult, read_file, read_file_bytes, run_command, write_file }
import ./command/runs { captions_of, small_frames, square_frames, tiny_frames }
import ./pictures { Captions, Picture }
import ./samples { light_lantern, light_lantern_json }

pub fn with_tool(steps: fn()) {
  scenarios.run(main, autostart: false, () => {
    write_file("scene.json", light_lantern_json())
    steps()
  })
}

test "a mistake gets a message and an exit code" with scenarios {
  with_tool(() => {
    expect run_command("x")
      == CommandResult { exit_code: 1, stderr: "comet: \"x\": no such file or folder\n" }
    expect run_command("scene.json --glare 181")
      == CommandResult { exit_code: 2, stderr: "comet: --glare: must be 0 to 180 (see --help)\n" }

    write_file("empty.json", `{}`)
    expect run_command("empty.json")
      == CommandResult { exit_code: 2, stderr: "comet: in the scene: \"nights\": is needed\n" }
  })
}

// The comet circles at 0.7 AU, where it releases 204.08 grains a day.
const circling_json = `
  {
    "nights": 2,
    "comet": { "perihelion_au": 0.7, "eccentricity": 0, "perihelion_argument_deg": 60 },
    "planet": { "perihelion_au": 1, "eccentricity": 0 },
    "dust": {
      "smallest_microns": 10, "largest_microns": 10,
      "grains_per_day": 100, "speed_m_s": 0, "lifetime_days": 10
    }
  }
  `

// The comet passed close to the sun 12 days before the show, and its dust trails back that way.
const departing_json = `
  {
    "nights": 1,
    "comet": {
      "perihelion_au": 0.1, "eccentricity": 1, "inclination_deg": 10,
      "perihelion_argument_deg": 260, "perihelion_day": -12
    },
    "planet": { "perihelion_au": 1, "eccentricity": 0 },
    "dust": {
      "smallest_microns": 10, "largest_microns": 10,
      "grains_per_day": 520, "speed_m_s": 0, "lifetime_days": 30
    }
  }
  `

fn angles_in(line: Str) -> List<F64> {
  line.words().filter_map(word => (try word.strip_suffix("°")).to_float())
}

test "too many grains are refused before the folder is, with no list and no frame" with scenarios {
  // The steady release is 2,448 grains, so that outburst makes one too many.
  scene = each(
    circling_json.replace(": 100,", ": 1000000000,"),
    circling_json.replace(`"nights"`, `"outbursts": [{ "day": 1, "grains": 19997553 }], "nights"`),
  )

  stderr = "comet: in the scene: more than 20000000 grains would be released. "
    + "Reduce grains_per_day, lifetime_days or the outbursts.\n"
  with_tool(() => {
    write_file("scene.json", scene)
    write_file("frames/sky-0003.ppm", "old")
    for options in ["", "--out frames", "--out fresh"] {
      expect run_command("scene.json {options}") == CommandResult { exit_code: 2, stderr }
    }

    expect read_file_bytes("fresh/above-0000.ppm") is none
  })
}

// A real comet with no dust to measure, seen from the Earth.
fn real_comet_json(nights: Int, orbit: Str, earth_perihelion_day: F64) -> Text {
  """
    \{
      "nights": {nights},
      "comet": \{ {orbit} },
      "planet": \{
        "perihelion_au": 0.9833, "eccentricity": 0.0167, "perihelion_argument_deg": 102.9,
        "perihelion_day": {earth_perihelion_day}
      },
      "dust": \{
        "smallest_microns": 10, "largest_microns": 10, "grains_per_day": 100, "lifetime_days": 0
      }
    }
    """
}

const neowise_json = real_comet_json(
  110,
  `
    "perihelion_au": 0.2947, "eccentricity": 0.9992, "inclination_deg": 128.94,
    "ascending_node_deg": 61.01, "perihelion_argument_deg": 37.28, "perihelion_day": 63.68
    `,
  -117.5,
)

const mcnaught_json = real_comet_json(
  90,
  `
    "perihelion_au": 0.1707, "eccentricity": 1, "inclination_deg": 77.84,
    "ascending_node_deg": 267.41, "perihelion_argument_deg": 155.97, "perihelion_day": 42.8
    `,
  33.5,
)

const hyakutake_json = real_comet_json(
  120,
  `
    "perihelion_au": 0.2302, "eccentricity": 0.9999, "inclination_deg": 124.92,
    "ascending_node_deg": 188.05, "perihelion_argument_deg": 130.17, "perihelion_day": 90.4
    `,
  -28.5,
)

fn with_site(scene: Str, fields: Str) -> Text {
  scene.replace(`"nights"`, `"site": {` + fields + `}, "nights"`)
}

test "a site that's out of range is refused" with scenarios {
  stderr = "comet: in the scene: \"site.latitude_deg\": must be -89 to 89\n"
  with_tool(() => {
    write_file("scene.json", with_site(circling_json, `"latitude_deg": 89.5`))
    expect run_command("scene.json") == CommandResult { exit_code: 2, stderr }
  })
}

const hale_bopp_json = real_comet_json(
  180,
  `
    "perihelion_au": 0.914, "eccentricity": 0.995, "inclination_deg": 89.43,
    "ascending_node_deg": 282.47, "perihelion_argument_deg": 130.59, "perihelion_day": 90.1
    `,
  2.0,
)

test "with a site, each frame gets a square dome, which replaces an older one" with scenarios {
  expected = """
    Rank  Night  Dust tail  Gas tail  From sun   Time  Altitude  Azimuth  Minutes
       1     83      0.00°     7.76°    44.32°  19:17    23.15°     313°      316
       2     82      0.00°     7.76°    44.53°  19:15    22.55°     313°      319
       3     84      0.00°     7.75°    44.09°  19:18    23.85°     312°      313

    Nights lost within 15° of the sun: 0 of 180
    Other nights out of sight: 48 of 180
    Grains: 13166 released = 0 still tracked + 13166 retired
    """
  with_tool(() => {
    write_file("scene.json", with_site(hale_bopp_json, `"latitude_deg": 45`))
    write_file("frames/dome-0002.ppm", "old")
    expect run_command("scene.json --top 3 --hours 2160 {tiny_frames}")
      == CommandResult { stdout: expected + "\n" }
    for frame in 0..=2 {
      expect read_file_bytes("frames/dome-000{frame}.ppm") is some(file)
        and file.strip_prefix("P6\n36 36\n255\n")?.size == 36 * 36 * 3
    }

    expect read_file_bytes("frames/dome-0003.ppm") is none
  })
}

test "a night's dome agrees with its row of the list" with scenarios {
  (scene, site) = each(
    (light_lantern_json(), `"latitude_deg": 35`),
    (neowise_json, `"latitude_deg": 52`),
    (mcnaught_json, `"latitude_deg": -34`),
    (hyakutake_json, `"latitude_deg": 20, "tilt_deg": 98`),
  )

  rank = each(1, 9)
  with_tool(() => {
    write_file("scene.json", with_site(scene, site))
    row = run_command("scene.json").stdout.lines()[rank]
    [_, night, _, _, _, time, ..] = row.words().list() else panic("a row has a time")
    [dust, gas, _, altitude, azimuth] = angles_in(row) else panic("a row has five angles")
    hours = 24 * (night.to_int() else panic("a night has a number"))
    expect run_command("scene.json --hours {hours} {square_frames}").exit_code == 0

    (sky, dome) = (captions_of("sky", 1), captions_of("dome", 1))
    expect dome.top_left == sky.top_left and dome.top_left.ends_with(", NIGHT {night}")
    expect dome.top_right == "BEST NIGHTS: NO. {rank}" and dome.bottom_right == time
    expect sky.bottom_left.starts_with(dome.bottom_left)
    lengths = angles_in(dome.bottom_left)
    expect lengths[0].is_near(dust, 0.0501) and lengths[1].is_near(gas, 0.0501)

    picture = Picture.parse(read_file_bytes("show/dome-0001.ppm") else panic("a frame is missing"))
    expect picture.color(picture.dome_place(altitude, azimuth)).all(level => level > 235)
  })
}

test "frame 0000 and a frame between nights have the time of a night that fell then"
    with scenarios {
  // Hyakutake races past the planet, so its time changes from one frame to the next.
  passing = with_site(hyakutake_json.replace("120", "1"), `"latitude_deg": 40`)
  with_tool(() => {
    write_file("scene.json", passing.replace("90.4", "38.5").replace("-28.5", "-80.5"))
    expect run_command("scene.json --hours 12 {square_frames}").exit_code == 0
    times = List.filled_by(3, frame => captions_of("dome", frame).bottom_right)
    expect Set.of(times).size == 3

    for frame, time in times {
      earlier = 1.0 - F64(frame) / 2.0
      write_file(
        "earlier.json",
        passing.replace("90.4", "{38.5 + earlier}").replace("-28.5", "{earlier - 80.5}"),
      )
      expect run_command("earlier.json").stdout.lines()[1].words().get(5) == time
    }
  })
}

// Some nights of NEOWISE's show, which has those perihelia on days 63.68 and -117.5.
fn neowise_part(nights: Int, comet_day: F64, earth_day: F64, latitude: Int = 52) -> Text {
  part = neowise_json
    .replace("110", "{nights}")
    .replace("63.68", "{comet_day}")
    .replace("-117.5", "{earth_day}")
  with_site(part, "\"latitude_deg\": {latitude}")
}

test "--at sets every night's time, and the minutes still count over the whole night"
    with scenarios {
  expected = """
    Rank  Night  Dust tail  Gas tail  From sun   Time  Altitude  Azimuth  Minutes
       1      3      0.00°    31.70°    28.96°  22:30    14.63°     337°      249
       2      4      0.00°    31.63°    30.46°  22:30    15.72°     334°      253
       3      2      0.00°    31.57°    27.57°  22:30    13.42°     340°      245
       4      5      0.00°    31.36°    32.09°  22:30    16.67°     331°      257
       5      1      0.00°    31.27°    26.31°  22:30    12.10°     342°      241
       6      6      0.00°    30.90°    33.81°  22:30    17.47°     328°      263
       7      7      0.00°    30.26°    35.62°  22:30    18.10°     325°      267
       8      8      0.00°    29.45°    37.49°  22:30    18.55°     322°      271
       9      9      0.00°    28.49°    39.38°  22:30    18.82°     318°      277
      10     10      0.00°    27.42°    41.28°  22:30    18.91°     315°      239
      11     11      0.00°    26.25°    43.16°  22:30    18.83°     312°      212
      12     12      0.00°    25.03°    44.98°  22:30    18.60°     309°      196

    Nights lost within 15° of the sun: 0 of 12
    Other nights out of sight: 0 of 12
    Grains: 3705 released = 0 still tracked + 3705 retired
    """
  with_tool(() => {
    write_file("scene.json", neowise_part(12, -11.32, -192.5))
    expect run_command("scene.json --at 22:30 --top 12")
      == CommandResult { stdout: expected + "\n" }
  })
}

test "--at may be after midnight" with scenarios {
  expected = """
    Rank  Night  Dust tail  Gas tail  From sun   Time  Altitude  Azimuth  Minutes
       1     34      0.00°    30.17°    24.09°  01:45    10.84°      20°      233
       2     33      0.00°    29.38°    23.11°  01:45    10.34°      22°      229
       3     32      0.00°    28.44°    22.17°  01:45     9.67°      24°      225
       4     31      0.00°    27.35°    21.26°  01:45     8.86°      26°       88
       5     30      0.00°    26.10°    20.36°  01:45     7.91°      28°       51

    Nights lost within 15° of the sun: 19 of 34
    Other nights out of sight: 8 of 34
    Grains: 22376 released = 0 still tracked + 22376 retired
    """
  with_tool(() => {
    write_file("scene.json", neowise_part(34, 23.68, -157.5))
    expect run_command("scene.json --at 01:45 --top 5") == CommandResult { stdout: expected + "\n" }
  })
}

test "with --at, the longer tail still ranks a night" with scenarios {
  expected = """
    Rank  Night  Dust tail  Gas tail  From sun   Time  Altitude  Azimuth  Minutes
       1      5     35.24°    31.36°    32.09°  23:30    12.92°     341°      257
       2      4     32.37°    31.63°    30.46°  23:30    12.41°     344°      253
       3      3     29.51°    31.70°    28.96°  23:30    11.76°     347°      249
       4      2     26.71°    31.57°    27.57°  23:30    10.96°     350°      245
       5      1     23.98°    31.27°    26.31°  23:30    10.03°     352°      241

    Nights lost within 15° of the sun: 0 of 5
    Other nights out of sight: 0 of 5
    Grains: 138042 released = 136274 still tracked + 1768 retired
    """
  scene = neowise_part(5, -11.32, -192.5)
    .replace(`10, "largest_microns": 10`, `0.6, "largest_microns": 30`)
    .replace(`100, "lifetime_days": 0`, "500")
  with_tool(() => {
    write_file("scene.json", scene)
    expect run_command("scene.json --at 23:30") == CommandResult { stdout: expected + "\n" }
  })
}

test "--at may be the last minute of a polar night" with scenarios {
  expected = """
    Rank  Night  Dust tail  Gas tail  From sun   Time  Altitude  Azimuth  Minutes
       1      7      0.00°     4.75°    36.58°  11:59     5.54°      27°      555
       2      6      0.00°     4.68°    37.69°  11:59     6.21°      28°      871
       3      5      0.00°     4.62°    38.79°  11:59     6.88°      29°     1434

    Nights lost within 15° of the sun: 0 of 10
    Other nights out of sight: 3 of 10
    Grains: 930 released = 0 still tracked + 930 retired
    """
  with_tool(() => {
    write_file("scene.json", neowise_part(10, 43.68, -137.5, latitude: -89))
    expect run_command("scene.json --at 11:59 --top 3") == CommandResult { stdout: expected + "\n" }
  })
}

test "a night that isn't dark yet at --at is out of sight, though it has minutes" with scenarios {
  // Night 3 has the longest tail, and it's dark from 21:56. Night 6 is dark from 21:49.
  with_tool(() => {
    write_file("scene.json", neowise_part(12, -11.32, -192.5))
    printed = run_command("scene.json --at 21:50 --hours 72 {small_frames}").stdout
    expect listed_nights(printed) == [6, 7, 8, 9, 10, 11, 12]
    expect printed.contains("Other nights out of sight: 5 of 12\n")
    expect captions_of("sky", 1).top_right == "OUT OF SIGHT"
    expect captions_of("sky", 2).top_right == "BEST NIGHTS: NO. 1"

    expect run_command("scene.json --at 21:30").stdout.starts_with("No night can be recommended.")
  })
}

test "a night whose head is too low at --at is out of sight, and gives up its place"
    with scenarios {
  // Night 64 has the longest tail, and its five minutes are from 20:25.
  (time, nights, verdict) =
    each(("20:29", [64, 65], "BEST NIGHTS: NO. 1"), ("20:30", [65, 66], "OUT OF SIGHT"))
  site = `"latitude_deg": -34, "dark_deg": 18, "lowest_deg": 10`
  with_tool(() => {
    write_file("scene.json", with_site(mcnaught_json, site))
    outcome = run_command("scene.json --at {time} --top 2 --hours {64 * 24} {square_frames}")
    expect listed_nights(outcome.stdout) == nights
    for view in ["sky", "dome"] { expect captions_of(view, 1).top_right == verdict }
    expect captions_of("dome", 1).bottom_right == time
  })
}

fn listed_nights(printed: Str) -> List<Int> {
  printed.lines()
    .filter(line => line.contains("°  "))
    .filter_map(row => (try row.words().get(1)).to_int())
}

test "the horizon at --at cuts the dust tail, in the list and in every caption" with scenarios {
  // Left to itself this night's time is 05:59, when the whole tail of 4.64° has risen.
  site = `"latitude_deg": -22, "dark_deg": 0, "lowest_deg": 0`
  with_tool(() => {
    write_file("scene.json", with_site(departing_json, site))
    expect run_command("scene.json --at 05:07 {square_frames}").stdout.lines()[1]
      == "   1      1      3.17°    41.92°    24.43°  05:07     1.88°      75°       61"
    expect captions_of("sky", 1).bottom_left == "DUST 3.2°  GAS 41.9°  FROM SUN 24.4°"
    expect captions_of("dome", 1).bottom_left == "DUST 3.2°  GAS 41.9°"
  })
}

// Hyakutake races past the planet in these six nights, which start `delay` days later.
fn hyakutake_passing(delay: F64 = 0.0) -> Text {
  part = hyakutake_json
    .replace("120", "6")
    .replace("90.4", "{39.4 + delay}")
    .replace("-28.5", "{delay - 79.5}")
  with_site(part, `"latitude_deg": 40`)
}

test "every dome shows the sky at --at, even frame 0000 and one between nights" with scenarios {
  expected = """
    Rank  Night  Dust tail  Gas tail  From sun   Time  Altitude  Azimuth  Minutes
       1      6      0.00°    63.53°    72.83°  00:00    24.63°     342°      569
       2      5      0.00°    62.49°    80.38°  00:00    32.59°     346°      571
       3      4      0.00°    58.54°    90.43°  00:00    43.03°     353°      575
       4      3      0.00°    51.12°   103.20°  00:00    55.44°       7°      577
       5      2      0.00°    41.29°   117.22°  00:00    65.33°      39°      579
       6      1      0.00°    32.04°   129.06°  00:00    64.37°      81°      583

    Nights lost within 15° of the sun: 0 of 6
    Other nights out of sight: 0 of 6
    Grains: 571 released = 0 still tracked + 571 retired
    """
  with_tool(() => {
    write_file("scene.json", hyakutake_passing())
    expect run_command("scene.json --at 00:00 --out show --hours 60 --width 540")
      == CommandResult { stdout: expected + "\n" }
    for view in ["above", "sky", "dome"] {
      expect read_file_bytes("show/{view}-0002.ppm") is not none
      expect read_file_bytes("show/{view}-0003.ppm") is none
    }

    for frame in 0..=2 {
      // In this show the frame's moment is night 6, which is the best.
      write_file("moved.json", hyakutake_passing(6.0 - 2.5 * F64(frame)))
      row = run_command("moved.json --at 00:00").stdout.lines()[1]
      [_, _, _, altitude, azimuth] = angles_in(row) else panic("a row has five angles")
      dome =
        Picture.parse(read_file_bytes("show/dome-000{frame}.ppm") else panic("a frame is missing"))
      expect dome.captions(1).bottom_right == "00:00"
      expect dome.color(dome.dome_place(altitude, azimuth)).all(level => level > 235)
    }
  })
}

test "a time that isn't HH:MM, from 00:00 to 23:59, is a wrong option" with scenarios {
  time = each(
    "24:00",
    "9:30",
    "22:60",
    "22:3",
    "2230",
    "22.30",
    "22:30:00",
    "022:30",
    "+9:30",
    "-1:30",
    "２２:３０",
    "",
  )
  stderr = "comet: --at must be HH:MM, from 00:00 to 23:59 (see --help)\n"
  with_tool(() => {
    write_file("scene.json", neowise_part(12, -11.32, -192.5))
    expect run_command("scene.json --at={time}") == CommandResult { exit_code: 2, stderr }
  })
}

test "--at with no site is refused before the folder is, with no list and no frame" with scenarios {
  stderr = "comet: --at needs a scene that has a site\n"
  with_tool(() => {
    write_file("scene.json", neowise_json)
    write_file("used/dome-0000.ppm", "old")
    for options in ["", "--out used", "--out frames"] {
      expect run_command("scene.json --at 22:30 {options}")
        == CommandResult { exit_code: 2, stderr }
    }

    expect read_file_bytes("frames/above-0000.ppm") is none
  })
}

test "the help gives --at" with scenarios {
  with_tool(() => { expect run_command("--help").stdout.contains("--at HH:MM") })
}
