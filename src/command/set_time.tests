// What --at does to the list and the captions. dome.tests has the sky that's drawn for it.
import server/scenarios
import /src/nucleus { Dust }
import /src/scene { Scene }
import /src/site { Site }
import ./runs {
  captions_of, expect_report, listed_nights, run_scene, small_frames, square_frames, with_scene,
}
import ./scenes { departing, excerpt, mcnaught, neowise }

with scenarios

// The twelve nights around NEOWISE's longest gas tail, from 52° north.
fn neowise_at_its_best() -> Scene {
  excerpt(neowise(Site { latitude_deg: 52.0 }), from_day: 75.0, nights: 12)
}

test "--at sets every night's time, and the minutes still count over the whole night" {
  report = """
    Rank  Night  Dust tail  Gas tail  From sun   Time  Altitude  Azimuth  Minutes
       1      3      0.00°    31.70°    28.96°  22:30    14.63°     337°      249
       2      4      0.00°    31.63°    30.46°  22:30    15.72°     334°      253
       3      2      0.00°    31.57°    27.57°  22:30    13.42°     340°      245
       4      5      0.00°    31.36°    32.09°  22:30    16.67°     331°      257
       5      1      0.00°    31.27°    26.31°  22:30    12.10°     342°      241
       6      6      0.00°    30.90°    33.81°  22:30    17.47°     328°      263
       7      7      0.00°    30.26°    35.62°  22:30    18.10°     325°      267
       8      8      0.00°    29.45°    37.49°  22:30    18.55°     322°      271
       9      9      0.00°    28.49°    39.38°  22:30    18.82°     318°      277
      10     10      0.00°    27.42°    41.28°  22:30    18.91°     315°      239
      11     11      0.00°    26.25°    43.16°  22:30    18.83°     312°      212
      12     12      0.00°    25.03°    44.98°  22:30    18.60°     309°      196

    Nights lost within 15° of the sun: 0 of 12
    Other nights out of sight: 0 of 12
    Grains: 3705 released = 0 still tracked + 3705 retired
    """
  with_scene(neowise_at_its_best(), () => expect_report(report, "--at 22:30 --top 12"))
}

test "--at may be after midnight" {
  report = """
    Rank  Night  Dust tail  Gas tail  From sun   Time  Altitude  Azimuth  Minutes
       1     34      0.00°    30.17°    24.09°  01:45    10.84°      20°      233
       2     33      0.00°    29.38°    23.11°  01:45    10.34°      22°      229
       3     32      0.00°    28.44°    22.17°  01:45     9.67°      24°      225
       4     31      0.00°    27.35°    21.26°  01:45     8.86°      26°       88
       5     30      0.00°    26.10°    20.36°  01:45     7.91°      28°       51

    Nights lost within 15° of the sun: 19 of 34
    Other nights out of sight: 8 of 34
    Grains: 22376 released = 0 still tracked + 22376 retired
    """
  scene = excerpt(neowise(Site { latitude_deg: 52.0 }), from_day: 40.0, nights: 34)
  with_scene(scene, () => expect_report(report, "--at 01:45 --top 5"))
}

test "--at may be the last minute of a polar night" {
  report = """
    Rank  Night  Dust tail  Gas tail  From sun   Time  Altitude  Azimuth  Minutes
       1      7      0.00°     4.75°    36.58°  11:59     5.54°      27°      555
       2      6      0.00°     4.68°    37.69°  11:59     6.21°      28°      871
       3      5      0.00°     4.62°    38.79°  11:59     6.88°      29°     1434

    Nights lost within 15° of the sun: 0 of 10
    Other nights out of sight: 3 of 10
    Grains: 930 released = 0 still tracked + 930 retired
    """
  scene = excerpt(neowise(Site { latitude_deg: -89.0 }), from_day: 20.0, nights: 10)
  with_scene(scene, () => expect_report(report, "--at 11:59 --top 3"))
}

test "with --at, the longer tail still ranks a night" {
  report = """
    Rank  Night  Dust tail  Gas tail  From sun   Time  Altitude  Azimuth  Minutes
       1      5     35.24°    31.36°    32.09°  23:30    12.92°     341°      257
       2      4     32.37°    31.63°    30.46°  23:30    12.41°     344°      253
       3      3     29.51°    31.70°    28.96°  23:30    11.76°     347°      249
       4      2     26.71°    31.57°    27.57°  23:30    10.96°     350°      245
       5      1     23.98°    31.27°    26.31°  23:30    10.03°     352°      241

    Nights lost within 15° of the sun: 0 of 5
    Other nights out of sight: 0 of 5
    Grains: 138042 released = 136274 still tracked + 1768 retired
    """
  dust = Dust { smallest_microns: 0.6, largest_microns: 30.0, grains_per_day: 500 }
  scene = Scene { ..neowise_at_its_best(), nights: 5, dust }
  with_scene(scene, () => expect_report(report, "--at 23:30"))
}

test "a night that isn't dark yet at --at is out of sight, though it has minutes" {
  // Night 3 has the longest tail, and it's dark from 21:56. Night 6 is dark from 21:49.
  with_scene(neowise_at_its_best(), () => {
    outcome = run_scene("--at 21:50 --hours 72 {small_frames}")
    expect listed_nights(outcome) == [6, 7, 8, 9, 10, 11, 12]
    expect outcome.stdout.contains("Other nights out of sight: 5 of 12\n")
    expect captions_of("sky", 1).top_right == "OUT OF SIGHT"
    expect captions_of("sky", 2).top_right == "BEST NIGHTS: NO. 1"

    expect run_scene("--at 21:30").stdout.starts_with("No night can be recommended.")
  })
}

test "the nights that are dark by --at move up the list, and keep their whole night's minutes" {
  report = """
    Rank  Night  Dust tail  Gas tail  From sun   Time  Altitude  Azimuth  Minutes
       1      6      0.00°    30.90°    33.81°  21:50    21.00°     322°      263
       2      7      0.00°    30.26°    35.62°  21:50    21.90°     319°      267
       3      8      0.00°    29.45°    37.49°  21:50    22.62°     315°      271

    Nights lost within 15° of the sun: 0 of 12
    Other nights out of sight: 5 of 12
    Grains: 3705 released = 0 still tracked + 3705 retired
    """
  with_scene(neowise_at_its_best(), () => expect_report(report, "--at 21:50 --top 3"))
}

test "a night whose head is too low at --at is out of sight, and gives up its place" {
  // Night 64 has the longest tail, and its five minutes are from 20:25.
  (time, nights, verdict) =
    each(("20:29", [64, 65], "BEST NIGHTS: NO. 1"), ("20:30", [65, 66], "OUT OF SIGHT"))
  with_scene(mcnaught(Site { latitude_deg: -34.0, dark_deg: 18.0, lowest_deg: 10.0 }), () => {
    outcome = run_scene("--at {time} --top 2 --hours {64 * 24} {square_frames}")
    expect listed_nights(outcome) == nights
    for view in ["sky", "dome"] { expect captions_of(view, 1).top_right == verdict }
    expect captions_of("dome", 1).bottom_right == time
  })
}

test "the horizon at --at cuts the dust tail, in the list and in every caption" {
  // Left to itself this night's time is 05:59, when the whole tail of 4.64° has risen.
  site = Site { latitude_deg: -22.0, dark_deg: 0.0, lowest_deg: 0.0 }
  with_scene(Scene { ..departing, site }, () => {
    expect run_scene("--at 05:07 {square_frames}").stdout.lines()[1]
      == "   1      1      3.17°    41.92°    24.43°  05:07     1.88°      75°       61"
    expect captions_of("sky", 1).bottom_left == "DUST 3.2°  GAS 41.9°  FROM SUN 24.4°"
    expect captions_of("dome", 1).bottom_left == "DUST 3.2°  GAS 41.9°"
  })
}
