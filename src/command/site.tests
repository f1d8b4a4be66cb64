// What a site adds to the list and the captions, at each night's best time.
import server/scenarios
import /src/scene { Scene }
import /src/site { Site }
import ./runs { captions_of, expect_report, run_scene, small_frames, square_frames, with_scene }
import ./scenes { departing, hyakutake, mcnaught, neowise }

with scenarios

test "from a site, the list says when and where to look, in the evening or the morning" {
  report = """
    Rank  Night  Dust tail  Gas tail  From sun   Time  Altitude  Azimuth  Minutes
       1     78      0.00°    31.70°    28.96°  21:56    16.90°     332°      249
       2     79      0.00°    31.63°    30.46°  21:54    18.37°     329°      253
       3     77      0.00°    31.57°    27.57°  21:58    15.34°     334°      245
       4     80      0.00°    31.36°    32.09°  21:52    19.75°     325°      257
       5     76      0.00°    31.27°    26.31°  22:00    13.72°     337°      241
       6     81      0.00°    30.90°    33.81°  21:49    21.09°     322°      263
       7     75      0.00°    30.80°    25.16°  22:02    12.05°     339°      237
       8     82      0.00°    30.26°    35.62°  21:47    22.21°     318°      267
       9     74      0.00°    30.17°    24.09°  01:56    11.44°      22°      233
      10     83      0.00°    29.45°    37.49°  21:45    23.17°     315°      271
      11     73      0.00°    29.38°    23.11°  01:54    10.88°      24°      229
      12     84      0.00°    28.49°    39.38°  21:42    24.08°     311°      277

    Nights lost within 15° of the sun: 19 of 110
    Other nights out of sight: 48 of 110
    Grains: 32796 released = 0 still tracked + 32796 retired
    """
  with_scene(neowise(Site { latitude_deg: 52.0 }), () => expect_report(report, "--top 12"))
}

test "McNaught can't be seen from 52° north, and a night in the glare counts only as that" {
  report = """
    No night can be recommended.

    Nights lost within 15° of the sun: 36 of 90
    Other nights out of sight: 54 of 90
    Grains: 47399 released = 0 still tracked + 47399 retired
    """
  with_scene(mcnaught(Site { latitude_deg: 52.0 }), () => expect_report(report))
}

test "a southern site has its own limits for the dark and the head's height" {
  report = """
    Rank  Night  Dust tail  Gas tail  From sun   Time  Altitude  Azimuth  Minutes
       1     64      0.00°    11.52°    37.05°  20:25    10.45°     210°        5
       2     65      0.00°    10.92°    37.87°  20:24    10.79°     210°        8
       3     66      0.00°    10.36°    38.66°  20:23    11.10°     209°       11

    Nights lost within 20° of the sun: 50 of 90
    Other nights out of sight: 13 of 90
    Grains: 47399 released = 0 still tracked + 47399 retired
    """
  site = Site { latitude_deg: -34.0, dark_deg: 18.0, lowest_deg: 10.0 }
  with_scene(mcnaught(site), () => expect_report(report, "--glare 20 --top 3"))
}

test "a planet may be tilted past its side" {
  report = """
    Rank  Night  Dust tail  Gas tail  From sun   Time  Altitude  Azimuth  Minutes
       1     57      0.00°    63.53°    72.83°  04:54    59.35°      58°      265
       2     58      0.00°    62.62°    67.12°  04:52    52.86°      55°      243
       3     56      0.00°    62.49°    80.38°  04:56    67.86°      65°      290
       4     59      0.00°    60.58°    62.65°  04:51    48.05°      54°      226
       5     55      0.00°    58.54°    90.43°  04:57    78.07°      87°      318
       6     60      0.00°    57.95°    59.04°  04:49    44.07°      52°      210
       7     61      0.00°    55.09°    56.01°  04:47    40.83°      52°      196
       8     62      0.00°    52.25°    53.41°  04:45    38.12°      51°      184

    Nights lost within 15° of the sun: 13 of 120
    Other nights out of sight: 23 of 120
    Grains: 38718 released = 0 still tracked + 38718 retired
    """
  site = Site { latitude_deg: 20.0, tilt_deg: 98.0 }
  with_scene(hyakutake(site), () => expect_report(report, "--top 8"))
}

test "dust below the horizon is tracked, but isn't part of the tail in the list or a frame" {
  report = """
    Rank  Night  Dust tail  Gas tail  From sun   Time  Altitude  Azimuth  Minutes
       1      1      3.17°    41.92°    24.43°  05:07     1.88°      75°        4

    Nights lost within 15° of the sun: 0 of 1
    Other nights out of sight: 0 of 1
    Grains: 310116 released = 308908 still tracked + 1208 retired
    """
  with_scene(Scene { ..departing, site: Site { latitude_deg: -22.0, lowest_deg: 1.0 } }, () => {
    expect_report(report, small_frames)
    expect captions_of("sky", 1).bottom_left == "DUST 3.2°  GAS 41.9°  FROM SUN 24.4°"
  })
}

test "a frame says that it's out of sight, unless it's lost in the glare" {
  // McNaught is in the glare on night 43, and at its best from the south on night 64.
  (latitude_deg, hours, verdict) = each(
    (52.0, 43 * 24, "LOST IN THE GLARE"),
    (52.0, 64 * 24, "OUT OF SIGHT"),
    (52.0, 64 * 24 + 12, "OUT OF SIGHT"),
    (-34.0, 63 * 24, "OUT OF SIGHT"),
    (-34.0, 63 * 24 + 20, ""),
    (-34.0, 64 * 24, "BEST NIGHTS: NO. 1"),
  )

  with_scene(mcnaught(Site { latitude_deg, dark_deg: 18.0, lowest_deg: 10.3 }), () => {
    expect run_scene("--hours {hours} {square_frames}").exit_code == 0
    for view in ["sky", "dome"] { expect captions_of(view, 1).top_right == verdict }
  })
}
