// That the saved domes agree with the list.
import server/scenarios { read_file_bytes, write_file }
import /src/pictures { Picture }
import /src/samples { light_lantern }
import /src/scene { Scene }
import /src/site { Site }
import ./runs {
  Row, captions_of, expect_angles, expect_report, picture_of, rows_of, run_scene, set_scene,
  square_frames, tiny_frames, with_scene,
}
import ./scenes { excerpt, hale_bopp, hyakutake, mcnaught, neowise }

with scenarios

test "with a site, each frame gets a square dome, which replaces an older one" {
  report = """
    Rank  Night  Dust tail  Gas tail  From sun   Time  Altitude  Azimuth  Minutes
       1     83      0.00°     7.76°    44.32°  19:17    23.15°     313°      316
       2     82      0.00°     7.76°    44.53°  19:15    22.55°     313°      319
       3     84      0.00°     7.75°    44.09°  19:18    23.85°     312°      313

    Nights lost within 15° of the sun: 0 of 180
    Other nights out of sight: 48 of 180
    Grains: 13166 released = 0 still tracked + 13166 retired
    """
  with_scene(hale_bopp(Site { latitude_deg: 45.0 }), () => {
    write_file("frames/dome-0002.ppm", "old")
    expect_report(report, "--top 3 --hours 2160 {tiny_frames}")
    for frame in 0..=2 {
      expect read_file_bytes("frames/dome-000{frame}.ppm") is some(file)
        and file.strip_prefix("P6\n36 36\n255\n")?.size == 36 * 36 * 3
    }

    expect read_file_bytes("frames/dome-0003.ppm") is none
  })
}

// The dome is white at the row's altitude and azimuth.
fn shows_head(dome: Picture, row: Row) -> Bool {
  dome.color(dome.dome_place(row.altitude(), row.azimuth())).all(level => level > 235)
}

test "a night's dome agrees with its row of the list" {
  scene = each(
    Scene { ..light_lantern(), site: Site { latitude_deg: 35.0 } },
    neowise(Site { latitude_deg: 52.0 }),
    mcnaught(Site { latitude_deg: -34.0 }),
    hyakutake(Site { latitude_deg: 20.0, tilt_deg: 98.0 }),
  )

  rank = each(1, 9)
  with_scene(scene, () => {
    row = rows_of(run_scene())[rank - 1]
    expect run_scene("--hours {24 * row.night()} {square_frames}").exit_code == 0

    (sky, dome) = (captions_of("sky", 1), captions_of("dome", 1))
    expect dome.top_left == sky.top_left and dome.top_left.ends_with(", NIGHT {row.night()}")
    expect dome.top_right == "BEST NIGHTS: NO. {rank}" and dome.bottom_right == row.time()
    expect sky.bottom_left.starts_with(dome.bottom_left)
    expect_angles(dome.bottom_left, [row.dust_tail(), row.gas_tail()])
    expect shows_head(picture_of("dome", 1), row)
  })
}

// The comet moves so fast that its time and its place change from one frame to the next.
fn flyby(from_day: F64, nights: Int) -> Scene {
  excerpt(hyakutake(Site { latitude_deg: 40.0 }), from_day, nights)
}

test "frame 0000 and a frame between nights have the time of a night that fell then" {
  with_scene(flyby(from_day: 52.0, nights: 1), () => {
    expect run_scene("--hours 12 {square_frames}").exit_code == 0
    times = List.filled_by(3, frame => captions_of("dome", frame).bottom_right)
    expect Set.of(times).size == 3

    for frame, time in times {
      // In this show the frame's moment is night 1.
      set_scene(flyby(from_day: 51.0 + 0.5 * F64(frame), nights: 1))
      expect rows_of(run_scene())[0].time() == time
    }
  })
}

test "every dome shows the sky at --at, even frame 0000 and one between nights" {
  report = """
    Rank  Night  Dust tail  Gas tail  From sun   Time  Altitude  Azimuth  Minutes
       1      6      0.00°    63.53°    72.83°  00:00    24.63°     342°      569
       2      5      0.00°    62.49°    80.38°  00:00    32.59°     346°      571
       3      4      0.00°    58.54°    90.43°  00:00    43.03°     353°      575
       4      3      0.00°    51.12°   103.20°  00:00    55.44°       7°      577
       5      2      0.00°    41.29°   117.22°  00:00    65.33°      39°      579
       6      1      0.00°    32.04°   129.06°  00:00    64.37°      81°      583

    Nights lost within 15° of the sun: 0 of 6
    Other nights out of sight: 0 of 6
    Grains: 571 released = 0 still tracked + 571 retired
    """
  with_scene(flyby(from_day: 51.0, nights: 6), () => {
    expect_report(report, "--at 00:00 --out show --hours 60 --width 540")
    for view in ["above", "sky", "dome"] {
      expect read_file_bytes("show/{view}-0002.ppm") is not none
      expect read_file_bytes("show/{view}-0003.ppm") is none
    }

    for frame in 0..=2 {
      // In this show the frame's moment is night 6, which is the best.
      set_scene(flyby(from_day: 45.0 + 2.5 * F64(frame), nights: 6))
      row = rows_of(run_scene("--at 00:00"))[0]
      expect captions_of("dome", frame).bottom_right == "00:00"
      expect shows_head(picture_of("dome", frame), row)
    }
  })
}
