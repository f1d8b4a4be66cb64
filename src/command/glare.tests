// What --glare does to the list, the dust tail and the captions.
import server/scenarios
import /src/nucleus { Dust }
import /src/orbit { Orbit }
import /src/samples { light_lantern }
import /src/scene { Scene }
import /src/site { Site }
import /src/survey { Survey }
import ./runs {
  captions_of, expect_angles, expect_report, listed_nights, rows_of, run_scene, small_frames,
  with_scene,
}
import ./scenes { circling, departing, dustless }

with scenarios

test "the nights that are listed are exactly those outside the user's glare angle" {
  glare = each(0, 40, 180)
  clear =
    Survey.of(light_lantern(), F64(glare)).nights.filter(night => night.sight.to_sun > F64(glare))
  with_scene(light_lantern(), () => {
    outcome = run_scene("--top 999 --glare {glare}")
    expect listed_nights(outcome).sorted() == clear.map(night => Int(night.number))
    expect outcome.stdout.starts_with("No night can be recommended.") == (glare == 180)
    expect outcome.stdout.contains(
      "Nights lost within {glare}° of the sun: {120 - clear.size} of 120\n"
    )
  })
}

test "the widest glare angle loses every night" {
  report = """
    No night can be recommended.

    Nights lost within 180° of the sun: 4 of 4
    Grains: 816 released = 0 still tracked + 816 retired
    """
  scene = dustless(4, circling.comet, circling.planet)
  with_scene(scene, () => expect_report(report, "--glare 180"))
}

test "a frame's verdict follows the user's glare angle and length of list" {
  // The comet is 12.4° from the sun on night 60, 36.12° on night 72 and 39.33° on night 74.
  (night, options, verdict) = each(
    (60, "", "LOST IN THE GLARE"),
    (60, "--glare 12", ""),
    (74, "--glare 39.3", "BEST NIGHTS: NO. 1"),
    (74, "--glare 39.4", "LOST IN THE GLARE"),
    (76, "--glare 39.4", "BEST NIGHTS: NO. 1"),
    (72, "--top 3", "BEST NIGHTS: NO. 3"),
    (72, "--top 2", ""),
  )

  with_scene(light_lantern(), () => {
    expect run_scene("{options} --hours {24 * night} {small_frames}").exit_code == 0
    expect captions_of("sky", 1).top_right == verdict
  })
}

test "dust in the glare is tracked, but isn't part of the tail in the list or the frame" {
  report = """
    Rank  Night  Dust tail  Gas tail  From sun
       1      1      1.43°    41.92°    24.43°

    Nights lost within 23° of the sun: 0 of 1
    Grains: 310116 released = 308908 still tracked + 1208 retired
    """
  with_scene(departing, () => {
    expect_report(report, "--glare 23 {small_frames}")
    expect captions_of("sky", 1).bottom_left == "DUST 1.4°  GAS 41.9°  FROM SUN 24.4°"
    expect captions_of("above", 1).bottom_left == "308,908 GRAINS"
  })
}

type FewDays = F64 where 12.0 <= it <= 30.0
type NearTheHead = F64 where 19.0 <= it <= 24.0
type FramesPerDay = Int where 1 <= it <= 4

test "wherever the glare cuts the tail, a night's frame gives the same angles as the list" (
  glare: NearTheHead,
  lifetime_days: FewDays,
  per_day: FramesPerDay,
) {
  dust = Dust { ..departing.dust, grains_per_day: 5, lifetime_days }
  with_scene(Scene { ..departing, dust }, () => {
    row = rows_of(run_scene("--glare {glare} --hours {24 / per_day} {small_frames}"))[0]
    caption = captions_of("sky", per_day).bottom_left
    expect_angles(caption, [row.dust_tail(), row.gas_tail(), row.from_sun()])
  })
}

type Ahead = F64 where 181.0 <= it <= 359.0

// The comet is `ahead` degrees in front of the planet on the same circle. That puts it
// (ahead - 180) / 2 degrees from the sun on every night.
fn same_circle(ahead: Ahead) -> Scene {
  circle = Orbit { perihelion_au: 1.1, eccentricity: 0.0 }
  dustless(30, Orbit { ..circle, perihelion_argument_deg: ahead }, circle)
}

test "a comet that's always exactly at the glare angle loses every night" {
  report = """
    No night can be recommended.

    Nights lost within 15° of the sun: 30 of 30
    Grains: 2479 released = 0 still tracked + 2479 retired
    """
  with_scene(same_circle(210.0), () => expect_report(report))
}

test "exactly at the glare angle, every sky and dome says that it's lost" {
  report = """
    No night can be recommended.

    Nights lost within 60° of the sun: 30 of 30
    Other nights out of sight: 0 of 30
    Grains: 2479 released = 0 still tracked + 2479 retired
    """
  with_scene(Scene { ..same_circle(300.0), site: Site { latitude_deg: 40.0 } }, () => {
    expect_report(report, "--glare 60 --out show --hours 240 --width 540")
    for frame in 0..=3 {
      for view in ["sky", "dome"] {
        expect captions_of(view, frame).top_right == "LOST IN THE GLARE"
      }
    }
  })
}

test "a millionth of a degree outside the glare is clear, and nights that are all alike tie" {
  report = """
    Rank  Night  Dust tail  Gas tail  From sun
       1      1      0.00°     1.43°    15.00°
       2      2      0.00°     1.43°    15.00°
       3      3      0.00°     1.43°    15.00°
       4      4      0.00°     1.43°    15.00°
       5      5      0.00°     1.43°    15.00°

    Nights lost within 14.999999° of the sun: 0 of 30
    Grains: 2479 released = 0 still tracked + 2479 retired
    """
  with_scene(same_circle(210.0), () => expect_report(report, "--glare 14.999999 --top 5"))
}

test "any glare angle loses a comet that's just at it, and none that's a millionth outside" (
  ahead: Ahead,
) {
  from_sun = (ahead - 180.0) / 2.0
  with_scene(same_circle(ahead), () => {
    for (glare, lost) in [(from_sun, 30), (from_sun - 1e-6, 0)] {
      outcome = run_scene("--glare {glare} --top 30 --hours 168 {small_frames}")
      expect rows_of(outcome).size == 30 - lost
      expect outcome.stdout.contains("of the sun: {lost} of 30\n")
      for frame in 0..=4 {
        expect (captions_of("sky", frame).top_right == "LOST IN THE GLARE") == (lost == 30)
      }
    }
  })
}
