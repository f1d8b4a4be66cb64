// What the saved frames from above and from the planet say and show.
import server/scenarios { read_file_bytes }
import /src/nucleus { Dust, Outburst }
import /src/pictures { Captions }
import /src/samples { light_lantern, sungrazer }
import /src/scene { NightNumber, Scene }
import ./runs {
  captions_of, expect_report, rows_of, run_scene, set_scene, small_frames, with_scene,
}
import ./scenes { with_lifetime }

with scenarios

// Lantern's first few nights, with its outburst moved to day 1 so that it's still in the show.
fn early_lantern(nights: NightNumber) -> Scene {
  outbursts = light_lantern().outbursts.map(outburst => Outburst { ..outburst, day: 1.0 })
  Scene { ..light_lantern(), nights, outbursts }
}

test "by default, ten nights are listed and each night has a frame" {
  with_scene(early_lantern(11), () => {
    expect rows_of(run_scene(small_frames)).size == 10
    expect captions_of("sky", 11).top_left == "COMET LANTERN, NIGHT 11"
  })
}

test "frames are the given hours apart, and only one that falls on a night has its rank" {
  with_scene(early_lantern(4), () => {
    expect run_scene("--hours 18 {small_frames}").exit_code == 0
    for frame, night in ["0", "0 +18H", "1 +12H", "2 +6H", "3", "3 +18H"] {
      expect captions_of("above", frame).top_left == "COMET LANTERN, NIGHT {night}"
      expect captions_of("sky", frame).top_left == "COMET LANTERN, NIGHT {night}"
      expect captions_of("sky", frame).top_right
        == if frame == 4 { "BEST NIGHTS: NO. 2" } else { "" }
    }

    expect read_file_bytes("show/sky-0006.ppm") is none
  })
}

test "each view's file has its own captions, with the numbers that the report gives" {
  with_scene(Scene { ..light_lantern(), nights: 72 }, () => {
    printed = run_scene("--hours {72 * 24} {small_frames}").stdout
    expect printed.contains("1     72     53.62°    30.00°    36.12°")
    expect printed.contains("= 4489 still tracked")
    expect captions_of("sky", 1) == Captions {
      top_left: "COMET LANTERN, NIGHT 72",
      top_right: "BEST NIGHTS: NO. 1",
      bottom_left: "DUST 53.6°  GAS 30.0°  FROM SUN 36.1°",
      bottom_right: "FIELD 92°",
    }

    expect captions_of("above", 1) == Captions {
      top_left: "COMET LANTERN, NIGHT 72",
      top_right: "",
      bottom_left: "4,489 GRAINS",
      bottom_right: "11.4 AU ACROSS",
    }
  })
}

test "a frame of the default size has larger letters" {
  with_scene(light_lantern(), () => {
    expect run_scene("-o show --hours 9999 --glare 180").exit_code == 0
    captions = captions_of("sky", 0, dot: 2)
    expect (captions.top_left, captions.top_right)
      == ("COMET LANTERN, NIGHT 0", "LOST IN THE GLARE")
  })
}

test "a long name is cut short, and leaves the night and the verdict readable" {
  name = "Comet C/2027 A1 (Tsuchinshan-ATLAS), the Great January Comet"
  with_scene(Scene { ..light_lantern(), name }, () => {
    expect run_scene("-o show --hours {72 * 24}").exit_code == 0
    sky = captions_of("sky", 1, dot: 2)
    expect sky.top_left == "COMET C/2027 A1 (TSUCHINSHAN-ATLAS), THE GR..., NIGHT 72"
    expect sky.top_right == "BEST NIGHTS: NO. 3"

    // There's no verdict in this view, so the whole name fits.
    expect captions_of("above", 1, dot: 2).top_left == "{name.upper_ascii()}, NIGHT 72"
  })
}

test "the scene's seed chooses the stars" {
  // With no dust to draw, or to set the field of view, only the stars can differ.
  scene = with_lifetime(light_lantern(), 0.0)
  options = "--hours 9999 --width 96 --height 96"
  with_scene(scene, () => {
    expect run_scene("-o usual {options}").exit_code == 0
    set_scene(Scene { ..scene, seed: 2 })
    expect run_scene("-o other {options}").exit_code == 0

    expect read_file_bytes("usual/above-0000.ppm") == read_file_bytes("other/above-0000.ppm")
    expect read_file_bytes("usual/sky-0000.ppm") != read_file_bytes("other/sky-0000.ppm")
  })
}

fn au_across(frame: Int) -> F64 {
  captions_of("above", frame).bottom_right.strip_suffix(" AU ACROSS")?.to_float()
    else panic("a map gives its width")
}

test "after a close pass by the sun, the saved frames from above zoom steadily" {
  set_time_limit(120s)
  report = """
    Rank  Night  Dust tail  Gas tail  From sun
       1     12    175.46°    26.89°    23.18°

    Nights lost within 15° of the sun: 8 of 30
    Grains: 13886 released = 13815 still tracked + 71 retired
    """
  with_scene(sungrazer(perihelion_day: 5.0), () => {
    expect_report(report, "--top 1 --out show --width 480 --height 270")
    for night in 10..30 {
      expect au_across(night + 1).is_near(au_across(night), au_across(night) / 10.0)
    }
  })
}

test "long-lived dust leaves the view from above at most twice as wide as with none" {
  set_time_limit(120s)
  report = """
    Rank  Night  Dust tail  Gas tail  From sun
       1     71     73.61°    31.46°    34.41°

    Nights lost within 15° of the sun: 7 of 71
    Grains: 27115 released = 27112 still tracked + 3 retired
    """
  dust = Dust { ..light_lantern().dust, grains_per_day: 100, lifetime_days: 10_000.0 }
  with_scene(Scene { ..light_lantern(), nights: 71, dust, outbursts: [] }, () => {
    expect_report(report, "--top 1 --out show --hours {71 * 24} --width 480 --height 270")
    expect au_across(1) <= 4.8  // With no dust it's 2.4.
  })
}
