// The ranking and the count of grains, as they're printed for a scene with no site.
import server/scenarios
import /src/nucleus { Dust, Outburst }
import /src/orbit { Orbit }
import /src/samples { light_lantern }
import /src/scene { Scene }
import ./runs { expect_report, listed_nights, run_scene, with_scene }
import ./scenes { circling, departing, dustless }

with scenarios

test "the report has the best nights, the nights lost to glare and the count of grains" {
  report = """
    Rank  Night  Dust tail  Gas tail  From sun
       1     74     53.87°    27.27°    39.33°
       2     73     53.78°    28.60°    37.76°
       3     72     53.62°    30.00°    36.12°

    Nights lost within 15° of the sun: 7 of 120
    Grains: 6134 released = 2066 still tracked + 4068 retired
    """
  with_scene(light_lantern(), () => expect_report(report, "--top 3"))
}

test "dust from before the show is measured, retired and counted" {
  report = """
    Rank  Night  Dust tail  Gas tail  From sun
       1      1      0.11°    18.48°    42.88°
       2      2      0.11°    18.24°    42.75°

    Nights lost within 15° of the sun: 0 of 2
    Grains: 2448 released = 2040 still tracked + 408 retired
    """
  with_scene(circling, () => expect_report(report))
}

test "a show that opens after perihelion has the dust that was shed there" {
  report = """
    Rank  Night  Dust tail  Gas tail  From sun
       1      1      4.64°    41.92°    24.43°

    Nights lost within 0° of the sun: 0 of 1
    Grains: 310116 released = 308908 still tracked + 1208 retired
    """
  with_scene(departing, () => expect_report(report, "--glare 0"))
}

test "outbursts may be out of order, and two at one moment add up" {
  report = """
    Rank  Night  Dust tail  Gas tail  From sun
       1      1      0.00°    18.48°    42.88°
       2      2      0.00°    18.24°    42.75°
       3      3      0.00°    18.00°    42.61°
       4      4      0.00°    17.77°    42.48°

    Nights lost within 15° of the sun: 0 of 4
    Grains: 6564 released = 748 still tracked + 5816 retired
    """
  dust = Dust { ..circling.dust, smallest_microns: 1e6, largest_microns: 1e6, lifetime_days: 2.0 }
  outbursts: List<Outburst> = [
    Outburst { day: 3.5, grains: 300, speed_m_s: 0.0 },
    Outburst { day: 0.0, grains: 5000, speed_m_s: 0.0 },
    Outburst { day: 3.5, grains: 40, speed_m_s: 0.0 },
  ]

  with_scene(Scene { ..circling, nights: 4, dust, outbursts }, () => expect_report(report))
}

test "a comet from another star, with a long gas tail, can be seen from Mars" {
  report = """
    Rank  Night  Dust tail  Gas tail  From sun
       1      1      0.00°    57.08°    81.73°
       2      2      0.00°    56.08°    79.11°
       3      3      0.00°    54.81°    76.85°
       4      4      0.00°    53.37°    74.86°

    Nights lost within 15° of the sun: 0 of 60
    Grains: 2647 released = 0 still tracked + 2647 retired
    """
  comet = Orbit {
    perihelion_au: 1.36,
    eccentricity: 6.14,
    inclination_deg: 175.0,
    ascending_node_deg: 322.0,
    perihelion_argument_deg: 128.0,
    perihelion_day: 20.0,
  }

  mars = Orbit {
    perihelion_au: 1.38,
    eccentricity: 0.093,
    inclination_deg: 1.85,
    ascending_node_deg: 49.6,
    perihelion_argument_deg: 286.5,
    perihelion_day: -520.0,
  }

  scene = Scene { ..dustless(60, comet, mars), gas_tail_au: 1.5 }
  with_scene(scene, () => expect_report(report, "--top 4"))
}

type Tilt = Int where 0 <= it <= 180
type Turn = Int where -360 <= it <= 360

// The comet passes perihelion in line with the planet on day `middle`, so the show is symmetric
// about that day. `turn` only turns the whole scene.
fn symmetric(middle: F64, tilt: Tilt = 40, turn: Turn = 30) -> Scene {
  comet = Orbit {
    perihelion_au: 0.5,
    eccentricity: 1.0,
    inclination_deg: F64(tilt),
    ascending_node_deg: F64(turn),
    perihelion_day: middle,
  }

  planet = Orbit {
    perihelion_au: 1.0,
    eccentricity: 0.0,
    perihelion_argument_deg: F64(turn),
    perihelion_day: middle,
  }

  dustless(40, comet, planet)
}

test "nights that mirror each other tie, and the earlier comes first" {
  report = """
    Rank  Night  Dust tail  Gas tail  From sun
       1     15      0.00°    47.79°    15.56°
       2     25      0.00°    47.79°    15.56°
       3     14      0.00°    47.09°    18.35°
       4     26      0.00°    47.09°    18.35°
       5     13      0.00°    45.73°    20.99°
       6     27      0.00°    45.73°    20.99°
       7     12      0.00°    44.02°    23.48°
       8     28      0.00°    44.02°    23.48°
       9     11      0.00°    42.13°    25.82°
      10     29      0.00°    42.13°    25.82°

    Nights lost within 15° of the sun: 9 of 40
    Grains: 12766 released = 0 still tracked + 12766 retired
    """
  with_scene(symmetric(20.0), () => expect_report(report))
}

test "a tail that's longer by millionths of a degree still wins" {
  report = """
    Rank  Night  Dust tail  Gas tail  From sun
       1     25      0.00°    47.79°    15.56°
       2     15      0.00°    47.79°    15.57°
       3     26      0.00°    47.09°    18.35°
       4     14      0.00°    47.09°    18.35°

    Nights lost within 15° of the sun: 9 of 40
    Grains: 12766 released = 0 still tracked + 12766 retired
    """
  with_scene(symmetric(20.00001), () => expect_report(report, "--top 4"))
}

test "however a symmetric show lies, each night is listed just before its mirror image" (
  tilt: Tilt,
  turn: Turn,
) {
  with_scene(symmetric(20.5, tilt, turn), () => {
    nights = listed_nights(run_scene("--glare 0 --top 40"))
    expect nights.size == 40
    for pair in nights.chunks(2) { expect pair[0] <= 20 and pair[0] + pair[1] == 41 }
  })
}
