import ./samples { lantern_json, light_lantern, neowise_json, with_field }
import ./survey { Survey }

fn outcome_of(source: Str) -> Text {
  _ = Scene.parse(source) catch e { return "{e}" }
  "accepted"
}

fn refusal(field: Str, value: Str) -> Text { outcome_of(with_field(lantern_json, field, value)) }

test "the example is read, with defaults for what it leaves out" {
  scene = Scene.parse(lantern_json)
  expect scene.planet == Orbit { perihelion_au: 0.983, eccentricity: 0.017 }
  expect scene.outbursts == [Outburst { day: 51.5, grains: 50_000, speed_m_s: 600.0 }]
  expect scene.dust.grains_per_day == 2000
}

test "a mistake is refused, and the message says where it is" {
  expect refusal("comet.perihelion_au", "0.001") == `"comet.perihelion_au": must be 0.005 to 1000`
  expect refusal("planet.eccentricity", "-1") == `"planet.eccentricity": must be 0 to 10`
  expect refusal("nights", "0") == `"nights": must be 1 to 100000`
  expect refusal("dust.smallest_microns", "31")
    == `"dust": smallest_microns is above largest_microns`
  expect refusal("outbursts.0.day", "120") == "each outburst's day must come before the last night"
  expect refusal("outbursts.0.day", "-0.5") == `"outbursts[0].day": must be 0 to 100000`
  expect outcome_of(lantern_json.replace("inclination_deg", "tilt"))
    == `"comet": line 7: the name at column 5 isn't allowed here`
}

test "a seed has the range that README.md gives" {
  (seed, outcome) = each(
    ("-9223372036854775809", `"seed": is out of range`),
    ("-9223372036854775808", "accepted"),
    ("9223372036854775807", "accepted"),
    ("9223372036854775808", `"seed": is out of range`),
  )

  expect refusal("seed", seed) == outcome
}

test "the example with a site is read, with the site's defaults" {
  expect Scene.parse(neowise_json).site
    == Site { latitude_deg: 52.0, tilt_deg: 23.44, dark_deg: 12.0, lowest_deg: 5.0 }
}

fn site_refusal(fields: Str) -> Text { refusal("site", `{` + fields + `}`) }

test "a site is checked like the other parts" {
  expect site_refusal("") == `"site.latitude_deg": is needed`
  expect site_refusal(`"latitude_deg": -89.1`) == `"site.latitude_deg": must be -89 to 89`
  expect site_refusal(`"latitude_deg": 0, "tilt": 1`).ends_with("Did you mean tilt_deg?")

  (field, most) = each(("tilt_deg", 180), ("dark_deg", 90), ("lowest_deg", 90))
  value = each(-1, 0, most, most + 1)
  expect site_refusal("\"latitude_deg\": 89, \"{field}\": {value}")
    == if 0 <= value <= most { "accepted" } else { "\"site.{field}\": must be 0 to {most}" }
}

test "an outburst at the very end of the show is either released or refused" {
  late = Scene.parse(with_field(json.encode(light_lantern()), "outbursts.0.day", "119.99998"))
  expect Survey.of(late, 0.0).released == Survey.of(light_lantern(), 0.0).released

  // This rounds up to the last night's own second.
  expect refusal("outbursts.0.day", "119.99999")
    == "each outburst's day must come before the last night"
}

test "the defaults are those in README.md" {
  nameless = lantern_json.replace(`"name": "Comet Lantern",`, "")
  scene = Scene.parse(nameless.replace(`, "speed_m_s": 600`, ""))
  expect (scene.name, scene.gas_tail_au, scene.seed) == ("Comet", 0.25, 1)
  expect (scene.dust.speed_m_s, scene.dust.lifetime_days) == (500.0, 60.0)
  expect scene.outbursts[0].speed_m_s == 1000.0
}

const too_many = "more than 20000000 grains would be released. Reduce grains_per_day, lifetime_days or the outbursts."

test "a scene with too many grains is refused, wherever they come from" {
  expect refusal("dust.grains_per_day", "1000000000") == too_many
  expect refusal("outbursts.0.grains", "1000000000") == too_many

  // This has 19 million during the show, and 1.5 million before it.
  heavy = with_field(lantern_json, "dust.grains_per_day", "73000")
  expect outcome_of(heavy) == too_many
  expect outcome_of(with_field(heavy, "dust.lifetime_days", "0")) == "accepted"
}

type FewNights = Int where 1 <= it <= 3
type FewDays = F64 where 0.0 <= it <= 5.0
type NearSun = F64 where 0.1 <= it <= 2.0
type FewGrains = Int where 1 <= it <= 20

test "any scene is accepted if its report would give 20,000,000 grains, and refused with one more" (
  orbit: Orbit,
  perihelion_au: NearSun,
  passed: FewDays,
  nights: FewNights,
  lifetime_days: FewDays,
  grains_per_day: FewGrains,
  bursts: List<FewGrains>,
) {
  expect_exact_limit(Scene {
    ..light_lantern(),
    nights,
    comet: Orbit { ..orbit, perihelion_au, perihelion_day: 2.0 - passed },
    dust: Dust { ..light_lantern().dust, grains_per_day, lifetime_days },
    outbursts: bursts.map(grains => Outburst { day: F64(nights) - 1.0 / F64(grains), grains }),
  })
}

test "the limit is exact for a sungrazer, and over years of a short orbit" {
  (perihelion_au, eccentricity) = each((0.005, 10.0), (0.3, 0.5), (1.0, 0.0))
  expect_exact_limit(Scene {
    ..light_lantern(),
    nights: 2,
    comet: Orbit { perihelion_au, eccentricity },
    dust: Dust { ..light_lantern().dust, grains_per_day: 9, lifetime_days: each(1000.0, 999.123) },
    outbursts: [],
  })
}

// Tops the scene up with one more outburst, by the count that following every grain gives.
fn expect_exact_limit(scene: Scene) {
  room = 20_000_000 - Survey.of(scene, 0.0).released
  expect outcome_with(scene, room) == "accepted"
  expect outcome_with(scene, room + 1) == too_many
}

fn outcome_with(scene: Scene, grains: Int) -> Text {
  fuller = Scene { ..scene, outbursts: scene.outbursts + [Outburst { day: 0.0, grains }] }
  outcome_of(json.encode(fuller))
}
