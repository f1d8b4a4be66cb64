// The scenes that the command's tests share. Lantern and the sungrazer are in ../samples.tests.
import /src/nucleus { Dust }
import /src/orbit { Orbit }
import /src/samples { light_neowise }
import /src/scene { NightNumber, Scene }
import /src/site { Site }

const one_au_circle = Orbit { perihelion_au: 1.0, eccentricity: 0.0 }

// The comet circles at 0.7 AU, where it releases 204.08 grains a day.
pub const circling = Scene {
  nights: 2,
  comet: Orbit { perihelion_au: 0.7, eccentricity: 0.0, perihelion_argument_deg: 60.0 },
  planet: one_au_circle,
  dust: Dust {
    smallest_microns: 10.0,
    largest_microns: 10.0,
    grains_per_day: 100,
    speed_m_s: 0.0,
    lifetime_days: 10.0,
  },
}

// The comet passed close to the sun 12 days before the show, and its dust trails back that way.
pub const departing = Scene {
  nights: 1,
  comet: Orbit {
    perihelion_au: 0.1,
    eccentricity: 1.0,
    inclination_deg: 10.0,
    perihelion_argument_deg: 260.0,
    perihelion_day: -12.0,
  },
  planet: one_au_circle,
  dust: Dust { ..circling.dust, grains_per_day: 520, lifetime_days: 30.0 },
}

// A show whose dust is retired at once, so that only the gas makes a tail.
pub fn dustless(nights: NightNumber, comet: Orbit, planet: Orbit) -> Scene {
  dust = Dust {
    smallest_microns: 10.0,
    largest_microns: 10.0,
    grains_per_day: 100,
    lifetime_days: 0.0,
  }

  Scene { nights, comet, planet, dust }
}

pub fn with_lifetime(scene: Scene, lifetime_days: F64) -> Scene {
  Scene { ..scene, dust: Dust { ..scene.dust, lifetime_days } }
}

// Returns the part of a show that opens on `from_day`. The scene mustn't have outbursts.
pub fn excerpt(scene: Scene, from_day: F64, nights: NightNumber) -> Scene {
  comet = Orbit { ..scene.comet, perihelion_day: scene.comet.perihelion_day - from_day }
  planet = Orbit { ..scene.planet, perihelion_day: scene.planet.perihelion_day - from_day }
  Scene { ..scene, nights, comet, planet }
}

// The real comets below have no dust to measure, and are seen from the Earth.
pub fn neowise(site: Site?) -> Scene {
  example = light_neowise()
  Scene { ..dustless(example.nights, example.comet, example.planet), site }
}

fn earth(perihelion_day: F64) -> Orbit { Orbit { ..light_neowise().planet, perihelion_day } }

pub fn mcnaught(site: Site) -> Scene {
  comet = Orbit {
    perihelion_au: 0.1707,
    eccentricity: 1.0,
    inclination_deg: 77.84,
    ascending_node_deg: 267.41,
    perihelion_argument_deg: 155.97,
    perihelion_day: 42.8,
  }

  Scene { ..dustless(90, comet, earth(perihelion_day: 33.5)), site }
}

// It races past the planet from about night 51 to night 57.
pub fn hyakutake(site: Site) -> Scene {
  comet = Orbit {
    perihelion_au: 0.2302,
    eccentricity: 0.9999,
    inclination_deg: 124.92,
    ascending_node_deg: 188.05,
    perihelion_argument_deg: 130.17,
    perihelion_day: 90.4,
  }

  Scene { ..dustless(120, comet, earth(perihelion_day: -28.5)), site }
}

pub fn hale_bopp(site: Site) -> Scene {
  comet = Orbit {
    perihelion_au: 0.914,
    eccentricity: 0.995,
    inclination_deg: 89.43,
    ascending_node_deg: 282.47,
    perihelion_argument_deg: 130.59,
    perihelion_day: 90.1,
  }

  Scene { ..dustless(180, comet, earth(perihelion_day: 2.0)), site }
}
