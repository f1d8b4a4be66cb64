// Measures how the comet looks from the planet on each night.
import parallel
import ./calendar { seconds_per_day }
import ./geometry { Degrees, degrees_apart, sun }
import ./scene { NightNumber, Scene }
import ./simulation { Simulation, Snapshot }

// These are angles in the planet's sky, from the comet's head.
pub data Sight { to_sun: Degrees, dust_tail: Degrees, gas_tail: Degrees }

pub data Night { number: NightNumber, sight: Sight }

// The counts of grains are those on the last night.
pub type Survey {
  pub readonly nights: List<Night>,
  pub readonly released: Int,
  pub readonly tracked: Int,
  pub readonly retired: Int,
}
  claim @released == @tracked + @retired

pub fn Survey.of(scene: Scene) -> Survey {
  claim result.nights.size == scene.nights

  var simulation = Simulation(scene), nights = List<Night>()
  for number in 1..=scene.nights {
    nights.push(Night { number, sight: Sight.of(simulation.advance(number * seconds_per_day)) })
  }

  cloud = simulation.cloud
  Survey { nights, released: cloud.released, tracked: cloud.grains.size, retired: cloud.retired }
}

pub fn Sight.of(snapshot: Snapshot) -> Sight {
  Sight {
    to_sun: degrees_apart(snapshot.planet, snapshot.comet(), sun),
    dust_tail: dust_tail_degrees(snapshot),
    gas_tail: degrees_apart(snapshot.planet, snapshot.comet(), snapshot.gas.tip()),
  }
}

pub fn Sight.longer_tail(self) -> Degrees { max(@dust_tail, @gas_tail) }

// Dust thins out and has no tip. The tail ends where all the dust beyond it sheds less light than
// one day's fresh dust does at 1 AU, so a comet that's fainter than that has no dust tail.
fn dust_tail_degrees(snapshot: Snapshot) -> Degrees {
  var specks = parallel.map(snapshot.dust, speck => {
    (degrees_apart(snapshot.planet, snapshot.comet(), speck.position), speck.light)
  })

  parallel.sort_by(edit specks, speck => speck.0)
  var light_beyond = 0.0
  for (degrees, light) in reverse specks {
    light_beyond += light
    if light_beyond >= snapshot.daily_light { return degrees }
  }

  0.0
}
