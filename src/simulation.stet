// Plays a scene forward in time.
import ./calendar { Minute, Second, seconds_per_day, to_days }
import ./cloud { Cloud, Speck }
import ./gas { GasTail }
import ./geometry { Vector }
import ./nucleus { Nucleus }
import ./scene { Scene }
import ./site { Viewing }

pub type Simulation {
  pub readonly scene: Scene,
  pub readonly at: Minute?,  // The time to look on every night, if the user set one.
  nucleus: Nucleus,
  pub readonly cloud: Cloud,
}
  claim @nucleus.now == @cloud.now

// Where everything is at one moment.
pub data Snapshot {
  time: Second,
  planet: Vector,
  gas: GasTail,  // It starts at the comet's head, which is `gas.head`.
  dust: List<Speck>,

  // The light of one day's fresh dust at 1 AU. Brightness is measured against this, so that
  // following more grains makes a tail smoother, and not brighter.
  daily_light: F64,

  // When and where to look, if the scene has a site.
  viewing: Viewing? = none,
}

pub fn Simulation.new(scene: Scene, at: Minute? = none) -> Simulation {
  claim identical(result.scene, scene) and result.cloud.lifetime == scene.dust.lifetime()
  claim result.at == at

  // Dust is followed from one lifetime before day 0.
  claim result.cloud.now == -scene.dust.lifetime()

  nucleus = scene.nucleus()
  cloud = Cloud(scene.dust.lifetime(), nucleus.now)
  Simulation { scene, at, nucleus, cloud }
}

pub fn Simulation.advance(edit self, time: Second) -> Snapshot {
  require @cloud.now <= time

  claim @cloud.now == time and result.time == time

  // Each grain that leaves the nucleus is counted as released.
  claim @cloud.released == old @cloud.released + Nucleus.launch.calls.size

  // What's drawn and measured has one speck for each grain that's still tracked.
  claim @cloud.released == result.dust.size + @cloud.retired

  // The gas tail is built from where the comet is now, and from the scene's length.
  claim identical(
    result.gas,
    GasTail(@scene.comet.motion_on(to_days(time)).position, @scene.gas_tail_au),
  )

  // It's seen from where the planet is now.
  claim identical(result.planet, @scene.planet.motion_on(to_days(time)).position)

  // With a site, the time to look is worked out for this moment's planet and head.
  claim match @scene.site {
    some(site) => result.viewing is some(viewing)
      and identical(viewing, site.viewing(result.planet, result.gas.head, @at))
    none => result.viewing is none
  }

  claim if @scene.site is some(site) and result.viewing is some(viewing) and viewing.is_in_sight {
    site.can_see(result.planet, result.gas.head, viewing.time)
  }

  claim if @scene.site is not none and @at is some(chosen) { result.viewing?.time == chosen }

  claim identical(@scene, old @scene) and @at == old @at and @cloud.lifetime == old @cloud.lifetime

  // Old grains retire as each day of the show passes, however far off `time` is.
  while @cloud.now < time {
    next = min(time, max(@cloud.now, 0) + seconds_per_day)
    fresh = @nucleus.release_until(next)
    @cloud.advance(next, fresh)
  }

  day = to_days(time)
  planet = @scene.planet.motion_on(day).position
  head = @scene.comet.motion_on(day).position
  Snapshot {
    time,
    planet,
    gas: GasTail(head, @scene.gas_tail_au),
    dust: @cloud.specks(),
    daily_light: F64(@scene.dust.grains_per_day),
    viewing: @scene.site.map(site => site.viewing(planet, head, @at)),
  }
}
