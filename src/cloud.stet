// The dust grains in flight, and the count of those that have come and gone.
import parallel
import ./calendar { Instant, Second, to_days }
import ./geometry { Vector }
import ./orbit { Motion, sun_gravity }

pub data Grain { released_at: Instant, start: Motion, radius_microns: F64 }

// For a grain of this radius and the density of water, sunlight's push equals the sun's pull.
const weightless_microns = 0.57

pub fn Grain.position_at(self, now: Instant) -> Vector {
  // Nothing can draw or measure a grain before its release, since it has no position until then.
  proved require @released_at <= now

  // Both forces fall with the square of the distance, so the grain just feels a weaker sun.
  gravity = sun_gravity * (1.0 - weightless_microns / @radius_microns)
  @start.after(to_days(now - @released_at), gravity).position
}

// A grain as it looks at one moment. A fresh grain 1 AU from the sun has a light of 1.
pub data Speck { position: Vector, light: F64, radius_microns: F64 }

pub type Cloud {
  pub readonly lifetime: Second,
  pub readonly now: Instant,
  pub readonly grains: List<Grain> = [],
  pub readonly released: Int = 0,
  pub readonly retired: Int = 0,
}
  // Grains released equal grains still tracked plus grains retired.
  claim @released == @grains.size + @retired

  // No grain is tracked before its release, or past its lifetime.
  claim every grain in @grains { grain.released_at <= @now < grain.released_at + @lifetime }

pub fn Cloud.new(lifetime: Second, now: Instant) -> Cloud {
  claim result.released == 0 and result.retired == 0

  Cloud { lifetime, now }
}

// Moves on to `now`. `fresh` has the grains that were released on the way.
pub fn Cloud.advance(edit self, now: Second, fresh: [Grain]) {
  require @now <= now
  proved require every grain in fresh { grain.released_at <= now }

  claim @now == now
  claim @released == old @released + fresh.size

  // A grain leaves only when its lifetime is over.
  claim identical(
    @grains,
    (old @grains + fresh).filter(grain => now - grain.released_at < @lifetime),
  )

  cutoff = now - @lifetime
  @now = now
  @released += fresh.size
  @grains.extend(fresh)
  @retired += @grains.count(grain => grain.released_at <= cutoff)
  @grains.retain(grain => grain.released_at > cutoff)
}

pub fn Cloud.specks(self) -> List<Speck> {
  claim result.size == @grains.size

  parallel.map(@grains, grain => {
    position = grain.position_at(@now)

    // A grain fades as it ages, so that the tail has no hard edge where grains retire.
    fade = 1.0 - F64(@now - grain.released_at) / F64(@lifetime)
    Speck {
      position,
      light: fade / position.length_squared(),
      radius_microns: grain.radius_microns,
    }
  })
}
