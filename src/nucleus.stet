// The comet's nucleus, which decides when grains are released and how they set out.
import json { Json }
import parallel
import random
import ./calendar { Instant, Second, seconds_per_day, to_days }
import ./cloud { Grain }
import ./geometry { xyz }
import ./orbit { Motion, Orbit }

type Microns = F64 where 0.01 <= it <= 1e6, "must be 0.01 to 1000000"
type GrainCount = Int where 1 <= it <= 1_000_000_000
type Speed = F64 where 0.0 <= it <= 10_000.0, "must be 0 to 10000"
type Days = F64 where 0.0 <= it <= 100_000.0, "must be 0 to 100000"

pub data Dust {
  smallest_microns: Microns,
  largest_microns: Microns,
  grains_per_day: GrainCount = 2000,  // At 1 AU from the sun.
  speed_m_s: Speed = 500.0,           // Of a typical 1 micron grain, at 1 AU from the sun.
  lifetime_days: Days = 60.0,
} where smallest_microns <= largest_microns, "smallest_microns is above largest_microns"

pub data Outburst { day: Days, grains: GrainCount, speed_m_s: Speed = 1000.0 }

pub Dust is Json
pub Outburst is Json

pub fn Dust.lifetime(self) -> Second { to_seconds(@lifetime_days) }

pub fn Outburst.time(self) -> Second { to_seconds(@day) }

// Returns the radius that this fraction of the grains are under. Each doubling of the radius has as
// many grains as any other.
pub fn Dust.radius_above(self, fraction: F64) -> F64 {
  @smallest_microns * (@largest_microns / @smallest_microns).pow(fraction)
}

// This rounds up, so that an outburst is never early.
fn to_seconds(days: Days) -> Second {
  (days * F64(seconds_per_day)).ceil().to_int(0) else panic("Days has a small range")
}

// The rate of release is taken to be steady for this long. It divides an hour, and ticks are
// counted both ways from day 0, so the grains are the same however many whole hours pass between
// calls.
const tick_seconds = 600

fn tick_length(start: Instant, until: Instant) -> Int {
  min(tick_seconds - start.floor_mod(tick_seconds), until - start)
}

const au_per_day_in_m_s = 149_597_870_700.0 / 86_400.0

pub type Nucleus {
  orbit: Orbit,
  dust: Dust,
  outbursts: List<Outburst>,
  rng: random.Rng,
  pub readonly now: Instant,
  owed: F64 = 0.0,  // The fraction of a grain that's carried into the next tick.
}

// It starts one lifetime before day 0, since no earlier grain could last into the show.
pub fn Nucleus.new(orbit: Orbit, dust: Dust, take outbursts: List<Outburst>, seed: Int) -> Nucleus {
  Nucleus { orbit, dust, outbursts, rng: random.new(seed), now: -dust.lifetime() }
}

// Returns the grains that are released between the previous call's time and `until`.
pub fn Nucleus.release_until(edit self, until: Instant) -> List<Grain> {
  // They're all held at once, so a longer wait could fill memory with grains past their lifetime.
  // No grain is that old until day 0.
  proved require until - max(@now, 0) <= seconds_per_day

  claim every grain in result { old @now <= grain.released_at < until }
  claim @now == max(old @now, until)
  claim identical(@outbursts, old @outbursts)
  claim result.size == Nucleus.launch.calls.size

  // No outburst is missed, cut short or put off.
  claim every outburst in old @outbursts {
    if old @now <= outburst.time() < until { has_released(result, outburst) }
  }

  var grains = List<Grain>()
  while @now < until {
    start = @now
    length = tick_length(start, until)
    grains.append(@release_steadily(start, length))
    if start >= 0 { grains.append(@release_outbursts(start, length)) }  // None is due before.
    @now = start + length
  }

  grains
}

fn Nucleus.release_steadily(edit self, start: Instant, length: Int) -> List<Grain> {
  claim every grain in result { 0 <= grain.released_at - start < length }
  claim result.size == Nucleus.launch.calls.size

  var grains = List<Grain>()
  for _ in 0..@count_due(@flow(start, length)) {
    released_at = start + @rng.below(length)
    grains.push(@launch(released_at, @dust.speed_m_s))
  }

  grains
}

fn Nucleus.release_outbursts(edit self, start: Instant, length: Int) -> List<Grain> {
  claim every grain in result { 0 <= grain.released_at - start < length }
  claim result.size == Nucleus.launch.calls.size
  claim every outburst in old @outbursts {
    if 0 <= outburst.time() - start < length { has_released(result, outburst) }
  }

  var grains = List<Grain>()
  due = @outbursts.filter(outburst => 0 <= outburst.time() - start < length)
  for at, outburst in due {
    invariant every done in due[..at] { has_released(grains, done) }

    grains.append(@release_outburst(outburst))
  }

  grains
}

fn Nucleus.release_outburst(edit self, outburst: Outburst) -> List<Grain> {
  claim every grain in result { grain.released_at == outburst.time() }
  claim result.size == outburst.grains == Nucleus.launch.calls.size

  var grains = List<Grain>()
  for _ in 0..outburst.grains { grains.push(@launch(outburst.time(), outburst.speed_m_s)) }
  grains
}

spec fn has_released(grains: [Grain], outburst: Outburst) -> Bool {
  grains.count(grain => grain.released_at == outburst.time()) >= outburst.grains
}

// The longest show has 29 million ticks to count, so the cores share them, this many at a time.
const ticks_per_batch = 20_000

// Returns whether more than `limit` grains would be released on the way to `until`. It makes no
// grain, but counts by the same ticks and rounding as release_until, so the two agree exactly.
pub fn Nucleus.would_exceed(take self, limit: Int, until: Instant) -> Bool {
  due = @outbursts.filter(outburst => @now <= outburst.time() < until)
  var count = due.sum(outburst => Int(outburst.grains))
  while count <= limit and @now < until {
    var ticks = List<(Instant, Int)>()
    while ticks.size < ticks_per_batch and @now < until {
      length = tick_length(@now, until)
      ticks.push((@now, length))
      @now += length
    }

    flows = parallel.map(ticks, ((start, length)) => @flow(start, length))
    for flow in flows { count += @count_due(flow) }
  }

  count > limit
}

// Ice boils off in proportion to the sunlight on it, and takes the dust along.
fn Nucleus.flow(self, start: Instant, length: Int) -> F64 {
  position = @orbit.motion_on(to_days(start + length / 2)).position
  F64(@dust.grains_per_day) * to_days(length) / position.length_squared()
}

// Turns a tick's flow into whole grains, and carries the rest.
fn Nucleus.count_due(edit self, flow: F64) -> Int {
  due = @owed + flow
  @owed = due - due.floor()
  due.floor().to_int() else panic("the comet stays outside the sun")
}

fn Nucleus.launch(edit self, released_at: Instant, speed_m_s: Speed) -> Grain {
  claim result.released_at == released_at

  comet = @orbit.motion_on(to_days(released_at))
  distance = comet.position.length()
  radius_microns = @dust.radius_above(@rng.float())

  // Escaping gas throws small grains faster, and blows harder near the sun.
  speed = speed_m_s / au_per_day_in_m_s / (radius_microns * distance).sqrt()
  scatter = xyz(@rng.normal(), @rng.normal(), @rng.normal()) * (speed / F64(3).sqrt())
  start = Motion { ..comet, velocity: comet.velocity + scatter }
  Grain { released_at, start, radius_microns }
}
