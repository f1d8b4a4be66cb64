// What the presenter describes. README.md explains each field.
import json { Json }
import ./calendar { seconds_per_day }
import ./gas
import ./nucleus { Dust, Nucleus, Outburst }
import ./orbit { Orbit }
import ./site { Site }

pub type NightNumber = Int where 1 <= it <= 100_000

pub data Scene {
  name: Text = "Comet",
  nights: NightNumber,
  comet: Orbit,
  planet: Orbit,
  dust: Dust,
  outbursts: List<Outburst> = [],
  gas_tail_au: gas.Length = 0.25,
  seed: Int = 1,
  site: Site? = none,
}
  where outbursts.all(outburst => outburst.time() < nights * seconds_per_day),
    "each outburst's day must come before the last night"

pub Scene is Json

const max_grains = 20_000_000

pub type TooManyGrains {}

pub TooManyGrains is Shown {
  fn text(self) -> LogLine {
    advice: LogLine = "Reduce grains_per_day, lifetime_days or the outbursts."
    "more than {max_grains} grains would be released. {advice}"
  }
}

// This is strict, so that a misspelled field isn't quietly given its default.
pub fn Scene.parse(source: [u8]) -> Scene {
  // A scene is accepted only if its grains were counted up to the last night, and were few enough.
  claim if succeeds {
    last Nucleus.would_exceed(_, limit, until) returned false
      and limit == 20_000_000
      and until == result.nights * 86_400
  }

  claim Nucleus.launch never called

  scene = json.decode_strict<Scene>(source, accepts_non_finite: false)
  if scene.nucleus().would_exceed(max_grains, scene.nights * seconds_per_day) {
    fail TooManyGrains {}
  }

  scene
}

pub fn Scene.nucleus(self) -> Nucleus { Nucleus(@comet, @dust, @outbursts, @seed) }
