// What the presenter describes. README.md explains each field.
import json { Json }
import ./calendar { seconds_per_day }
import ./gas
import ./nucleus { Dust, Outburst }
import ./orbit { Orbit }

pub type NightNumber = Int where 1 <= it <= 100_000

pub data Scene {
  name: Text = "Comet",
  nights: NightNumber,
  comet: Orbit,
  planet: Orbit,
  dust: Dust,
  outbursts: List<Outburst> = [],
  gas_tail_au: gas.Length = 0.25,
  seed: Int = 1,
}
  where outbursts.all(outburst => outburst.time() < nights * seconds_per_day),
    "each outburst's day must come before the last night"

pub Scene is Json

// This is strict, so that a misspelled field isn't quietly given its default.
pub fn Scene.parse(source: [u8]) -> Scene {
  json.decode_strict<Scene>(source, accepts_non_finite: false)
}
