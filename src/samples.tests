// Scenes that several modules' tests share.
import ./scene { Scene }

const lantern_json: Str = embed "../examples/lantern.json"

// The example, with a hundredth of its grains.
pub fn light_lantern_json() -> Text {
  lantern_json.replace("20000", "200").replace(": 30 }", `: 30, "grains_per_day": 20 }`)
}

pub fn light_lantern() -> Scene { Scene.parse(light_lantern_json()) }
