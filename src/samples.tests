// What several modules' tests share.
import json
import ./camera { Camera }
import ./canvas { Canvas, Light }
import ./cloud { Speck }
import ./geometry { Vector }
import ./nucleus { Dust, Outburst }
import ./orbit { Orbit }
import ./scene { Scene }
import ./simulation { Simulation, Snapshot }

pub const lantern_json: Str = embed "../examples/lantern.json"
pub const neowise_json: Str = embed "../examples/neowise.json"

pub fn light_lantern() -> Scene { lightened(lantern_json) }
pub fn light_neowise() -> Scene { lightened(neowise_json) }

// Returns an example with a hundredth of its grains.
fn lightened(source: Str) -> Scene {
  scene = json.decode_strict<Scene>(source)  // Scene.parse would count its grains at every call.
  Scene {
    ..scene,
    dust: Dust { ..scene.dust, grains_per_day: scene.dust.grains_per_day / 100 },
    outbursts: scene.outbursts.map(burst => Outburst { ..burst, grains: burst.grains / 100 }),
  }
}

// Sets a field such as `comet.eccentricity` in a scene's JSON. The value is JSON too, so it can be
// one that no Scene holds.
pub fn with_field(source: Str, path: Str, value: Str) -> Text {
  var tree = json.parse(source).tree()
  if not tree.put_at(path.split('.').list(), json.parse(value).tree()) { panic("no such field") }
  tree.json()
}

// A comet that passes as near the sun as Ikeya-Seki did.
pub fn sungrazer(perihelion_day: F64) -> Scene {
  Scene {
    nights: 30,
    comet: Orbit { perihelion_au: 0.0078, eccentricity: 1.0, perihelion_day },
    planet: Orbit { perihelion_au: 1.0, eccentricity: 0.0, perihelion_argument_deg: 90.0 },
    dust: Dust { smallest_microns: 0.6, largest_microns: 30.0, grains_per_day: 5 },
  }
}

pub fn snapshot_on(night: Int, scene: Scene = light_lantern()) -> Snapshot {
  var simulation = Simulation(scene)
  simulation.advance(night * 86_400)
}

// Returns the pixel that shows a point in space, or none if it's outside the picture.
pub fn light_at(canvas: Canvas, camera: Camera, point: Vector) -> Light? {
  at = (try camera.project(point)).at
  canvas.at(
    try at.x.round().to_int(0, canvas.width - 1),
    try at.y.round().to_int(0, canvas.height - 1),
  )
}

// Counts the grains that fall outside the camera's picture.
pub fn grains_cut_off(camera: Camera, snapshot: Snapshot) -> Int {
  snapshot.dust.count(speck => not is_shown(camera, speck.position))
}

pub fn is_shown(camera: Camera, point: Vector) -> Bool {
  camera.project(point) is some(spot)
    and -0.5 <= spot.at.x <= F64(camera.screen.width) - 0.5
    and -0.5 <= spot.at.y <= F64(camera.screen.height) - 0.5
}

// `dustless` is the same picture as `whole`, drawn without the snapshot's dust.
pub fn expect_tails(whole: Canvas, dustless: Canvas, camera: Camera, snapshot: Snapshot) {
  head = snapshot.gas.head
  outward = head.normalize_or_zero() * 0.1
  expect light_at(dustless, camera, head + outward) is some(gas) and gas.z > max(0.5, 5.0 * gas.x)
  expect light_at(dustless, camera, head - outward) is some(sky) and sky.z < 0.05

  // The youngest grains are close enough to the head to be in the picture.
  expect_dust(whole, dustless, camera, snapshot.dust.last_items(300))
}

// Each of these grains must make `whole` brighter than `dustless` at its own pixel.
pub fn expect_dust(whole: Canvas, dustless: Canvas, camera: Camera, dust: [Speck]) {
  for speck in dust {
    expect light_at(whole, camera, speck.position) is some(lit)
      and light_at(dustless, camera, speck.position) is some(unlit)
      and lit.x > unlit.x + 0.01
  }
}
