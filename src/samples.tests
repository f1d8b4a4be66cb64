// What several modules' tests share.
import ./camera { Camera }
import ./canvas { Canvas, Light }
import ./geometry { Vector }
import ./scene { Scene }
import ./simulation { Simulation, Snapshot }

const lantern_json: Str = embed "../examples/lantern.json"

// The example, with a hundredth of its grains.
pub fn light_lantern_json() -> Text {
  lantern_json.replace("50000", "500").replace(": 30 }", `: 30, "grains_per_day": 20 }`)
}

pub fn light_lantern() -> Scene { Scene.parse(light_lantern_json()) }

pub fn snapshot_on(night: Int, scene: Scene = light_lantern()) -> Snapshot {
  var simulation = Simulation(scene)
  simulation.advance(night * 86_400)
}

// Returns the pixel that shows a point in space, or none if it's outside the picture.
pub fn light_at(canvas: Canvas, camera: Camera, point: Vector) -> Light? {
  at = (try camera.project(point)).at
  canvas.at(
    try at.x.round().to_int(0, canvas.width - 1),
    try at.y.round().to_int(0, canvas.height - 1),
  )
}
