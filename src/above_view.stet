// The view from the north, down onto the orbits.
import ./camera { Camera, Screen }
import ./canvas { Canvas, Light, Point, rgb }
import ./captions { caption, faint_ink, label, write_title }
import ./geometry { Vector, sun }
import ./orbit { Orbit }
import ./scene { Scene }
import ./simulation { Snapshot }
import ./tails { paint_comet }

pub fn draw(scene: Scene, screen: Screen, snapshot: Snapshot) -> Canvas {
  // The zoom and the aim are just as they would be with no dust.
  claim before paint_comet(_, used, _) {
    identical(used, aim(screen, Snapshot { ..snapshot, dust: [] }))
  }

  camera = aim(screen, snapshot)
  unit = screen.unit()
  var canvas = Canvas(screen.width, screen.height)
  canvas.wash((_, _) => rgb(0.0002, 0.0003, 0.0018))
  draw_orbit(edit canvas, camera, scene.planet, rgb(0.008, 0.03, 0.05) * unit)
  draw_orbit(edit canvas, camera, scene.comet, rgb(0.03, 0.025, 0.025) * unit)

  sun_at = place(camera, sun)
  canvas.glow(sun_at, 3.5 * unit, rgb(60.0, 40.0, 10.0))
  canvas.glow(sun_at, 13.0 * unit, rgb(0.3, 0.13, 0.02))
  label(edit canvas, sun_at, "sun")

  home_at = place(camera, snapshot.planet)
  canvas.glow(home_at, 2.2 * unit, rgb(1.0, 6.0, 10.0))
  label(edit canvas, home_at, "home")

  paint_comet(edit canvas, camera, snapshot)
  write_title(edit canvas, scene.name, snapshot.time)
  caption(edit canvas, :bottom_left, "{snapshot.dust.size.with_commas()} grains")
  across = F64(screen.width) / camera.scale
  caption(edit canvas, :bottom_right, "{across.to_fixed(1)} AU across", faint_ink)
  canvas
}

// Keeps the sun, the planet, the head and the gas tail in view, and closes in as they come
// together. Dust may run off the picture. It can be flung any distance, and a view that followed
// would jolt.
fn aim(screen: Screen, snapshot: Snapshot) -> Camera {
  var low = sun, high = sun
  for point in [snapshot.planet, snapshot.gas.head, snapshot.gas.tip()] {
    low = low.min(point)
    high = high.max(point)
  }

  // The planet's distance keeps the span above 0, even if everything is in line with the pole.
  span = 1.35 * max((high - low).xy().max_abs_component(), snapshot.planet.length())
  Camera.above(screen, low.mix(high, 0.5), span)
}

fn place(camera: Camera, point: Vector) -> Point {
  camera.project(point)?.at else panic("a map has a place for every point")
}

fn draw_orbit(edit canvas: Canvas, camera: Camera, orbit: Orbit, light: Light) {
  points = orbit.outline().map(point => place(camera, point))
  for i in 1..points.size { canvas.line(points[i - 1], points[i], light) }
}
