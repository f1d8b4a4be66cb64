// The view from the planet, which follows the comet across the stars.
import ./camera { Camera, Screen }
import ./canvas { Canvas, rgb, xy }
import ./captions { caption, faint_ink, verdict_ink, write_title }
import ./geometry { Degrees, Vector, degrees_apart, sun }
import ./outlook { Outlook, is_fair_verdict, tail_lengths }
import ./scene { Scene }
import ./simulation { Snapshot }
import ./stars { night_sky, paint_stars }
import ./survey { Night, Sight }
import ./tails { paint_comet }

// The field of view suits the best night, and is the same in every frame so that the tails are seen
// to grow. If no night is recommended, it suits the longest tail.
pub fn choose_field(nights: [Night], best: [Night]) -> Degrees {
  require not nights.is_empty()

  candidates = if best.is_empty() { nights } else { best }
  longest = candidates.max_by(night => night.sight.longer_tail()) else panic("there's a night")
  field_for(longest.sight)
}

// A dust tail needs more room, since the camera doesn't turn toward it.
pub fn field_for(sight: Sight) -> Degrees {
  max(1.5 * sight.gas_tail, 1.7 * sight.dust_tail).ceil().clamp(1.0, 160.0)
}

pub fn draw(
  outlook: Outlook,
  field: Degrees,
  scene: Scene,
  screen: Screen,
  snapshot: Snapshot,
) -> Canvas {
  // The verdict is about the comet that's in this picture.
  claim before caption(_, corner, text, _) {
    from_sun = degrees_apart(snapshot.planet, snapshot.gas.head, sun)
    if corner == :top_right {
      is_fair_verdict(text, from_sun, outlook.glare, snapshot.viewing)
    }
  }

  // The aim is just as it would be with no dust.
  claim before paint_comet(_, used, _) {
    identical(used, aim(field, screen, Snapshot { ..snapshot, dust: [] }))
  }

  camera = aim(field, screen, snapshot)
  var canvas = Canvas(screen.width, screen.height)
  paint_sunlight(edit canvas, camera, snapshot.planet, outlook.glare)
  paint_stars(edit canvas, camera, snapshot.planet, outlook.stars)
  paint_comet(edit canvas, camera, snapshot)

  sight = Sight.of(snapshot, outlook.glare)
  verdict = outlook.verdict(snapshot.time, sight)
  write_title(edit canvas, scene.name, snapshot.time, verdict)
  caption(edit canvas, :top_right, verdict, verdict_ink)
  caption(edit canvas, :bottom_left, "{tail_lengths(sight)}  from sun {sight.to_sun.to_fixed(1)}°")
  caption(edit canvas, :bottom_right, "field {field}°", faint_ink)
  canvas
}

// Looks a little way down the gas tail, but never so far that the head leaves the picture. It
// doesn't follow the dust, which can sweep across the sky in a night.
fn aim(field: Degrees, screen: Screen, snapshot: Snapshot) -> Camera {
  eye = snapshot.planet

  // A comet that hits the planet has no direction, so then look down its gas tail.
  head = (snapshot.gas.head - eye).normalize() else eye.normalize_or_zero()
  wanted = ((snapshot.gas.tip() - eye).normalize_or_zero() - head) * 0.3
  lean = wanted.normalize_or_zero() * min(wanted.length(), (0.35 * field).to_radians().sin())
  Camera.sky(screen, eye, (head + lean).normalize_or_zero(), field)
}

// Paints the night sky, the sun, and a twilight that ends in a thin ring at the glare angle.
fn paint_sunlight(edit canvas: Canvas, camera: Camera, eye: Vector, glare: Degrees) {
  unit_degrees = (camera.screen.unit() / camera.scale).to_degrees()
  canvas.wash((x, y) => {
    from_sun = degrees_apart(eye, sun, eye + camera.sky_ray(xy(F64(x), F64(y))))
    disk = max(1.0 - from_sun / (11.0 * unit_degrees), 0.0).powi(3)
    twilight = if from_sun < glare { 1.0 - from_sun / glare } else { 0.0 }
    ring = max(1.0 - (from_sun - glare).abs() / unit_degrees, 0.0)
    night_sky
      + rgb(90.0, 60.0, 20.0) * disk
      + rgb(0.7, 0.25, 0.03) * twilight.powi(4)
      + rgb(0.01, 0.012, 0.03) * twilight
      + rgb(0.03, 0.015, 0.004) * ring
  })
}
