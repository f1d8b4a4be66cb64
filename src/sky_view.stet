// The view from the planet, which follows the comet across the stars.
import ./calendar { Second, seconds_per_day }
import ./camera { Camera, Screen }
import ./canvas { Canvas, rgb, xy }
import ./captions { caption, faint_ink, verdict_ink, write_title }
import ./geometry { Degrees, Vector, degrees_apart, rounding_error, sun }
import ./ranking { is_in_glare, is_in_sight, is_out_of_sight }
import ./scene { Scene }
import ./simulation { Snapshot }
import ./stars { Star, invent_stars, paint_stars }
import ./survey { Night, Sight }
import ./tails { paint_comet }

pub const night_sky = rgb(0.0004, 0.0007, 0.004)

pub type SkyView {
  pub readonly best: List<Night>,
  pub readonly glare: Degrees,
  field: Degrees,
  pub readonly stars: List<Star>,
}

// The field of view suits the best night, and is the same in every frame so that the tails are seen
// to grow. If no night is recommended, it suits the longest tail.
pub fn SkyView.new(nights: [Night], take best: List<Night>, glare: Degrees, seed: Int) -> SkyView {
  require not nights.is_empty()

  candidates = if best.is_empty() { nights } else { best[..] }
  longest = candidates.max_by(night => night.sight.longer_tail()) else panic("there's a night")

  // A dust tail needs more room, since the camera doesn't turn toward it.
  field = max(1.5 * longest.sight.gas_tail, 1.7 * longest.sight.dust_tail).ceil().clamp(1.0, 160.0)
  SkyView { best, glare, field, stars: invent_stars(seed) }
}

pub fn SkyView.draw(self, scene: Scene, screen: Screen, snapshot: Snapshot) -> Canvas {
  // The verdict is about the comet that's in this picture.
  claim before caption(_, corner, text, _) {
    if corner == :top_right
        and degrees_apart(snapshot.planet, snapshot.gas.head, sun) <= @glare + rounding_error {
      text == "lost in the glare"
    }
  }

  claim before caption(_, corner, text, _) {
    if corner == :top_right and snapshot.viewing?.is_in_sight == false {
      text == "out of sight" or text == "lost in the glare"
    }
  }

  // The aim is just as it would be with no dust.
  claim before paint_comet(_, used, _) {
    identical(used, @aim(screen, Snapshot { ..snapshot, dust: [] }))
  }

  camera = @aim(screen, snapshot)
  var canvas = Canvas(screen.width, screen.height)
  @paint_sunlight(edit canvas, camera, snapshot.planet)
  paint_stars(edit canvas, camera, snapshot.planet, @stars)
  paint_comet(edit canvas, camera, snapshot)

  sight = Sight.of(snapshot, @glare)
  verdict = @verdict(snapshot.time, sight)
  write_title(edit canvas, scene.name, snapshot.time, verdict)
  caption(edit canvas, :top_right, verdict, verdict_ink)
  caption(edit canvas, :bottom_left, "{tail_lengths(sight)}  from sun {sight.to_sun.to_fixed(1)}°")
  caption(edit canvas, :bottom_right, "field {@field}°", faint_ink)
  canvas
}

pub fn tail_lengths(sight: Sight) -> Text {
  "dust {sight.dust_tail.to_fixed(1)}°  gas {sight.gas_tail.to_fixed(1)}°"
}

pub fn SkyView.verdict(self, time: Second, sight: Sight) -> Text {
  // A frame never recommends a comet that it shows within the glare angle.
  claim if sight.to_sun <= @glare + rounding_error { result == "lost in the glare" }

  // Nor does it recommend one that's out of sight.
  claim if not is_in_glare(sight, @glare) and not is_in_sight(sight) { result == "out of sight" }

  if is_in_glare(sight, @glare) { return "lost in the glare" }
  if is_out_of_sight(sight) { return "out of sight" }
  place = @best.find_where(night => night.number * seconds_per_day == time) else return ""
  "best nights: no. {place + 1}"
}

// Looks a little way down the gas tail, but never so far that the head leaves the picture. It
// doesn't follow the dust, which can sweep across the sky in a night.
fn SkyView.aim(self, screen: Screen, snapshot: Snapshot) -> Camera {
  eye = snapshot.planet

  // A comet that hits the planet has no direction, so then look down its gas tail.
  head = (snapshot.comet() - eye).normalize() else eye.normalize_or_zero()
  wanted = ((snapshot.gas.tip() - eye).normalize_or_zero() - head) * 0.3
  lean = wanted.normalize_or_zero() * min(wanted.length(), (0.35 * @field).to_radians().sin())
  Camera.sky(screen, eye, (head + lean).normalize_or_zero(), @field)
}

// Paints the night sky, the sun, and a twilight that ends in a thin ring at the glare angle.
fn SkyView.paint_sunlight(self, edit canvas: Canvas, camera: Camera, eye: Vector) {
  unit_degrees = (camera.screen.unit() / camera.scale).to_degrees()
  canvas.wash((x, y) => {
    from_sun = degrees_apart(eye, sun, eye + camera.ray(xy(F64(x), F64(y))))
    disk = max(1.0 - from_sun / (11.0 * unit_degrees), 0.0).powi(3)
    twilight = if from_sun < @glare { 1.0 - from_sun / @glare } else { 0.0 }
    ring = max(1.0 - (from_sun - @glare).abs() / unit_degrees, 0.0)
    night_sky
      + rgb(90.0, 60.0, 20.0) * disk
      + rgb(0.7, 0.25, 0.03) * twilight.powi(4)
      + rgb(0.01, 0.012, 0.03) * twilight
      + rgb(0.03, 0.015, 0.004) * ring
  })
}
