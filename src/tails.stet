// Paints the comet and its two tails, for any camera.
import ./calendar { to_days }
import ./camera { Camera }
import ./canvas { Canvas, Light, rgb }
import ./simulation { Snapshot }

const fine_dust = rgb(1.0, 0.8, 0.5)
const coarse_dust = rgb(1.0, 0.5, 0.18)
const gas_blue = rgb(0.06, 0.3, 1.0)

// The brightness of one day's dust when it's spread over a square AU.
const dust_exposure = 0.0004

pub fn paint_comet(edit canvas: Canvas, camera: Camera, snapshot: Snapshot) {
  paint_dust(edit canvas, camera, snapshot)
  paint_gas(edit canvas, camera, snapshot)

  head = camera.project(snapshot.gas.head) else return
  unit = camera.screen.unit()
  canvas.glow(head.at, 4.5 * unit, rgb(0.25, 0.8, 0.55) * activity(snapshot))
  canvas.glow(head.at, 1.3 * unit, rgb(6.0, 6.0, 6.0))
}

// How strongly the gas shines, from 1 at the sun toward 0 far from it.
fn activity(snapshot: Snapshot) -> F64 { 1.0 / (1.0 + snapshot.gas.head.length_squared()) }

fn dust_color(radius_microns: F64) -> Light {
  fine_dust.mix(coarse_dust, (radius_microns.log10() / 1.5).clamp(0.0, 1.0))
}

// Part of each grain's light is spread into a haze, and the rest lets it be seen drifting. Near the
// head there's no haze, since so much light would swell into a blob.
fn paint_dust(edit canvas: Canvas, camera: Camera, snapshot: Snapshot) {
  unit = camera.screen.unit()
  var soft = Canvas(canvas.width, canvas.height), sharp = Canvas(canvas.width, canvas.height)
  for speck in snapshot.dust {
    spot = camera.project(speck.position) else continue
    brightness = dust_exposure * speck.light / snapshot.daily_light * spot.pixels_per_au.powi(2)
    light = dust_color(speck.radius_microns) * brightness
    from_head = (speck.position - snapshot.gas.head).length() * spot.pixels_per_au
    haziness = min((from_head / (90.0 * unit)).powi(2), 0.55)
    soft.dot(spot.at, light * haziness)
    sharp.dot(spot.at, light * (1.0 - haziness))
  }

  canvas.add_fully_blurred([soft.blur_rows(3.5 * unit), sharp.blur_rows(0.7 * unit)])
}

// The gas is a row of glows that widen and fade toward the tip, with knots that stream outward.
fn paint_gas(edit canvas: Canvas, camera: Camera, snapshot: Snapshot) {
  unit = camera.screen.unit()
  var along = 0.0
  while along < 1.0 {
    width = 0.004 + 0.016 * along  // Like `along`, this is a fraction of the tail's length.
    if camera.project(snapshot.gas.point(along)) is some(spot) {
      knots = 1.0 + 0.3 * (24.0 * along.sqrt() - 1.2 * to_days(snapshot.time)).sin()
      true_radius = width * snapshot.gas.length() * spot.pixels_per_au

      // A tail that's thinner than a pixel is drawn wider, and fainter to match.
      radius = max(true_radius, 0.7 * unit)
      light =
        gas_blue * (activity(snapshot) * (1.0 - along).pow(1.5) * knots * true_radius / radius)
      canvas.glow(spot.at, radius, light * 1.2)
      canvas.glow(spot.at, 2.5 * radius, light * 0.04)
    }

    along += width
  }
}
