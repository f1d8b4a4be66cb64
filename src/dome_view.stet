// The whole sky over the site at the night's time, for projecting on a dome.
import ./camera { Camera, Screen }
import ./canvas { Canvas }
import ./simulation { Snapshot }
import ./sky_view { SkyView, night_sky }
import ./stars { paint_stars }
import ./tails { paint_comet }

// With the whole sky in view, a short tail needs more light than usual to stand out from the stars.
const comet_exposure = 3.0

// The picture is the largest square that fits the screen.
pub fn draw(sky: SkyView, screen: Screen, snapshot: Snapshot) -> Canvas {
  viewing = snapshot.viewing else panic("only a scene with a site has a dome")
  side = min(screen.width, screen.height)
  camera = Camera.dome(Screen { width: side, height: side }, viewing.horizon)
  var canvas = Canvas(side, side)
  paint_comet(edit canvas, camera, snapshot)
  canvas.brighten(comet_exposure)
  canvas.wash((_, _) => night_sky)
  paint_stars(edit canvas, camera, snapshot.planet, sky.stars)
  canvas.keep_circle()
  canvas
}
