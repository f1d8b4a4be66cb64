// The whole sky over the site at the night's time, for projecting on a dome.
import ./calendar { clock_time }
import ./camera { Camera, Screen }
import ./canvas { Canvas }
import ./captions { dome_caption, mark_compass, verdict_ink, write_dome_title }
import ./geometry { degrees_apart, sun }
import ./outlook { Outlook, is_fair_verdict, tail_lengths }
import ./scene { Scene }
import ./simulation { Snapshot }
import ./stars { night_sky, paint_stars }
import ./survey { Sight }
import ./tails { paint_comet }

// With the whole sky in view, a short tail needs more light than usual to stand out from the stars.
const comet_exposure = 3.0

// The picture is the largest square that fits the screen.
pub fn draw(outlook: Outlook, scene: Scene, screen: Screen, snapshot: Snapshot) -> Canvas {
  // The verdict is about the comet that's in this picture.
  claim before dome_caption(_, corner, text, _) {
    from_sun = degrees_apart(snapshot.planet, snapshot.gas.head, sun)
    if corner == :top_right {
      is_fair_verdict(text, from_sun, outlook.glare, snapshot.viewing)
    }
  }

  // The sky is drawn for the horizon at this moment's time, which is the time that's written.
  claim before Camera.dome(_, horizon) {
    snapshot.viewing is some(shown) and identical(horizon, shown.horizon)
  }

  claim before dome_caption(_, corner, text, _) {
    if corner == :bottom_right {
      snapshot.viewing is some(shown) and text == clock_time(shown.time)
    }
  }

  viewing = snapshot.viewing else panic("only a scene with a site has a dome")
  side = min(screen.width, screen.height)
  camera = Camera.dome(Screen { width: side, height: side }, viewing.horizon)
  var canvas = Canvas(side, side)
  paint_comet(edit canvas, camera, snapshot)
  canvas.brighten(comet_exposure)
  canvas.wash((_, _) => night_sky)
  paint_stars(edit canvas, camera, snapshot.planet, outlook.stars)
  mark_compass(edit canvas)
  canvas.keep_circle()

  sight = Sight.of(snapshot, outlook.glare)
  verdict = outlook.verdict(snapshot.time, sight)
  write_dome_title(edit canvas, scene.name, snapshot.time, verdict)
  dome_caption(edit canvas, :top_right, verdict, verdict_ink)
  dome_caption(edit canvas, :bottom_left, tail_lengths(sight))
  dome_caption(edit canvas, :bottom_right, clock_time(viewing.time))
  canvas
}
