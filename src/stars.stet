// An invented sky of fixed stars, against which the comet is seen to move.
import random
import ./camera { Camera }
import ./canvas { Canvas, Light, rgb }
import ./geometry { Vector, xyz }

// The light between the stars.
pub const night_sky = rgb(0.0004, 0.0007, 0.004)

pub type Star { direction: Vector, light: Light }

// There are about as many as the eye can see, and most are faint.
pub fn invent_stars(seed: Int) -> List<Star> {
  var rng = random.stream(seed, 1)
  List.filled_by(9000, _ => {
    direction = xyz(rng.normal(), rng.normal(), rng.normal())
    color = rgb(1.0, 0.75, 0.5).mix(rgb(0.6, 0.75, 1.0), rng.float())
    Star { direction, light: color * (0.012 / (rng.float() + 0.002)) }
  })
}

pub fn paint_stars(edit canvas: Canvas, camera: Camera, eye: Vector, stars: [Star]) {
  for star in stars {
    spot = camera.project(eye + star.direction) else continue
    canvas.glow(spot.at, 0.7 * camera.screen.unit(), star.light)
  }
}
