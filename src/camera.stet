// Where a point in space falls in a picture.
import math { pi }
import ./canvas { Point, Side, xy }
import ./geometry { Vector, xyz }
import ./horizon { Horizon }

pub data Screen { width: Side, height: Side }

// Marks and letters are sized in this unit, so that a picture looks alike at any size.
pub fn Screen.unit(self) -> F64 { @short_side() / 540.0 }

fn Screen.short_side(self) -> F64 { F64(min(@width, @height)) }
fn Screen.middle(self) -> Point { xy(F64(@width - 1), F64(@height - 1)) * 0.5 }

// A map's scale is in pixels per AU. The others' is in pixels per radian, at the center.
type Lens = map | stereographic | dome(Horizon)

pub type Camera {
  pub readonly screen: Screen,
  pub readonly scale: F64,
  lens: Lens,
  eye: Vector,
  forward: Vector,
  right: Vector,
}

// `pixels_per_au` says how large things look there.
pub data Spot { at: Point, pixels_per_au: F64 }

const north = xyz(0.0, 0.0, 1.0)
const along_x = xyz(1.0, 0.0, 0.0)

// Looks down on `center` from the north. The picture's shorter side covers `span` AU.
pub fn Camera.above(screen: Screen, center: Vector, span: F64) -> Camera {
  scale = screen.short_side() / span
  Camera { screen, scale, lens: :map, eye: center, forward: north * -1.0, right: along_x }
}

// Looks along a unit vector with north up. The picture's shorter side covers `field` degrees. The
// projection is stereographic, which keeps shapes true even when a tail crosses half the sky.
pub fn Camera.sky(screen: Screen, eye: Vector, forward: Vector, field: F64) -> Camera {
  scale = screen.short_side() / (4.0 * (field.to_radians() / 4.0).tan())
  right = forward.cross(north).normalize() else along_x  // At a pole, any way can be up.
  Camera { screen, scale, lens: :stereographic, eye, forward, right }
}

// Looks straight up, with north at the top and east at the left. Distance from the center is
// proportional to the angle from the zenith, and the horizon touches the picture's nearer edges.
pub fn Camera.dome(screen: Screen, horizon: Horizon) -> Camera {
  scale = screen.short_side() / pi
  west = horizon.east() * -1.0
  Camera { screen, scale, lens: :dome(horizon), eye: horizon.eye, forward: horizon.up, right: west }
}

// A grain stands for a puff of dust about this wide, so it grows no larger as it comes nearer.
const nearest_au = 0.03

// Returns none for a point that's at the eye, straight behind it, or below a dome's horizon.
pub fn Camera.project(self, point: Vector) -> Spot? {
  offset = point - @eye
  match @lens {
    :map => Spot { at: @pixel(offset * @scale), pixels_per_au: @scale }
    :stereographic => {
      direction = try offset.normalize()
      ahead = 1.0 + direction.dot(@forward)
      if ahead < 1e-6 { return none }
      zoom = @scale * 2.0 / ahead
      Spot { at: @pixel(direction * zoom), pixels_per_au: zoom / max(offset.length(), nearest_au) }
    }
    :dome(horizon) => {
      if horizon.altitude(point) < 0.0 { return none }
      direction = try offset.normalize()
      sine = direction.cross(@forward).length()
      stretch = if sine == 0.0 { 1.0 } else { sine.atan2(direction.dot(@forward)) / sine }

      // Things are stretched only along the horizon, so their mean width grows by the square root.
      pixels_per_au = @scale * stretch.sqrt() / max(offset.length(), nearest_au)
      Spot { at: @pixel(direction * (@scale * stretch)), pixels_per_au }
    }
  }
}

// Returns the unit vector along which a sky camera sees a pixel. No other view is painted pixel by
// pixel, so no other lens has this.
pub fn Camera.sky_ray(self, pixel: Point) -> Vector {
  require @lens is :stereographic

  flat = (pixel - @screen.middle()) * (0.5 / @scale)
  sideways = (@right * flat.x + @forward.cross(@right) * flat.y) * 2.0
  (sideways + @forward * (1.0 - flat.length_squared())) * (1.0 / (1.0 + flat.length_squared()))
}

fn Camera.pixel(self, offset: Vector) -> Point {
  @screen.middle() + xy(offset.dot(@right), offset.dot(@forward.cross(@right)))
}
