import ./canvas { black, xy }
import ./captions { plain_ink }
import ./cloud { Speck }
import ./gas { GasTail }
import ./geometry { Vector, xyz }
import ./outlook { plain_outlook }
import ./pictures { Picture }
import ./samples { light_lantern, snapshot_on }
import ./scene { Scene }
import ./site { Site }

const screen = Screen { width: 960, height: 540 }

fn dome_of(snapshot: Snapshot) -> Picture {
  Picture.parse(draw(plain_outlook(glare: 0.0), light_lantern(), screen, snapshot).ppm())
}

// It's midnight on the equator. The zenith is along x, east is along y and north is along z.
fn at_midnight(head: Vector, dust: List<Speck> = []) -> Snapshot {
  planet = xyz(1.0, 0.0, 0.0)
  viewing = Site { latitude_deg: 0.0, tilt_deg: 0.0 }.viewing(planet, planet * 2.0)
  Snapshot { time: 0, planet, gas: GasTail(head, 0.5), dust, daily_light: 1.0, viewing }
}

const underfoot = xyz(-1.0, 0.0, 0.0)

test "the head and both tails are bright, and each is at its own altitude and azimuth" {
  dust = Speck { position: xyz(2.0, 0.0, 1.0), light: 1.0, radius_microns: 10.0 }
  dome = dome_of(at_midnight(xyz(1.5, 0.5, 0.0), [dust]))
  expect dome.color(dome.dome_place(45.0, 90.0)).all(level => level > 220)

  // The gas tail's tip is 52.6° up in the east.
  expect dome.color(dome.dome_place(49.5, 90.0)) is [red, _, blue] and blue > 150 and red < 100
  expect dome.color(dome.dome_place(45.0, 0.0)) is [red, _, blue] and red > 200 and blue < red
  expect dome.color(dome.dome_place(45.0, 270.0)).all(level => level < 100)
}

test "a tail rises from a hidden head, and nothing shows of what's just below the horizon" {
  dust = Speck { position: xyz(0.9999, 0.0, 1.0), light: 1e6, radius_microns: 10.0 }
  dome = dome_of(at_midnight(xyz(0.9999, 0.3, 0.3), [dust]))
  empty = dome_of(at_midnight(underfoot))
  expect dome.color(dome.dome_place(10.0, 45.0))[2] > 150

  // These are where the head's glow and the grain's haze would be.
  for place in [dome.dome_place(0.5, 43.0), dome.dome_place(0.5, 47.0), dome.dome_place(0.5, 0.0)] {
    expect dome.color(place)[0] == empty.color(place)[0]
  }
}

test "the sky fills the circle that touches the edges, and only captions are outside it" {
  size = each(screen, Screen { width: 541, height: 600 })
  side = min(size.width, size.height)
  snapshot = snapshot_on(62, Scene { ..light_lantern(), site: Site { latitude_deg: 30.0 } })
  canvas = draw(plain_outlook(glare: 0.0), light_lantern(), size, snapshot)
  expect canvas.width == canvas.height == side
  for y in 0..side {
    for x in 0..side {
      from_center = xy(F64(x) + 0.5, F64(y) + 0.5) - xy(F64(side), F64(side)) * 0.5
      expect [black, plain_ink, verdict_ink].has(canvas.at(x, y))
        == (from_center.length() > F64(side) / 2.0)
    }
  }
}

test "the dome has the sky frame's stars" {
  snapshot = at_midnight(underfoot)
  outlook = plain_outlook(glare: 0.0, seed: each(1, 2))
  horizon = snapshot.viewing?.horizon else panic("there's a site")
  var stars = Canvas(540, 540)
  paint_stars(
    edit stars,
    Camera.dome(Screen { width: 540, height: 540 }, horizon),
    snapshot.planet,
    outlook.stars,
  )
  canvas = draw(outlook, light_lantern(), screen, snapshot)
  expect List.filled_by(540, x => stars.at(x, 200).y).sum() > 1.0
  for x in 20..520 {
    expect (canvas.at(x, 200) - night_sky - stars.at(x, 200)).length() < 1e-9
  }
}

test "from 540 pixels up, the longest captions leave the circle untouched" {
  // The letters are largest, for the size of the circle, at multiples of 540.
  side = each(540, 541, 880, 1079, 1080, 1620)
  var plain = Canvas(side, side)
  plain.wash((_, _) => night_sky)
  plain.keep_circle()

  var canvas = copy plain
  write_dome_title(edit canvas, "W".repeat(99), 100_000 * 86_400 - 3600, "")
  dome_caption(edit canvas, :top_right, "best nights: no. 100000")
  dome_caption(edit canvas, :bottom_left, tail_lengths(Sight {
    to_sun: 0.0,
    dust_tail: 180.0,
    gas_tail: 180.0,
  }))

  canvas.keep_circle()
  expect canvas == plain
}

test "a long title takes a second line before its name is cut short" {
  (name, first, second) = each(
    ("Comet Ikeya-Zhang", "COMET IKEYA-ZHANG, NIGHT 12", ""),
    ("Comet Swift-Tuttle", "COMET SWIFT-TUTTLE,", "NIGHT 12"),
    ("The Great January Comet of 1910", "THE GREAT JANUARY COMET...,", "NIGHT 12"),
  )

  dot = each(1, 2)
  snapshot = Snapshot { ..at_midnight(underfoot), time: 12 * 86_400 }
  size = Screen { width: 540 * dot, height: 2000 }
  dome = Picture.parse(
    draw(plain_outlook(glare: 0.0), Scene { ..light_lantern(), name }, size, snapshot).ppm()
  )
  expect dome.captions(dot).top_left == first and dome.second_title_line(dot) == second
}

test "N is at the top and E at the left, and they can be read over a white tail" {
  dust = Speck { position: xyz(1.05, 0.0, 1.0), light: 1e4, radius_microns: 10.0 }
  dome = dome_of(at_midnight(underfoot, [dust]))
  expect dome.color(dome.dome_place(3.0, 1.5)).all(level => level > 240)
  expect dome.compass() == ["N", "E", "S", "W"]
}
