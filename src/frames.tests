import ./gas
import ./geometry { Degrees }
import ./nucleus { Dust, Outburst }
import ./orbit { Orbit }
import ./survey { Night, Sight }

type SmallSide = Int where 1 <= it <= 24

// A pixel that isn't a number would be saved as black, and nobody would know why.
test "any two orbits can be drawn, with a real amount of light in every pixel" (
  comet: Orbit,
  planet: Orbit,
  dust: Dust,
  gas_tail_au: gas.Length,
  glare: Degrees,
  size: (SmallSide, SmallSide),
) {
  scene = Scene {
    nights: 1,
    comet,
    planet,
    dust: Dust { ..dust, grains_per_day: 1 },
    outbursts: [Outburst { day: 0.0, grains: 20 }],
    gas_tail_au,
  }

  var simulation = Simulation(scene)
  snapshot = simulation.advance(seconds_per_hour)
  sky = SkyView([Night { number: 1, sight: Sight.of(snapshot) }], [], glare, 1)
  screen = Screen { width: size.0, height: size.1 }
  for canvas in [above_view.draw(scene, screen, snapshot), sky.draw(scene, screen, snapshot)] {
    for y in 0..screen.height {
      for x in 0..screen.width {
        light = canvas.at(x, y)
        expect light.is_finite() and light.x >= 0.0 and light.y >= 0.0 and light.z >= 0.0
      }
    }
  }
}
