// Saves the animation, as numbered PPM files.
import io
import ./above_view
import ./calendar { seconds_per_hour }
import ./camera { Screen }
import ./scene { Scene }
import ./simulation { Simulation }

pub type Hours = Int where it >= 1

pub fn save_all(folder: Path, scene: Scene, screen: Screen, hours: Hours) {
  io.make_folders(folder)
  var simulation = Simulation(scene)
  for frame in 0..=scene.nights * 24 / hours {
    snapshot = simulation.advance(frame * hours * seconds_per_hour)
    above = above_view.draw(scene, screen, snapshot)
    io.save("{folder}/above-{frame.zero_pad(4)}.ppm", above.ppm(), durable: false)
  }
}
