// Saves the animation, as numbered PPM files.
import io
import ./above_view
import ./calendar { seconds_per_hour }
import ./camera { Screen }
import ./canvas { Canvas }
import ./scene { Scene }
import ./simulation { Simulation }
import ./sky_view { SkyView }

pub type Hours = Int where it >= 1

pub fn save_all(folder: Path, scene: Scene, sky: SkyView, screen: Screen, hours: Hours) {
  io.make_folders(folder)
  var simulation = Simulation(scene)
  for frame in 0..=scene.nights * 24 / hours {
    snapshot = simulation.advance(frame * hours * seconds_per_hour)
    save(folder, "above", frame, above_view.draw(scene, screen, snapshot))
    save(folder, "sky", frame, sky.draw(scene, screen, snapshot))
  }
}

// A frame can be drawn again, so it isn't worth waiting for the disk.
fn save(folder: Path, view: Str, frame: Int, canvas: Canvas) {
  io.save("{folder}/{view}-{frame.zero_pad(4)}.ppm", canvas.ppm(), durable: false)
}
