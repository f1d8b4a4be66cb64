import cli
import io
import json
import ./geometry { Degrees }
import ./ranking { Count, best_nights }
import ./report { report }
import ./scene { Scene }
import ./survey { Survey }

// Ranks the nights when a comet's tails look longest.
data Options {
  scene: cli.File,        // a JSON file that describes the comet and the planet
  glare: Degrees = 15.0,  // never recommend a night with the comet this near the sun
  top: Count = 10,        // how many nights to list
}

Options is cli.Cli { scene as "SCENE", glare as "--glare DEGREES" }

fn run(options: Options) {
  scene = Scene.parse(io.read(options.scene.path()))
  survey = Survey.of(scene)
  best = best_nights(survey.nights, options.glare, options.top)
  Console.print(report(survey, best, options.glare))
}

fn main() -> u8 {
  options = cli.read<Options>("comet") catch e { return cli.report(e) }
  run(options) catch failure {
    return match failure {
      json.Error(e) => io.report(2, "comet: in the scene: {e}")
      io.Error(e) => io.report(1, "comet: {e}")
    }
  }

  0
}
