import cli
import io
import json
import ./calendar { ClockTime }
import ./camera { Screen }
import ./canvas { Side }
import ./dome_view
import ./frames
import ./geometry { Degrees }
import ./outlook { Outlook }
import ./ranking { Count, best_nights, is_in_date_order }
import ./report { report }
import ./scene { Scene, TooManyGrains }
import ./sky_view
import ./stars { invent_stars }
import ./survey { Sight, Survey, is_seen_at_its_time }

// Animates a comet's dust and gas tails, and ranks the nights when they look longest.
data Options {
  scene: cli.File,           // a JSON file that describes the comet and the planet
  glare: Degrees = 15.0,     // never recommend a night with the comet this near the sun
  top: Count = 10,           // how many nights to list
  at: ClockTime?,            // look from the scene's site at this time on every night
  out: cli.File?,            // write PPM frames to this folder
  hours: frames.Hours = 24,  // the time between frames
  width: Side = 960,         // of a frame, in pixels
  height: Side = 540,        // of a frame, in pixels
}

Options is cli.Cli {
  scene as "SCENE", glare as "--glare DEGREES", at as "--at HH:MM", out as "-o --out FOLDER"
}

type TimeWithoutSite {}

// The list and the frames are judged by the glare angle that's on the command line.
claim before report(_, _, glare) { is_users_glare(glare) }
claim before sky_view.draw(outlook, _, _, _, _) { is_users_glare(outlook.glare) }
claim before dome_view.draw(outlook, _, _, _) { is_users_glare(outlook.glare) }
claim before Sight.of(_, glare) { is_users_glare(glare) }

// No file is ever deleted.
claim never uses files except [files.read, io.make_folders, io.save]

spec fn is_users_glare(glare: Degrees) -> Bool {
  any cli.read<Options> returned options { glare == options.glare }
}

fn run(options: Options) {
  // The list that's reported is the ranking of the whole survey, by the user's options.
  claim before report(survey, best, _) {
    last best_nights(nights, glare, count) returned ranked
      and identical(nights, survey.nights[..])
      and glare == options.glare
      and count == options.top
      and identical(best, ranked[..])
  }

  claim before best_nights(nights, _, _) { is_in_date_order(nights) }

  // From a site, a night is only listed if at its time it's dark and the head is high enough.
  claim before report(_, best, _) {
    last Scene.parse returned scene and every night in best { is_seen_at_its_time(scene, night) }
  }

  // With --at, every night in the list is for that time. Without it, no time is set.
  claim before report(_, best, _) {
    if options.at is some(at) {
      every night in best { night.sight.viewing?.time == at.minute }
    }
  }

  claim before Survey.of(_, _, at) { at == options.at?.minute }
  claim before frames.save_all(at: at) { at == options.at?.minute }

  // The frames recommend the nights in that list.
  claim before sky_view.draw(outlook, _, _, _, _) {
    last report(_, listed, _) returned _ and identical(outlook.best[..], listed)
  }

  claim before dome_view.draw(outlook, _, _, _) {
    last report(_, listed, _) returned _ and identical(outlook.best[..], listed)
  }

  // The frames show the scene that was ranked, with the user's size and hours.
  claim before frames.save_all(_, shown, _, _, screen, hours, _) {
    last Survey.of(ranked, _, _) returned _
      and identical(shown, ranked)
      and (screen.width, screen.height, hours) == (options.width, options.height, options.hours)
  }

  claim if succeeds and options.out is not none { frames.save_all returned _ }

  // The scene is accepted before the folder is looked at, and before any grain is followed.
  claim before frames.check_folder(_, _, _) { Scene.parse returned _ }
  claim before Survey.of(scene, _, _) {
    last Scene.parse returned accepted and identical(scene, accepted)
  }

  // The folder was checked for the frames that are saved in it.
  claim before frames.save_all(folder, scene, _, _, _, hours, _) {
    last frames.check_folder(checked, planned, interval) returned _
      and identical(folder, checked)
      and identical(scene, planned)
      and hours == interval
  }

  // A run that's refused prints no list, and makes or changes no file.
  claim if Scene.parse failed or frames.check_folder failed {
    fails and Console.print never called and io.make_folders never called and io.save never called
  }

  // So is one with --at and no site.
  claim if options.at is not none and last Scene.parse returned scene and scene.site is none {
    fails and Console.print never called and io.make_folders never called and io.save never called
  }

  scene = Scene.parse(io.read(options.scene.path()))
  at = options.at?.minute
  if at is not none and scene.site is none { fail TimeWithoutSite {} }
  if options.out is some(folder) { frames.check_folder(folder.path(), scene, options.hours) }

  survey = Survey.of(scene, options.glare, at)
  best = best_nights(survey.nights, options.glare, options.top)
  Console.print(report(survey, best, options.glare))
  if options.out is some(folder) {
    screen = Screen { width: options.width, height: options.height }
    sky_field = sky_view.choose_field(survey.nights, best)
    outlook = Outlook { best, glare: options.glare, stars: invent_stars(scene.seed) }
    frames.save_all(folder.path(), scene, outlook, sky_field, screen, options.hours, at)
  }
}

const leftover_advice: LogLine = "Clear the old frames or choose another folder."

fn main() -> u8 {
  // The options are run as they were given, and the exit code is 0 only if that succeeded.
  claim before run(options) {
    last cli.read<Options> returned given and identical(options, given)
  }

  claim cli.read<Options> called
  claim if result == 0 {
    after cli.read<Options> returned _ { run returned _ }
  }

  options = cli.read<Options>("comet") catch e { return cli.report(e) }
  run(options) catch failure {
    return match failure {
      json.Error(e) => io.report(2, "comet: in the scene: {e}")
      TooManyGrains(e) => io.report(2, "comet: in the scene: {e}")
      TimeWithoutSite(_) => io.report(2, "comet: --at needs a scene that has a site")
      frames.Leftover(frame) => io.report(
        1,
        "comet: the --out folder has {frame.name}, which this run wouldn't replace. {leftover_advice}",
      )
      io.Error(e) => io.report(1, "comet: {e}")
    }
  }

  0
}
