// Saves the animation, as numbered PPM files.
import io
import ./above_view
import ./calendar { Minute, seconds_per_hour }
import ./camera { Screen }
import ./canvas { Canvas }
import ./dome_view
import ./geometry { Degrees }
import ./outlook { Outlook }
import ./scene { Scene }
import ./simulation { Simulation }
import ./sky_view

pub type Hours = Int where it >= 1

// A view's name begins the names of its files. Each frame's views are saved in this order.
type View = above | sky | dome

fn views_of(scene: Scene) -> List<View> {
  if scene.site is none { [:above, :sky] } else { [:above, :sky, :dome] }
}

// A frame that this run wouldn't replace, so a player would go on from this show into an older one.
pub data Leftover { name: Text }

// Fails with a Leftover if the folder has one. A link counts as a file, wherever it leads.
pub fn check_folder(folder: Path, scene: Scene, hours: Hours) {
  entries = io.list(folder) catch io.Error { reason: :missing | :not_folder, .. } { return }
  for entry in entries {
    if entry.stat.kind != :folder and is_leftover(entry.name, scene, hours) {
      fail Leftover { name: entry.name }
    }
  }
}

fn is_leftover(name: Str, scene: Scene, hours: Hours) -> Bool {
  (prefix, some(rest)) = name.cut('-') else return false
  view = View.from_name(prefix) else return false
  digits = rest.strip_suffix(".ppm") else return false
  is_frame = digits.size >= 4 and digits.bytes.all(byte => byte.is_digit())
  is_replaced = views_of(scene).has(view)
    and digits.to_int() is some(frame)
    and frame <= last_frame(scene, hours)
    and name == file_name(view, frame)
  is_frame and not is_replaced
}

fn last_frame(scene: Scene, hours: Hours) -> Int { scene.nights * 24 / hours }

fn file_name(view: View, frame: Int) -> Text { "{view.name}-{frame.zero_pad(4)}.ppm" }

pub fn save_all(
  folder: Path,
  scene: Scene,
  outlook: Outlook,
  sky_field: Degrees,
  screen: Screen,
  hours: Hours,
  at: Minute?,
) {
  // Frame N is named for the view that drew it, from the moment N times `hours` into the show.
  claim before save(_, view, frame, canvas) { was_drawn(canvas, view, frame * hours * 3600) }

  // From a site, every sky and dome is drawn for the time `at`, if there is one.
  claim before sky_view.draw(_, _, _, _, shown) {
    if scene.site is not none and at is some(chosen) { shown.viewing?.time == chosen }
  }

  claim before dome_view.draw(_, _, _, shown) {
    if at is some(chosen) { shown.viewing?.time == chosen }
  }

  // Each view is saved for every frame, up to the last that falls within the show.
  claim before save(_, view, frame, _) { save.calls.size == view_count(scene) * frame + Int(view) }

  claim before save(_, view, _, _) {
    if view == :dome { scene.site is not none }
  }

  claim if succeeds {
    save.calls.size == view_count(scene) * (scene.nights * 24 / hours + 1) and io.save never failed
  }

  io.make_folders(folder)
  var simulation = Simulation(scene, at)
  for frame in 0..=last_frame(scene, hours) {
    snapshot = simulation.advance(frame * hours * seconds_per_hour)
    for view in views_of(scene) {
      canvas = match view {
        :above => above_view.draw(scene, screen, snapshot)
        :sky => sky_view.draw(outlook, sky_field, scene, screen, snapshot)
        :dome => dome_view.draw(outlook, scene, screen, snapshot)
      }

      save(folder, view, frame, canvas)
    }
  }
}

spec fn view_count(scene: Scene) -> Int {
  if scene.site is none { 2 } else { 3 }
}

spec fn was_drawn(canvas: Canvas, view: View, time: Int) -> Bool {
  match view {
    :above => last above_view.draw(_, _, shown) returned drawn
      and identical(canvas, drawn)
      and shown.time == time
    :sky => last sky_view.draw(_, _, _, _, shown) returned drawn
      and identical(canvas, drawn)
      and shown.time == time
    :dome => last dome_view.draw(_, _, _, shown) returned drawn
      and identical(canvas, drawn)
      and shown.time == time
  }
}

// A frame can be drawn again, so it isn't worth waiting for the disk.
fn save(folder: Path, view: View, frame: Int, canvas: Canvas) {
  claim if succeeds { io.save returned _ and io.save never failed }

  io.save("{folder}/{file_name(view, frame)}", canvas.ppm(), durable: false)
}
