// The words on a frame.
import ./calendar { Second, seconds_per_day, seconds_per_hour }
import ./canvas { Canvas, Light, Point, rgb }
import ./font

pub const plain_ink = rgb(0.8, 0.85, 1.0)
pub const faint_ink = rgb(0.12, 0.14, 0.2)

pub type Corner = top_left | top_right | bottom_left | bottom_right

const margin_dots = 8

// The size of one of a letter's dots, in pixels. It leaves room for 70 characters on a line.
fn dot_size(canvas: Canvas) -> Int { max(min(canvas.width / 440, canvas.height / 250), 1) }

pub fn caption(edit canvas: Canvas, corner: Corner, text: Str, ink: Light = plain_ink) {
  if text.is_empty() { return }
  dot = dot_size(canvas)
  margin = margin_dots * dot
  (width, height) = (font.text_width(text, dot), font.glyph_height * dot)
  right = canvas.width - margin - width
  bottom = canvas.height - margin - height
  (x, y) = match corner {
    :top_left => (margin, margin)
    :top_right => (right, margin)
    :bottom_left => (margin, bottom)
    :bottom_right => (right, bottom)
  }

  canvas.shade(x - 2 * dot, y - 2 * dot, width + 4 * dot, height + 4 * dot)
  font.write(edit canvas, text, x, y, dot, ink)
}

// Writes a name below a point, if that's in the picture.
pub fn label(edit canvas: Canvas, point: Point, name: Str) {
  x = point.x.round().to_int(0, canvas.width) else return
  y = point.y.round().to_int(0, canvas.height) else return
  dot = dot_size(canvas)
  font.write(edit canvas, name, x - font.text_width(name, dot) / 2, y + 9 * dot, dot, faint_ink)
}

// Names the comet and the night at the top left, clear of the caption that's at the top right.
pub fn write_title(edit canvas: Canvas, name: Str, time: Second, top_right: Str = "") {
  dot = dot_size(canvas)
  line = font.characters_in(canvas.width - 2 * margin_dots * dot, dot)
  taken = if top_right.is_empty() { 0 } else { top_right.char_count() + 3 }
  caption(edit canvas, :top_left, title(name, time, line - taken))
}

// If there's only `room` for fewer characters, the name gives way to the night.
fn title(name: Str, time: Second, room: Int) -> Text {
  night = ", night {time / seconds_per_day}"
  hours = time % seconds_per_day / seconds_per_hour
  when = if hours == 0 { night } else { "{night} +{hours}h" }
  shortened(name, room - when.size) + when
}

fn shortened(name: Str, room: Int) -> Text {
  if name.char_count() <= room { return name }
  var start = ""
  for character in name.char_list().first_items(max(room - 3, 0)) { start.push_char(character) }
  "{start}..."
}

expect title("Ada", 172_800, 70) == "Ada, night 2"
expect title("Ada", 194_400, 70) == "Ada, night 2 +6h"
expect title("Comète", 172_800, 15) == "Comète, night 2"
expect title("Comètes Ada", 172_800, 16) == "Comè..., night 2"
expect title("Ada", 172_800, -5) == "..., night 2"

test "a caption can be read over a white tail" {
  var canvas = Canvas(40, 40)
  canvas.wash((_, _) => rgb(100.0, 100.0, 100.0))
  caption(edit canvas, :top_left, "L")
  expect canvas.at(8, 8).x > 20.0 * canvas.at(9, 8).x
}
