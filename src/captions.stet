// The words on a frame.
import ./calendar { Second, seconds_per_day, seconds_per_hour }
import ./canvas { Canvas, Light, Point, rgb }
import ./font

pub const plain_ink = rgb(0.8, 0.85, 1.0)
pub const faint_ink = rgb(0.12, 0.14, 0.2)
pub const verdict_ink = rgb(4.0, 1.2, 0.1)

pub type Corner = top_left | top_right | bottom_left | bottom_right

const margin_dots = 8
const line_dots = 10

// The size of one of a letter's dots, in pixels. It leaves room for 70 characters on a line.
fn dot_size(canvas: Canvas) -> Int { max(min(canvas.width / 440, canvas.height / 250), 1) }

pub fn caption(edit canvas: Canvas, corner: Corner, text: Str, ink: Light = plain_ink) {
  write_in_corner(edit canvas, corner, text, ink, dot_size(canvas))
}

// `line` counts from the top or bottom edge.
fn write_in_corner(
  edit canvas: Canvas,
  corner: Corner,
  text: Str,
  ink: Light,
  dot: Int,
  line: Int = 0,
) {
  if text.is_empty() { return }
  margin = margin_dots * dot
  top = margin + line * line_dots * dot
  (width, height) = (font.text_width(text, dot), font.glyph_height * dot)
  right = canvas.width - margin - width
  bottom = canvas.height - top - height
  (x, y) = match corner {
    :top_left => (margin, top)
    :top_right => (right, top)
    :bottom_left => (margin, bottom)
    :bottom_right => (right, bottom)
  }

  canvas.shade(x - 2 * dot, y - 2 * dot, width + 4 * dot, height + 4 * dot)
  font.write(edit canvas, text, x, y, dot, ink)
}

// Writes a name below a point, if that's in the picture.
pub fn label(edit canvas: Canvas, point: Point, name: Str) {
  x = point.x.round().to_int(0, canvas.width) else return
  y = point.y.round().to_int(0, canvas.height) else return
  dot = dot_size(canvas)
  font.write(edit canvas, name, x - font.text_width(name, dot) / 2, y + 9 * dot, dot, faint_ink)
}

// Names the comet and the night at the top left, clear of the caption that's at the top right.
pub fn write_title(edit canvas: Canvas, name: Str, time: Second, top_right: Str = "") {
  room = title_room(canvas, dot_size(canvas), top_right)
  caption(edit canvas, :top_left, title(name, time, room))
}

fn title_room(canvas: Canvas, dot: Int, top_right: Str) -> Int {
  line = font.characters_in(canvas.width - 2 * margin_dots * dot, dot)
  line - if top_right.is_empty() { 0 } else { top_right.char_count() + 3 }
}

// If there's only `room` for fewer characters, the name gives way to the night.
fn title(name: Str, time: Second, room: Int) -> Text {
  when = ", {night_of(time)}"
  shortened(name, room - when.size) + when
}

fn night_of(time: Second) -> Text {
  night = "night {time / seconds_per_day}"
  hours = time % seconds_per_day / seconds_per_hour
  if hours == 0 { night } else { "{night} +{hours}h" }
}

fn shortened(name: Str, room: Int) -> Text {
  if name.char_count() <= room { return name }
  var start = ""
  for character in name.char_list().first_items(max(room - 3, 0)) { start.push_char(character) }
  "{start}..."
}

// A dome's letters are smaller. From 540 pixels up, each corner outside the circle then has room
// for this many characters, and for 23 on a second line.
const dome_corner_room = 27

fn dome_dot_size(canvas: Canvas) -> Int { max(canvas.width / 540, 1) }

pub fn dome_caption(edit canvas: Canvas, corner: Corner, text: Str, ink: Light = plain_ink) {
  write_in_corner(edit canvas, corner, text, ink, dome_dot_size(canvas))
}

const compass_ink = rgb(3.0, 0.15, 0.1)

// The marks are just inside the horizon. They have no shade, which could hide a low comet.
pub fn mark_compass(edit canvas: Canvas) {
  dot = max(canvas.width / 270, 1)
  right = canvas.width - font.text_width("N", dot)
  bottom = canvas.height - font.glyph_height * dot
  font.stamp(edit canvas, "N", right / 2, dot, dot, compass_ink)
  font.stamp(edit canvas, "E", dot, bottom / 2, dot, compass_ink)
  font.stamp(edit canvas, "S", right / 2, bottom - dot, dot, compass_ink)
  font.stamp(edit canvas, "W", right - dot, bottom / 2, dot, compass_ink)
}

// A title that's too long for the corner has its night on a second line.
pub fn write_dome_title(edit canvas: Canvas, name: Str, time: Second, top_right: Str) {
  dot = dome_dot_size(canvas)
  room = min(title_room(canvas, dot, top_right), dome_corner_room)
  whole = "{name}, {night_of(time)}"
  if whole.char_count() <= room {
    dome_caption(edit canvas, :top_left, whole)
  } else {
    dome_caption(edit canvas, :top_left, "{shortened(name, room - 1)},")
    write_in_corner(edit canvas, :top_left, night_of(time), plain_ink, dot, line: 1)
  }
}

expect title("Ada", 172_800, 70) == "Ada, night 2"
expect title("Ada", 194_400, 70) == "Ada, night 2 +6h"
expect title("Comète", 172_800, 15) == "Comète, night 2"
expect title("Comètes Ada", 172_800, 16) == "Comè..., night 2"
expect title("Ada", 172_800, -5) == "..., night 2"

test "a caption can be read over a white tail" {
  var canvas = Canvas(40, 40)
  canvas.wash((_, _) => rgb(100.0, 100.0, 100.0))
  caption(edit canvas, :top_left, "L")
  expect canvas.at(8, 8).x > 20.0 * canvas.at(9, 8).x
}
