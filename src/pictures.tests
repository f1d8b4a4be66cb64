// Reads a saved frame back, as a viewer would. It shares only the font's sheet with the program.
import ./canvas { Point, xy }

pub data Picture { width: Int, height: Int, bytes: List<u8> }

pub data Captions { top_left: Text, top_right: Text, bottom_left: Text, bottom_right: Text }

pub fn Picture.parse(ppm: [u8]) -> Picture {
  header = ppm.first_items(20).words().list()
  width = header[1].to_int() else panic("a PPM file has a width")
  height = header[2].to_int() else panic("a PPM file has a height")
  bytes = ppm.strip_prefix("P6\n{width} {height}\n255\n") else panic("a PPM file has a header")
  expect bytes.size == 3 * width * height
  Picture { width, height, bytes }
}

// Returns the red, green and blue of the nearest pixel.
pub fn Picture.color(self, point: Point) -> [u8] {
  x = point.x.round().to_int(0, @width - 1) else panic("it's in the picture")
  y = point.y.round().to_int(0, @height - 1) else panic("it's in the picture")
  @bytes[3 * (y * @width + x)..][..3]
}

// Returns where a dome frame should show this altitude and azimuth.
pub fn Picture.dome_place(self, altitude: F64, azimuth: F64) -> Point {
  radius = F64(@width) / 2.0
  toward = xy(-azimuth.to_radians().sin(), -azimuth.to_radians().cos())
  xy(radius - 0.5, radius - 0.5) + toward * (radius * (90.0 - altitude) / 90.0)
}

// Every ink has more blue in it than a caption's shade or the sun's halo does.
fn Picture.is_inked(self, x: Int, y: Int) -> Bool { @bytes[3 * (y * @width + x) + 2] > 70 }

// `dot` is how many pixels wide each of a letter's dots should be.
pub fn Picture.captions(self, dot: Int) -> Captions {
  (left, right) = (8 * dot, @width - 13 * dot)
  (top, bottom) = (8 * dot, @height - 15 * dot)
  Captions {
    top_left: @letters(left, top, dot, 1).join("").trim(),
    top_right: @letters(right, top, dot, -1).reversed().join("").trim(),
    bottom_left: @letters(left, bottom, dot, 1).join("").trim(),
    bottom_right: @letters(right, bottom, dot, -1).reversed().join("").trim(),
  }
}

pub fn Picture.second_title_line(self, dot: Int) -> Text {
  @letters(8 * dot, 18 * dot, dot, 1).join("").trim()
}

// Reads the red letters at the top, left, bottom and right of a dome that's 540 pixels wide.
pub fn Picture.compass(self) -> List<Text> {
  [xy(265.0, 2.0), xy(2.0, 263.0), xy(265.0, 524.0), xy(528.0, 263.0)].map(corner => {
    shape = shape_of((x, y) => @color(corner + xy(F64(x), F64(y)) * 2.0) is [201..=255, 0..=120, _])
    "{alphabet.get(shape) else "unreadable"}"
  })
}

pub fn Picture.label_below(self, point: Point, letter_count: Int) -> Text {
  x = point.x.round().to_int() else panic("it's in the picture")
  y = point.y.round().to_int() else panic("it's in the picture")
  @letters(x - 3 * letter_count + 1, y + 9, 1, 1).join("").trim()
}

// Reads rightward or leftward, up to a wide gap or to something that isn't a letter.
fn Picture.letters(self, start: Int, top: Int, dot: Int, direction: Int) -> List<Text> {
  var letters = List<Text>(), left = start
  while 0 <= left <= @width - 5 * dot and letters.last_items(3) != [" ", " ", " "] {
    shape = shape_of((x, y) => @is_inked(left + x * dot, top + y * dot))
    letters.push(alphabet.get(shape) else break)
    left += 6 * dot * direction
  }

  letters
}

// Packs a letter's 5 by 7 dots into a number.
fn shape_of(is_inked: fn(Int, Int) -> Bool) -> Int {
  var shape = 0
  for at in 0..35 {
    shape = 2 * shape + if is_inked(at % 5, at / 5) { 1 } else { 0 }
  }

  shape
}

const sheet: Str = embed "font.txt"
const alphabet: Map<Int, Text> = learn_alphabet()

fn learn_alphabet() -> Map<Int, Text> {
  var known = Map<Int, Text>()
  known[0] = " "
  for band in sheet.lines().chunks(8) {
    for index, letter in band[0].words().list() {
      known[shape_of((x, y) => band[1 + y][6 * index + x] == '#')] = letter
    }
  }

  known
}
