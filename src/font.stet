// Capital letters of 5 by 7 dots, for captions.
import ./canvas { Canvas, Light }

const glyph_width = 5
pub const glyph_height = 7

// How far one character is from the next, in dots.
const advance = glyph_width + 1

// The sheet has a line of characters, then their pictures side by side below them, and so on.
const sheet: Str = embed "font.txt"
const glyphs: Map<Char, List<Text>> = read_glyphs()

fn read_glyphs() -> Map<Char, List<Text>> {
  var found = Map<Char, List<Text>>()
  found[' '] = []
  for band in sheet.lines().chunks(1 + glyph_height) {
    for column, character in band[0].char_list() {
      if character == ' ' { continue }
      found[character] = band[1..].map(row => "{row[column..column + glyph_width]}")
    }
  }

  found
}

// Returns the width in pixels, if each dot is `scale` pixels wide.
pub fn text_width(text: Str, scale: Int) -> Int { (text.char_count() * advance - 1) * scale }

// Returns how many characters fit in `width` pixels.
pub fn characters_in(width: Int, scale: Int) -> Int { (width / scale + 1) / advance }

pub fn write(edit canvas: Canvas, text: Str, left: Int, top: Int, scale: Int, light: Light) {
  for_each_pixel(text, scale, (x, y) => canvas.add(left + x, top + y, light))
}

// These letters replace what's under them, so they can be read over a white tail.
pub fn stamp(edit canvas: Canvas, text: Str, left: Int, top: Int, scale: Int, light: Light) {
  for_each_pixel(text, scale, (x, y) => canvas.set(left + x, top + y, light))
}

fn for_each_pixel(text: Str, scale: Int, ink: fn(Int, Int)) {
  require scale >= 1

  for index, character in text.upper_ascii().char_list() {
    glyph = glyphs.get(character) else glyphs.get('?') else panic("the sheet has a question mark")
    for y in 0..glyph.size * scale {
      for x in 0..glyph_width * scale {
        if glyph[y / scale][x / scale] == '#' { ink(index * advance * scale + x, y) }
      }
    }
  }
}
