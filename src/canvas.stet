// A picture that gathers light, as film does. Most drawing adds to what's there, and
// whatever falls outside the picture is lost.
import vectors

// Amounts of red, green and blue light, with no upper limit. 1 is about three quarters white.
pub type Light = vectors.Vec3<F64>

// In pixels from the center of the top left pixel, with y going down.
pub type Point = vectors.Vec2<F64>

pub type Side = Int where 1 <= it <= 8192  // Enough for the largest domes.

pub fn rgb(red: F64, green: F64, blue: F64) -> Light { vectors.vec3(red, green, blue) }
pub fn xy(x: F64, y: F64) -> Point { vectors.vec2(x, y) }

pub const black = rgb(0.0, 0.0, 0.0)

pub type Canvas { pub readonly width: Side, pub readonly height: Side, pixels: List<Light> }

pub fn Canvas.new(width: Side, height: Side) -> Canvas {
  Canvas { width, height, pixels: List.filled(width * height, black) }
}

pub fn Canvas.at(self, x: Int, y: Int) -> Light { @pixels[y * @width + x] }

pub fn Canvas.add(edit self, x: Int, y: Int, light: Light) {
  if 0 <= x < @width and 0 <= y < @height { @pixels[y * @width + x] += light }
}

pub fn Canvas.set(edit self, x: Int, y: Int, light: Light) {
  if 0 <= x < @width and 0 <= y < @height { @pixels[y * @width + x] = light }
}

// Darkens whatever is bright in a rectangle, so that words can be read over it.
pub fn Canvas.shade(edit self, left: Int, top: Int, width: Int, height: Int) {
  for y in max(top, 0)..min(top + height, @height) {
    for x in max(left, 0)..min(left + width, @width) {
      edit pixel = @pixels[y * @width + x]
      pixel = pixel * (0.03 / (0.03 + pixel.max_abs_component()))
    }
  }
}

pub fn Canvas.brighten(edit self, factor: F64) {
  for edit pixel in @pixels { pixel = pixel * factor }
}

// Blacks out every pixel whose center is outside the largest circle that fits.
pub fn Canvas.keep_circle(edit self) {
  for y in 0..@height {
    for x in 0..@width {
      (across, down) = (2 * x + 1 - @width, 2 * y + 1 - @height)  // In half pixels.
      if across * across + down * down > min(@width, @height).pow(2) { @set(x, y, black) }
    }
  }
}

// Adds `light_at(x, y)` to every pixel.
pub fn Canvas.wash(edit self, light_at: fn(Int, Int) -> Light) {
  width = @width
  @pixels.parallel_chunks(width, (start, edit row) => {
    for x in 0..row.size { row[x] += light_at(x, start / width) }
  })
}

// Shares the light among the four pixels around `point`, so that a moving dot doesn't flicker.
pub fn Canvas.dot(edit self, point: Point, light: Light) {
  x = point.x.floor().to_int(-1, @width) else return
  y = point.y.floor().to_int(-1, @height) else return
  right = point.x - F64(x)
  down = point.y - F64(y)
  @add(x, y, light * ((1.0 - right) * (1.0 - down)))
  @add(x + 1, y, light * (right * (1.0 - down)))
  @add(x, y + 1, light * ((1.0 - right) * down))
  @add(x + 1, y + 1, light * (right * down))
}

pub fn Canvas.line(edit self, from: Point, to: Point, light: Light) {
  // It takes a step for each row or column that it crosses inside the picture.
  axis = (to - from).dominant_axis()
  (start, end) = (from.component(axis), to.component(axis))
  size = if axis == 0 { @width } else { @height }
  first = min(start, end).ceil().to_int_clamped(0, size)
  for step in first..max(start, end).ceil().to_int_clamped(0, size) {
    @dot(from.mix(to, (F64(step) - start) / (end - start)), light)
  }
}

// Draws a soft round spot: a bell curve that's `peak` at its center.
pub fn Canvas.glow(edit self, center: Point, radius: F64, peak: Light) {
  require radius > 0.0

  (left, columns) = bell_curve(center.x, radius, @width)
  (top, rows) = bell_curve(center.y, radius, @height)
  for y, row_weight in rows {
    for x, column_weight in columns { @add(left + x, top + y, peak * (row_weight * column_weight)) }
  }
}

// Returns the first of `size` pixels that the curve reaches, and its heights from there on.
fn bell_curve(center: F64, radius: F64, size: Side) -> (Int, List<F64>) {
  first = (center - 4.5 * radius).to_int_clamped(0, size)
  end = (center + 4.5 * radius + 1.0).to_int_clamped(first, size)
  (
    first,
    List.filled_by(end - first, i => (-0.5 * ((F64(first + i) - center) / radius).powi(2)).exp()),
  )
}

// A picture that's blurred along its rows, but not yet down its columns. Those are blurred as it's
// added to another canvas, so a blur needs no second copy of it. The largest canvas takes 1.6 GB.
pub type HalfBlurred { canvas: Canvas, reach: Int, curve: List<F64>, scale: F64 }

// Spreads each pixel's light along its row, over a bell curve.
pub fn Canvas.blur_rows(take self, radius: F64) -> HalfBlurred {
  require radius > 0.0

  reach = (3.0 * radius).ceil().to_int_clamped(0, max(@width, @height))
  curve = List.filled_by(2 * reach + 1, i => (-0.5 * (F64(i - reach) / radius).powi(2)).exp())
  scale = 1.0 / curve.sum()
  width = @width
  @pixels.parallel_chunks(width, (_, edit row) => {
    sharp = copy row
    for x in 0..row.size {
      var total = black
      for from in max(x - reach, 0)..min(x + reach + 1, row.size) {
        total += sharp[from] * curve[from - x + reach]
      }

      row[x] = total * scale
    }
  })

  HalfBlurred { canvas: self, reach, curve, scale }
}

// Blurs the columns for just row `y`, and adds that finished row to `sums`.
fn HalfBlurred.add_finished_row(self, y: Int, edit sums: [Light]) {
  var totals = List.filled(@canvas.width, black)
  for from in max(y - @reach, 0)..min(y + @reach + 1, @canvas.height) {
    weight = @curve[from - y + @reach]
    for x in 0..totals.size { totals[x] += @canvas.at(x, from) * weight }
  }

  for x in 0..totals.size { sums[x] += totals[x] * @scale }
}

// Finishes blurring some pictures that are this one's size, and adds their sum to it. Adding them
// one at a time would round differently, and could change a pixel.
pub fn Canvas.add_fully_blurred(edit self, layers: [HalfBlurred]) {
  width = @width
  @pixels.parallel_chunks(width, (start, edit row) => {
    var sums = List.filled(width, black)
    for layer in layers { layer.add_finished_row(start / width, edit sums) }
    for x in 0..row.size { row[x] += sums[x] }
  })
}

// Returns the picture as a binary PPM file.
pub fn Canvas.ppm(self) -> List<u8> {
  var file = "P6\n{@width} {@height}\n255\n".into_bytes()
  for pixel in @pixels {
    file.extend([develop(pixel.x), develop(pixel.y), develop(pixel.z)])
  }

  file
}

// This levels off toward white, so that a bright head and a faint tail show in one picture.
fn develop(light: F64) -> u8 {
  u8((255.0 * (light / (light + 0.75)).sqrt()).round().to_int_clamped(0, 255))
}
