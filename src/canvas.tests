fn Canvas.total_red(self) -> F64 { @pixels.sum(pixel => pixel.x) }

const red = rgb(1.0, 0.0, 0.0)

test "a PPM file has its header, and then each row's red, green and blue" {
  var canvas = Canvas(1, 2)
  canvas.add(0, 1, rgb(1e9, 0.25, 0.0) + rgb(0.0, 0.5, 0.0))
  expect canvas.ppm() == concat(["P6\n1 2\n255\n", [0, 0, 0, 255, 180, 0]])
}

test "a dot between pixels is shared among them" {
  var canvas = Canvas(3, 3)
  canvas.dot(xy(0.25, 1.5), red)
  expect canvas.pixels.map(pixel => pixel.x * 8.0) == [0.0, 0.0, 0.0, 3.0, 1.0, 0.0, 3.0, 1.0, 0.0]
}

test "what's drawn outside the picture doesn't wrap into it" {
  var canvas = Canvas(3, 3)
  point = each(xy(9.0, 0.0), xy(-7.0, 2.0), xy(1.0, 1e300), xy(-1e300, 1.0))
  canvas.dot(point, red)
  canvas.glow(point, 1.0, red)
  expect canvas.total_red() == 0.0
}

test "a blur keeps a dot's light, and gives it the shape of a glow" {
  var dot = Canvas(31, 21), blurred = Canvas(31, 21), glow = Canvas(31, 21)
  dot.add(15, 10, red)
  blurred.add_fully_blurred([dot.blur_rows(2.0)])
  glow.glow(xy(15.0, 10.0), 2.0, blurred.at(15, 10))
  expect blurred.total_red().is_near(1.0, 1e-12)
  expect blurred.at(12, 11).x.is_near(glow.at(12, 11).x, 1e-12)
}

test "a line from far outside lights just the pixels that it crosses" {
  var canvas = Canvas(2, 3)
  canvas.line(xy(1.0, 1048576.0), xy(1.0, -1048576.0), red)
  expect canvas.pixels == [black, red, black, red, black, red]
}
