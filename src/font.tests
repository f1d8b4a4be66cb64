import ./canvas { black, rgb }

fn written(text: Str, scale: Int = 1) -> List<Text> {
  var canvas = Canvas(text_width(text, scale), 7 * scale)
  write(edit canvas, text, 0, 0, scale, rgb(1.0, 1.0, 1.0))
  List.filled_by(canvas.height, y => {
    List.filled_by(canvas.width, x => if canvas.at(x, y) == black { "." } else { "#" }).join("")
  })
}

test "text is written in capitals" {
  expect written("h 1°") == [
    "#...#.........#....##..",
    "#...#........##...#..#.",
    "#...#.........#...#..#.",
    "#####.........#....##..",
    "#...#.........#........",
    "#...#.........#........",
    "#...#........###.......",
  ]
}

test "larger text has larger dots" { expect written("HL", 2)[13] == "##......##..##########" }

test "a character that the font lacks is a question mark" { expect written("彗") == written("?") }
