// Draws cloth as text, two characters to a square.
import ./cloth { Square }
import ./grid

const shade_marks: [Str; cloth.darkest + 1] = [" ", "░", "▒", "▓", "█"]

pub const legend = "Shades 0 to 4 are . ░ ▒ ▓ █   x is paste   ~ is a green layer"

pub fn draw(squares: [Square; grid.size]) -> Text {
  var lines = List<Text>()
  for row in reverse 1..=grid.height {
    var line = "{row} "
    for column in 0..grid.width { line.add(draw_square(squares[grid.spot(column, row)])) }
    lines.push(line)
  }

  var letters = "  "
  for column in 0..grid.width { letters.add(" {grid.letter(column)}") }
  lines.push(letters)
  lines.join("\n")
}

fn draw_square(square: Square) -> Text {
  shade = shade_marks[square.blue]
  if square.is_pasted { return "{shade}x" }
  if square.is_green { return "{shade}~" }
  if square.blue == 0 { " ." } else { shade.repeat(2) }
}

expect draw_square(Square { blue: 2 }) == "▒▒"
expect draw_square(Square { blue: 4, is_pasted: true }) == "█x"
expect draw_square(Square { is_green: true }) == " ~"

const gauge_width = 20

// A bar that's filled in proportion, up to `full`.
pub fn gauge(level: Size, full: Size) -> Text {
  require full > 0

  filled = min(level, full) * gauge_width / full
  "[{"#".repeat(filled).pad_end(gauge_width)}]"
}

expect gauge(30, 60) == "[##########          ]"
