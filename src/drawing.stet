// Draws cloth as text, two characters to a square.
import ./cloth { Square }
import ./grid
import ./pictures { Picture }

const shade_marks: [Str; cloth.darkest + 1] = [" ", "░", "▒", "▓", "█"]

// These are numbers in a terminal's palette of 256 colors.
const blues: [Int; cloth.darkest + 1] = [230, 153, 110, 25, 17]
const greens: [Int; cloth.darkest + 1] = [185, 150, 72, 29, 23]
const paste_brown = 130

pub type Ink = plain | color

pub fn legend(ink: Ink) -> Text {
  shades = List.filled_by(cloth.darkest + 1, n => "{draw_square(Square { blue: u8(n) }, ink)} {n}")
  paste = draw_square(Square { is_pasted: true }, ink)
  green = draw_square(Square { is_green: true }, ink)
  "Shades: {shades.join("  ")}   {paste} paste   {green} green layer"
}

const panel_width = 2 + 2 * grid.width
const gap = "        "

pub data Panel { caption: Text, squares: [Square; grid.size] }

pub fn Panel.of_picture(caption: Str, picture: Picture) -> Panel {
  Panel { caption, squares: grid.map(at => Square { blue: picture[at] }) }
}

// Draws the panels two abreast, which fits in 80 columns.
pub fn draw(panels: [Panel], ink: Ink) -> Text {
  var lines = List<Text>()
  for pair in panels.chunks(2) {
    lines.push(pair.map(panel => panel.caption.pad_end(panel_width + gap.size)).join("").trim_end())
    for row in reverse 1..=grid.height {
      lines.push(pair.map(panel => draw_row(panel, row, ink)).join(gap))
    }

    lines.push(pair.map(_ => column_letters()).join(gap))
  }

  lines.join("\n")
}

fn draw_row(panel: Panel, row: grid.Row, ink: Ink) -> Text {
  var line = "{row} "
  for column in 0..grid.width {
    line.add(draw_square(panel.squares[grid.spot(column, row)], ink))
  }

  line
}

fn column_letters() -> Text {
  var letters = "  "
  for column in 0..grid.width { letters.add(" {grid.letter(column)}") }
  letters
}

fn draw_square(square: Square, ink: Ink) -> Text {
  match ink {
    :plain => in_marks(square)
    :color => in_color(square)
  }
}

fn in_color(square: Square) -> Text {
  background = if square.is_green { greens[square.blue] } else { blues[square.blue] }
  face: Text = if square.is_pasted { "\u{1b}[38;5;{paste_brown}m><" } else { "  " }
  "\u{1b}[48;5;{background}m{face}\u{1b}[0m"
}

fn in_marks(square: Square) -> Text {
  shade = shade_marks[square.blue]
  if square.is_pasted { return "{shade}x" }
  if square.is_green { return "{shade}~" }
  if square.blue == 0 { " ." } else { shade.repeat(2) }
}

expect in_marks(Square { blue: 2 }) == "▒▒"
expect in_marks(Square { blue: 4, is_pasted: true }) == "█x"
expect in_marks(Square { is_green: true }) == " ~"

const gauge_width = 20

// A bar that's filled in proportion, up to `full`.
pub fn gauge(level: Size, full: Size) -> Text {
  require full > 0

  filled = min(level, full) * gauge_width / full
  "[{"#".repeat(filled).pad_end(gauge_width)}]"
}

expect gauge(30, 60) == "[##########          ]"
