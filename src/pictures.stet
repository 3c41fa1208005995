// Target pictures.
import ./cloth { Shade }
import ./grid

// The shade of each square, by its Spot.
pub type Picture = [Shade; grid.size]

pub const blank: Picture = [0; grid.size]

// Reads a word of digits for each row, from the top down.
pub fn parse(rows: [Str]) -> Picture? {
  if rows.size != grid.height { return none }
  var picture = blank
  for from_top, digits in rows {
    if digits.size != grid.width { return none }
    for column, digit in digits.bytes {
      picture[grid.spot(column, grid.height - from_top)] = try Shade.of(Int(digit) - '0')
    }
  }

  picture
}

pub fn painted(picture: Picture, area: grid.Area, shade: Shade) -> Picture {
  grid.map(at => if area[at] { shade } else { picture[at] })
}

test "a picture has nine rows of thirteen shades" {
  var rows = List.filled<Str>(8, "0123401234012")
  expect parse(rows) is none
  rows.push(each("012340123401", "01234012340123", "0123401234015", "01234012340é"))
  expect parse(rows) is none
}
