// Target pictures, and the pattern book that has some ready-made.
import arrays
import ./cloth { Shade }
import ./grid

// The shade of each square, by its Spot.
pub type Picture = [Shade; grid.size]

pub const blank: Picture = [0; grid.size]

// Reads a word of digits for each row, from the top down.
pub fn parse(rows: [Str]) -> Picture? {
  if rows.size != grid.height { return none }
  var picture = blank
  for from_top, digits in rows {
    if digits.size != grid.width { return none }
    for column, digit in digits.bytes {
      picture[grid.spot(column, grid.height - from_top)] = try Shade.of(Int(digit) - '0')
    }
  }

  picture
}

pub fn painted(picture: Picture, area: grid.Area, shade: Shade) -> Picture {
  arrays.filled_by(at => if area[at] { shade } else { picture[at] })
}

pub type Pattern = tide | diamond | heart | boat | moon | fish

pub fn Pattern.picture(self) -> Picture {
  parse(@rows().words().list()) else panic("the pattern book has only whole pictures")
}

fn Pattern.rows(self) -> Str {
  match self {
    :tide => """
      0000000000000
      0000000000000
      1111111111111
      1111111111111
      2222222222222
      2222222222222
      3333333333333
      3333333333333
      4444444444444
      """
    :diamond => """
      4432100012344
      4321004001234
      3210044400123
      2100442440012
      1004420244001
      2100442440012
      3210044400123
      4321004001234
      4432100012344
      """
    :heart => """
      0000000000000
      0003330333000
      0031233344300
      0032333344300
      0033333443300
      1113334433111
      1111334331111
      2222233322222
      2222223222222
      """
    :boat => """
      1111114111111
      1111104011001
      1111004001111
      1110004000111
      1100004000011
      1111114111111
      2244444444422
      3224444444223
      3333223332233
      """
    :moon => """
      4444444444444
      4144420014444
      4444200444414
      4444000444444
      4414200444444
      4444420014444
      4444444444444
      3333211123333
      3333332333333
      """
    :fish => """
      2222222222022
      2222222222220
      3033310013303
      3003100001333
      3000000040033
      3003100001333
      3033310013333
      4444444444444
      4444444444444
      """
  }
}

test "the first row that's written is the top one" {
  picture = Pattern.tide.picture()
  expect picture[grid.spot(0, 9)] == 0 and picture[grid.spot(12, 1)] == 4
}

test "every pattern is a whole picture" { expect each(Pattern.all).picture() != blank }

test "a picture has nine rows of thirteen shades" {
  var rows = List.filled<Str>(8, "0123401234012")
  expect parse(rows) is none
  rows.push(each("012340123401", "01234012340123", "0123401234015", "01234012340é"))
  expect parse(rows) is none
}
