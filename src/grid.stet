// The squares of a banner, and how players name them. Columns are lettered from the left. Rows are
// numbered from the bottom, which goes into the vat first.

pub const width = 13
pub const height = 9
pub const size = width * height

pub type Column = Int where 0 <= it < width
pub type Row = Int where 1 <= it <= height

// A square's position, counted along each row in turn from a1.
pub type Spot = Int where 0 <= it < size

// Whether each square is included, by its Spot.
pub type Area = [Bool; size]

pub const everywhere: Area = [true; size]
pub const nowhere: Area = [false; size]

pub fn spot(column: Column, row: Row) -> Spot {
  claim row_of(result) == row and result % width == column

  (row - 1) * width + column
}

pub fn row_of(at: Spot) -> Row { at / width + 1 }

pub fn letter(column: Column) -> Char { Char(u8('a' + column)) }

// Each word is a square such as c4, a rectangle such as a1-d3, or `all`.
pub fn parse_area(words: [Str]) -> Area? {
  var area = nowhere
  for word in words {
    if word == "all" {
      area = everywhere
      continue
    }

    (first, second) = word.cut('-')
    (column_a, row_a) = try parse_square(first)
    (column_b, row_b) = try parse_square(second else first)
    for row in min(row_a, row_b)..=max(row_a, row_b) {
      for column in min(column_a, column_b)..=max(column_a, column_b) {
        area[spot(column, row)] = true
      }
    }
  }

  area
}

fn parse_square(word: Str) -> (Column, Row)? {
  [column, row] = word.bytes else return none
  (try Column.of(Int(column) - 'a'), try Row.of(Int(row) - '0'))
}
