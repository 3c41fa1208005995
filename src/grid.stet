// The squares of a banner, and how players name them. Columns are lettered from the left. Rows are
// numbered from the bottom, which goes into the vat first.

pub const width = 13
pub const height = 9
pub const size = width * height

pub type Column = Int where 0 <= it < width
pub type Row = Int where 1 <= it <= height

// A square's position, counted along each row in turn from a1.
pub type Spot = Int where 0 <= it < size

// Whether each square is included, by its Spot.
pub type Area = [Bool; size]

pub const everywhere: Area = [true; size]
pub const nowhere: Area = [false; size]

pub fn spot(column: Column, row: Row) -> Spot {
  claim row_of(result) == row and result % width == column

  (row - 1) * width + column
}

pub fn row_of(at: Spot) -> Row { at / width + 1 }

// Works out a value for each square.
pub fn map<T: Plain + Copy + Equal>(value_at: pure fn(Spot) -> T) -> [T; size] {
  claim every at in 0..size { result[at] == value_at(at) }

  var values = [value_at(0); size]
  for at in 1..size { values[at] = value_at(at) }
  values
}

pub fn letter(column: Column) -> Char { Char(u8('a' + column)) }

// Each word is a square such as c4, a rectangle such as a1-d3, or `all`.
pub fn parse_area(words: [Str]) -> Area? {
  var area = nowhere
  for word in words {
    if word == "all" {
      area = everywhere
      continue
    }

    (first, second) = word.cut('-')
    fill(edit area, try parse_square(first), try parse_square(second else first), true)
  }

  area
}

fn parse_square(word: Str) -> (Column, Row)? {
  [column, row] = word.bytes else return none
  (try Column.of(Int(column) - 'a'), try Row.of(Int(row) - '0'))
}

// Writes an area as `parse_area` reads it, in rectangles.
pub fn write_area(area: Area) -> Text {
  var words = List<Text>(), left = area
  for row in 1..=height {
    for column in 0..width {
      if not left[spot(column, row)] { continue }

      var right: Column = column, top: Row = row
      while right + 1 < width and left[spot(right + 1, row)] { right += 1 }
      while top < height and left[spot(column, top + 1)..=spot(right, top + 1)].all(it => it) {
        top += 1
      }

      fill(edit left, (column, row), (right, top), false)
      (first, last) = ("{letter(column)}{row}", "{letter(right)}{top}")
      words.push(if first == last { first } else { "{first}-{last}" })
    }
  }

  words.join(" ")
}

// Sets the rectangle that has these opposite corners.
fn fill(edit area: Area, a: (Column, Row), b: (Column, Row), is_included: Bool) {
  for row in min(a.1, b.1)..=max(a.1, b.1) {
    for column in min(a.0, b.0)..=max(a.0, b.0) { area[spot(column, row)] = is_included }
  }
}
