fn spots(words: [Str]) -> List<Int>? {
  area = try parse_area(words)
  List.filled_by(size, at => at).filter(at => area[at])
}

test "squares are named by column and row, from the bottom left" {
  expect spots(["a1"]) == some([0])
  expect spots(["m1", "a2", "m9"]) == some([12, 13, 116])
  expect parse_area(["all"]) == everywhere and parse_area(["a1-m9"]) == everywhere
}

test "a rectangle is named by any two opposite corners" {
  expect spots([each("b1-c2", "c2-b1", "b2-c1", "c1-b2")]) == some([1, 2, 14, 15])
}

test "a square that isn't on the banner is refused" {
  expect parse_area(["a1", each("n1", "a0", "a10", "a", "1a", "a1-", "-a1", "a1-b2-c3", "é")])
    is none
}

test "an area is written in rectangles" {
  expect parse_area(["a1-b2", "c1-c2", "a3", "m9"]).map(area => write_area(area)) == "a1-c2 a3 m9"
}

test "a written area reads back the same" (area: Area) {
  expect parse_area(write_area(area).words().list()) == area
}
