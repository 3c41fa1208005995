import ./pictures { Pattern }

const noon = Moment.from_seconds(1_800_000_000)

fn area(words: Str) -> Area {
  grid.parse_area(words.words().list()) else panic("a bad area")
}

test "bands need only shallower and shallower dips" {
  rounds = plan(Cloth(), Pattern.tide.picture())
  expect rounds.map(round => round.depth) == [7, 5, 3, 1]
  expect rounds.all(round => round.paste == grid.nowhere and round.scrape == grid.nowhere)
}

test "old paste is used where it helps, and scraped where it doesn't" {
  var banner = Cloth()
  banner.set_paste(area("a1-b1 m9"), true)
  expect plan(banner, pictures.painted(pictures.blank, area("b1-l1"), 1))
    == [Round { scrape: area("b1"), paste: area("m1"), depth: 1 }]
}

test "a layer that's too dark is refused, whether it's green or blue" {
  var banner = Cloth().soaked(1, 20s)
  target = pictures.painted(pictures.blank, area("c1-m1"), 1)
  expect plan(banner, target) fails :too_green(squares) and squares == area("a1-b1")
  expect banner.set_if_aired(banner.hang(noon))
  expect plan(banner, target) fails :too_blue(squares) and squares == area("a1-b1")
}

test "a green layer counts toward the target" {
  expect plan(Cloth().soaked(1, 20s), pictures.painted(pictures.blank, area("a1-m1"), 1)) == []
}
