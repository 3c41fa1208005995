// A connection holds what it's sending for as long as its player is slow to read, so nothing that's
// sent at once may grow with the yard.
import ./playing { Yard }

const max_piece_size = 20_000
const reader = "ann-the-dyer-001"

// A crowd is at work, the news is full of the longest speeches, and the reader, who sees colors,
// has every banner that they may. All names are as long as they can be.
fn busy_yard() -> Yard {
  crowd: List<Name> = List.filled_by(3_000, number => number.zero_pad(16))
  var yard = Yard(crowd + [reader])
  for title in crowd[..6] {
    yard.play(reader, ["new {title}", "dip 1", "hang"])
    yard.wait(1m)
    yard.play(reader, ["finish"])
  }

  for title in crowd[6..40] { yard.play(reader, ["new {title}"]) }
  yard.play(reader, ["color on", "target diamond", "paste a2-m9"])
  for dyer in crowd { yard.state.mark_at_work(dyer, yard.now) }
  for _ in 0..1_001 {
    yard.state.news.announce("{crowd[0]} says: {"\u{fffd}".repeat(1_020)}")
  }

  yard
}

test "every reply is small, however busy the yard is" {
  var yard = busy_yard()
  for verb in Verb.all.filter(verb => verb is not :join | :help | :quit) {
    for rest in ["", "1", "all", "\u{fffd}".repeat(1_020)] {
      expect yard.send(reader, "{verb.name} {rest}").size <= max_piece_size
    }
  }
}

test "the news is sent in small pieces, however far behind a dyer is" {
  news = busy_yard().state.news
  for heard in 0..=news.latest() by 50 {
    expect news.since(heard, reader).lines.size <= max_piece_size
  }
}

test "who names the dyers who acted last, and counts the rest" {
  var yard = busy_yard()
  yard.wait(1s)
  yard.play(reader, ["say hello"])
  expect yard.send(reader, "who").ends_with(", {reader}, and 2,001 more")
}
