import ./games { Player }
import ./playing { captions_in, Yard }

test "the pattern book shows six patterns, two abreast, in 80 columns" {
  var yard = Yard(["ann"])
  lines = yard.send("ann", "patterns").lines()
  expect lines.size == 33 and lines.all(line => line.char_count() <= 80)
  expect [0, 11, 22].map(at => lines[at].words().list().join(" "))
    == ["tide diamond", "heart boat", "moon fish"]
}

test "the vat's color follows its air" {
  var yard = Yard(["ann"])
  yard.play("ann", ["new x"])
  stages: List<(List<Int>, Int, Text)> = [
    ([7, 1], 14, "The vat is clear yellow, with a coppery bloom. A layer dipped now sets in 22s."),
    ([1], 18, "The vat is olive green. A layer dipped now sets in 24s."),
    ([9, 6], 39, "The vat is olive green. A layer dipped now sets in 34s."),
    ([1], 43, "The vat is murky, with streaks of blue. A layer dipped now sets in 36s."),
    ([9, 2], 60, "The vat has turned blue with air, and won't dye until it has rested."),
  ]

  for (depths, air, condition) in stages {
    for depth in depths { yard.play("ann", ["dip {depth}", "rinse"]) }
    expect yard.state.vat.air == air
    expect yard.send("ann", "vat").lines()[0] == condition
  }
}

test "in color, paste is brown and a layer that hasn't set is green" {
  var yard = Yard(["ann"])
  yard.play("ann", ["new x", "color on", "paste a1", "dip 1"])
  (pasted, green) = ("\u{1b}[48;5;230m\u{1b}[38;5;130m><\u{1b}[0m", "\u{1b}[48;5;185m  \u{1b}[0m")
  expect yard.send("ann", "look").lines()[9] == "1 {pasted}{green.repeat(12)}"
}

test "banners that are finished in one instant hang in the order that they were finished" {
  var yard = Yard(["ann"])
  titles = ["a", "b", "c", "d", "e", "f", "g"]
  for title in titles { yard.play("ann", ["new {title}", "dip 1", "hang"]) }
  yard.wait(30s)
  for title in reverse titles { yard.play("ann", ["use {title}", "finish"]) }
  expect captions_in(yard.send("ann", "gallery"))
    == "ann's a ann's b ann's c ann's d ann's e ann's f"

  yard.play("ann", ["discard c"])
  expect captions_in(yard.send("ann", "gallery"))
    == "ann's a ann's b ann's d ann's e ann's f ann's g"
}

test "a dyer's name makes no difference to a banner's place in the gallery" {
  var yard = Yard(["ann", "bob", "cat"])
  for dyer in ["ann", "bob", "cat"] { yard.play(dyer, ["new x", "dip 1", "hang"]) }
  yard.wait(30s)
  for dyer in ["bob", "cat", "ann"] { yard.play(dyer, ["finish"]) }
  expect captions_in(yard.send("ann", "gallery")) == "ann's x cat's x bob's x"
}

type Title = a | b | c
type Command = finish | use | discard

// How far the clock errands before a command. It may have been set back.
table Tick  | length: Duration {
  still     | 0s
  instant   | 1ms
  decades   | 24h * 10_000
  just_back | -1ms
  hour_back | -1h
}

data Errand { dyer: Player, title: Title, command: Command, tick: Tick }

test "whatever the clock does, the gallery shows the six that were finished last" (
  errands: [Errand],
) {
  var yard = Yard(["ann", "bob", "cat"]), finishing_all = List<Errand>()
  for title in Title.all {
    for dyer in Player.all {
      yard.play(dyer.name, ["new {title.name}", "dip 1", "hang"])
      finishing_all.push(Errand { dyer, title, command: :finish, tick: :still })
    }
  }

  yard.wait(1m)
  var newest_first = List<Text>()
  for errand in errands + finishing_all {
    yard.now += errand.tick.length
    (dyer, title) = (errand.dyer.name, errand.title.name)
    if errand.command is :discard {
      _ = yard.send(dyer, "discard {title}")
      newest_first.retain(caption => caption != "{dyer}'s {title}")
    } else if not yard.send(dyer, "use {title}").starts_with("! ") and errand.command is :finish {
      yard.play(dyer, ["finish"])
      newest_first.insert(0, "{dyer}'s {title}")
    }

    expect captions_in(yard.send(dyer, "gallery")) == newest_first.first_items(6).join(" ")
  }
}
