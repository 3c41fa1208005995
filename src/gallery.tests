import ./games { Player }
import ./playing { captions_in, Yard }
import ./replies { empty_bench, still_green }
import ./samples { noon }

test "only a dry, dyed banner can be finished, and then it's left as it is" {
  var yard = Yard(["ann"])
  yard.play("ann", ["new flag", "paste a1", "sketch 1 b1-m1"])
  expect yard.send("ann", "finish") == "! It's still white. Dye it first."
  yard.play("ann", ["dip 1", "hang"])
  expect yard.send("ann", "finish") == still_green
  yard.wait(15s)
  expect yard.send("ann", "finish")
    .starts_with("You wash it out and hang it up, true to its target.")
  expect yard.send("ann", "gallery").contains("1  .░░")
  expect yard.send("ann", "dip 1") == empty_bench
  expect yard.send("ann", "use flag") == "! That banner is finished, and hangs in the gallery."
}

test "the gallery shows the latest six, newest first" {
  var yard = Yard(["ann"])
  expect yard.send("ann", "gallery") == "The gallery is empty."
  for number in 1..=7 {
    yard.play("ann", ["new {number}", "target tide", "dip 1", "hang"])
    yard.wait(1m)
    expect yard.send("ann", "finish").starts_with("You wash it out and hang it up.")
  }

  expect captions_in(yard.send("ann", "gallery"))
    == "ann's 7 ann's 6 ann's 5 ann's 4 ann's 3 ann's 2"
}

test "banners that are finished in one instant hang in the order that they were finished" {
  var yard = Yard(["ann"])
  titles = ["a", "b", "c", "d", "e", "f", "g"]
  for title in titles { yard.play("ann", ["new {title}", "dip 1", "hang"]) }
  yard.wait(30s)
  for title in reverse titles { yard.play("ann", ["use {title}", "finish"]) }
  expect captions_in(yard.send("ann", "gallery"))
    == "ann's a ann's b ann's c ann's d ann's e ann's f"

  yard.play("ann", ["discard c"])
  expect captions_in(yard.send("ann", "gallery"))
    == "ann's a ann's b ann's d ann's e ann's f ann's g"
}

test "a dyer's name makes no difference to a banner's place in the gallery" {
  var yard = Yard(["ann", "bob", "cat"])
  for dyer in ["ann", "bob", "cat"] { yard.play(dyer, ["new x", "dip 1", "hang"]) }
  yard.wait(30s)
  for dyer in ["bob", "cat", "ann"] { yard.play(dyer, ["finish"]) }
  expect captions_in(yard.send("ann", "gallery")) == "ann's x cat's x bob's x"
}

// ## A plain model of the gallery

type Title = a | b | c
type Command = finish | use | discard

// How far the clock errands before a command. It may have been set back.
table Tick  | length: Duration {
  still     | 0s
  instant   | 1ms
  decades   | 24h * 10_000
  just_back | -1ms
  hour_back | -1h
}

data Errand { dyer: Player, title: Title, command: Command, tick: Tick }

test "whatever the clock does, the gallery shows the six that were finished last" (
  errands: [Errand],
) {
  var yard = Yard(["ann", "bob", "cat"]), finishing_all = List<Errand>()
  for title in Title.all {
    for dyer in Player.all {
      yard.play(dyer.name, ["new {title.name}", "dip 1", "hang"])
      finishing_all.push(Errand { dyer, title, command: :finish, tick: :still })
    }
  }

  yard.wait(1m)
  var newest_first = List<Text>()
  for errand in errands + finishing_all {
    yard.now += errand.tick.length
    (dyer, title) = (errand.dyer.name, errand.title.name)
    if errand.command is :discard {
      _ = yard.send(dyer, "discard {title}")
      newest_first.retain(caption => caption != "{dyer}'s {title}")
    } else if not yard.send(dyer, "use {title}").starts_with("! ") and errand.command is :finish {
      yard.play(dyer, ["finish"])
      newest_first.insert(0, "{dyer}'s {title}")
    }

    expect captions_in(yard.send(dyer, "gallery")) == newest_first.first_items(6).join(" ")
  }
}

// ## What earlier builds saved

test "banners that were finished with no number keep their order, behind any that's finished now" {
  var state = State()
  state.enroll("ann", "key")
  for title in ["a", "b", "c", "d", "e"] {
    state.start_banner("ann", title)
    _ = state.dip(("ann", title), 1)
    _ = state.hang(("ann", title), noon - 1h)
  }

  state.catch_up(noon)
  for (title, finished_at) in [("a", noon), ("b", noon + 1h), ("c", noon), ("d", noon - 1s)] {
    state.banners.put(("ann", title), Banner { ..state.banner(("ann", title)), finished_at })
  }

  state.finish(("ann", "e"), noon)
  expect state.latest_finished(6).map(((key, _)) => copy key.1) == ["e", "b", "c", "a", "d"]
}
