import ./patterns { Pattern }
import ./playing { Yard }
import ./protocol
import ./replies { no_target }
import ./samples { area, noon }

const all_white = "! The target is all white, so there's nothing to dye. Try: patterns"

test "bands need only shallower and shallower dips" {
  rounds = plan(Cloth(), Pattern.tide.picture())
  expect rounds.map(round => round.depth) == [7, 5, 3, 1]
  expect rounds.all(round => round.paste == grid.nowhere and round.scrape == grid.nowhere)
}

test "old paste is used where it helps, and scraped where it doesn't" {
  var banner = Cloth()
  banner.set_paste(area("a1-b1 m9"), true)
  expect plan(banner, pictures.painted(pictures.blank, area("b1-l1"), 1))
    == [Round { scrape: area("b1"), paste: area("m1"), depth: 1 }]
}

test "a layer that's too dark is refused, whether it's green or blue" {
  var banner = Cloth().soaked(1, 20s)
  target = pictures.painted(pictures.blank, area("c1-m1"), 1)
  expect plan(banner, target) fails :too_green(squares) and squares == area("a1-b1")
  expect banner.set_if_aired(banner.hang(noon))
  expect plan(banner, target) fails :too_blue(squares) and squares == area("a1-b1")
}

test "a green layer counts toward the target" {
  expect plan(Cloth().soaked(1, 20s), pictures.painted(pictures.blank, area("a1-m1"), 1)) == []
}

test "a plan is written as commands" {
  var yard = Yard(["ann"])
  yard.play("ann", ["new flag"])
  expect yard.send("ann", each("plan", "next")) == no_target
  yard.play("ann", ["paste a1", "dip 1", "sketch 1 a1-m2", "sketch 2 g2"])
  expect yard.send("ann", "plan") == """
    The notebook proposes 2 dips. Wait for the blue after each hang.
      hang
      scrape a1
      paste b1-m1
      dip 2
      hang
      paste a1-a2 b2-f2 h2-m2
      dip 2
      hang
    """
}

// Sends one of Ann's lines, with the vat in good order, and waits for any airing.
fn work(edit yard: Yard, line: Str) {
  _ = yard.send("ann", "feed")
  _ = yard.send("ann", "rest")
  yard.wait(2m)
  yard.play("ann", [line])
  yard.wait(2m)
}

// Some of these lines are refused, which leaves the banner as it was.
fn yard_after(history: [Step]) -> Yard {
  var yard = Yard(["ann"])
  yard.play("ann", ["new flag"])
  for step in history {
    _ = yard.send("ann", protocol.write_step(step))
    yard.wait(2m)
  }

  yard
}

test "typing a plan, or giving next for each step, reaches any target that's dark enough" (
  history: [Step],
  wish: Picture,
) {
  var yard = yard_after(history)
  start = yard.state.banner(("ann", "flag")).cloth
  target: Picture = grid.map(at => max(wish[at], start.squares[at].dye()))
  rows = target.chunks(grid.width).map(row => row.map(shade => "{shade}").join(""))
  yard.play("ann", ["target {rows.reversed().join(" ")}"])

  var lazy = copy yard
  for line in yard.send("ann", "plan").lines()[1..] {
    work(edit yard, line)
    work(edit lazy, "next")
  }

  result = yard.state.banner(("ann", "flag")).cloth
  expect grid.map(at => result.squares[at].blue) == target
  expect lazy.state.banner(("ann", "flag")).cloth == result
  expect lazy.send("ann", "next")
    == if target == pictures.blank { all_white } else { "! It matches its target. Try: finish" }
}

test "queueing in place of each dip and its hang reaches the target, with the same plan on the way" (
  wish: Picture,
) {
  var yard = yard_after([:dip(1), :hang])
  target: Picture = grid.map(at => max(wish[at], if at < grid.width { 1 } else { 0 }))
  rows = target.chunks(grid.width).map(row => row.map(shade => "{shade}").join(""))
  yard.play("ann", ["target {rows.reversed().join(" ")}"])

  planned = yard.send("ann", "plan")
  lines = planned.lines()
  for at in 1..lines.size {
    if lines[at] == "  hang" { continue }
    depth = lines[at].strip_prefix("  dip ") else {
      yard.play("ann", [lines[at]])
      continue
    }

    yard.play("ann", ["feed", "rest", "queue {depth}"])
    expect yard.send("ann", "plan").lines()[1..] == lines[at + 2..]
    for _ in 0..2 { yard.wait(2m) }  // For the lid, and then for the airing.
  }

  expect grid.map(at => yard.state.banner(("ann", "flag")).cloth.squares[at].blue) == target
}

test "the notebook names the squares that are too dark, and next does nothing" {
  var yard = Yard(["ann"])
  yard.play("ann", ["new flag", "dip 1", "sketch 1 c1-m1"])
  command = each("plan", "next")
  expect yard.send("ann", command)
    == "! Rinse it before it sets, or these will be darker than the target: a1-b1"
  work(edit yard, "hang")
  expect yard.send("ann", command)
    == "! Blue never gets lighter, and these are darker than the target: a1-b1"
}

test "while a layer that's too dark is on the line, next says to rinse it, and not to wait" {
  var yard = Yard(["ann"])
  yard.play("ann", ["new flag", "sketch 1 a1-m1", "next", "next"])
  expect yard.send("ann", "next") == "! It's on the line. Wait for it to turn blue."

  yard.play("ann", ["sketch 0 a1-b1"])
  expect yard.send("ann", each("plan", "next"))
    == "! Rinse it before it sets, or these will be darker than the target: a1-b1"
  yard.play("ann", ["rinse", "next"])
}

test "an all-white target has nothing to dye, unless the banner is too dark for it" {
  var yard = Yard(["ann"])
  command = each("plan", "next")
  yard.play("ann", ["new x", "sketch 0 all"])
  expect yard.send("ann", command) == all_white
  yard.play("ann", ["sketch 1 a1"])
  expect yard.send("ann", "plan").starts_with("The notebook proposes 1 dip.")
  yard.play("ann", ["sketch 0 a1", "dip 1"])
  expect yard.send("ann", command)
    == "! Rinse it before it sets, or these will be darker than the target: a1-m1"
  yard.play("ann", ["rinse", "paste a1"])
  expect yard.send("ann", command) == all_white
}

test "once the last layer is hung, a banner only needs to air, and then to be finished" {
  var yard = Yard(["ann", "bob"])
  yard.play("ann", ["new x", "sketch 1 a1-m1", "dip 1", "hang"])
  expect yard.send("ann", "plan") == "It only needs to air."
  yard.wait(16s)
  expect yard.send("ann", "plan") == "It matches its target. Try: finish"
  expect yard.send("ann", "next") == "! It matches its target. Try: finish"

  start = copy yard
  yard.play("ann", ["finish"])
  expect yard.heard("bob", start) == ["* ann hangs x in the gallery, true to its target."]
  expect yard.send("bob", "banners ann") == "x: in the gallery"
}
