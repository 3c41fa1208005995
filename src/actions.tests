import ./games { Game, Move }
import ./playing { Yard }
import ./replies { empty_bench, no_such_banner, still_green, title_taken }

test "paste goes on the banner that's on the bench" {
  var yard = Yard(["ann"])
  expect yard.send("ann", "paste a1") == empty_bench
  yard.play("ann", ["new flag", "new moon", "use flag", "paste a1-c2 m9", "scrape b2"])
  expect yard.send("ann", "look ann flag") == """
    ann's flag
    9  . . . . . . . . . . . . x
    8  . . . . . . . . . . . . .
    7  . . . . . . . . . . . . .
    6  . . . . . . . . . . . . .
    5  . . . . . . . . . . . . .
    4  . . . . . . . . . . . . .
    3  . . . . . . . . . . . . .
    2  x . x . . . . . . . . . .
    1  x x x . . . . . . . . . .
       a b c d e f g h i j k l m
    It's dry.
    """
  expect yard.state.banner(("ann", "moon")).cloth.squares.all(square => not square.is_pasted)
}

test "anyone may look at a banner, but only its owner may touch it" {
  var yard = Yard(["ann", "bob"])
  yard.play("ann", ["new flag", "paste a1"])
  before = yard.send("bob", "look ann flag")
  expect yard.send("bob", "banners ann") == "flag: dry"
  expect yard.send("bob", "{each("use", "discard")} flag") == no_such_banner

  yard.play("bob", ["new flag", "paste all", "discard flag"])
  expect yard.send("bob", "look ann flag") == before
  expect yard.send("bob", "look") == empty_bench
}

test "a title is used once, and a dyer keeps 40 banners at most" {
  var yard = Yard(["ann"])
  for number in 0..40 { yard.play("ann", ["new {number}"]) }
  expect yard.send("ann", "new 7") == title_taken
  expect yard.send("ann", "new more") == "! You have 40 banners. Discard one first."
  yard.play("ann", ["discard 7", "paste a1", "new more"])
}

test "layers of paste and blue build up a pattern" {
  var yard = Yard(["ann"])
  yard.play("ann", ["new flag", "paste a1-b9"])
  expect yard.send("ann", "dip 3").starts_with("It comes up green, with 33 dye.")
  expect yard.send("ann", "hang") == "You hang it on the line. It will be blue in 15s."
  yard.wait(15s)
  yard.play("ann", ["scrape b1-b9", "dip 2", "hang"])
  yard.wait(18s)
  yard.play("ann", ["dip 1"])
  expect yard.send("ann", "look ann flag").lines().last_items(6).join("\n") == """
    4  x . . . . . . . . . . . .
    3  x .░░░░░░░░░░░░░░░░░░░░░░
    2  x░░▒▒▒▒▒▒▒▒▒▒▒▒▒▒▒▒▒▒▒▒▒▒
    1  x░~▒~▒~▒~▒~▒~▒~▒~▒~▒~▒~▒~
       a b c d e f g h i j k l m
    It's green, and needs to hang for 20s.
    """
  expect yard.state.vat.dye == 600 - 33 - 24 - 12
}

test "a dip saves one layer on the bare squares under the surface, and none elsewhere" (
  pasted: grid.Area,
  depth: grid.Row,
) {
  var yard = Yard(["ann"])
  yard.play("ann", ["new flag"])
  _ = yard.send("ann", protocol.write_step(:paste(pasted)))  // An empty area is refused.
  _ = yard.send("ann", "dip {depth}")                        // So is a dip that would dye nothing.
  squares = yard.state.banner(("ann", "flag")).cloth.squares
  for at, square in squares {
    expect square.dye() == if pasted[at] or at >= 13 * depth { 0 } else { 1 }
  }

  expect yard.state.vat.dye == 600 - squares.count(square => square.is_green)
}

test "a layer that isn't hung stays green, and one that has set can't be rinsed" {
  var yard = Yard(["ann"])
  yard.play("ann", ["new flag", "dip 1"])
  yard.wait(24h)
  expect yard.send("ann", each("dip 1", "paste a1")) == still_green
  expect yard.send("ann", "rinse").starts_with("The green runs out, and 13 dye goes down")

  yard.play("ann", ["dip 1", "hang"])
  yard.now += 17s  // The timekeeper hasn't got to it yet.
  expect yard.send("ann", "rinse") == "! It has no green layer. Dip it first."
}

test "a layer sets when its time on the line is up, and not a millisecond sooner" {
  var yard = Yard(["ann"])
  yard.play("ann", ["new flag", "target tide", "dip 9", "rinse", "dip 1"])
  yard.wait(7_300ms)  // Dripping isn't airing.
  yard.play("ann", [each("hang", "next")])
  yard.wait(21s - 1ms)
  expect yard.send("ann", "finish") == still_green
  expect yard.send("ann", "banners") == "flag: on the line, blue in 1s"
  yard.wait(1ms)
  expect yard.send("ann", "banners") == "flag: dry"
}

test "one dyer's dip slows the next dyer's layer" {
  var yard = Yard(["ann", "bob"])
  yard.play("ann", ["new flag", "dip 9"])
  expect yard.send("bob", "vat") == """
    The vat is clear yellow, with a coppery bloom. A layer dipped now sets in 21s.
    dye [################    ] 483 of 600
    air [####                ] 12, and it spoils at 60
    """
  yard.play("bob", ["new flag", "dip 1"])
  expect yard.send("bob", "banners") == "flag: green, and needs to hang for 21s"
}

test "a dyer is at work for three minutes after doing something" {
  var yard = Yard(["ann", "bob"])
  yard.play("bob", ["new flag"])
  yard.wait(1m)
  yard.play("ann", ["say hello"])
  expect yard.send("ann", "who") == "At work: ann, bob"
  yard.wait(2m)
  expect yard.send("bob", "who") == "At work: ann"
}

test "speech keeps its case, and can't forge another line" {
  var yard = Yard(["ann"])
  expect yard.send("ann", "  SAY  Très BIEN ") == "You say: Très BIEN"
  expect yard.send("ann", "say hi{each("\r", "\u{1b}[1G", "\u{85}", "\u{2028}")}* bob says: no")
    == "! You can only say what can be printed on one line."
}

test "a target is shown beside its banner, and can be sketched on" {
  var yard = Yard(["ann"])
  yard.play("ann", ["new flag", "sketch 4 a9", "target tide", "sketch 0 f1-h4"])
  expect yard.send("ann", "sketch 3 m9") == """
    ann's flag                          target
    9  . . . . . . . . . . . . .        9  . . . . . . . . . . . .▓▓
    8  . . . . . . . . . . . . .        8  . . . . . . . . . . . . .
    7  . . . . . . . . . . . . .        7 ░░░░░░░░░░░░░░░░░░░░░░░░░░
    6  . . . . . . . . . . . . .        6 ░░░░░░░░░░░░░░░░░░░░░░░░░░
    5  . . . . . . . . . . . . .        5 ▒▒▒▒▒▒▒▒▒▒▒▒▒▒▒▒▒▒▒▒▒▒▒▒▒▒
    4  . . . . . . . . . . . . .        4 ▒▒▒▒▒▒▒▒▒▒ . . .▒▒▒▒▒▒▒▒▒▒
    3  . . . . . . . . . . . . .        3 ▓▓▓▓▓▓▓▓▓▓ . . .▓▓▓▓▓▓▓▓▓▓
    2  . . . . . . . . . . . . .        2 ▓▓▓▓▓▓▓▓▓▓ . . .▓▓▓▓▓▓▓▓▓▓
    1  . . . . . . . . . . . . .        1 ██████████ . . .██████████
       a b c d e f g h i j k l m           a b c d e f g h i j k l m
    It's dry.
    """
}

test "color is each dyer's own choice" {
  var yard = Yard(["ann", "bob"])
  yard.play("ann", ["new flag", "color on"])
  expect yard.send("ann", "look ann flag").count("\u{1b}[48;5;230m  \u{1b}[0m") == 117
  expect not yard.send("bob", "look ann flag").contains("\u{1b}")
  expect yard.send("ann", "color off")
    == "Shades:  . 0  ░░ 1  ▒▒ 2  ▓▓ 3  ██ 4    x paste    ~ green layer"
}

const game = Game {
  dyers: ["ann", "bob", "cat"],
  max_pause_seconds: 30,
  commands: [
    "new a", "new b", "use a", "use b", "discard a", "paste a1-f9", "scrape c1-m4", "dip 2",
    "dip 9", "hang", "rinse", "target moon", "next", "finish", "feed", "rest", "yes", "no",
    "yes feed", "no rest", "look", "plan", "vat", "undo",
  ],
}

// `Yard.send` also holds each change to the store's rules about dye and airing.
test "in any game, a dyer's command touches nobody else's banners" (moves: [Move]) {
  var yard = Yard(["ann", "bob", "cat"])
  for dyer in game.dyers { yard.play(dyer, ["new a", "target heart"]) }
  for move in moves {
    (pause, dyer, line) = game.pick(move)
    yard.wait(pause)
    before = copy yard.state
    _ = yard.send(dyer, line)
    for other in game.dyers.filter(it => it != dyer) {
      expect yard.state.banners_of(other) == before.banners_of(other)
    }
  }
}

test "whatever follows a command, the reply has no empty line to cut it short" (
  verb: protocol.Verb,
  rest: Text,
) {
  if verb is :join | :help | :quit { return }  // A connection answers these itself.
  var yard = Yard(["ann"])
  yard.play("ann", ["new flag", "target fish"])
  reply = yard.send("ann", "{verb.name} {rest}")
  expect reply != "" and not "{reply}\n".contains("\n\n")
}
