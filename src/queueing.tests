import ./games { Game, Move }
import ./playing { Yard, yard_of }
import ./replies {
  empty_bench, is_waiting, lid_comes_off, needs_dye, needs_rest, still_green, three_turns, turn,
  vat_resting,
}
import ./setups { lid_on, low_vat, three_bookings, trio }

// The lid is on, and dyer-1 to dyer-100 have each booked a dip of one row.
fn with_a_full_queue() -> Yard {
  var yard = yard_of(trio, lid_on)
  crowd: List<Name> = List.filled_by(100, number => "dyer-{number + 1}")
  yard.admit(crowd)
  for dyer in crowd { yard.play(dyer, ["new x", "queue 1"]) }
  yard
}

test "a dyer takes the last place, and those behind move up when one leaves" {
  var yard = yard_of(trio, lid_on)
  start = copy yard
  expect yard.send("cat", "queue 9") == "You join the queue, in place 1."
  expect yard.send("ann", "QUEUE 1") == "You join the queue, in place 2."
  expect yard.send("bob", "look ann x").ends_with("\nIt's waiting for the vat, in place 2.")

  yard.play("cat", ["new y", "discard y"])
  expect yard.send("cat", "unqueue") == "You leave the queue."
  expect yard.send("cat", "banners") == "x: dry"
  expect yard.send("bob", "banners ann") == "x: waiting for the vat, in place 1"
  expect yard.heard("ann", start) == ["* cat queues x.", "* cat leaves the queue."]
  expect yard.heard("cat", start) == ["* ann queues x."]

  yard.play("cat", ["use x"])
  expect yard.send("cat", "queue 9") == "You join the queue, in place 2."
}

test "a waiting banner can't be worked on, but its owner's others can" {
  var yard = yard_of(trio, lid_on)
  yard.play("ann", ["queue 9"])
  for line in ["paste a1", "scrape all", "dip 1", "next", "hang", "rinse", "finish", "discard x"] {
    expect yard.send("ann", line) == is_waiting
  }

  expect yard.send("ann", "banners") == "x: waiting for the vat, in place 1"
  yard.play("ann", ["target tide", "sketch 1 a9", "new y", "paste a1"])
  expect yard.send("ann", "discard x") == is_waiting
  expect yard.send("ann", "queue 1") == "! You already have a place, for x. Try: unqueue"
  expect yard.send("bob", "unqueue") == "! You aren't in the queue."
  yard.play("bob", ["paste all"])
  expect yard.send("bob", "queue 9") == "! No square would take any dye at that depth."
}

test "a booking needs a depth from 1 to 9" {
  var yard = yard_of(trio)
  expect yard.send("ann", "queue {each("0", "10", "x")}")
    == "! A depth is 1 to 9 rows, counted from the bottom."
  expect yard.send("ann", "queue 1 2") == "! Write it as: queue [DEPTH]"
}

test "a full queue is the last reason to refuse a booking, and having a place is the first" {
  var yard = with_a_full_queue()
  expect yard.send("ann", "queue 1") == "! The queue is full."
  yard.play("bob", ["paste a1-m1"])
  expect yard.send("bob", "queue 1") == "! No square would take any dye at that depth."
  yard.play("bob", ["discard x"])
  expect yard.send("bob", "queue 1") == empty_bench
  yard.play("dyer-7", ["new y", each("paste all", "discard y")])
  expect yard.send("dyer-7", "queue 1") == "! You already have a place, for x. Try: unqueue"

  yard.play("dyer-7", ["unqueue"])
  expect yard.send("ann", "queue 1") == "You join the queue, in place 100."
}

test "a green banner can't be booked" {
  var yard = yard_of(trio)
  yard.play("ann", ["dip 1"])
  if each(true, false) { yard.play("ann", ["hang"]) }
  expect yard.send("ann", "queue 2") == still_green
}

test "a vat that's ready takes a booked dip at once" {
  var yard = yard_of(trio)
  yard.play("ann", ["paste a1"])
  start = copy yard
  expect yard.send("ann", "queue 2") == "You join the queue, in place 1."
  news = "* ann's x has its turn, takes 25 dye, and hangs for 15s. The vat has 575 dye and 5 air."
  expect yard.heard("ann", start) == [news]
  expect yard.heard(each("bob", "cat"), start) == ["* ann queues x.", news]
  expect yard.send("ann", "queue") == "Nobody is waiting."

  yard.wait(15s - 1ms)
  expect yard.send("ann", "banners") == "x: on the line, blue in 1s"
  yard.wait(1ms)
  for at, square in yard.state.banner(("ann", "x")).cloth.squares {
    expect square.blue == if 1 <= at < 26 { 1 } else { 0 }
  }
}

test "when the lid comes off, the turns are taken in the order booked" {
  var yard = yard_of(trio, lid_on)
  yard.follow(three_bookings)
  expect yard.send("bob", "queue") == """
    1. cat's x, depth 9, 117 dye
    2. bob's x, depth 3, 39 dye
    3. ann's x, depth 1, 13 dye
    The queue waits for the lid.
    """

  start = copy yard
  yard.wait(16s - 1ms)
  expect yard.heard("ann", start) == []
  yard.wait(1ms)
  expect yard.heard("ann", start) == three_turns
}

test "a smaller dip doesn't pass one that needs more dye, but goes when that one leaves" {
  var yard = yard_of(trio, low_vat)
  start = copy yard
  yard.play("bob", ["queue 9"])
  expect yard.heard("bob", start) == [needs_dye]
  expect yard.send("cat", "dip 1") == "! The queue comes first.\nTo wait your turn: queue 1"
  expect yard.send("cat", "queue 1") == "You join the queue, in place 2."
  yard.play("bob", ["unqueue"])
  expect yard.heard("ann", start) == [
    "* bob queues x.",
    needs_dye,
    "* cat queues x.",
    "* bob leaves the queue.",
    turn("cat", 13, 41s, 93, 57),
  ]
}

test "a feeding brings the turns on, whether its vote ends early or at its close" {
  var yard = yard_of(trio, low_vat)
  yard.play("ann", ["rest"])
  yard.play("bob", ["yes rest"])
  yard.wait(36s)
  yard.play("bob", ["queue 9"])
  yard.play("ann", ["feed"])
  start = copy yard
  if each(true, false) { yard.play("cat", ["yes feed"]) } else { yard.wait(20s) }
  expect yard.heard("cat", start).last() == turn("bob", 117, 25s, 483, 32)
}

test "a turn leaves its owner's bench alone, and puts nobody at work" {
  var yard = yard_of(trio, lid_on)
  yard.play("ann", ["queue 9", "new y", "paste a1"])
  bench = yard.send("ann", "look")
  yard.state.leave("ann")
  start = copy yard
  yard.wait(16s)
  expect yard.heard("ann", start) == [lid_comes_off, turn("ann", 117, 15s, 366, 12)]
  expect yard.send("ann", "look") == bench and bench.starts_with("ann's y\n")
  expect yard.send("bob", "who") == "At work: bob, cat"
}

test "a command finds the turns and layers that were due, if it beats the timekeeper" {
  var yard = yard_of(trio, lid_on)
  yard.play("bob", ["queue 9"])
  yard.now += 16s
  expect yard.send("bob", "unqueue") == "! You aren't in the queue."
  yard.play("ann", ["dip 1"])
  expect yard.send("ann", "banners") == "x: green, and needs to hang for 21s"

  yard.now += 15s
  yard.play("bob", ["queue 1"])
  expect yard.send("bob", "banners") == "x: on the line, blue in 23s"
}

test "a dip that the vat can't take says how to queue" {
  var yard = yard_of(trio, lid_on)
  expect yard.send("cat", "dip 9") == "{vat_resting}\nTo wait your turn: queue 9"

  yard = yard_of(trio, low_vat)
  expect yard.send("cat", "dip 9")
    == "! That takes 117 dye, and the vat has 106. Try: feed\nTo wait your turn: queue 9"
  yard.play("cat", ["dip 4", "rinse", "target tide"])
  expect yard.send("cat", "next")
    == "! The vat has too much air in it to dye. Try: rest\nTo wait your turn: queue 7"
}

test "while anyone waits, no other dry banner is dipped" {
  var yard = yard_of(trio, low_vat)
  yard.play("ann", ["dip 1"])
  yard.play("bob", ["queue 9", "new y"])
  if each(true, false) {
    yard.play("ann", ["rest"])
    yard.play("bob", ["yes rest"])
  }

  dyer = each("bob", "cat")
  expect yard.send(dyer, "dip 1") == "! The queue comes first.\nTo wait your turn: queue 1"
  yard.play(dyer, ["sketch 1 b1-m2", "next"])  // That's a pasting.
  expect yard.send(dyer, "next") == "! The queue comes first.\nTo wait your turn: queue 2"
  yard.play(dyer, ["paste all"])
  expect yard.send(dyer, "dip 3") == "! The queue comes first.\nTo wait your turn: queue 3"

  expect yard.send("ann", "dip 1") == still_green
  yard.play("ann", ["hang"])
}

test "a feeding that spoils the vat leaves the queue in need of a rest" {
  var yard = yard_of(trio, low_vat)
  yard.play("bob", ["queue 9"])
  yard.play("cat", ["queue 1"])
  yard.play("ann", ["feed"])
  var start = copy yard
  yard.play("bob", ["yes feed"])
  expect yard.heard("bob", start)
    == ["* The yard agrees, and stirs 494 dye into the vat. It has 73 air.", needs_rest]
  expect yard.state.vat.dye == 600

  yard.play("ann", ["rest"])
  start = copy yard
  yard.play("bob", ["yes rest"])
  yard.wait(46s)
  expect yard.heard("bob", start) == [
    "* The yard agrees, and the lid goes on the vat for 46s.",
    lid_comes_off,
    turn("bob", 117, 15s, 483, 12),
    turn("cat", 13, 21s, 470, 16),
  ]
}

test "the lid comes before dye, and dye before a rest, and a need is told when it's new" {
  var yard = yard_of(trio, low_vat)
  yard.play("ann", ["dip 4", "rinse"])  // That leaves 54 dye, and spoils the vat.
  start = copy yard
  yard.play("ann", ["queue 9"])
  yard.play("bob", ["queue 8"])
  yard.play("cat", ["paste a1-j1 m2-m3", "queue 5"])
  yard.play("ann", ["unqueue"])
  expect yard.send("ann", "queue").ends_with("53 dye\nThe queue needs dye. Try: feed")
  yard.play("bob", ["unqueue"])
  expect yard.send("ann", "queue").ends_with("53 dye\nThe queue needs a rest. Try: rest")

  yard.play("cat", ["unqueue", "queue 9", "unqueue", "queue 9", "rest"])
  yard.play("bob", ["yes rest"])
  expect yard.send("ann", "queue").ends_with("105 dye\nThe queue waits for the lid.")
  yard.wait(40s)
  expect yard.heard("ann", start).filter(line => line.starts_with("* The queue"))
    == [needs_dye, needs_rest, needs_dye, needs_dye, needs_dye]
}

test "a full queue moves until the vat is spoiled" {
  var yard = with_a_full_queue()
  start = copy yard
  yard.wait(16s)
  yard.wait(1s)
  yard.play("bob", ["say Rest it?"])
  news = yard.heard("bob", start)
  expect news.size == 17 and news[15..] == [turn("dyer-15", 13, 43s, 288, 60), needs_rest]
  lines = yard.send("ann", "queue").lines()
  expect lines.size == 86 and lines[0] == "1. dyer-16's x, depth 1, 13 dye"
  expect lines[84..] == ["85. dyer-100's x, depth 1, 13 dye", "The queue needs a rest. Try: rest"]
}

const leave_the_queue = "! Leave the queue, or these will be darker than the target:"

test "a plan counts the booked layer as if it had set" {
  var yard = yard_of(trio, lid_on)
  yard.play("ann", ["target tide", "queue 7"])
  expect yard.send("ann", "plan") == """
    The notebook proposes 3 dips. Wait for the blue after each hang.
      dip 5
      hang
      dip 3
      hang
      dip 1
      hang
    """

  yard.play("ann", ["unqueue", "queue 8"])
  expect yard.send("ann", "plan") == "{leave_the_queue} a8-m8"
  expect yard.send("ann", "next") == is_waiting
  yard.play("ann", ["sketch 0 all"])
  expect yard.send("ann", "plan") == "{leave_the_queue} a1-m8"
  yard.play("ann", ["sketch 1 a1-m8"])
  expect yard.send("ann", "plan") == "It only needs its turn."
  expect yard.send("ann", "next") == is_waiting

  yard.wait(16s)
  yard.wait(15s)
  expect yard.send("ann", "finish")
    .starts_with("You wash it out and hang it up, true to its target.")
}

test "blue that's already too dark comes before a booked layer that would be" {
  var yard = yard_of(trio, low_vat)
  yard.play("ann", ["dip 1", "hang"])
  yard.wait(41s)
  yard.play("ann", ["sketch 1 b1-m1", "queue 9"])
  expect yard.send("ann", "plan")
    == "! Blue never gets lighter, and these are darker than the target: a1"
}

// ## A plain model of the queue, as README.md and NOTES.md describe it

data Booked { key: BannerKey, depth: Row, layer: Area }

// `line` is how the list last ended.
data Model { booked: List<Booked> = [], line: Text = "Nobody is waiting." }

fn Booked.dye(self) -> Int { @layer.count(it => it) }

fn Model.last_line(self, dye_vat: Vat) -> Text {
  first = @booked.first() else return "Nobody is waiting."
  if dye_vat.resting_until is not none { return "The queue waits for the lid." }
  if first.dye() > dye_vat.dye { return "The queue needs dye. Try: feed" }
  expect dye_vat.air >= 60  // Or it should have had its turn.
  "The queue needs a rest. Try: rest"
}

// Follows one change, in which `actor` gave a command or time passed, and checks what it did.
fn Model.follow(edit self, before: Yard, after: Yard, actor: Name?) {
  news = after.heard("nobody", before)
  var turns = Set<BannerKey>()
  for line in news.filter(it => it.contains(" has its turn")) {
    first = @booked.remove(0)
    expect line.starts_with("* {full_title(first.key)} has its turn, takes {first.dye()} dye")
    cloth = after.state.banner(first.key).cloth
    expect grid.map(at => cloth.squares[at].is_green) == first.layer and cloth.stage is :airing(_)
    turns.add(first.key)
  }

  if actor is some(dyer) {
    for (key, banner) in before.state.banners.all().to_list() {
      expect key.0 == dyer or turns.has(key) or after.state.banner(key) == banner
    }
  }

  line = @last_line(after.state.vat)
  is_news = line != @line and line.starts_with("The queue needs")
  expect news.filter(it => it.starts_with("* The queue")) == if is_news { ["* {line}"] } else { [] }
  @line = line

  var list = ""
  for ahead, place in @booked {
    list.add("{ahead + 1}. {full_title(place.key)}, depth {place.depth}, {place.dye()} dye\n")
  }

  expect views.show(after.state, "ann", :queue, after.now) == "{list}{line}"
}

const game = Game {
  dyers: ["ann", "bob", "cat"],
  max_pause_seconds: 20,
  commands: [
    "queue 9", "queue 9", "queue 5", "queue 1", "unqueue", "dip 9", "dip 1", "hang", "rinse",
    "next", "new y", "use x", "use y", "discard y", "paste a1-f9", "scrape all", "target moon",
    "finish", "feed", "rest", "yes", "no", "undo",
  ],
}

test "in any game, the queue goes as its model does" (is_low: Bool, moves: [Move]) {
  var yard = yard_of(trio, if is_low { low_vat } else { lid_on }), model = Model {}
  for move in moves {
    (pause, dyer, line) = game.pick(move)
    var before = copy yard
    yard.wait(pause)
    model.follow(before, yard, none)

    before = copy yard
    has_place = model.booked.any(place => place.key.0 == dyer)
    reply = yard.send(dyer, line)
    if reply.contains("It comes up green") { expect model.booked.is_empty() }
    if line == "unqueue" {
      expect (reply == "You leave the queue.") == has_place
      model.booked.retain(place => place.key.0 != dyer)
    } else if protocol.parse(line) is :action(:queue(depth)) and not reply.starts_with("! ") {
      expect not has_place and reply == "You join the queue, in place {model.booked.size + 1}."
      key = before.state.bench_of(dyer)
      squares = before.state.banner(key).cloth.squares
      layer = grid.map(at => at < 13 * depth and not squares[at].is_pasted and squares[at].blue < 4)
      model.booked.push(Booked { key, depth, layer })
    }

    model.follow(before, yard, dyer)
  }
}
