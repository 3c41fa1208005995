import ./games { Game, Move }
import ./playing { Yard, yard_of }
import ./replies { empty_bench, is_waiting, no_target, nothing_to_undo, still_green }

const dipped_since = "! It has been dipped since. Rinse it before it sets, and then undo."

// The pasted squares of the banner on a dyer's bench.
fn Yard.pasted(self, dyer: Name) -> Text {
  squares = @state.banner(@state.bench_of(dyer)).cloth.squares
  grid.write_area(grid.map(at => squares[at].is_pasted))
}

test "undo takes back the last pasting, and no more" {
  var yard = yard_of(["ann", "bob"])
  shown = yard.send("ann", "paste a1-c2")
  yard.play("ann", ["paste b2-d3"])
  expect yard.send("ann", "undo") == "You take back your paste.\n{shown}"
  expect yard.pasted("ann") == "a1-c2"
  expect yard.send("ann", "undo") == nothing_to_undo
  expect yard.send("ann", "dip 3").starts_with("It comes up green, with 33 dye.")
}

test "a command that's refused or changes nothing isn't a slip, and others hear of none" {
  var yard = yard_of(["ann", "bob"])
  start = copy yard
  yard.play("ann", ["paste a1-m1 c4", "scrape all", "scrape all"])
  expect yard.send("ann", "paste z9").starts_with("! Name squares")
  expect yard.send("ann", "undo").starts_with("You take back your scrape.\n")
  expect yard.pasted("ann") == "a1-m1 c4"
  expect yard.heard("bob", start) == []
  expect yard.send("ann", "dip 4").starts_with("It comes up green, with 38 dye.")
}

test "a target or a sketch can be taken back, even the first" {
  var yard = yard_of(["ann", "bob"])
  shown = yard.send("ann", "sketch 2 a1-m3")
  yard.play("ann", ["target boat"])
  expect yard.send("ann", "undo") == "You take back your target.\n{shown}"
  expect yard.send("ann", "plan") == """
    The notebook proposes 2 dips. Wait for the blue after each hang.
      dip 3
      hang
      dip 3
      hang
    """

  yard.play("ann", ["new y", each("sketch 1 a1", "sketch 0 a1")])
  expect yard.send("ann", "undo").starts_with("You take back your sketch.\n")
  expect yard.send("ann", "plan") == no_target
}

test "a target or a sketch that changes nothing isn't a slip" {
  var yard = yard_of(["ann", "bob"])
  shown = yard.send("ann", "target tide")
  yard.play("ann", ["paste a1", "target tide", "sketch 4 a1-m1"])
  expect yard.send("ann", "undo") == "You take back your paste.\n{shown}"
}

test "a pasting or scraping by next can be taken back" {
  var yard = yard_of(["ann", "bob"])
  shown = yard.send("ann", "target boat")
  plan = yard.send("ann", "plan")
  yard.play("ann", ["next"])
  expect yard.state.banner(("ann", "x")).cloth.squares.count(square => square.is_pasted) == 22
  expect yard.send("ann", "undo") == "You take back your paste.\n{shown}"
  expect yard.send("ann", "plan") == plan

  yard.play("ann", ["paste all", "next"])
  expect yard.send("ann", "undo").starts_with("You take back your scrape.\n")
  expect yard.pasted("ann") == "a1-m9"
}

test "a slip is discarded with its banner" {
  var yard = yard_of(["ann", "bob"])
  yard.play("ann", ["paste a1", "discard x"])
  expect yard.send("ann", "undo") == empty_bench
  yard.play("ann", ["new x"])
  expect yard.send("ann", "undo") == nothing_to_undo
  expect yard.send("ann", "undo 2") == "! Write it as: undo"
}

test "undo has no time limit, and puts a dyer at work" {
  var yard = yard_of(["ann", "bob"])
  yard.play("ann", ["paste a1"])
  yard.wait(24h * 10_000)
  expect yard.send("bob", "undo") == nothing_to_undo
  yard.play("ann", ["undo"])
  expect yard.send("bob", "who") == "At work: ann"
}

test "paste can't be taken back under a green layer, and taking it back later leaves the blue" {
  var yard = yard_of(["ann", "bob"])
  yard.play("ann", ["paste a1"])
  for line in ["dip 1", "hang"] {
    yard.play("ann", [line])
    expect yard.send("ann", "undo") == dipped_since
  }

  expect yard.send("ann", "scrape all") == still_green
  yard.now += 15s  // The timekeeper hasn't got to it yet.
  reply = yard.send("ann", "undo")
  expect reply.starts_with("You take back your paste.\n")
  expect reply.contains("\n1  .{"░░".repeat(12)}\n") and yard.state.vat.dye == 588
}

test "undo says to rinse a slip that has been dipped, and other commands keep their words" {
  var yard = yard_of(["ann", "bob"])
  yard.play("ann", ["paste a1-c2", "scrape all", each("queue 2", "dip 2")])
  expect yard.send("ann", "undo") == dipped_since
  expect yard.send("ann", "paste a1") == still_green
  yard.play("ann", ["rinse"])
  expect yard.send("ann", "undo").starts_with("You take back your scrape.\n")
  expect yard.send("ann", "dip 2").starts_with("It comes up green, with 20 dye.")
}

test "undo can't change a booked layer" {
  var yard = yard_of(["ann", "bob"])
  yard.play("ann", ["paste a1-c1", "scrape b1", "dip 1", "rinse", "rest"])
  yard.play("bob", ["yes rest"])
  yard.play("ann", ["queue 1"])
  expect yard.send("ann", "undo") == is_waiting
  expect yard.send("ann", "queue").starts_with("1. ann's x, depth 1, 11 dye\n")
  yard.play("ann", ["unqueue", "undo"])
  expect yard.pasted("ann") == "a1-c1" and yard.state.vat.dye == 589
}

test "taking back a target doesn't bring back a layer that was rinsed off" {
  var yard = yard_of(["ann", "bob"])
  white = yard.send("ann", "look")
  yard.play("ann", ["dip 9", "target boat", "rinse", "undo"])
  expect yard.send("ann", "look") == white and yard.state.vat.dye == 483
}

test "a target can be taken back before a turn or after it, and the cloth stays as it is" {
  var yard = yard_of(["ann", "bob"])
  yard.play("ann", ["dip 1", "rinse", "rest"])
  yard.play("bob", ["yes rest"])
  yard.play("ann", each(["queue 1", "target boat"], ["target boat", "queue 1"]))
  for _ in 0..each(0..3) { yard.wait(15s) }  // It's waiting, then on the line, and then blue.
  cloth = yard.state.banner(("ann", "x")).cloth
  yard.play("ann", ["undo"])
  expect yard.state.banner(("ann", "x")) == Banner { cloth }
}

test "the paste that finish washes off can't be put back" {
  var yard = yard_of(["ann", "bob"])
  yard.play("ann", ["paste a1", "dip 1", "hang"])
  yard.wait(15s)
  yard.play("ann", ["finish"])
  expect yard.send("ann", "undo") == empty_bench
  expect yard.state.banner(("ann", "x")).last_slip is none
}

// ## Taking undo's advice

// All that a refusal might tell a dyer to do with a banner that isn't dry.
type Advice = hang | wait | rinse | unqueue

fn Yard.follow_advice(edit self, dyer: Name, advice: Advice) {
  match advice {
    :rinse | :unqueue => @play(dyer, [advice.name])
    :hang | :wait => {
      _ = @send(dyer, "hang")  // It may be on the line already, or in the queue.
      for _ in 0..2 { @wait(1m) }
    }
  }
}

type Sequel = dripping | hung | had_turn | waiting

test "whatever a refused undo says to do, doing it saves the banner" (
  is_pasting: Bool,
  slipped: Area,
  depth: Row,
  sequel: Sequel,
) {
  var yard = yard_of(["ann", "bob"])
  if sequel is :waiting {
    yard.play("bob", ["dip 1", "rest"])
    yard.play("ann", ["yes rest"])
  }

  // The slip always changes a1 or b1, and leaves c1 bare to take dye.
  yard.play("ann", ["paste a1 a2-f9"])
  meant = copy yard.state.banner(("ann", "x")).cloth
  area: Area = grid.map(at => at < 2 or (at > 2 and slipped[at]))
  yard.play("ann", [protocol.write_step(if is_pasting { :paste(area) } else { :scrape(area) })])
  match sequel {
    :dripping => yard.play("ann", ["dip {depth}"])
    :hung => yard.play("ann", ["dip {depth}", "hang"])
    :had_turn | :waiting => yard.play("ann", ["queue {depth}"])
  }

  refusal = yard.send("ann", "undo").lower_ascii()
  offered = refusal.words().filter_map(word => Advice.from_name(word.trim_chars(ascii_set(".,"))))
  expect refusal.starts_with("! ") and not offered.is_empty()
  for advice in offered {
    var advised = copy yard
    advised.follow_advice("ann", advice)
    advised.play("ann", ["undo"])
    expect advised.state.banner(("ann", "x")).cloth == meant
  }
}

// ## A plain model of undo, as README.md and NOTES.md describe it

// A banner's last slip, and the whole banner as it was just before that.
data Remembered { verb: Text, before: Banner }

fn paste_on(banner: Banner) -> Area { grid.map(at => banner.cloth.squares[at].is_pasted) }

// Sends `undo` for a banner's owner, and checks what it does. Returns whether it was accepted.
fn Yard.check_undo(edit self, key: BannerKey, slip: Remembered) -> Bool {
  was = copy @state.banner(key)
  reply = @send(key.0, "undo")
  banner = @state.banner(key)
  if slip.verb is "paste" | "scrape" and was.cloth.stage is not :dry {
    expect banner == was and reply.starts_with("! ")
    expect reply
      == if was.cloth.stage is :waiting(_) { @send(key.0, "paste a1") } else { dipped_since }
    return false
  }

  expect reply.starts_with("You take back your {slip.verb}.\n")
  expect banner.target == slip.before.target and paste_on(banner) == paste_on(slip.before)
  expect banner.cloth.stage == was.cloth.stage
  for at, square in banner.cloth.squares {
    expect square == cloth.Square { ..was.cloth.squares[at], is_pasted: square.is_pasted }
  }

  true
}

const game = Game {
  dyers: ["ann", "bob"],
  max_pause_seconds: 20,
  commands: [
    "undo", "undo", "undo", "undo", "paste a1-f9", "paste d1-m2", "scrape c1-m4", "scrape all",
    "target moon", "target tide", "sketch 2 a1-m3", "next", "dip 5", "hang", "rinse", "queue 9",
    "unqueue", "new y", "use x", "use y", "discard y", "finish", "rest",
  ],
}

test "in any game, undo goes as its model does" (moves: [Move]) {
  var yard = yard_of(["ann", "bob"]), slips = Map<BannerKey, Remembered>()
  for move in moves {
    (pause, dyer, line) = game.pick(move)
    yard.wait(pause)
    if line == "undo" {
      key = yard.state.bench_of(dyer) catch _ { continue }
      match slips.get(key) {
        some(slip) => if yard.check_undo(key, slip) { slips.swap_remove(key) }
        none => expect yard.send(dyer, line) == nothing_to_undo
      }

      continue
    }

    before = yard.state.banners_of(dyer)
    reply = yard.send(dyer, line)
    verb = (reply.strip_prefix("The notebook says: ") else line).cut(' ').0
    for (key, was) in before {
      if yard.state.banners.get(key) is some(banner) {
        has_changed = banner.cloth != was.cloth or banner.target != was.target
        if has_changed and verb is "paste" | "scrape" | "target" | "sketch" {
          slips[key] = Remembered { verb, before: was }
        }
      } else {
        slips.swap_remove(key)
      }
    }
  }
}
