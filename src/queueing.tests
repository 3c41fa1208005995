import ./playing { Yard }

const is_waiting = "! It's waiting for the vat. Try: unqueue"

// Ann, Bob and Cat are at work, and each has a white banner called x. So do any others, who have
// yet to act.
fn fresh_yard(others: [Name] = []) -> Yard {
  dyers: List<Name> = ["ann", "bob", "cat"]
  var yard = Yard(dyers + others)
  for dyer in dyers { yard.play(dyer, ["new x"]) }
  yard
}

// The vat has 483 dye, and its lid is on for 16 seconds.
fn under_the_lid(others: [Name] = []) -> Yard {
  var yard = fresh_yard(others)
  yard.play("ann", ["dip 9", "rinse", "rest"])
  yard.play("bob", ["yes rest"])
  yard
}

// The lines of news that a dyer has heard since the yard was as it is in `earlier`.
fn Yard.heard(self, dyer: Name, earlier: Yard) -> List<Text> {
  @state.news.since(earlier.state.news.latest(), dyer).lines.lines().map(line => copy line)
}

test "a dyer takes the last place, and those behind move up when one leaves" {
  var yard = under_the_lid()
  start = copy yard
  expect yard.send("cat", "queue 9") == "You join the queue, in place 1."
  expect yard.send("ann", "QUEUE 1") == "You join the queue, in place 2."
  expect yard.send("bob", "look ann x").ends_with("\nIt's waiting for the vat, in place 2.")

  yard.play("cat", ["new y", "discard y"])
  expect yard.send("cat", "unqueue") == "You leave the queue."
  expect yard.send("cat", "banners") == "x: dry"
  expect yard.send("bob", "banners ann") == "x: waiting for the vat, in place 1"
  expect yard.heard("ann", start) == ["* cat queues x.", "* cat leaves the queue."]
  expect yard.heard("cat", start) == ["* ann queues x."]

  yard.play("cat", ["use x"])
  expect yard.send("cat", "queue 9") == "You join the queue, in place 2."
}

test "a waiting banner can't be worked on, but its owner's others can" {
  var yard = under_the_lid()
  yard.play("ann", ["queue 9"])
  for line in ["paste a1", "scrape all", "dip 1", "next", "hang", "rinse", "finish", "discard x"] {
    expect yard.send("ann", line) == is_waiting
  }

  expect yard.send("ann", "banners") == "x: waiting for the vat, in place 1"
  yard.play("ann", ["target tide", "sketch 1 a9", "new y", "paste a1"])
  expect yard.send("ann", "discard x") == is_waiting
  expect yard.send("ann", "queue 1") == "! You already have a place, for x. Try: unqueue"
  expect yard.send("bob", "unqueue") == "! You aren't in the queue."
  yard.play("bob", ["paste all"])
  expect yard.send("bob", "queue 9") == "! No square would take any dye at that depth."
}

test "a booking needs a depth from 1 to 9" {
  var yard = fresh_yard()
  expect yard.send("ann", "queue {each("0", "10", "x")}")
    == "! A depth is 1 to 9 rows, counted from the bottom."
}

fn hundred_dyers() -> List<Name> { List.filled_by(100, number => "dyer-{number + 1}") }

test "a full queue is the last reason to refuse a booking, and having a place is the first" {
  var yard = under_the_lid(hundred_dyers())
  for dyer in hundred_dyers() { yard.play(dyer, ["new x", "queue 1"]) }
  expect yard.send("ann", "queue 1") == "! The queue is full."
  yard.play("bob", ["paste a1-m1"])
  expect yard.send("bob", "queue 1") == "! No square would take any dye at that depth."
  yard.play("bob", ["discard x"])
  expect yard.send("bob", "queue 1") == "! There's no banner on your bench. Try: new TITLE"
  yard.play("dyer-7", ["new y", each("paste all", "discard y")])
  expect yard.send("dyer-7", "queue 1") == "! You already have a place, for x. Try: unqueue"

  yard.play("dyer-7", ["unqueue"])
  expect yard.send("ann", "queue 1") == "You join the queue, in place 100."
}

test "a green banner can't be booked" {
  var yard = fresh_yard()
  yard.play("ann", ["dip 1"])
  if each(true, false) { yard.play("ann", ["hang"]) }
  expect yard.send("ann", "queue 2").starts_with("! Its last layer is still green.")
}
