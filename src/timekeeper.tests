import ./grid { Row }
import ./motion { Chore, Vote }
import ./playing { Yard }

type Dips = List<Row> where it.size <= 6
type Seconds = Int where 0 <= it <= 100

// Nobody queues here, since only turns wait for the start.
test "however long the server is down, the yard is then as if it had kept running" (
  dips: Dips,
  chore: Chore,
  answer: Vote?,
  down_for: Seconds,
) {
  var running = Yard(["ann", "bob", "cat"])
  for dyer in ["ann", "bob", "cat"] { running.play(dyer, ["new x", "dip 1", "hang"]) }
  for number, depth in dips {
    for line in ["new {number}", "dip {depth}", "hang"] { _ = running.send("ann", line) }
  }

  running.play("ann", [chore.name])
  if answer is some(vote) { running.play("bob", [vote.name]) }

  var restarted = copy running
  for _ in 0..down_for { running.wait(1s) }

  // Either the timekeeper or a command may be the first to find what has come due.
  if each(true, false) {
    restarted.wait(down_for * 1s)
  } else {
    restarted.now += down_for * 1s
    restarted.play("cat", ["say hello"])
  }

  expect restarted.state.vat == running.state.vat
  for line in ["vat", "banners", "new y", "dip 1", "feed", "yes"] {
    expect restarted.send("ann", line) == running.send("ann", line)
  }
}
