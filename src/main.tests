// A scene runs the real main on a simulated network, disk and clock. This file has what they share,
// and scenes/ has a file for each subject.
import tasks
import server/scenarios { power_loss, start, wait, write_bytes }
import ./playing { captions_in }
import ./replies { nothing_to_undo }
import ./setups { Setup, trio }

with scenarios

pub fn with_server(scenario: fn()) {
  scenarios.run(main, settings: ["--listen", "127.0.0.1:8090"], scenario)
}

// Sends a line on the named connection, which stays open, and returns all that arrives.
pub fn send(connection: Str, line: Str) -> Text {
  write_bytes(connection, "{line}\n", 1s).bytes().utf8_lossy().trim_end()
}

// Like `send`, but leaves out the news.
pub fn reply_to(connection: Str, line: Str) -> Text {
  send(connection, line).lines().filter(it => not it.starts_with("* ")).join("\n").trim_end()
}

// Joins on a connection of the same name, and returns the line to come back with.
pub fn join(name: Str) -> Text { way_back(name, send(name, "join {name}")) }

pub fn way_back(name: Str, reply: Str) -> Text {
  reply.lines().first_where(line => line.starts_with("join {name} "))
    else panic("{name} got no key: {reply}")
}

// Sends lines that all have to be accepted.
pub fn play(connection: Str, lines: [Str]) {
  for line in lines {
    expect not send(connection, line).lines().any(it => it.starts_with("! "))
  }
}

// Ann, Bob and Cat join, each starts a banner called x, and then they follow the set-up. Returns
// Cat's way back.
pub fn gather(setup: Setup) -> Text {
  ways_back = trio.map(dyer => join(dyer))
  for dyer in trio { play(dyer, ["new x"]) }
  follow(setup)
  ways_back[2]
}

pub fn follow(setup: Setup) {
  for (dyer, lines) in setup { play(dyer, lines) }
}

pub fn expect_vat(connection: Str, dye: Int, air: Int) {
  gauges = reply_to(connection, "vat")
  expect gauges.contains("] {dye} of 600") and gauges.contains("] {air}, and it spoils")
}

// The test runs once with a kill, and once with a power loss.
pub fn crash() {
  if each(true, false) { scenarios.kill() } else { power_loss() }
}

test "a layer on the line turns blue by itself, even across a restart" {
  with_server(() => {
    come_back = join("ann")
    play("ann", ["new flag", "dip 1", "hang"])
    wait(10s)
    power_loss()
    start([])
    play("later", [come_back])
    expect send("later", "banners").starts_with("flag: on the line")
    wait(5s)
    expect send("later", "banners").ends_with("flag: dry")
  })
}

test "when dyers dip at once, no more dye is taken than the vat has" {
  with_server(() => {
    for i in 0..6 {
      _ = join("dyer-{i}")
      play("dyer-{i}", ["new flag"])
    }

    replies = simulate(only: [], () => tasks.map_index(6, i => send("dyer-{i}", "dip 9")))
    expect replies.count(reply => reply.contains("It comes up green, with 117 dye.")) == 5
    expect send("dyer-0", "vat").contains("] 15 of 600")
  })
}

// This runs many times, with a crash, a power loss or a bad disk at each write and sync in turn.
test "whatever fails, a dip happens whole or not at all, and a confirmed one is kept" {
  with_server(() => {
    come_back = join("ann")
    play("ann", ["new flag"])
    reply = simulate(() => send("ann", "dip 2"))

    play("later", [come_back])
    (banners, gauges) = (send("later", "banners"), send("later", "vat"))
    was_saved = banners.starts_with("flag: green") and gauges.contains("] 574 of 600")
    was_dropped = banners == "flag: dry" and gauges.contains("] 600 of 600")
    expect was_saved or (was_dropped and not reply.contains("It comes up green"))
    expect was_dropped or not reply.contains("it didn't happen")
  })
}

// Looking saves nothing, so it can't hide a missing sync.
fn look_around(connection: Str) -> List<Text> {
  ["look", "banners", "gallery", "vat"].map(line => reply_to(connection, line))
}

test "every kind of confirmed work is still there after a power failure" {
  with_server(() => {
    come_back = join("ann")
    play("0", [come_back])
    var seen = look_around("0")
    lines = [
      "new sail", "new flag", "use sail", "paste a1-c9", "scrape b1", "scrape all", "undo", "dip 3",
      "rinse", "feed", "target moon", "sketch 1 m9", "next", "color on", "dip 1", "hang", "finish",
      "rest", "discard flag",
    ]

    for number, line in lines {
      play("{number}", [line])
      if line == "hang" or line == "rest" { wait(1m) }  // Their countdowns would differ.
      before = look_around("{number}")
      expect before != seen

      power_loss()
      start([])
      play("{number + 1}", [come_back])
      seen = look_around("{number + 1}")
      expect seen == before
    }
  })
}

test "while the disk is full nothing is confirmed, and a layer that came due sets afterward" {
  with_server(() => {
    _ = join("ann")
    play("ann", ["new flag", "dip 1", "hang"])
    scenarios.set_disk_fault(:full)
    expect send("ann", "new sail").starts_with("! ")
    expect not send("bob", "join bob").contains("Welcome")
    expect send("bob", "new flag") == "! Come in first: join NAME"
    wait(20s)
    expect send("ann", "banners") == "flag: on the line, blue in a moment"

    scenarios.set_disk_fault(:ok)
    wait(10s)
    expect send("ann", "banners") == "* ann's flag turns blue on the line.\nflag: dry"
  })
}

// The bottom three rows of a banner, as far as column c.
fn corner_of(connection: Str, banner: Str) -> Text {
  reply_to(connection, "look {banner}").lines()[7..10].map(row => copy row[..8]).join("\n")
}

const bare_corner = "3  . . .\n2  . . .\n1  . . ."
const pasted_a1 = "3  . . .\n2  . . .\n1  x . ."

test "each banner remembers its own last slip, even after quit and a crash" {
  with_server(() => {
    come_back = join("ann")
    _ = join("bob")
    play("ann", ["new x", "paste a1", "new y", "paste b2"])
    play("bob", ["new x", "paste c3"])
    if each(true, false) { play("ann", ["quit"]) }
    crash()
    start([])
    play("later", [come_back, "undo"])
    expect corner_of("later", "ann y") == bare_corner and corner_of("later", "ann x") == pasted_a1

    play("later", ["use x", "undo"])
    expect corner_of("later", "ann x") == bare_corner
    expect corner_of("later", "bob x") == "3  . . x\n2  . . .\n1  . . ."
    expect reply_to("later", "help").contains("\nundo ")
  })
}

test "when several undo at once, each dyer's own slip is taken back, and just once" {
  with_server(() => {
    come_back = join("ann")
    _ = join("bob")
    play("again", [come_back])
    play("ann", ["new x", "paste a1", "paste a1-c3"])
    play("bob", ["new x", "paste a1", "scrape all"])
    connections = ["ann", "again", "bob"]
    replies = simulate(only: [], () => tasks.map_index(3, i => reply_to(connections[i], "undo")))
    expect replies[..2].count(reply => reply.starts_with("You take back your paste.")) == 1
    expect replies[..2].has(nothing_to_undo)
    expect replies[2].starts_with("You take back your scrape.")
    expect corner_of("bob", "ann x") == pasted_a1 and corner_of("bob", "bob x") == pasted_a1
  })
}

// This runs many times, with a crash, a power loss or a bad disk at each write and sync in turn.
test "whatever fails, a slip is either taken back or still there to take back" {
  with_server(() => {
    come_back = join("ann")
    play("ann", ["new x", "paste a1", "scrape all"])
    reply = simulate(() => send("ann", "undo"))

    play("later", [come_back])
    if corner_of("later", "ann x") == bare_corner {
      expect not reply.contains("You take back")
      play("later", ["undo"])
    } else {
      expect not reply.contains("it didn't happen")
    }

    expect corner_of("later", "ann x") == pasted_a1
    expect reply_to("later", "undo") == nothing_to_undo
  })
}

test "banners that are finished by pasted lines keep their order, even after a crash" {
  with_server(() => {
    come_back = join("ann")
    titles = ["a", "b", "c", "d", "e", "f", "g"]
    for title in titles { play("ann", ["new {title}", "dip 1", "hang"]) }
    play("ann", ["new x", "dip 1", "hang"])
    wait(30s)
    play("ann", [titles.reversed().map(title => "use {title}\nfinish").join("\n")])
    shown = reply_to("ann", "gallery")
    expect captions_in(shown) == "ann's a ann's b ann's c ann's d ann's e ann's f"

    crash()
    scenarios.move_clock(each(0s, -1h))
    start([])
    play("later", [come_back])
    expect reply_to("later", "gallery") == shown
    play("later", ["use x", "finish"])
    expect captions_in(reply_to("later", "gallery"))
      == "ann's x ann's a ann's b ann's c ann's d ann's e"
  })
}

test "when dyers finish at once, the gallery agrees with the news on who was last" {
  with_server(() => {
    for i in 0..3 { play("dyer-{i}", ["join dyer-{i}\nnew x\ndip 1\nhang"]) }
    wait(30s)
    _ = join("watcher")
    _ = simulate(only: [], () => tasks.map_index(3, i => send("dyer-{i}", "finish")))
    news = send("watcher", "").lines()
    finished = news.map(line => "{line.trim_prefix("* ").cut(' ').0}'s x")
    expect finished.size == 3
    expect captions_in(send("watcher", "gallery")) == finished.reversed().join(" ")
  })
}
