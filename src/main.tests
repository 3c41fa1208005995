// A scene runs the real main on a simulated network, disk and clock. This file has what they share,
// and scenes/ has a file for each subject.
import server/scenarios { power_loss, write_bytes }
import ./setups { Setup, trio }

with scenarios

pub fn with_server(scenario: fn()) {
  scenarios.run(main, settings: ["--listen", "127.0.0.1:8090"], scenario)
}

// Sends a line on the named connection, which stays open, and returns all that arrives.
pub fn send(connection: Str, line: Str) -> Text {
  write_bytes(connection, "{line}\n", 1s).bytes().utf8_lossy().trim_end()
}

// Like `send`, but leaves out the news.
pub fn reply_to(connection: Str, line: Str) -> Text {
  send(connection, line).lines().filter(it => not it.starts_with("* ")).join("\n").trim_end()
}

// Joins on a connection of the same name, and returns the line to come back with.
pub fn join(name: Str) -> Text { way_back(name, send(name, "join {name}")) }

pub fn way_back(name: Str, reply: Str) -> Text {
  reply.lines().first_where(line => line.starts_with("join {name} "))
    else panic("{name} got no key: {reply}")
}

// Sends lines that all have to be accepted.
pub fn play(connection: Str, lines: [Str]) {
  for line in lines {
    expect not send(connection, line).lines().any(it => it.starts_with("! "))
  }
}

// Ann, Bob and Cat join, each starts a banner called x, and then they follow the set-up. Returns
// Cat's way back.
pub fn gather(setup: Setup) -> Text {
  ways_back = trio.map(dyer => join(dyer))
  for dyer in trio { play(dyer, ["new x"]) }
  follow(setup)
  ways_back[2]
}

pub fn follow(setup: Setup) {
  for (dyer, lines) in setup { play(dyer, lines) }
}

pub fn expect_vat(connection: Str, dye: Int, air: Int) {
  gauges = reply_to(connection, "vat")
  expect gauges.contains("] {dye} of 600") and gauges.contains("] {air}, and it spoils")
}

// The test runs once with a kill, and once with a power loss.
pub fn crash() {
  if each(true, false) { scenarios.kill() } else { power_loss() }
}
