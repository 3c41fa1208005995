// Undo, when dyers act at once or something fails.
import tasks
import server/scenarios { start }
import ../main { crash, join, play, reply_to, send, with_server }
import ../replies { nothing_to_undo }

with scenarios

const bare_corner = "3  . . .\n2  . . .\n1  . . ."
const pasted_a1 = "3  . . .\n2  . . .\n1  x . ."

// The bottom three rows of a banner, as far as column c.
fn corner_of(connection: Str, banner: Str) -> Text {
  reply_to(connection, "look {banner}").lines()[7..10].map(row => copy row[..8]).join("\n")
}

test "each banner remembers its own last slip, even after quit and a crash" {
  with_server(() => {
    come_back = join("ann")
    _ = join("bob")
    play("ann", ["new x", "paste a1", "new y", "paste b2"])
    play("bob", ["new x", "paste c3"])
    if each(true, false) { play("ann", ["quit"]) }
    crash()
    start([])
    play("later", [come_back, "undo"])
    expect corner_of("later", "ann y") == bare_corner and corner_of("later", "ann x") == pasted_a1

    play("later", ["use x", "undo"])
    expect corner_of("later", "ann x") == bare_corner
    expect corner_of("later", "bob x") == "3  . . x\n2  . . .\n1  . . ."
    expect reply_to("later", "help").contains("\nundo ")
  })
}

test "when several undo at once, each dyer's own slip is taken back, and just once" {
  with_server(() => {
    come_back = join("ann")
    _ = join("bob")
    play("again", [come_back])
    play("ann", ["new x", "paste a1", "paste a1-c3"])
    play("bob", ["new x", "paste a1", "scrape all"])
    connections = ["ann", "again", "bob"]
    replies = simulate(only: [], () => tasks.map_index(3, i => reply_to(connections[i], "undo")))
    expect replies[..2].count(reply => reply.starts_with("You take back your paste.")) == 1
    expect replies[..2].has(nothing_to_undo)
    expect replies[2].starts_with("You take back your scrape.")
    expect corner_of("bob", "ann x") == pasted_a1 and corner_of("bob", "bob x") == pasted_a1
  })
}

// This runs many times, with a crash, a power loss or a bad disk at each write and sync in turn.
test "whatever fails, a slip is either taken back or still there to take back" {
  with_server(() => {
    come_back = join("ann")
    play("ann", ["new x", "paste a1", "scrape all"])
    reply = simulate(() => send("ann", "undo"))

    play("later", [come_back])
    if corner_of("later", "ann x") == bare_corner {
      expect not reply.contains("You take back")
      play("later", ["undo"])
    } else {
      expect not reply.contains("it didn't happen")
    }

    expect corner_of("later", "ann x") == pasted_a1
    expect reply_to("later", "undo") == nothing_to_undo
  })
}
