// Dips and airing, when dyers act at once or something fails.
import tasks
import server/scenarios { power_loss, start, wait }
import ../main { join, play, send, with_server }

with scenarios

test "a layer on the line turns blue by itself, even across a restart" {
  with_server(() => {
    come_back = join("ann")
    play("ann", ["new flag", "dip 1", "hang"])
    wait(10s)
    power_loss()
    start([])
    play("later", [come_back])
    expect send("later", "banners").starts_with("flag: on the line")
    wait(5s)
    expect send("later", "banners").ends_with("flag: dry")
  })
}

test "when dyers dip at once, no more dye is taken than the vat has" {
  with_server(() => {
    for i in 0..6 {
      _ = join("dyer-{i}")
      play("dyer-{i}", ["new flag"])
    }

    replies = simulate(only: [], () => tasks.map_index(6, i => send("dyer-{i}", "dip 9")))
    expect replies.count(reply => reply.contains("It comes up green, with 117 dye.")) == 5
    expect send("dyer-0", "vat").contains("] 15 of 600")
  })
}

// This runs many times, with a crash, a power loss or a bad disk at each write and sync in turn.
test "whatever fails, a dip happens whole or not at all, and a confirmed one is kept" {
  with_server(() => {
    come_back = join("ann")
    play("ann", ["new flag"])
    reply = simulate(() => send("ann", "dip 2"))

    play("later", [come_back])
    (banners, gauges) = (send("later", "banners"), send("later", "vat"))
    was_saved = banners.starts_with("flag: green") and gauges.contains("] 574 of 600")
    was_dropped = banners == "flag: dry" and gauges.contains("] 600 of 600")
    expect was_saved or (was_dropped and not reply.contains("It comes up green"))
    expect was_dropped or not reply.contains("it didn't happen")
  })
}
