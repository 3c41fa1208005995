// Turns that come with nobody typing, or while the server is down.
import tasks
import server/scenarios { power_loss, start, wait }
import ../main { crash, expect_vat, follow, gather, join, play, reply_to, send, with_server }
import ../replies { needs_dye, three_turns, vat_resting }
import ../setups { lid_on, spoiled_vat, three_bookings }

with scenarios

// The vat has 15 dye and 60 air, Bob is waiting, and the server dies just after Ann's `rest`.
fn crash_during_a_vote_to_rest() {
  _ = gather(spoiled_vat)
  play("bob", ["queue 1"])
  play("ann", ["rest"])
  scenarios.kill()
}

test "turns are taken with nobody typing, and everyone hears of them" {
  with_server(() => {
    _ = gather(lid_on)
    expect reply_to("cat", "dip 9") == "{vat_resting}\nTo wait your turn: queue 9"
    help = reply_to("cat", "help")
    expect help.contains("\nqueue [DEPTH] ") and help.contains("\nunqueue ")
    follow(three_bookings)
    for dyer in ["bob", "cat"] { _ = send(dyer, "") }

    wait(16s)
    for dyer in ["ann", "bob", "cat"] { expect send(dyer, "") == three_turns.join("\n") }
  })
}

test "turns that fell due while the server was down are taken as it starts, and just once" {
  with_server(() => {
    _ = gather(lid_on + three_bookings)
    play("cat", ["quit"])
    crash()
    wait(1m)
    start([])
    seen = reply_to("dan", "join dan\nbanners cat\nbanners bob\nbanners ann\nwho")
    expect seen.ends_with("""
      x: on the line, blue in 15s

      x: on the line, blue in 21s

      x: on the line, blue in 24s

      At work: ann, bob, dan
      """)
    expect_vat("dan", 314, 22)

    scenarios.kill()
    start([])
    _ = join("eve")
    wait(1m)
    expect_vat("eve", 314, 22)
  })
}

test "a rest that's carried while the server is down runs from the close of its vote" {
  with_server(() => {
    crash_during_a_vote_to_rest()
    wait(30s)
    start([])
    _ = join("dan")
    expect reply_to("dan", "vat").starts_with("The vat is resting under its lid. It opens in 30s.")
    expect reply_to("dan", "banners bob") == "x: waiting for the vat, in place 1"
  })
}

test "a whole rest can pass while the server is down, but a turn waits for the start" {
  with_server(() => {
    crash_during_a_vote_to_rest()
    wait(90s)
    start([])
    _ = join("dan")
    expect reply_to("dan", "banners bob") == "x: on the line, blue in 15s"
    expect_vat("dan", 2, 4)
  })
}

test "a place outlasts a power failure, and the queue's need isn't announced again" {
  with_server(() => {
    come_back = gather(spoiled_vat)
    expect send("cat", "queue 9").ends_with(needs_dye)
    play("bob", ["queue 1"])
    power_loss()
    start([])
    play("later", [come_back])
    expect send("later", "say hello") == "You say: hello"
    expect send("later", "queue") == """
      1. cat's x, depth 9, 117 dye
      2. bob's x, depth 1, 13 dye
      The queue needs dye. Try: feed
      """
  })
}

test "when dyers queue and dip at once, each gets a place of their own, and has that turn" {
  with_server(() => {
    _ = gather(lid_on)
    for i in 0..4 { play("dyer-{i}", ["join dyer-{i}\nnew x"]) }
    replies = simulate(only: [], () => tasks.map_index(4, i => send("dyer-{i}", "queue 2\ndip 1")))
    _ = send("cat", "")
    wait(16s)
    turns = send("cat", "").lines().filter(line => line.contains("has its turn")).map(it => copy it)
    expect turns.size == 4
    for ahead, line in turns {
      i = replies.find_where(reply => reply.contains("You join the queue, in place {ahead + 1}."))
        else panic("nobody got place {ahead + 1}")
      expect line.starts_with("* dyer-{i}'s x has its turn, takes 26 dye")
    }

    expect_vat("cat", 483 - 4 * 26, 4 * 5)
  })
}

// This runs many times, with a crash, a power loss or a bad disk at each write and sync in turn.
test "whatever fails as the lid comes off, each turn is taken once" {
  with_server(() => {
    come_back = gather(lid_on + three_bookings)
    wait(14s)
    simulate(() => wait(3s))

    wait(10s)
    play("later", [come_back])
    expect reply_to("later", "queue") == "Nobody is waiting."
    expect_vat("later", 314, 22)
  })
}
