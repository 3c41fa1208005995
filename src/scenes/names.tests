// Names, and the keys that open them.
import tasks
import server/scenarios { power_loss, send_sigterm, start, write_bytes }
import ../main { join, play, reply_to, send, way_back, with_server }
import ../protocol
import ../replies { no_such_banner }

with scenarios

fn key_in(come_back: Str) -> Text { come_back.words().last() else panic("an empty line") }

// All that Bob and some strangers are sent in a new yard, while Ann works, strays and comes back.
fn overheard() -> Text {
  var heard = ""
  with_server(() => {
    _ = join("bob")
    come_back = join("ann")
    play("ann", ["new flag", "target moon", "next", "dip 1", "feed"])
    _ = send("ann", "{come_back}\n{come_back} twice")
    _ = send("mistyped", come_back.replace("ann", "anne"))
    play("again", [come_back, "hang"])
    heard.add(send("stranger", "join ann"))
    heard.add(send("thief", "join ann {"0".repeat(32)}"))

    // Backward first, so that Bob is also refused for having nothing to work on.
    verbs = protocol.Verb.all.filter(verb => verb is not :quit)
    for verb in verbs.reversed() + verbs {
      for rest in ["", "ann", "ann flag", "ann sail", "1"] {
        heard.add(send("bob", "{verb.name} {rest}"))
      }
    }

    play("again", ["quit"])
    heard.add(send("bob", "who"))
  })

  heard
}

test "a name belongs to whoever has its key, even after a power failure" {
  with_server(() => {
    come_back = join("ann")
    expect send("ann", "join bob") == "! You have already joined."

    power_loss()
    start([])
    expect send("thief", "join ann").ends_with("! That name is taken. If it's yours: join NAME KEY")
    reply = write_bytes("thief", "join ann 00\n{come_back}\n", 1s)
    expect reply.bytes() == "! That key doesn't fit that name. Connect again to retry.\n\n"
    expect reply.is_closed()
    expect send("later", come_back).contains("Welcome back, ann.")
  })
}

test "every key is new, even for the same name in another yard" {
  var keys = Set<Text>()
  for _ in 0..2 {
    with_server(() => for name in ["ann", "bob", "cat"] { keys.add(key_in(join(name))) })
  }

  expect keys.size == 6 and keys.all(key => key.size == 32)
}

test "a name opens to its own whole key, and to no other" {
  with_server(() => {
    (anns, bobs) = (key_in(join("ann")), key_in(join("bob")))
    play("ann", ["new flag"])
    var tries: List<Text> = ["ann {bobs}", "bob {anns}", "nobody {anns}", "ann ann", "ann {anns}0"]
    tries.push("ann {anns[..31]}")
    for at in 0..32 {
      tries.push("ann {anns[..at]}{if anns[at] == '0' { 1 } else { 0 }}{anns[at + 1..]}")
    }

    for number, words in tries {
      reply = write_bytes("thief-{number}", "join {words}\ndiscard flag\n", 1s)
      expect reply.bytes()
        .ends_with("! That key doesn't fit that name. Connect again to retry.\n\n")
      expect reply.is_closed()
    }

    expect send("later", "join ANN {anns.upper_ascii()}").ends_with("Welcome back, ann.")
    expect send("later", "banners") == "flag: dry"
  })
}

// Each new yard gives Ann another key.
test "nothing that others are sent depends on a dyer's key" {
  heard = overheard()
  expect heard.contains("ann's flag") and heard.contains("* ann leaves the yard.")
  expect heard == overheard()
}

test "asking for a name that's taken gives no way to act under it" {
  with_server(() => {
    _ = join("ann")
    play("ann", ["new flag"])
    _ = send("stranger", "join ann")
    expect send("stranger", "discard flag") == "! Come in first: join NAME"

    _ = join("bob")
    _ = send("bob", "join ann")
    expect send("bob", "discard flag") == no_such_banner
  })
}

test "another dyer's coming and going leaves a banner as it was" {
  with_server(() => {
    _ = join("ann")
    play("ann", ["new sail", "target boat", "paste a1"])
    before = ["look", "plan"].map(line => reply_to("ann", line))

    come_back = join("bob")
    play("bob", ["quit"])
    play("again", [come_back, "quit"])
    expect ["look", "plan"].map(line => reply_to("ann", line)) == before
  })
}

test "when several ask for one name at once, only one gets it" {
  with_server(() => {
    replies = simulate(only: [], () => tasks.map_index(3, i => send("client-{i}", "join ann")))
    expect replies.count(reply => reply.contains("Welcome, ann.")) == 1
    expect replies.count(reply => reply.contains("That name is taken.")) == 2
  })
}

test "however the disk fails, whoever gets an answer to join has the key, or the name is free" {
  with_server(() => {
    _ = send("ann", "help")
    scenarios.set_disk_fault(each(:ok, :full, :error, :slow(3s), :slow(6s), :slow(1m)))
    var reply = write_bytes("ann", "join ann\n", each(10ms, 2m)).bytes().utf8_lossy()
    if each(true, false) { send_sigterm() } else { scenarios.kill() }
    reply.add(send("ann", ""))

    scenarios.set_disk_fault(:ok)
    start([])
    if send("stranger", "join ann").contains("Welcome, ann.") {
      expect not reply.contains("Welcome")
    } else if reply != "" {  // A kill can take the whole answer with it.
      expect send("later", way_back("ann", reply)).ends_with("Welcome back, ann.")
    }
  })
}

test "a dyer who joins as the yard closes, on a slow disk, can still get in under that name" {
  with_server(() => {
    scenarios.set_disk_fault(:slow(6s))  // This outlasts the shutdown.
    _ = write_bytes("ann", "join ann\n", 10ms)
    send_sigterm()
    reply = send("ann", "")
    expect reply.starts_with("! That may not have been saved.")

    scenarios.set_disk_fault(:ok)
    start([])
    expect send("later", "join ann").contains("That name is taken.")
    expect send("later", way_back("ann", reply)) == "Welcome back, ann."
  })
}
