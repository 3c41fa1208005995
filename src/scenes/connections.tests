// What a connection may send, and how long it may keep silent.
import server/scenarios { wait, write_bytes }
import ../main { join, play, reply_to, send, with_server }

with scenarios

const silent_too_long = "! You have been silent for too long.\n\n"

test "a stranger can't work in the yard" {
  with_server(() => {
    expect send("stranger", "new flag").ends_with("! Come in first: join NAME")
    _ = join("stranger")
    expect send("stranger", "banners") == "No banners."
  })
}

test "nonsense ends a stranger's connection, but a dyer may mistype" {
  with_server(() => {
    reply = write_bytes("stranger", "EHLO there\njoin ann\n", 1s)
    expect reply.is_closed() and not reply.contains("Welcome")

    _ = join("ann")
    expect send("ann", "hlep") == "! That isn't a command. Try: help"
    expect send("ann", "quit now") == "! Write it as: quit"
    expect send("ann", "HELP").contains("join NAME [KEY]")
    expect write_bytes("ann", "quit\n", 1s).is_closed()
  })
}

test "a silent stranger is cut off after 5 minutes, but a dyer isn't" {
  with_server(() => {
    _ = join("ann")
    expect write_bytes("stranger", "", 1s).contains("To come in: join NAME")
    wait(295s)
    expect not write_bytes("stranger", "", 1s).is_closed()
    wait(5s)
    goodbye = write_bytes("stranger", "", 10ms)
    expect goodbye.bytes() == silent_too_long and goodbye.is_closed()
    expect send("ann", "who") == "Nobody is at work."
  })
}

test "a silent dyer is cut off after 2 hours" {
  with_server(() => {
    _ = join("ann")
    wait(119m)
    silence = write_bytes("ann", "", 10ms)
    expect silence.bytes().is_empty() and not silence.is_closed()
    wait(2m)
    goodbye = write_bytes("ann", "", 10ms)
    expect goodbye.bytes() == silent_too_long and goodbye.is_closed()
  })
}

test "a line that's begun has to be ended within 5 minutes, even after joining" {
  with_server(() => {
    for dyer in ["ann", "bob", "cat"] { _ = join(dyer) }
    _ = write_bytes("ann", "say hel", 10ms)
    wait(290s)
    if each(false, true) { play("bob", ["say Anyone there?"]) }
    expect not write_bytes("ann", "", 1s).is_closed()
    wait(10s)
    expect write_bytes("ann", "", 1s).is_closed()
    expect reply_to("cat", "banners") == "No banners."
  })
}

test "a dyer who floods the yard is slowed down, and the others aren't" {
  with_server(() => {
    _ = join("ann")
    replies = send("ann", "say hi\n".repeat(120))
    expect replies.count("You say: hi") == 100 and replies.count("! That's too fast.") == 20
    _ = join("bob")
    play("bob", ["say hush"])
    wait(1s)
    play("ann", ["say sorry"])
  })
}
