// What's said when a dyer quits, or the server stops.
import server/scenarios { checkpoint, power_loss, send_sigterm, start, write_bytes }
import ../main { join, play, reply_to, send, with_server }

with scenarios

const closing = "! The yard is closing. Come back later."
const unsure_goodbye = "Goodbye. The yard may not have noted that you left."

test "on a full disk, quit still says goodbye" {
  with_server(() => {
    _ = join("ann")
    scenarios.set_disk_fault(:full)
    expect send("ann", "say hi") == "! That couldn't be saved, so it didn't happen."
    reply = write_bytes("ann", "quit\n", 1s)
    expect reply.bytes().utf8_lossy() == "{unsure_goodbye}\n\n"
    expect reply.is_closed()
  })
}

test "however the disk fails, quit says goodbye and closes, and is sure only if it was saved" {
  with_server(() => {
    _ = join("ann")
    fault: scenarios.DiskFault = each(:ok, :full, :error, :slow(3s), :slow(6s))
    is_closing = each(true, false)
    scenarios.set_disk_fault(fault)
    first = write_bytes("ann", "quit\n", 10ms)
    if is_closing { send_sigterm() }
    reply = if first.is_closed() { first } else { write_bytes("ann", "", 2m) }
    expect reply.is_closed()

    // A shutdown waits for 4 s.
    is_sure = fault == :ok or fault == :slow(3s) or (fault == :slow(6s) and not is_closing)
    expect reply.bytes().utf8_lossy() == "{if is_sure { "Goodbye." } else { unsure_goodbye }}\n\n"
    if not is_sure { return }

    power_loss()
    scenarios.set_disk_fault(:ok)
    start([])
    _ = join("bob")
    expect send("bob", "who") == "At work: bob"
  })
}

test "a shutdown doesn't wait for an idle player" {
  with_server(() => {
    _ = join("ann")
    since = checkpoint()
    send_sigterm()
    expect since.exit_codes() == [0]
    elapsed_ms = checkpoint().at - since.at
    expect elapsed_ms < 1000
    expect send("ann", "") == closing
  })
}

test "a shutdown tells everyone to come back later, and their work is there when they do" {
  with_server(() => {
    dyers = ["ann", "bob", "cat"]
    ways_back = dyers.map(dyer => join(dyer))
    for dyer in dyers { play(dyer, ["new x"]) }
    send_sigterm()
    for dyer in dyers { expect reply_to(dyer, "") == closing }

    start([])
    for number, come_back in ways_back {
      play("later-{number}", [come_back])
      expect reply_to("later-{number}", "banners") == "x: dry"
    }
  })
}

test "however the disk fails, a shutdown promises nothing to a dyer or a stranger" {
  with_server(() => {
    _ = join("ann")
    _ = send("stranger", "help")
    scenarios.set_disk_fault(each(:full, :error, :slow(6s), :slow(1m), :ok))
    _ = write_bytes("ann", "new x\n", 4m)
    send_sigterm()
    for connection in ["ann", "stranger"] { expect send(connection, "") == closing }
  })
}
