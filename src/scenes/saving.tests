// Work that's confirmed is saved, and work that can't be saved isn't confirmed.
import server/scenarios { power_loss, start, wait }
import ../main { join, play, reply_to, send, with_server }

with scenarios

// Looking saves nothing, so it can't hide a missing sync.
fn look_around(connection: Str) -> List<Text> {
  ["look", "banners", "gallery", "vat"].map(line => reply_to(connection, line))
}

test "every kind of confirmed work is still there after a power failure" {
  with_server(() => {
    come_back = join("ann")
    play("0", [come_back])
    var seen = look_around("0")
    lines = [
      "new sail", "new flag", "use sail", "paste a1-c9", "scrape b1", "scrape all", "undo", "dip 3",
      "rinse", "feed", "target moon", "sketch 1 m9", "next", "color on", "dip 1", "hang", "finish",
      "rest", "discard flag",
    ]

    for number, line in lines {
      play("{number}", [line])
      if line == "hang" or line == "rest" { wait(1m) }  // Their countdowns would differ.
      before = look_around("{number}")
      expect before != seen

      power_loss()
      start([])
      play("{number + 1}", [come_back])
      seen = look_around("{number + 1}")
      expect seen == before
    }
  })
}

test "while the disk is full nothing is confirmed, and a layer that came due sets afterward" {
  with_server(() => {
    _ = join("ann")
    play("ann", ["new flag", "dip 1", "hang"])
    scenarios.set_disk_fault(:full)
    expect send("ann", "new sail").starts_with("! ")
    expect not send("bob", "join bob").contains("Welcome")
    expect send("bob", "new flag") == "! Come in first: join NAME"
    wait(20s)
    expect send("ann", "banners") == "flag: on the line, blue in a moment"

    scenarios.set_disk_fault(:ok)
    wait(10s)
    expect send("ann", "banners") == "* ann's flag turns blue on the line.\nflag: dry"
  })
}
