// What dyers hear of each other.
import server/scenarios { wait }
import ../main { join, play, send, with_server }

with scenarios

test "the yard hears who comes and goes, what's said, and what's dyed" {
  with_server(() => {
    _ = send("stranger", "help")
    _ = join("ann")
    _ = join("bob")
    play("bob", ["say Mind the vat", "new flag", "dip 2", "hang"])
    wait(15s)
    expect send("bob", "") == "* bob's flag turns blue on the line."
    play("bob", ["quit"])
    expect send("ann", "") == """
      * bob comes into the yard.
      * bob says: Mind the vat
      * bob dips flag, and takes 26 dye. The vat has 574 dye and 5 air.
      * bob's flag turns blue on the line.
      * bob leaves the yard.
      """
    expect send("ann", "who") == "At work: ann"
    expect send("stranger", "") == ""
  })
}

test "a dyer who is slow to read hears each item once, in order, and before the next reply" {
  with_server(() => {
    _ = join("ann")
    _ = join("bob")
    speeches = List.filled_by(99, number => "{number} {"o".repeat(1_000)}")
    for speech in speeches { play("bob", ["say {speech}"]) }
    play("bob", ["quit"])
    _ = join("cat")
    for speech in speeches { play("cat", ["say {speech}"]) }

    said = ["bob", "cat"].map(name => speeches.map(speech => "* {name} says: {speech}\n").join(""))
    expect send("ann", "banners")
      == "* bob comes into the yard.\n{said[0]}* bob leaves the yard.\n"
        + "* cat comes into the yard.\n{said[1]}No banners."
  })
}
