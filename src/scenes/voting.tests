// Votes among several connections, and across restarts.
import tasks
import server/scenarios { checkpoint, power_loss, start, wait }
import ../main { crash, expect_vat, gather, join, play, reply_to, send, with_server }
import ../replies { just_fed, lid_comes_off, no_vote, voting_on }
import ../setups { a_feeding, one_dip }

with scenarios

// A feeding is carried before Cat has answered, and Ann asks at once for a rest.
fn feed_and_ask_to_rest() {
  play("ann", ["feed"])
  play("bob", ["yes"])
  expect_vat("ann", 600, 32)
  play("ann", ["rest"])
}

fn wait_until(time: Duration, since: scenarios.Checkpoint) {
  wait(time - (checkpoint().at - since.at) * 1ms)
}

test "when everyone asks at once for the vat to be fed, it's fed once" {
  with_server(() => {
    for i in 0..4 { _ = join("dyer-{i}") }
    _ = join("watcher")
    play("watcher", ["new flag", "dip 1"])
    _ = simulate(only: [], () => tasks.map_index(4, i => send("dyer-{i}", "feed")))
    wait(30s)
    news = send("watcher", "vat")
    expect news.count("asks to feed") == 1 and news.count("The yard agrees") == 1
    expect news.contains("stirs 13 dye into the vat") and news.contains("] 600 of 600")
  })
}

test "a dyer with two connections has one vote" {
  with_server(() => {
    come_back = join("ann")
    _ = join("bob")
    play("again", [come_back])
    play("ann", ["new flag", "dip 1", "feed"])
    play("again", ["yes"])
    play("bob", ["no"])
    news = send("again", "vat")
    expect news.contains("The yard doesn't agree") and news.contains("] 587 of 600")
  })
}

test "a vote closes and a rest ends by themselves, even across a restart" {
  with_server(() => {
    come_back = join("ann")
    _ = join("bob")
    play("bob", ["new flag", "dip 1", "rest"])
    power_loss()
    start([])
    play("later", [come_back])
    wait(20s)
    expect send("later", "") == "* The yard agrees, and the lid goes on the vat for 12s."
    wait(12s)
    expect send("later", "") == lid_comes_off
  })
}

test "a late answer to a feeding doesn't count for the rest that follows it" {
  with_server(() => {
    _ = gather(one_dip)
    feed_and_ask_to_rest()
    for line in ["yes", "no", "yes feed", "no feed"] {
      expect reply_to("cat", line) == voting_on(:rest)
      expect reply_to("cat", "vat").contains("1 yes, 0 no")
    }

    expect send("bob", "") == """
      * ann asks to rest the vat. Within 20s, say: yes rest, or no rest
      * ann votes yes.
      """
    expect send("cat", "YES Rest") == """
      You vote yes on whether to rest the vat.

      * The yard agrees, and the lid goes on the vat for 26s.
      """
  })
}

test "a bare yes counts again once the last vote is well over, but the wrong chore never does" {
  with_server(() => {
    _ = gather(one_dip)
    feed_and_ask_to_rest()
    wait(11s)
    expect reply_to("cat", "yes feed") == voting_on(:rest)
    expect send("cat", "yes").ends_with("the lid goes on the vat for 26s.")
  })
}

test "a restart doesn't let a late yes through, and asking is still a yes" {
  with_server(() => {
    come_back = gather(one_dip)
    feed_and_ask_to_rest()
    crash()
    start([])
    play("later", [come_back])
    expect reply_to("later", "yes") == voting_on(:rest)
    expect send("later", "rest").ends_with("the lid goes on the vat for 26s.")
  })
}

test "just after a vote is lost, an answer to the next has to name its chore" {
  with_server(() => {
    _ = gather(one_dip)
    expect reply_to("bob", "yes feed") == no_vote
    play("ann", ["rest"])
    play("bob", ["no rest"])
    expect send("cat", "no").ends_with("* The yard doesn't agree to rest the vat.")
    expect_vat("cat", 483, 12)

    play("ann", ["feed"])
    for line in ["rest", "no"] { expect reply_to("bob", line) == voting_on(:feed) }
    for line in ["yes please", "yes feed rest"] {
      expect reply_to("bob", line) == "! Write it as: yes [feed|rest]"
    }

    help = reply_to("bob", "help")
    expect help.contains("\nyes [feed|rest] ") and help.contains("\nno [feed|rest] ")
    play("bob", ["yes feed"])
    expect_vat("bob", 600, 32)
  })
}

test "a restart doesn't let a late feed through" {
  with_server(() => {
    come_back = gather(a_feeding)
    fed = checkpoint()
    play("bob", ["dip 9"])
    crash()
    start([])
    play("later", [come_back])
    wait_until(9s, since: fed)
    expect reply_to("later", "feed") == just_fed
    wait_until(10s, since: fed)
    expect reply_to("later", "feed") == "You ask to feed the vat, and vote yes."
  })
}
