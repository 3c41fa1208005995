import ./games { Player }
import ./playing { Yard, yard_of }
import ./replies { just_fed, no_vote, vat_resting, voting_on }
import ./setups { a_feeding, one_dip, trio }

test "a dyer who is alone decides at once" {
  var yard = yard_of(["ann"], one_dip)
  yard.play("ann", ["feed"])
  expect yard.state.vat.dye == 600 and yard.state.vat.air == 32
  yard.play("ann", ["rest", "rinse"])
  expect yard.send("ann", each("feed", "rest")) == vat_resting
  expect yard.send("ann", "dip 1") == "{vat_resting}\nTo wait your turn: queue 1"
  yard.wait(26s)
  expect yard.state.vat.air == 0
  yard.play("ann", ["dip 1"])
}

test "a majority decides without waiting for the rest, and voting twice counts once" {
  var yard = yard_of(trio, one_dip)
  yard.play("ann", ["feed", "yes", "feed"])
  expect yard.send("cat", "vat").ends_with("Vote to feed the vat: 1 yes, 0 no, closing in 20s.")
  expect yard.send("cat", "rest") == voting_on(:feed)
  expect yard.state.vat.dye == 483
  yard.play("bob", ["yes"])
  expect yard.state.vat.dye == 600
  expect yard.send("cat", "no") == no_vote
}

test "a tie does nothing" {
  var yard = yard_of(["ann", "bob"], one_dip)
  yard.play("ann", ["feed"])
  yard.play("bob", ["no"])
  expect yard.state.motion is none and yard.state.vat.dye == 483
}

test "a dyer may change their mind, and asking again wipes out nobody's no" {
  var yard = yard_of(["ann", "bob", "cat", "dan"], one_dip)
  yard.play("ann", ["feed"])
  yard.play("bob", ["no"])
  yard.wait(5s)
  yard.play("ann", ["no"])
  expect yard.state.motion is none and yard.state.vat.dye == 483

  yard.play("ann", ["feed"])
  yard.play("bob", ["no feed"])
  yard.wait(5s)
  yard.play("ann", ["feed"])
  expect yard.send("cat", "vat").ends_with("1 yes, 1 no, closing in 15s.")
  yard.wait(15s)
  expect yard.state.motion is none and yard.state.vat.dye == 483
}

test "those who keep silent don't count once the time is up" {
  var yard = yard_of(trio, one_dip)
  yard.play("ann", ["feed"])
  yard.wait(19s)
  expect yard.state.vat.dye == 483
  yard.now += 1s  // The timekeeper hasn't got to it yet.
  expect yard.send("bob", "no") == no_vote
  yard.wait(0s)
  expect yard.state.vat.dye == 600
}

test "a vote stops waiting for a dyer who leaves" {
  var yard = yard_of(["ann", "bob"], one_dip)
  yard.play("ann", ["feed"])
  yard.state.leave("bob")
  yard.wait(0s)
  expect yard.state.vat.dye == 600
}

test "a vat that needs nothing isn't voted on" {
  var yard = Yard(["ann"])
  expect yard.send("ann", "feed") == "! The vat is already full."
  expect yard.send("ann", "rest") == "! The vat has no air in it."
}

test "however a vote ends, a bare answer to the next is refused for just 10 seconds" {
  var yard = yard_of(trio, one_dip)
  yard.play("ann", ["feed"])
  is_carried = each(true, false)
  var ended = yard.now
  if each(true, false) {
    yard.play("bob", ["no"])
    yard.play("cat", [if is_carried { "yes" } else { "no" }])
  } else {
    if not is_carried { yard.play("bob", ["no"]) }
    ended += 20s
    yard.now = ended + each(0s, 7s)  // Nothing is settled yet, as if the server had been down.
  }

  chore: Chore = each(:feed, :rest)
  yard.play("ann", ["rinse", "dip 1"])
  if is_carried and chore is :feed {
    expect yard.send("ann", chore.name) == just_fed
    return
  }

  yard.play("ann", [chore.name])
  yard.wait(ended + 10s - 1ms - yard.now)
  answer = each("yes", "no")
  expect yard.send("cat", answer) == voting_on(chore)
  yard.wait(1ms)
  expect yard.send("cat", answer) == "You vote {answer} on whether to {chore.name} the vat."
}

// Bob's `feed` has just carried Ann's, and his dip has left 483 dye and 44 air.
fn just_after_a_feeding() -> Yard {
  var yard = yard_of(trio, a_feeding)
  expect yard.state.vat.dye == 600 and yard.state.vat.air == 32
  expect yard.send("cat", "feed") == "! The vat is already full."
  yard.play("bob", ["dip 9"])
  yard
}

test "a late feed doesn't feed the vat twice, and nobody hears of it" {
  var yard = just_after_a_feeding()
  heard = yard.state.news.latest()
  expect yard.send("cat", "feed") == just_fed
  yard.wait(25s)
  expect yard.state.news.latest() == heard
  expect yard.state.vat.dye == 483 and yard.state.vat.air == 44
}

test "the wait after a feeding outlasts a vote to rest, and a lost vote starts none" {
  var yard = just_after_a_feeding()
  yard.play("cat", ["rest"])
  expect yard.send("ann", "feed") == voting_on(:rest)
  yard.wait(5s)
  for dyer in ["ann", "bob"] { yard.play(dyer, ["no rest"]) }
  yard.wait(1s)
  expect yard.send("ann", "feed") == just_fed

  yard.wait(5s)
  yard.play("ann", ["feed"])
  for dyer in ["bob", "cat"] { yard.play(dyer, ["no feed"]) }
  expect yard.state.motion is none
  yard.play("ann", ["feed"])
  expect yard.send("cat", "vat").ends_with("Vote to feed the vat: 1 yes, 0 no, closing in 20s.")
}

type Line = ask(Chore) | bare(Vote) | named(Vote, Chore)
type ShortPause = Int where 0 <= it <= 12  // In seconds, to fall on both sides of a wait of 10.
data Ballot { voter: Player, pause: ShortPause, line: Line }

test "in any game, a vote counts only where it's surely meant, and a refused one changes no count" (
  ballots: [Ballot],
) {
  var yard = yard_of(trio, one_dip), last_ended = Moment.epoch()
  for ballot in ballots {
    closes = yard.state.motion?.closes
    yard.wait(ballot.pause * 1s)
    if closes is some(moment) and yard.state.motion is none { last_ended = min(moment, yard.now) }
    for line in ["rinse", "dip 1"] { _ = yard.send("ann", line) }  // So the vat needs tending.

    before = copy yard.state.motion
    (line, vote, is_meant): (Text, Vote, Bool) = match ballot.line {
      :ask(chore) => (chore.name, :yes, before?.chore == chore)
      :bare(given) => (given.name, given, yard.now - last_ended >= 10s)
      :named(given, chore) => ("{given.name} {chore.name}", given, before?.chore == chore)
    }

    reply = yard.send(ballot.voter.name, line)
    if not reply.starts_with("! ") {
      expect is_meant or (before is none and ballot.line is :ask(_))
      if yard.state.motion is some(open) {
        expect open.votes.get(ballot.voter.name) == vote
      } else {
        last_ended = yard.now
      }

      continue
    }

    expect yard.state.motion == before
    if before?.chore is some(chore) {
      expect not is_meant and reply == voting_on(chore)
    } else if ballot.line is not :ask(_) {
      expect reply == no_vote
    }
  }
}

// How a vote ends, and how long after that the next is asked for. If the server is down meanwhile,
// it's the next command that finds what has come due.
type Ending = carried_early | lost_early | carried_at_close | tied_at_close
type Nudge = Int where -1 <= it <= 1
data Round { chore: Chore, ending: Ending, pause: ShortPause, nudge_ms: Nudge, is_down: Bool }

// Ann has just opened a vote. This leaves the clock at its end.
fn Yard.end_vote(edit self, chore: Chore, ending: Ending) {
  match ending {
    :carried_early => @play("bob", [chore.name])
    :lost_early => for dyer in ["bob", "cat"] { @play(dyer, ["no {chore.name}"]) }
    :carried_at_close => @now += 20s
    :tied_at_close => {
      @play("bob", ["no {chore.name}"])
      @now += 20s
    }
  }
}

test "in any run of votes, just a feed within 10 seconds of a feeding is held back" (
  rounds: [Round],
) {
  var yard = yard_of(trio, one_dip), last_fed = Moment.epoch()
  for round in rounds {
    for dyer in ["bob", "cat"] { yard.play(dyer, ["say I'm still at work"]) }
    for line in ["rinse", "dip 1"] { _ = yard.send("ann", line) }  // So the vat needs tending.

    dye_vat = copy yard.state.vat
    reply = yard.send("ann", round.chore.name)
    expect reply == match round.chore {
      _ if dye_vat.resting_until is not none => vat_resting
      :rest if dye_vat.air == 0 => "! The vat has no air in it."
      :feed if dye_vat.dye == 600 => "! The vat is already full."
      :feed if yard.now - last_fed < 10s => just_fed
      else => "You ask to {round.chore.name} the vat, and vote yes."
    }

    if reply.starts_with("! ") {
      expect yard.state.motion is none
    } else {
      yard.end_vote(round.chore, round.ending)
      is_carried = round.ending is :carried_early | :carried_at_close
      if round.chore is :feed and is_carried { last_fed = yard.now }
    }

    pause = max(round.pause * 1s + round.nudge_ms * 1ms, 0s)
    if round.is_down { yard.now += pause } else { yard.wait(pause) }
  }
}

test "the wait after a feeding is just 10 seconds from the end of its vote" {
  var yard = yard_of(trio, one_dip)
  yard.play("ann", ["feed"])
  yard.end_vote(:feed, each(:carried_early, :carried_at_close))
  yard.now += 10s - 1ms
  yard.play("bob", ["dip 1"])
  expect yard.send("cat", "feed") == just_fed
  yard.wait(1ms)
  yard.play("cat", ["feed"])
}
