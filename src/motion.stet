// A proposal to tend the vat, and the votes on it.
must not panic

import server/store
import ./names { Name }

pub const voting_time = 20s

pub type Chore = feed | rest
pub type Vote = yes | no
pub type Verdict = undecided | carried(Chore) | lost

pub type Motion {
  pub readonly chore: Chore,
  pub readonly closes: Moment,
  votes: Map<Name, Vote> = Map(),
}

pub Motion is store.Row

pub fn Motion.new(chore: Chore, now: Moment) -> Motion {
  claim result.votes.is_empty() and result.chore == chore and result.closes == now + 20s

  Motion { chore, closes: now + voting_time }
}

// This is `before` with one vote cast. It replaces any that the dyer had, and leaves the rest
// alone.
pub spec fn Motion.adds_vote(self, before: Motion, dyer: Name, vote: Vote) -> Bool {
  @chore == before.chore
    and @closes == before.closes
    and @votes.get(dyer) == vote
    and every other: Name {
      other == dyer or @votes.get(other) == before.votes.get(other)
    }
}

pub fn Motion.cast(edit self, dyer: Name, vote: Vote) {
  claim @adds_vote(old self, dyer, vote)

  @votes[dyer] = vote
}

pub fn Motion.count(self, vote: Vote) -> Size { @votes.count((_, cast) => cast == vote) }

// A motion is decided once the dyers who haven't voted couldn't change the result, or at its close.
pub fn Motion.verdict(self, at_work: [Name], now: Moment) -> Verdict {
  spec yeses = @votes.count((_, vote) => vote is :yes)
  spec noes = @votes.count((_, vote) => vote is :no)
  spec silent = at_work.count(dyer => not @votes.has(dyer))

  // Nothing is done without a majority, and a majority is never ignored.
  claim if result is :carried(chore) { chore == @chore and yeses > noes }
  claim if result is :lost { yeses <= noes }

  // Nobody at work loses the chance to swing the vote, and nobody can stall it by keeping silent.
  claim if now < @closes and result is :carried(_) { yeses > noes + silent }
  claim if now < @closes and result is :lost { yeses + silent <= noes }
  claim if now >= @closes or silent == 0 { result is not :undecided }

  lead = @count(:yes) - @count(:no)
  still_to_vote = if now < @closes { at_work.count(dyer => not @votes.has(dyer)) } else { 0 }
  if lead > still_to_vote { return :carried(@chore) }
  if lead + still_to_vote <= 0 { :lost } else { :undecided }
}
