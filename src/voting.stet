// Votes on whether to feed or rest the vat, and doing what they carry.
part of state

import ./motion { Chore, Vote }
import ./wording { ways_to_vote }

// How long a line that was meant for a vote may still arrive after its end. For that long, a bare
// `yes` or `no` is refused, and if the vote fed the vat, so is a `feed` that would open another.
const late_answer_time = 10s

// A vote has been counted, and found to be over.
spec fn has_reached_verdict() -> Bool {
  Motion.verdict returned :lost or Motion.verdict returned :carried(_)
}

// Opens a vote on a chore, unless one is open on it already.
pub fn State.propose(edit self, dyer: Name, chore: Chore, now: Moment) {
  // Asking again doesn't wipe out the votes so far, or put off the close.
  claim if old @motion is not none { identical(@motion, old @motion) }
  claim if succeeds { @motion?.chore == chore }

  // No vote to feed opens within 10 seconds of a feeding. Otherwise only the vat can stop a vote.
  spec is_just_fed = old @last_fed is some(fed) and now < fed + 10s
  spec is_called_for = match chore {
    :feed => old @vat.dye < 600 and not is_just_fed
    :rest => old @vat.air > 0
  }

  claim if old @motion is none {
    succeeds == (old @vat.resting_until is none and is_called_for)
  }

  if @motion is some(open) {
    if open.chore != chore { fail Refusal.voting_on(open.chore) }
    return
  }

  @vat.check_open()
  match chore {
    :feed => {
      if @vat.dye == vat.capacity { fail Refusal.vat_full }

      // It may have been meant for the vote that has just been carried.
      if @last_fed is some(fed) and now < fed + late_answer_time { fail Refusal.just_fed }
    }
    :rest => if @vat.air == 0 { fail Refusal.vat_clear }
  }

  @motion = Motion(chore, now)
  @news.announce(
    "{dyer} asks to {chore.name} the vat. Within {motion.voting_time}, say: {ways_to_vote(chore)}",
    by: dyer,
  )
}

// `named` is the chore that the dyer gave, if any. Returns what they voted on.
pub fn State.vote(edit self, dyer: Name, vote: Vote, named: Chore?, now: Moment) -> Chore {
  claim identical(@banners, old @banners) and identical(@dyers, old @dyers)

  // The vote is taken whenever one is open, unless it may have been meant for another.
  spec may_be_late = old @last_vote_ended is some(ended) and now < ended + 10s
  claim succeeds
    == (old @motion is some(was) and (named == was.chore or (named is none and not may_be_late)))

  // A refused vote changes nothing, and any other is in the count.
  claim if fails { identical(self, old self) }
  claim before State.settle_motion(counted, _) {
    old @motion is some(was) and counted.motion is some(open) and open.adds_vote(was, dyer, vote)
  }

  claim if succeeds and old @motion is some(was) {
    (@motion is some(open) and open.adds_vote(was, dyer, vote)) or has_reached_verdict()
  }

  edit open = @motion else fail Refusal.no_motion
  chore = open.chore
  is_meant = match named {
    some(given) => given == chore
    none => @last_vote_ended is not some(ended) or now >= ended + late_answer_time
  }

  if not is_meant { fail Refusal.voting_on(chore) }
  open.cast(dyer, vote)
  @news.announce("{dyer} votes {vote.name}.", by: dyer)
  @settle_motion(now)
  chore
}

fn State.settle_motion(edit self, now: Moment) {
  claim before Vat.feed(_) { last Motion.verdict returned :carried(:feed) }
  claim before Vat.rest(_, _) { last Motion.verdict returned :carried(:rest) }

  // The verdict is on the saved votes, as they stand now, and waits for everyone who is at work.
  claim before Motion.verdict(counted, awaited, moment) {
    identical(some(counted), old @motion)
      and awaited == (old self).dyers_at_work(now)
      and moment == now
  }

  // Nothing happens without a verdict, and what's carried is done. A rest starts as its vote ends.
  claim identical(self, old self) or has_reached_verdict()
  claim if Motion.verdict returned :carried(:feed) { @vat.dye == vat.capacity }
  claim if Motion.verdict returned :carried(:rest) {
    @last_vote_ended is some(start) and @vat.resting_until == start + 10s + (old @vat.air / 2) * 1s
  }

  // One vote pays for one chore.
  claim identical(self, old self) or @motion is none
  claim Vat.feed.calls.size + Vat.rest.calls.size <= 1

  // A vote that runs out of time ends at its close, even if the server is down then.
  claim if old @motion is some(was) and @motion is none { @last_vote_ended == min(now, was.closes) }

  // The wait after a feeding starts then, and no other verdict starts one.
  claim @last_fed
    == if Motion.verdict returned :carried(:feed) { @last_vote_ended } else { old @last_fed }

  open = @motion else return
  ended = min(now, open.closes)
  outcome: Text = match open.verdict(@dyers_at_work(now), now) {
    :undecided => return
    :lost => "The yard doesn't agree to {open.chore.name} the vat."
    :carried(:feed) => {
      added = @vat.feed()
      @dye_fed += added
      @last_fed = ended
      "The yard agrees, and stirs {added} dye into the vat. It has {@vat.air} air."
    }
    :carried(:rest) =>
      "The yard agrees, and the lid goes on the vat for {time_left(@vat.rest(ended), now)}."
  }

  @last_vote_ended = ended
  @motion = none
  @news.announce(outcome)
}
