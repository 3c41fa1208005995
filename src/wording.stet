// Phrases that replies share.
import ./motion { Chore }

pub const under_the_lid = "The vat is resting under its lid."
pub const ready_to_finish = "It matches its target. Try: finish"

// The time that's left is rounded up, so a player who waits that long isn't early.
pub fn time_left(until: Moment, now: Moment) -> Text {
  if until <= now { "a moment" } else { "{(until - now).round_up(1s)}" }
}

expect time_left(Moment.from_ms(14_001), Moment.epoch()) == "15s"
expect time_left(Moment.epoch(), Moment.from_ms(200)) == "a moment"

pub fn ways_to_vote(chore: Chore) -> Text { "yes {chore.name}, or no {chore.name}" }
