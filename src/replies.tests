// Replies and news that tests in several files expect. They're written out here, and not taken from
// the code, so that a change to its words is noticed.
import ./motion { Chore }

// ## Banners

pub const empty_bench = "! There's no banner on your bench. Try: new TITLE"
pub const no_such_banner = "! There's no such banner."
pub const title_taken = "! You already have a banner with that title."
pub const still_green = "! Its last layer is still green. Hang it and wait, or rinse it off."
pub const no_target = "! It has no target. Try: patterns"
pub const nothing_to_undo = "! There's nothing to undo."

// ## Votes

pub const no_vote = "! There's nothing to vote on."
pub const just_fed = "! The vat has just been fed. Try: vat"
pub const vat_resting = "! The vat is resting under its lid."
pub const lid_comes_off = "* The lid comes off. The vat is clear again."

pub fn voting_on(chore: Chore) -> Text {
  "! The yard is voting on whether to {chore.name} the vat. Say: yes {chore.name}, or no {chore.name}"
}

// ## The queue

pub const is_waiting = "! It's waiting for the vat. Try: unqueue"
pub const needs_dye = "* The queue needs dye. Try: feed"
pub const needs_rest = "* The queue needs a rest. Try: rest"

// The news of a turn for a dyer's x, which leaves the vat with this much dye and air.
pub fn turn(dyer: Str, taken: Int, time: Duration, dye: Int, air: Int) -> Text {
  "* {dyer}'s x has its turn, takes {taken} dye, and hangs for {time}. "
    + "The vat has {dye} dye and {air} air."
}

// What everyone hears at the end of the rest, after `setups.three_bookings`.
pub const three_turns: List<Text> = [
  lid_comes_off,
  turn("cat", 117, 15s, 366, 12),
  turn("bob", 39, 21s, 327, 18),
  turn("ann", 13, 24s, 314, 22),
]
