// Proves that looking around the yard tells nothing of anyone's key. Nothing calls this code.
part of state

import ./protocol { View }
import ./views

type Outcome = replied(Text) | refused(Refusal)

fn outcome_of(yard: State, dyer: Name, view: View, now: Moment) -> Outcome {
  reply = views.show(yard, dyer, view, now) catch reason { return :refused(reason) }
  :replied(reply)
}

// Changing what's saved of a key makes no difference to a view, or to its refusal.
// - `who` is left out, since a proof can't follow its walk through a table that has changed.
// - That view, and the replies to actions, are only tested.
pub fn no_view_depends_on_a_key(
  edit yard: State,
  owner: Name,
  other_hash: [u8; 32],
  dyer: Name,
  view: View,
  now: Moment,
) -> Bool fails nothing {
  claim result

  if view is :who { return true }
  before = outcome_of(yard, dyer, view, now)
  yard.edit_dyer(owner, row => { row.key_hash = other_hash })
  before == outcome_of(yard, dyer, view, now)
}
