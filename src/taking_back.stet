// Proves that an `undo` straight after a slip leaves the banner as it was. Nothing calls this code.
import ./attempts { attempt }
import ./banner { Banner, has_only_waited }
import ./names { Name }
import ./protocol { Action }
import ./state { State }

// A slip is a command that changes the paste or the target of the banner on the bench.
pub fn undo_takes_back_a_slip(
  edit state: State,
  dyer: Name,
  slip: Action,
  slipped_at: Moment,
  undone_at: Moment,
) -> ProofOnly<Bool> fails nothing {
  claim result

  if slip is not :step(_) | :target(_) | :sketch(_, _) | :next { return proof_only(true) }
  key = state.bench_of(dyer) catch _ { return proof_only(true) }
  start = state.banner(key) catch _ { return proof_only(true) }
  if not attempt(edit state, dyer, slip, slipped_at) { return proof_only(true) }
  slipped = state.banner(key) catch _ { return proof_only(true) }
  is_accepted = attempt(edit state, dyer, :undo, undone_at)

  // The banner is as it was, unless its layer set or its turn came during either command. "At once"
  // is too soon for a turn to come and its layer to set as well.
  spec is_at_once = undone_at < slipped_at + 15s
  spec restored = Banner { ..start, last_slip: none }
  spec is_restored = has_only_waited(restored, state.saved(key), slipped_at)
    or has_only_waited(restored, state.saved(key), undone_at)

  spec must_restore = is_at_once and not slipped.has_paste_and_target_of(start)
  prove if must_restore { is_accepted }
  prove if must_restore {
    state.saved(key) is some(banner) and banner.differs_only_in_cloth(restored)
  }

  proof_only(if must_restore { is_accepted and is_restored } else { true })
}
