// How the proofs about several commands in a row give each one. The server doesn't call this code.
import ./actions
import ./names { Name }
import ./protocol { Action }
import ./state { State }

// As in the store, a refused command changes nothing. Returns whether it was accepted.
pub fn attempt(edit state: State, dyer: Name, action: Action, now: Moment) -> Bool {
  var draft = copy state
  _ = actions.run(edit draft, dyer, action, now) catch _ { return false }
  state = draft
  true
}
