// Every change to the saved yard is made here, and has to be proved to spare other dyers' banners,
// and to pass nobody in the queue.
import server/rules
import server/saved_state { Edit, Tx }
import ./actions
import ./banner { has_only_waited }
import ./names { Name }
import ./protocol { Action }
import ./state { BannerKey, database, State }

// Each banner that isn't this dyer's is as it was, unless its layer has set or its turn has come.
spec fn works_only_for(dyer: Name?, before: State, after: State, now: Moment) -> Bool {
  every key: BannerKey {
    dyer == key.0
      or after.saved(key) == before.saved(key)
      or has_only_waited(before.saved(key), after.saved(key), now)
  }
}

// Saves a dyer's command, and returns the reply.
pub fn command(dyer: Name, action: Action) -> Text {
  database.change(rules.no_caller(), (state, tx) => {
    claim if succeeds { works_only_for(dyer, old state, state, tx.now) }
    claim if succeeds { state.passes_nobody(old state) }

    actions.run(edit state, dyer, action, tx.now)
  })
}

// Saves any other change, such as a dyer's coming or going, or what has come due.
pub fn housekeeping<T: Copy + Owned, E: Copy + Owned>(change: Edit<State, T, E>) -> T {
  database.change(rules.no_caller(), (state, tx) => sparing_banners(edit state, edit tx, change))
}

// The claim is proved afresh for each closure that's passed, whatever that calls.
fn sparing_banners<T, E>(edit state: State, edit tx: Tx, change: Edit<State, T, E>) -> T {
  claim if succeeds { works_only_for(none, old state, state, tx.now) }
  claim if succeeds { state.passes_nobody(old state) }

  change(edit state, edit tx)
}
