// The saved yard, and the rules that every change to it has to follow.
import sha256
import server/saved_state
import server/store
import ./names { Name }
import ./refusal { Refusal }

const max_dyers = 100_000

data Dyer { key_hash: [u8; 32] }

pub type State { dyers: store.Table<Name, Dyer> = store.Table(max_rows: max_dyers) }

pub State is store.Tables

pub const database = saved_state.Database<State>.new()

pub fn State.new() -> State { State {} }

pub State is saved_state.Stored {
  // This runs after every change, and nothing is saved if a rule is broken.
  fn rules(before: State, after: State, edit tx: saved_state.Tx) {
    keys_are_fixed = after.dyers.all_changes(
      before.dyers,
      (_, was, now) => was is none or was?.key_hash == now?.key_hash,
    )
    tx.guard_rule("a name never passes to someone else", keys_are_fixed)
  }
}

// ## Dyers

pub fn State.enroll(edit self, name: Name, key: Str) {
  if @dyers.has(name) { fail Refusal.name_taken }
  if @dyers.size() >= max_dyers { fail Refusal.yard_full }
  @dyers.insert(name, Dyer { key_hash: sha256.sha256(key) })
}

pub fn State.is_key_of(self, name: Name, key: Str) -> Bool {
  @dyers.get(name) is some(dyer) and sha256.constant_time_eq(dyer.key_hash, sha256.sha256(key))
}
