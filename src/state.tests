// These tests break each rule in `State.rules` on purpose, which the commands never do.

const noon = Moment.from_seconds(1_800_000_000)
const flag: BannerKey = ("ann", "flag")

// Returns the rule that an edit breaks. It's made at noon, when Ann's flag has one blue layer and
// another that's been on the line for a second.
fn broken_rule(make_edit: fn(edit State) fails Refusal) -> Text? {
  var before = State()
  before.enroll("ann", "key")
  before.start_banner("ann", "flag")
  for hung_at in [noon - 1h, noon - 1s] {
    before.catch_up(hung_at)
    _ = before.dip(flag, 1)
    _ = before.hang(flag, hung_at)
  }

  var after = copy before, tx = saved_state.fake_tx("", noon)
  make_edit(edit after)
  saved_state.run_rules(before, after, edit tx)
  (tx.broken_rule?.text()).map(line => copy Str(line))
}

test "a name can't be given away" {
  expect broken_rule(state => state.dyers.remove("ann")) == "a name never passes to someone else"
}

test "dye can't appear or vanish" {
  expect broken_rule(state => _ = state.rinse(flag)) is none
  expect broken_rule(state => state.discard("ann", "flag")) is none
  expect broken_rule(state => state.banners.remove(flag)) == "all dye is accounted for"
  expect broken_rule(state => { state.vat = Vat() }) == "all dye is accounted for"
}

test "a layer can't set early" {
  expect broken_rule(state => state.catch_up(noon + 1h))
    == "blue only changes as an aired layer sets"
}

test "blue can't be taken off" {
  rule = broken_rule(state => {
    state.discard("ann", "flag")
    state.start_banner("ann", "flag")
  })

  expect rule == "blue only changes as an aired layer sets"
}
