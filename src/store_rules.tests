// These tests break each rule in `State.rules` on purpose, which the commands never do.
import ./samples { noon }

const flag: BannerKey = ("ann", "flag")
const sail: BannerKey = ("ann", "sail")

// Returns the rule that an edit breaks. It's made at noon, when Ann's flag has one blue layer and
// another that's been on the line for a second. Her sail is dripping.
fn broken_rule(make_edit: fn(edit State) fails Refusal) -> Text? {
  var before = State()
  before.enroll("ann", "key")
  before.start_banner("ann", "flag")
  for hung_at in [noon - 1h, noon - 1s] {
    before.catch_up(hung_at)
    _ = before.dip(flag, 1)
    _ = before.hang(flag, hung_at)
  }

  before.start_banner("ann", "sail")
  _ = before.dip(sail, 1)

  var after = copy before, tx = saved_state.fake_tx("", noon)
  make_edit(edit after)
  saved_state.run_rules(before, after, edit tx)
  (tx.broken_rule?.text()).map(line => copy Str(line))
}

test "a name can't be given away" {
  expect broken_rule(state => state.dyers.remove("ann")) == "a name never passes to someone else"
}

test "dye can't appear or vanish" {
  expect broken_rule(state => _ = state.rinse(flag)) is none
  expect broken_rule(state => state.discard("ann", "flag")) is none
  expect broken_rule(state => state.banners.remove(flag)) == "all dye is accounted for"
  expect broken_rule(state => { state.vat = Vat() }) == "all dye is accounted for"
}

test "a layer can't set early" {
  expect broken_rule(state => state.catch_up(noon + 1h))
    == "blue only changes as an aired layer sets"
}

test "a layer's time on the line can't be backdated" {
  expect broken_rule(state => _ = state.hang(sail, noon)) is none
  expect broken_rule(state => _ = state.hang(sail, noon - each(1ms, 900ms, 24h)))
    == "a layer gets its whole airing time"
}

// Ann starts a banner and dips it in a vat, but its layer is given this airing time.
fn State.dip_for(edit self, time: Duration) {
  @start_banner("ann", "kite")
  _ = @dip(("ann", "kite"), 1)
  @banners.put(("ann", "kite"), Banner { cloth: Cloth().soaked(1, time) })
}

test "a new layer can't be given less time than the vat's air calls for" {
  expect broken_rule(state => state.dip_for(21s)) is none  // Three dips have left 12 air.
  expect broken_rule(state => state.dip_for(21s - 1ms)) == "a layer gets its whole airing time"
}

test "an unsettled vote shortens a layer's airing only if it has carried a rest that's over" {
  chore: Chore = each(:feed, :rest)
  (is_tied, time_to_go) = (each(true, false), each(0s, 1ms))
  var before = State()
  asked_at = noon + time_to_go - 20s - 16s  // A rest for 12 air takes 16 s.
  for dyer in ["ann", "bob", "cat"] {
    before.enroll(dyer, "key")
    before.mark_at_work(dyer, asked_at)
  }

  before.start_banner("ann", "flag")
  _ = before.dip(flag, 9)
  before.propose("ann", chore, asked_at)
  _ = before.vote("ann", :yes, chore, asked_at)
  if is_tied { _ = before.vote("bob", :no, chore, asked_at) }

  var after = copy before, tx = saved_state.fake_tx("", noon)
  after.dip_for(15s)
  saved_state.run_rules(before, after, edit tx)
  expect (tx.broken_rule is none) == (chore is :rest and not is_tied and time_to_go == 0s)
}

test "a second layer can't go on the line under the first one's deadline" {
  rule = broken_rule(state => {
    _ = state.rinse(flag)
    _ = state.dip(flag, 9)
    _ = state.hang(flag, noon - 5s)  // Its 21 s end when the first layer's 17 s would have.
  })

  expect rule == "a layer gets its whole airing time"
}

test "a turn's time on the line can't be backdated" {
  backdated_by = each(0s, 1ms, 24h)
  rule = broken_rule(state => {
    state.start_banner("ann", "kite")
    _ = state.join_queue("ann", 1)
    state.move_queue(noon - backdated_by)
  })

  expect rule == if backdated_by == 0s { none } else { "a layer gets its whole airing time" }
}

test "blue can't be taken off" {
  rule = broken_rule(state => {
    state.discard("ann", "flag")
    state.start_banner("ann", "flag")
  })

  expect rule == "blue only changes as an aired layer sets"
}
