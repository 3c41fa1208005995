// Plays the game as talk.stet does, but with no network or disk.
import server/saved_state
import ./actions
import ./names { Name }
import ./protocol
import ./samples { noon }
import ./setups { Setup }
import ./state { State }
import ./views

pub data Yard { state: State, now: Moment = noon }

pub fn Yard.new(dyers: [Name]) -> Yard {
  var yard = Yard { state: State() }
  yard.admit(dyers)
  yard
}

// Each dyer starts a banner called x, and then they follow the set-up.
pub fn yard_of(dyers: [Name], setup: Setup = []) -> Yard {
  var yard = Yard(dyers)
  for dyer in dyers { yard.play(dyer, ["new x"]) }
  yard.follow(setup)
  yard
}

// They aren't at work until they act.
pub fn Yard.admit(edit self, dyers: [Name]) {
  for dyer in dyers {
    @state.enroll(dyer, "key") catch _ { panic("{dyer} can't join") }
  }
}

// Returns the reply.
pub fn Yard.send(edit self, dyer: Name, line: Str) -> Text {
  var draft = copy @state
  reply = match protocol.parse(line) {
    :view(view) => views.show(draft, dyer, view, @now)
    :action(action) => actions.run(edit draft, dyer, action, @now)
    else => panic("only a connection can answer {line}")
  } catch reason {
    return "! {reason.explain()}"
  }

  @save(draft)
  reply
}

// Every change is held to the store's rules.
fn Yard.save(edit self, take draft: State) {
  var tx = saved_state.fake_tx("", @now)
  saved_state.run_rules(@state, draft, edit tx)
  expect tx.broken_rule is none
  @state = draft
}

// Sends lines that all have to be accepted.
pub fn Yard.play(edit self, dyer: Name, lines: [Str]) {
  for line in lines {
    reply = @send(dyer, line)
    if reply.starts_with("! ") { panic("{line} got: {reply}") }
  }
}

pub fn Yard.follow(edit self, setup: Setup) {
  for (dyer, lines) in setup { @play(dyer, lines) }
}

// Lets time pass, with the timekeeper at work.
pub fn Yard.wait(edit self, time: Duration) {
  @now += time
  if not @state.has_anything_due(@now) { return }
  var draft = copy @state
  draft.catch_up(@now)
  @save(draft)
}

// The lines of news that a dyer has heard since the yard was as it is in `earlier`.
pub fn Yard.heard(self, dyer: Name, earlier: Yard) -> List<Text> {
  @state.news.since(earlier.state.news.latest(), dyer).lines.lines().map(line => copy line)
}

// The captions of the banners that a reply draws, in order, as in "ann's x bob's y".
pub fn captions_in(reply: Str) -> Text {
  reply.lines().filter(line => line.contains("'s ")).flat_map(line => line.words().list()).join(" ")
}
