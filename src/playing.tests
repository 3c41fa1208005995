// Plays the game as talk.stet does, but with no network or disk.
import server/saved_state
import ./actions
import ./names { Name }
import ./protocol
import ./samples { noon }
import ./state { State }
import ./views

pub data Yard { state: State, now: Moment = noon }

pub fn Yard.new(dyers: [Name]) -> Yard {
  var state = State()
  for dyer in dyers {
    state.enroll(dyer, "key") catch _ { panic("{dyer} can't join") }
  }

  Yard { state }
}

// Returns the reply.
pub fn Yard.send(edit self, dyer: Name, line: Str) -> Text {
  var draft = copy @state
  reply = match protocol.parse(line) {
    :view(view) => views.show(draft, dyer, view, @now)
    :action(action) => actions.run(edit draft, dyer, action, @now)
    else => panic("only a connection can answer {line}")
  } catch reason {
    return "! {reason.explain()}"
  }

  @save(draft)
  reply
}

// Every change is held to the store's rules.
fn Yard.save(edit self, take draft: State) {
  var tx = saved_state.fake_tx("", @now)
  saved_state.run_rules(@state, draft, edit tx)
  expect tx.broken_rule is none
  @state = draft
}

// Sends lines that all have to be accepted.
pub fn Yard.play(edit self, dyer: Name, lines: [Str]) {
  for line in lines {
    reply = @send(dyer, line)
    if reply.starts_with("! ") { panic("{line} got: {reply}") }
  }
}

// Lets time pass, with the timekeeper at work.
pub fn Yard.wait(edit self, time: Duration) {
  @now += time
  if not @state.has_anything_due(@now) { return }
  var draft = copy @state
  draft.catch_up(@now)
  @save(draft)
}

// The captions of the banners that a reply draws, in order, as in "ann's x bob's y".
pub fn captions_in(reply: Str) -> Text {
  reply.lines().filter(line => line.contains("'s ")).flat_map(line => line.words().list()).join(" ")
}
