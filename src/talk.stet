// Handles one connection. A change gets its reply only once it's on disk.
import codec
import error
import net
import server/listener
import server/rate
import server/saved_state
import ./actions
import ./names { Name }
import ./protocol { Verb }
import ./refusal { Refusal }
import ./saving
import ./state { database, State }
import ./views

const max_line_size = 1_024
const dyer_idle_timeout = 2h  // Longer than a stranger's, since a dyer may just be listening.

// These keep one player from drowning out the news, or using up every name.
const changes = rate.Rate { name: "changes", n: 2, per: 1s, burst: 100 }
const new_names = rate.Rate { name: "new names", n: 1, per: 1m, burst: 250 }

pub const options: listener.Options = listener.Options {
  idle_timeout: 5m,
  request_read_timeout: 5m,
  shutdown_timeout: 4s,
  files_per_connection: 0,
  memory_per_connection: 160 << 10,  // The listener holds back up to 64 KB of replies to a burst.
}

// What one connection knows about its player. `source` stands for the player's address.
type Session { source: u64, dyer: Name? = none, news_heard: Int = 0, is_over: Bool = false }

// A new name may have been saved, or may not. If it was, this is the only copy of its key.
type NameInDoubt { name: Name, key: Text, cause: error.Error }

// This connection has been given the name, or has shown the key to it.
spec fn has_earned(name: Name) -> Bool {
  Session.enroll(name: name) returned _ or State.is_key_of(name: name) returned true
}

pub fn handle_connection(edit connection: listener.Connection) {
  // Nobody acts or leaves under a name that isn't theirs.
  claim before actions.run(_, dyer, _, _) { has_earned(dyer) }
  claim before State.leave(_, dyer) { has_earned(dyer) }

  var session = Session { source: connection.source() }
  send_reply(edit connection, "The Common Woad Vat. To come in: join NAME")
  while not session.is_over {
    invariant if session.dyer is some(dyer) { has_earned(dyer) }

    line = (session.next_line(edit connection) else continue).utf8_lossy()
    if not line.is_blank() { send_reply(edit connection, session.answer(line)) }
  }

  connection.mark_idle()  // Otherwise a shutdown could reset it, and lose the last reply.
}

// Sends the news and waits for a line. Returns none if there's more news first.
fn Session.next_line(edit self, edit connection: listener.Connection) -> List<u8>? {
  dyer = @dyer else {
    connection.mark_idle()  // A shutdown doesn't wait for a connection that is between requests.
    return connection.read_line(max_line_size)
  }

  latest = database.state().news.latest()
  while @news_heard < latest { connection.send(@take_news(dyer)) }
  heard = @news_heard
  watch = database.watch(state => state.news.latest() > heard) catch _ {
    fail listener.EndReason.aborted
  }

  connection.idle_timeout = dyer_idle_timeout
  connection.mark_idle()
  connection.read_line_or(max_line_size, watch.key, () => watch.is_due())
}

fn Session.take_news(edit self, dyer: Name) -> Text {
  bulletin = database.state().news.since(@news_heard, dyer)
  @news_heard = bulletin.last
  bulletin.lines
}

// An empty line ends each reply.
fn send_reply(edit connection: listener.Connection, reply: Str) { connection.send("{reply}\n\n") }

pub fn send_goodbye(socket: net.Conn, reason: listener.EndReason) {
  match reason {
    :full => _ = Net.write(socket, "! The yard is too crowded. Come back later.\n\n")
    :draining => _ = Net.write(socket, "! The yard is closing. Come back later.\n\n")
    :idle => _ = Net.write(socket, "! You have been silent for too long.\n\n")
    :too_long => _ = Net.write(socket, "! That line is too long.\n\n")
    :stopped(_) | :closed | :aborted => {}
  }
}

fn Session.answer(edit self, line: Str) -> Text {
  @carry_out(protocol.parse(line)) catch e {
    match e {
      Refusal(reason) => {
        // A stranger may be guessing keys, or speaking some other protocol.
        if @dyer is none and reason is :unknown_command | :wrong_key {
          @is_over = true
          return "! {reason.explain()} Connect again to retry."
        }

        "! {reason.explain()}"
      }
      error.Error(failure) => {
        Log.line("can't save a change: {failure}")
        if failure.had_no_effect() { return "! That couldn't be saved, so it didn't happen." }
        "! That may not have been saved. Look before you try it again."
      }
      NameInDoubt(doubt) => {
        Log.line("can't save a new name: {doubt.cause}")
        """
          ! That may not have been saved. Keep this line, in case the name turns out to be taken:
          join {doubt.name} {doubt.key}
          """
      }
    }
  }
}

fn Session.carry_out(edit self, request: protocol.Request) -> Text {
  claim before actions.run(_, dyer, _, _) { old @dyer == dyer }
  claim before State.leave(_, dyer) { old @dyer == dyer }
  claim @dyer == old @dyer or (@dyer is some(dyer) and has_earned(dyer))

  // An action is confirmed only once the store has saved it.
  claim if succeeds and request is :action(_) { saved_state.Database.change returned _ }

  // `quit` is never refused, and nothing else here hangs up.
  claim if request is :quit { succeeds and @is_over } else { @is_over == old @is_over }

  match request {
    :help => Verb.all.map(verb => "{verb.form.pad_end(24)}{verb.purpose}").join("\n")
    :quit => {
      @is_over = true
      if @dyer is some(dyer) {
        saving.housekeeping((state, _) => state.leave(dyer)) catch e {
          Log.line("can't save that a dyer left: {e}")
          return "Goodbye. The yard may not have noted that you left."
        }
      }

      "Goodbye."
    }
    :join(name, key) => {
      if @dyer is not none { fail Refusal.already_joined }
      if key is some(given) { @come_back(name, given) } else { @enroll(name) }
    }
    :view(view) => views.show(database.state(), @joined_name(), view, Clock.now())
    :action(action) => {
      dyer = @joined_name()
      pace(changes, dyer)
      saving.command(dyer, action)
    }
  }
}

fn pace(limit: rate.Rate, key: Str) {
  if not rate.spend(limit, key, 1) { fail Refusal.too_fast }
}

fn Session.joined_name(self) -> Name { @dyer else fail Refusal.not_joined }

fn Session.enroll(edit self, name: Name) -> Text {
  // Each key is 16 bytes that were drawn at random for this name alone.
  claim before State.enroll(_, enrolled, key) {
    enrolled == name
      and any Random.bytes(size) returned drawn { size == 16 and key == codec.hex(drawn) }
  }

  claim if succeeds { State.enroll returned _ }
  claim @dyer == if succeeds { some(name) } else { old @dyer }

  pace(new_names, "{@source}")
  key = codec.hex(Random.bytes(16))
  @news_heard = saving.housekeeping((state, tx) => {
    state.enroll(name, key)
    state.arrive(name, tx.now)
    state.news.latest()
  }) catch error.Error(cause) {
    if cause.had_no_effect() { fail cause }
    fail NameInDoubt { name, key, cause }
  }

  @dyer = name
  """
    Welcome, {name}. For a first banner, try: new flag, target boat, plan, next. Or try: help
    Keep this line, to come back with:
    join {name} {key}
    """
}

fn Session.come_back(edit self, name: Name, key: Str) -> Text {
  // The key that's checked is the one that was given, and nothing is saved until it has passed.
  claim before saved_state.Database.change(_, _, _) {
    State.is_key_of(name: name, key: key) returned true
  }

  claim if succeeds { State.is_key_of(name: name, key: key) returned true }
  claim @dyer == if succeeds { some(name) } else { old @dyer }

  if not database.state().is_key_of(name, key) { fail Refusal.wrong_key }
  pace(changes, name)
  @news_heard = saving.housekeeping((state, tx) => {
    tx.allow_when_full()
    state.arrive(name, tx.now)
    state.news.latest()
  })

  @dyer = name
  "Welcome back, {name}."
}
