// Moves the yard on as time passes, even if nobody sends a command.
import tasks
import ./saving
import ./state { database }

const tick = 250ms
const pause_after_failure = 5s

pub fn run() {
  catch_up()  // What fell due while the server was down doesn't wait for a tick.
  while tasks.sleep(tick) is :woke { catch_up() }
}

fn catch_up() {
  if not database.state().has_anything_due(Clock.now()) { return }
  saving.housekeeping((state, tx) => state.catch_up(tx.now)) catch e {
    Log.line("can't save what has come due: {e}")
    _ = tasks.sleep(pause_after_failure)
  }
}
