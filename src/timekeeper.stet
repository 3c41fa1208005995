// Moves the yard on as time passes, even if nobody sends a command.
import tasks
import ./saving
import ./state { database }

const tick = 250ms
const pause_after_failure = 5s

pub fn run() {
  while tasks.sleep(tick) is :woke {
    if not database.state().has_anything_due(Clock.now()) { continue }
    saving.housekeeping((state, tx) => state.catch_up(tx.now)) catch e {
      Log.line("can't save what has come due: {e}")
      _ = tasks.sleep(pause_after_failure)
    }
  }
}
