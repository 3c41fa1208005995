// woad --listen HOST:PORT [--data DIR]
//
// The Common Woad Vat: a dye yard that players share over TCP, a line at a time.
import cli
import net
import system
import tasks
import server/listener
import server/saved_state
import ./actions
import ./cloth { Cloth }
import ./following
import ./motion { Motion }
import ./saving
import ./state { database, State }
import ./taking_back
import ./talk
import ./timekeeper
import ./vat { Vat }

// Cloth gets dye only from the vat, and the vat is tended only after a vote.
claim never uses Cloth.soaked except [Vat.dip]
claim never uses Vat.dip except [State.dip, State.take_first_turn]
claim never uses Vat.feed except [State.settle_motion]
claim never uses Vat.rest except [State.settle_motion]
claim never uses Motion.cast except [actions.run]

// A place in the queue is made in just one way, and so is a vote.
claim never uses Cloth.book except [State.join_queue]
claim never uses Motion.new except [State.propose]

// Dyers come in and act only through the functions whose claims check who they are.
claim never uses State.enroll except [talk.Session.enroll]
claim never uses actions.run except [talk.handle_connection]

// Nothing is saved without the proof that it spares other dyers' banners.
claim never uses saved_state.Database.change except [saving.command, saving.housekeeping]

// Banners are worked on only through `actions.run`, whose claims say whose they have to be.
claim never uses State.start_banner except [actions.run]
claim never uses State.discard except [actions.run]
claim never uses State.set_paste except [actions.run]
claim never uses State.set_target except [actions.run]
claim never uses State.sketch except [actions.run]
claim never uses State.undo except [actions.run]
claim never uses State.finish except [actions.run]
claim never uses State.dip except [actions.run]
claim never uses State.hang except [actions.run]
claim never uses State.rinse except [actions.run]
claim never uses State.join_queue except [actions.run]
claim never uses State.leave_queue except [actions.run]

// The same goes for a dyer's bench and settings, and for opening a vote.
claim never uses State.put_on_bench except [actions.run]
claim never uses State.set_ink except [actions.run]
claim never uses State.propose except [actions.run]

data Options is cli.Cli {
  listen: net.Address,  // where players connect
  data: cli.File?,      // the folder that holds the yard (data by default)
}

fn run_listener(address: net.Address) {
  has_listened = listener.serve(
    address.host,
    address.port,
    talk.options,
    port => Console.line("listening on {address.line_with_port(port)}"),
    connection => talk.handle_connection(edit connection),
    talk.send_goodbye,
    background: timekeeper.run,
  )
  if not has_listened { tasks.quit(1) }
}

fn main() {
  system.private_file_modes()  // so that this machine's other users can't read what it saves
  options = cli.read<Options>("woad")
  data: Path = options.data?.path() else "data"
  with saved_state.Store = database.open_in(data, saved_state.Options {}) {
    database.upkeep().run(() => run_listener(options.listen))
  }
}
