// Follows each envelope along a mail inserting line, and lists those to pull or reprint. README.md
// has the protocols.
import cli
import net
import system
import tasks
import server/listener
import server/saved_state
import ./cameras
import ./departures
import ./desk
import ./judge { Distance, Layout }
import ./letters { Letter }
import ./operators
import ./reconcile
import ./repair
import ./spoilage
import ./state { database }
import ./trays { Trays }

// These have no other callers, so the claims on the ones that are listed cover every use.
claim never uses Letter.complete except [reconcile.settle]
claim never uses Letter.complete_by_hand except [repair.make_up]
claim never uses Letter.spoil except [reconcile.settle, desk.run]
claim never uses Letter.withdraw except [reconcile.settle, desk.run]
claim never uses Trays.stack except [reconcile.settle]
claim never uses Trays.stack_by_hand except [repair.make_up]
claim never uses Trays.take_back except [reconcile.settle, repair.make_up, spoilage.waste]
claim never uses Trays.pull except [desk.run]
claim never uses Letter.mail except [departures.release]

data Options is cli.Cli {
  cameras: net.Address,    // where cameras send their reports, over UDP
  operators: net.Address,  // where operators connect, over TCP
  to_inserter: Distance,   // cycles from the feeder to the inserter
  to_exit: Distance,       // cycles from the feeder to the exit
  drift: Distance = 1,     // how many pockets from its own a stray sheet can land
  data: cli.File?,         // the folder for what's saved (data by default)
}

fn layout_in(options: Options) -> Layout {
  if not (options.drift <= options.to_inserter < options.to_exit) {
    fail cli.invalid("reconciler", "--to-inserter must be at least --drift, and under --to-exit")
  }

  Layout { to_inserter: options.to_inserter, to_exit: options.to_exit, drift: options.drift }
}

fn serve(options: Options, layout: Layout) {
  socket = net.listen_udp(options.cameras.host, options.cameras.port)
  has_listened = listener.serve(
    options.operators.host,
    options.operators.port,
    operators.options,
    port => Console.line("listening on {options.operators.line_with_port(port)}"),
    connection => operators.handle_connection(edit connection, layout),
    operators.send_goodbye,
    background: () => serve_cameras(socket),
  )
  if not has_listened { tasks.quit(1) }
}

fn serve_cameras(socket: net.Socket) {
  cameras.serve(socket)
  if not tasks.is_canceled() {
    Log.line("the cameras' socket failed")
    tasks.quit(1)
  }
}

// The exit code is 2 for a bad option, 3 if the data is in use, 4 if it's damaged, and 1 for any
// other failure.
fn main() {
  system.private_file_modes()
  options = cli.read<Options>("reconciler")
  layout = layout_in(options)
  data: Path = options.data?.path() else "data"
  with saved_state.Store = database.open_in(data, saved_state.Options {}) {
    database.upkeep().run(() => serve(options, layout))
  }
}
