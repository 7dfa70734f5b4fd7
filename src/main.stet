// Follows each envelope along a mail inserting line, and lists those to pull or reprint. README.md
// has the protocols.
import cli
import net
import system
import tasks
import server/listener
import server/saved_state
import ./operators
import ./state { database }

data Options is cli.Cli {
  operators: net.Address,  // where operators connect, over TCP
  data: cli.File?,         // the folder for what's saved (data by default)
}

fn serve(options: Options) {
  has_listened = listener.serve(
    options.operators.host,
    options.operators.port,
    operators.options,
    port => Console.line("listening on {options.operators.line_with_port(port)}"),
    connection => operators.handle_connection(edit connection),
    operators.send_goodbye,
  )
  if not has_listened { tasks.quit(1) }
}

// The exit code is 2 for a bad option, 3 if the data is in use, 4 if it's damaged, and 1 for any
// other failure.
fn main() {
  system.private_file_modes()
  options = cli.read<Options>("reconciler")
  data: Path = options.data?.path() else "data"
  with saved_state.Store = database.open_in(data, saved_state.Options {}) {
    database.upkeep().run(() => serve(options))
  }
}
