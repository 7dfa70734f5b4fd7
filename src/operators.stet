// Handles an operator's connection. A command gets its reply only once it's on disk.
import error
import net
import server/listener
import ./codes
import ./desk
import ./judge { Layout }
import ./refusal { Refusal }
import ./replies
import ./requests
import ./state { change, database }

// The longest line is a job list, with two digits and a space for each letter.
const max_line_size = 64 + 3 * codes.max_letters

pub const options: listener.Options = listener.Options {
  idle_timeout: 1h,
  request_read_timeout: 30s,
  shutdown_timeout: 4s,
  memory_per_connection: 2 * max_line_size,
}

pub fn handle_connection(edit connection: listener.Connection, layout: Layout) {
  loop {
    connection.mark_idle()  // A shutdown doesn't wait for a connection that is between requests.
    line = connection.read_line(max_line_size)
    reply = respond(line, layout) catch e {
      match e {
        // The client may be speaking another protocol, so its later lines mustn't run as commands.
        Refusal(:unknown) => return connection.send("ERR unknown\n")
        Refusal(reason) => "ERR {reason.name}"
        error.Error(failure) => {
          Log.line("can't save a command: {failure}")
          "ERR down"
        }
      }
    }

    if reply is some(text) { connection.send("{text}\n") }
  }
}

pub fn send_goodbye(socket: net.Conn, reason: listener.EndReason) {
  match reason {
    :too_long => _ = Net.write(socket, "ERR bad\n")
    :full | :draining | :idle | :stopped(_) | :closed | :aborted => {}
  }
}

// Returns none if the line needs no reply.
fn respond(line: [u8], layout: Layout) -> Text? {
  match try requests.parse(line) {
    :query(query) => replies.answer(database.state(), query)
    :command(command) => change(state => replies.confirm(desk.run(edit state, command, layout)))
  }
}
