// Takes the cameras' datagrams. A report is confirmed only once it's on disk, and a camera sends it
// again until it's answered, so a datagram may be lost, repeated or late in either direction.
import error
import net
import tasks
import ./reconcile
import ./refusal { Refusal }
import ./reports { CycleNumber, Report, Station }
import ./state { change }

// There's room for several of the longest letter. A longer datagram is dropped.
const max_datagram_size = 32_768

// Reports that are handled together share one sync of the disk. The rest wait in the socket.
const max_reports_at_once = 256

data Arrival { sender: net.Peer, bytes: List<u8> }

// Runs until it's canceled, or the socket fails.
pub fn serve(socket: net.Socket) {
  tasks.workers<Arrival>(
    max_tasks: max_reports_at_once,
    limits: tasks.request_limits,
    () => receive(socket),
    arrival => handle(socket, arrival),
  )
}

fn receive(socket: net.Socket) -> tasks.Next<Arrival> {
  var bytes = List<u8>()
  match Udp.receive(socket, edit bytes, max_datagram_size) {
    :ok(_, sender) => :ok(Arrival { sender, bytes })
    :refused | :timed_out => :not_yet
    :closed | :canceled | :malformed => :done
  }
}

fn handle(socket: net.Socket, arrival: Arrival) {
  // Whatever else reaches this port gets no reply.
  datagram = reports.parse(arrival.bytes) else return
  outcome = match datagram.report {
    some(report) => save(datagram.station, datagram.cycle, report)
    none => "ERR bad"
  }

  // If the reply is lost, the camera asks again.
  _ = Udp.reply(socket, arrival.sender, "{outcome} {datagram.station.word} {datagram.cycle}\n")
}

fn save(station: Station, cycle: CycleNumber, report: Report) -> Text {
  change(state => match reconcile.hear(edit state, station, cycle, report) {
    :accepted => "OK"
    :conflict => "ERR conflict"
  }) catch e {
    match e {
      Refusal(:ahead) => "RETRY ahead"
      Refusal(reason) => "ERR {reason.name}"
      error.Error(failure) => {
        Log.line("can't save a report: {failure}")
        "RETRY down"
      }
    }
  }
}
