// What the tests share: a machine that does as it's told, and the server without its network.
import bytes
import codec
import server/saved_state
import server/store
import ./desk
import ./judge { Layout }
import ./reconcile
import ./refusal { Refusal }
import ./replies
import ./reports { Station }
import ./requests
import ./state { State }

// The shortest line that there can be, and one whose inserter is beyond the drift.
pub const short_line = Layout { to_inserter: 1, to_exit: 2, drift: 1 }
pub const long_line = Layout { to_inserter: 2, to_exit: 3, drift: 1 }

pub const empty_pocket = ""

// Both sheets of job a's first letter, where it has two.
pub const whole = "a/1/1/1 a/1/1/2"

// The reply to PULLS when only the tray's first envelope has to come out.
pub fn first_pull(reason: Str, address: Str = "a/1/1/1") -> Text {
  "OK 1\n1 from_front=1 reason={reason} address={address}"
}

// The datagrams for some pockets, and for the cycles that it takes to run the line empty. Each
// pocket is its sheets' barcodes. One that begins with "!" goes to the reject bin.
pub fn datagrams(first_cycle: Int, tray: Str, pockets: [Str], layout: Layout) -> List<Text> {
  var sent = List<Text>(), position = 0
  for at in 0..pockets.size + layout.to_exit {
    cycle = first_cycle + at
    fed = (pockets.get(at) else empty_pocket).trim_prefix("!")
    sent.push("FEEDER {cycle} {if fed.is_empty() { "EMPTY" } else { "SHEETS {fed}" }}")

    sealed = address(pockets.get(at - layout.to_inserter) else empty_pocket)
    sent.push("INSERTER {cycle} {if sealed.is_empty() { "EMPTY" } else { "SEALED {sealed}" }}")

    leaving = pockets.get(at - layout.to_exit) else empty_pocket
    if leaving.is_empty() {
      sent.push("EXIT {cycle} EMPTY")
    } else if leaving.starts_with("!") {
      sent.push("EXIT {cycle} REJECTED {address(leaving)}")
    } else {
      position += 1
      sent.push("EXIT {cycle} STACKED {address(leaving)} {tray} {position}")
    }
  }

  sent
}

// The datagrams for cycles in which no camera saw anything.
pub fn empty_cycles(first: Int, last: Int) -> List<Text> {
  List
    .filled_by(last - first + 1, at => first + at)
    .flat_map(cycle => Station.all.map(station => "{station.word} {cycle} EMPTY"))
}

fn address(pocket: Str) -> Str { pocket.trim_prefix("!").cut(' ').0 }

// Puts in a fault, by changing some words of the one datagram that has them.
pub fn alter(edit all: List<Text>, words: Str, replacement: Str) {
  at = only_datagram_with(all, words)
  all[at] = " {all[at]} ".replace(" {words} ", " {replacement} ").trim()
}

// Takes out the one datagram that has these words. It's returned, so that it can be sent late.
pub fn withhold(edit all: List<Text>, words: Str) -> Text {
  all.remove(only_datagram_with(all, words))
}

// A fault that misses, or that could go in two places, fails its test.
fn only_datagram_with(all: [Text], words: Str) -> Int {
  matches = all.map(text => " {text} ".contains(" {words} "))
  expect matches.count(is_match => is_match) == 1
  matches.find(true) else panic("there's one match")
}

// The whole server, without its network or its disk. `layout` stands for its options.
pub type Server { pub state: State = State {}, pub layout: Layout = short_line }

// Loads job a, and leaves the line stopped.
pub fn Server.stopped(sheet_counts: Str, layout: Layout = short_line) -> Server {
  var server = Server { layout }
  expect server.send("JOB a {sheet_counts}").starts_with("OK")
  server
}

// Loads job a, and starts the line at cycle 1. A test that names a cycle gives its layout. Any
// other is run on both lines.
pub fn Server.started(sheet_counts: Str, layout: Layout? = none) -> Server {
  var server = Server.stopped(sheet_counts, layout else each(short_line, long_line))
  expect server.send("START 1") == "OK"
  server
}

// Job a's only letter has two sheets, and is complete at the front of tray t. Cycle 10 is next.
pub fn Server.with_good_letter() -> Server {
  var server = Server.started("2", short_line)
  server.hear_all(good_letter())
  server
}

// The line runs on until the server has dropped the letter's reports, and has only its records.
pub fn good_letter() -> List<Text> { datagrams(1, "t", [whole], short_line) + empty_cycles(4, 9) }

pub fn Server.send(edit self, line: Str) -> Text {
  request = requests.parse(line) catch e { return "ERR {e.name}" }
  options = @layout
  match request else panic("the line is blank") {
    :query(query) => replies.answer(@state, query) catch e { "ERR {e.name}" }
    :command(command) => @change(state => replies.confirm(desk.run(edit state, command, options)))
  }
}

pub fn Server.hear(edit self, text: Str) -> Text {
  datagram = reports.parse(text) else panic("{text} has no heading")
  report = datagram.report else panic("{text} is malformed")
  @change(state => reconcile.hear(edit state, datagram.station, datagram.cycle, report).name)
}

pub fn Server.hear_all(edit self, texts: [Text]) {
  for text in texts { expect @hear(text) == "accepted" }
}

pub fn Server.next_cycle(self) -> Int { @state.line.shift?.next_cycle else panic("it's stopped") }

// The datagrams for these pockets, if they're the next to be fed.
pub fn Server.next_datagrams(self, tray: Str, pockets: [Str]) -> List<Text> {
  shift = @state.line.shift else panic("it's stopped")
  datagrams(shift.next_cycle, tray, pockets, shift.layout)
}

pub fn Server.feed(edit self, tray: Str, pockets: [Str]) {
  @hear_all(@next_datagrams(tray, pockets))
}

// The status of every letter, in the order of their jobs and numbers.
pub fn Server.statuses(self) -> Text {
  @state.jobs.letters.all().values().map(letter => "{letter.status.word()}").join(" ")
}

// As the store does, this discards a change that's refused, and runs the rules on any other.
fn Server.change(edit self, apply: fn(edit State) -> Text fails Refusal) -> Text {
  var draft = copy @state, tx = saved_state.fake_tx("", Moment.epoch())
  reply = apply(edit draft) catch e { return "ERR {e.name}" }
  saved_state.run_rules(@state, draft, edit tx)
  expect tx.broken_rule == none
  @state = draft
  reply
}

// Reads a row that an earlier build wrote.
pub fn saved_row<T: store.Row + Owned>(hex: Str) -> T {
  row = codec.from_hex(hex) else panic("it isn't hex")
  bytes.read_row<T>(row) else panic("this build can't read the row")
}
