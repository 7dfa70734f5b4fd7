// A whole mailroom, with a faulty machine and an operator who does just what the server says. It
// knows where each sheet really went, and uses none of the server's rules to judge what's mailed.
import random
import ./helpers { Bench, layout }

data Paper { run: Int, letter: Int, sheet: Int }

fn Paper.barcode(self) -> Text { "j/{@run}/{@letter}/{@sheet}" }

// What the feeder picks up in one go. Its camera sees one sheet, however many are stuck together.
data Pick { visible: Paper, all: List<Paper>, is_readable: Bool }

data Pocket { picks: List<Pick> = [], contents: List<Paper> = [] }

type Mailroom {
  bench: Bench,
  rng: random.Rng,
  has_faults: Bool = true,
  tray: List<List<Paper>> = [],
  mailed: List<List<Paper>> = [],
}

fn Mailroom.one_in(edit self, n: Int) -> Bool { @has_faults and @rng.below(n) == 0 }

// ## The machine

fn Mailroom.pick_up(edit self, stack: [Paper]) -> List<Pick> {
  var picks = List<Pick>(), at = 0
  while at < stack.size {
    var end = at + 1
    while end < stack.size and @one_in(25) { end += 1 }
    visible = stack[at + @rng.below(end - at)]
    picks.push(Pick { visible, all: copy stack[at..end], is_readable: not @one_in(40) })
    at = end
  }

  picks
}

// The pockets are in order of their cycles, with enough empty ones behind to run the line out.
fn Mailroom.fill_pockets(edit self, picks: [Pick]) -> List<Pocket> {
  var pockets: List<Pocket> = [Pocket {}]
  for at, pick in picks {
    is_new_letter = at == 0 or picks[at - 1].visible.letter != pick.visible.letter
    if is_new_letter != @one_in(50) {
      while @one_in(8) { pockets.push(Pocket {}) }
      pockets.push(Pocket {})
    }

    pockets[pockets.size - 1].picks.push(pick)
  }

  pockets.grow_by(layout.to_exit + layout.drift, Pocket {})
  for at in 0..pockets.size {
    for pick in copy pockets[at].picks {
      stray = if pick.is_readable { 0 } else { @rng.below(2 * layout.drift + 1) - layout.drift }
      if edit pockets.get(at + stray) is some(pocket) { pocket.contents.extend(pick.all) }
    }
  }

  pockets
}

// Whoever clears a jam puts a sheet from one open pocket into another, or leaves it for the next.
fn Mailroom.disturb(edit self, edit pockets: List<Pocket>, cycle: Int) {
  first = cycle - layout.to_inserter
  from = first + @rng.below(layout.to_inserter + 1)
  to = first + @rng.below(layout.to_inserter + layout.drift + 1)
  if from < 0 or to < 0 or to >= pockets.size { return }
  if pockets[from].contents.pop() is some(paper) { pockets[to].contents.push(paper) }
}

// The envelope's window shows the sheet that the feeder saw first, so it never gives a stray away.
fn Mailroom.read_address(edit self, pocket: Pocket) -> Text {
  if @one_in(40) { "?" } else { pocket.picks[0].visible.barcode() }
}

// Returns the cameras' datagrams.
fn Mailroom.run_machine(edit self, stack: [Paper]) -> List<Text> {
  var pockets = @fill_pockets(@pick_up(stack)), sealed = Set<Int>(), sent = List<Text>()
  for cycle in 0..pockets.size {
    (feeder_jams, inserter_jams) = (@one_in(80), @one_in(80))
    if feeder_jams or inserter_jams { @disturb(edit pockets, cycle) }

    reads =
      pockets[cycle].picks.map(pick => if pick.is_readable { pick.visible.barcode() } else { "?" })
    fed = if reads.is_empty() { "EMPTY" } else { "SHEETS {reads.join(" ")}" }
    sent.push("FEEDER {cycle} {if feeder_jams { "JAM" } else { fed }}")

    inserted = @insert(edit pockets, edit sealed, cycle - layout.to_inserter)
    sent.push("INSERTER {cycle} {if inserter_jams { "JAM" } else { inserted }}")

    leaving = cycle - layout.to_exit
    sent.push(
      "EXIT {cycle} {if sealed.has(leaving) { @deliver(pockets[leaving]) } else { "EMPTY" }}"
    )
  }

  sent
}

fn Mailroom.insert(edit self, edit pockets: List<Pocket>, edit sealed: Set<Int>, at: Int) -> Text {
  if at < 0 or pockets[at].picks.is_empty() { return "EMPTY" }
  if @one_in(50) {
    loose = replace(edit pockets[at].contents, [])
    pockets[at + 1].contents.append(loose)
    return "EMPTY"
  }

  _ = sealed.add(at)
  "SEALED {@read_address(pockets[at])}"
}

fn Mailroom.deliver(edit self, pocket: Pocket) -> Text {
  if @one_in(80) { return "JAM" }
  if @one_in(20) { return "REJECTED {@read_address(pocket)}" }
  @tray.push(pocket.contents)
  "STACKED {@read_address(pocket)} t {@tray.size}"
}

// Some datagrams never arrive, some arrive twice, and all are out of order. A jam's is the worst
// one to lose, so that's lost most often.
fn Mailroom.transmit(edit self, sent: [Text]) {
  var arriving = List<Text>()
  for datagram in sent {
    if not @one_in(if datagram.ends_with("JAM") { 3 } else { 150 }) { arriving.push(datagram) }
    if @one_in(10) { arriving.push(datagram) }
  }

  @rng.shuffle(edit arriving)
  for datagram in arriving { expect @bench.hear(datagram) is "accepted" | "ERR late" }
}

// ## The operator

// The lines of a listing, each as its numbers.
fn Mailroom.ask(edit self, request: Str) -> List<List<Int>> {
  reply = @bench.send(request)
  expect reply.starts_with("OK")
  reply.lines()[1..].map(line => line.split_in(ascii_set(" =")).filter_map(word => word.to_int()))
}

fn Mailroom.clear_tray(edit self) {
  var tray = replace(edit @tray, [])
  if @ask("TRAYS").is_empty() { return }
  for pull in @ask("PULLS t") {
    _ = tray.remove(pull[1] - 1)
    expect @bench.send("PULLED t {pull[0]}") == "OK"
  }

  // The counts differ if the exit's last report was lost.
  reply = @bench.send("RELEASE t {tray.size}")
  if reply == "ERR count" {
    expect @bench.send("SCRAP t").starts_with("OK")
  } else {
    expect reply == "OK mailed={tray.size}"
    @mailed.append(tray)
  }
}

fn Mailroom.process(edit self, run: Int) {
  stack = @ask("RUN j {run}")
    .flat_map(line => List.filled_by(line[1], i => Paper { run, letter: line[0], sheet: i + 1 }))
  @transmit(@run_machine(stack))
  for request in ["STOP", "START 0"] { expect @bench.send(request) == "OK" }
  @clear_tray()
  expect @bench.send("END j {run}").starts_with("OK")
}

fn check_mailing(seed: Int) {
  var rng = random.new(seed)
  sheet_counts = List.filled_by(1 + rng.below(25), _ => 1 + rng.below(3))
  var room = Mailroom { bench: Bench(sheet_counts.map(count => "{count}").join(" ")), rng }

  // The machine is mended for the fourth run, so there's no need for a fifth.
  for run in 1..=4 {
    room.has_faults = run < 4
    room.process(run)
    reply = room.bench.send("REPRINT j")
    if reply == "ERR nothing" { break }
    expect reply == "OK run={run + 1}" and run < 4
  }

  // Everyone got one envelope, which held their whole letter and nothing else.
  received = room.mailed.map(envelope => envelope.map(paper => (paper.letter, paper.sheet)))
  letters =
    List.filled_by(sheet_counts.size, i => List.filled_by(sheet_counts[i], s => (i + 1, s + 1)))
  expect received.sorted() == letters
  expect room.bench.send("FORGET j") == "OK"
}

test "whatever the machine and the network do, everyone gets their own letter once" (seed: u32) {
  set_time_limit(120s)
  check_mailing(seed)
}
