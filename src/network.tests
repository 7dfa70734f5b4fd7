// A faulty network between the cameras and the server, for the mailroom's tests. It keeps its own
// account of what got through, so it knows the exact reply to each datagram.
import ./helpers { Server }
import ./judge { Layout }
import ./machine { Dice, Print, Sighting, print_in }

const stations: List<Text> = ["FEEDER", "INSERTER", "EXIT"]

// README.md gives this. It isn't taken from the server, so that a change there is noticed.
const patience = 100

data Flight { due: Int, seen: Sighting }

// A station, and a cycle.
type Heading = (Text, Int)

pub type Network {
  max_delay: Int,
  now: Int = 0,
  flights: List<Flight> = [],
  down_until: Map<Text, Int> = Map(),
  next_cycle: Int? = none,  // the first that the server can't have gone past, if it's running
  waiting: Set<Heading> = Set(),  // the reports from that cycle on that have got through
  believed: Map<Heading, Text?> = Map(),  // none once the camera has contradicted itself
  // for each print, the number of settled pockets in which a camera read it
  pub readonly pocket_counts: Map<Print, Int> = Map(),
  pub events: Set<Text> = Set(),
}

pub fn Network.new(edit dice: Dice) -> Network {
  Network { max_delay: [0, 0, 3, 20, patience - 10][dice.below(5)] }
}

pub fn Network.start(edit self, cycle: Int) {
  @next_cycle = cycle
  @waiting.clear()
  @believed.clear()
}

pub fn Network.stop(edit self, layout: Layout) {
  next = @next_cycle.take() else panic("it's stopped")
  last = @believed.keys().map(heading => heading.1).max() else return
  for cycle in next..=last + layout.to_exit { @count_pocket(cycle, layout) }
}

// Takes one cycle's reports, and delivers whatever is due.
pub fn Network.carry(edit self, edit dice: Dice, edit server: Server, sightings: [Sighting]) {
  // The server can't doubt a wrong report that's never corrected, so the right one follows at once.
  liar = if dice.one_in(if sightings.any(seen => seen.can_hide_fault()) { 8 } else { 100 }) {
    sightings.find_where(seen => seen.can_hide_fault()) else dice.below(sightings.size)
  } else {
    none
  }

  for at, seen in sightings {
    if at != liar {
      @launch(edit dice, seen)
    } else {
      for version in [seen.falsified(), seen] { @deliver(edit server, version) }
    }
  }

  @pass_time(edit dice, edit server)
}

pub fn Network.drain(edit self, edit dice: Dice, edit server: Server) {
  while not @flights.is_empty() { @pass_time(edit dice, edit server) }
}

// Some datagrams never arrive, some arrive twice, and a few come after the server has given up. A
// jam's is the worst one to lose, so that's lost most often.
fn Network.launch(edit self, edit dice: Dice, seen: Sighting) {
  if dice.one_in(500) { @down_until[seen.station] = @now + dice.below(12) }
  if dice.has_faults and @now < (@down_until.get(seen.station) else 0) { return }

  copies = Int(not dice.one_in(if seen.report == "JAM" { 3 } else { 150 })) + Int(dice.one_in(10))
  for _ in 0..copies {
    delay = dice.below(1 + if dice.one_in(100) { 2 * patience } else { @max_delay })
    @flights.push(Flight { due: @now + delay, seen })
  }
}

fn Network.pass_time(edit self, edit dice: Dice, edit server: Server) {
  now = @now
  var due = @flights.filter(flight => flight.due <= now)
  @flights.retain(flight => flight.due > now)
  dice.shuffle(edit due)
  for flight in due {
    @deliver(edit server, flight.seen)

    // A camera may also take back a right report, even after its envelope has been judged.
    if dice.one_in(300) {
      @flights.push(Flight { due: now + dice.below(12), seen: flight.seen.falsified() })
    }
  }

  @now += 1
}

fn Network.deliver(edit self, edit server: Server, seen: Sighting) {
  reply = server.hear("{seen.station} {seen.cycle} {seen.report}")
  expect reply == @note_arrival(seen, server.layout)
  expect server.state.line.shift?.next_cycle == @next_cycle
}

// Returns the reply that's due. The server remembers a report for `memory` cycles after its own.
fn Network.note_arrival(edit self, seen: Sighting, layout: Layout) -> Text {
  memory = layout.to_exit + layout.to_inserter
  next = @next_cycle else return "ERR stopped"
  heading = (seen.station, seen.cycle)
  if seen.cycle >= next - memory and @believed.get(heading) is some(earlier) {
    if earlier == seen.report { return "accepted" }
    @believed[heading] = none
    _ = @events.add("a camera contradicted itself")
    @move_on(next, layout)
    return "conflict"
  }

  if seen.cycle < next {
    if not @believed.has(heading) { _ = @events.add("a report came too late") }
    return "ERR late"
  }

  @believed[heading] = seen.report
  _ = @waiting.add(heading)
  @move_on(next, layout)
  "accepted"
}

fn Network.move_on(edit self, from: Int, layout: Layout) {
  var cycle = from
  while @cycles_needed(cycle, layout).all(at => stations.all(station => @is_decided(station, at))) {
    for station in stations {
      if not @waiting.swap_remove((station, cycle)) { _ = @events.add("a report was given up on") }
    }

    @count_pocket(cycle, layout)
    cycle += 1
  }

  @next_cycle = cycle
}

fn Network.count_pocket(edit self, cycle: Int, layout: Layout) {
  for print in @prints_in_pocket(cycle, layout) { @pocket_counts.increment(print) }
}

// Each print that a camera has read in a pocket that isn't settled.
pub fn Network.unsettled_prints(self, layout: Layout) -> Set<Print> {
  var prints = Set<Print>()
  next = @next_cycle else return prints
  last = @waiting.map(heading => heading.1).max() else next
  for cycle in next..=last + layout.to_exit { prints.add_all(@prints_in_pocket(cycle, layout)) }
  prints
}

// The prints that were read in the pocket that reaches the exit in this cycle.
fn Network.prints_in_pocket(self, cycle: Int, layout: Layout) -> Set<Print> {
  fed = cycle - layout.to_exit
  beliefs = [
    @belief("FEEDER", fed),
    @belief("INSERTER", fed + layout.to_inserter),
    @belief("EXIT", cycle),
  ]
  var prints = Set<Print>()
  for belief in beliefs {
    prints.extend(belief.words().filter_map(word => print_in(word)))
  }

  prints
}

// A stacked envelope waits until each pocket within the drift behind it has passed the inserter, or
// the exit if the inserter couldn't read it.
fn Network.cycles_needed(self, cycle: Int, layout: Layout) -> List<Int> {
  var last = cycle
  if @belief("EXIT", cycle).starts_with("STACKED") {
    for behind in 1..=layout.drift {
      fed = cycle - layout.to_exit + behind
      is_unread = @belief("INSERTER", fed + layout.to_inserter) == "SEALED ?"
      last = max(last, fed + if is_unread { layout.to_exit } else { layout.to_inserter })
    }
  }

  List.filled_by(last - cycle + 1, at => cycle + at)
}

// This is empty if the report hasn't got through, or has been contradicted.
fn Network.belief(self, station: Text, cycle: Int) -> Text {
  if @believed.get((station, cycle)) is some(some(report)) { report } else { "" }
}

fn Network.is_decided(self, station: Text, cycle: Int) -> Bool {
  @waiting.has((station, cycle))
    or @waiting.count(heading => heading.0 == station and heading.1 > cycle) >= patience
}
