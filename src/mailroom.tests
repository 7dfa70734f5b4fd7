// A whole mailroom, with a faulty machine and an operator who mails whatever the server allows. It
// uses none of the server's rules to judge what's mailed.
import ./helpers { Server }
import ./judge { Layout }
import ./machine { Dice, Envelope, Machine, Paper, Print, Tray }
import ./network { Network }

data Job { name: Text, sheet_counts: List<Int>, latest_runs: List<Int>, last_run: Int = 1 }

data Run { job: Text, number: Int }

type Mailroom {
  server: Server,
  dice: Dice,
  machine: Machine,
  network: Network,
  jobs: List<Job> = [],
  open_runs: List<Run> = [],
  mailed: List<List<Paper>> = [],
  thrown_out: Set<Text> = Set(),  // the labels of trays that left without the server being told
  has_repairs: Bool,
  pulled: List<List<Paper>> = [],  // what's in the envelopes that are waiting to be repaired
  // for each print that's in a good hand envelope, the settled pockets it had been in by then
  repaired: Map<Print, Int> = Map(),
  has_waste: Bool,
  ruined: Set<Print> = Set(),  // the prints with a sheet in the waste or in a rejected set
  is_running: Bool = false,
  events: Set<Text> = Set(),
}

// ## The operator

// The lines of a listing, each as its numbers.
fn numbers_in(reply: Str) -> List<List<Int>> {
  expect reply.starts_with("OK")
  reply.lines()[1..].map(line => line.split_in(ascii_set(" =")).filter_map(word => word.to_int()))
}

fn Mailroom.load_job(edit self, name: Str, letters: Int) {
  sheet_counts = List.filled_by(letters, _ => 1 + @dice.below(3))
  request = "JOB {name} {sheet_counts.map(count => "{count}").join(" ")}"
  expect @server.send(request).starts_with("OK")
  @jobs.push(Job { name, sheet_counts, latest_runs: List.filled(letters, 1) })
  @load_run(name, 1)
}

fn Mailroom.load_run(edit self, job: Str, run: Int) {
  stack = numbers_in(@server.send("RUN {job} {run}")).flat_map(line => {
    List.filled_by(line[1], i => Paper { job, run, letter: line[0], sheet: i + 1 })
  })

  @machine.load(edit @dice, stack)
  @open_runs.push(Run { job, number: run })
}

fn Mailroom.order_reprints(edit self, at: Int) {
  @check_reprint_list(at)
  job = @jobs[at]
  listed = @server.send("REPRINTS {job.name}")
  reply = @server.send("REPRINT {job.name}")
  run = job.last_run + 1
  expect reply == if listed == "OK 0" { "ERR nothing" } else { "OK run={run}" }
  if listed == "OK 0" { return }

  expect @server.send("RUN {job.name} {run}") == listed
  @jobs[at].last_run = run
  for line in numbers_in(listed) { @jobs[at].latest_runs[line[0] - 1] = run }
  @load_run(job.name, run)
}

// Neither a run nor a tray has to wait for a line that's stopped.
fn Mailroom.must_wait(edit self, reply: Str) -> Bool {
  if reply != "ERR waiting" { return false }
  expect @is_running
  _ = @events.add("a command had to wait")
  true
}

fn Mailroom.end_run(edit self, at: Int) {
  run = @open_runs[at]
  if not @machine.has_fed_all_of(run.job, run.number) { return }
  reply = @server.send("END {run.job} {run.number}")
  if @must_wait(reply) { return }
  expect reply.starts_with("OK listed=")
  _ = @open_runs.remove(at)
}

// A letter is never listed while its latest print could still come through whole, unless an
// operator has said that it's ruined.
fn Mailroom.check_reprint_list(edit self, at: Int) {
  job = @jobs[at]
  for line in numbers_in(@server.send("REPRINTS {job.name}")) {
    print = Print { job: job.name, run: job.latest_runs[line[0] - 1], letter: line[0] }
    expect @machine.has_put_out(print)
      or not @open_runs.has(Run { job: job.name, number: print.run })
      or @ruined.has(print)
  }
}

// The operator finds each envelope by counting from the front, and may leave some for later.
// Returns whether they've pulled all that's listed.
fn Mailroom.pull(edit self, at: Int, listing: Str) -> Bool {
  var is_done = true
  for pull in numbers_in(listing) {
    if @is_running and @dice.below(4) == 0 {
      is_done = false
      continue
    }

    if not @machine.trays[at].taken_out.has(pull[0]) {
      envelope = @machine.trays[at].envelopes.remove(pull[1] - 1)
      expect envelope.position == pull[0]
      @pulled.push(envelope.contents)
    }

    expect @server.send("PULLED {@machine.trays[at].label} {pull[0]}") == "OK"
  }

  is_done
}

fn Mailroom.tend_tray(edit self, at: Int) {
  label = @machine.trays[at].label
  listing = @server.send("PULLS {label}")
  if @must_wait(listing) { return }
  if @is_miscounted(label, listing) { return @scrap(at) }

  // The server never hears of a tray whose reports were all lost. They may only be late.
  if listing == "ERR missing" {
    if @has_caught_up_with(at) or @dice.one_in(10) {
      _ = @thrown_out.add(label)
      _ = @machine.trays.remove(at)
    }

    return
  }

  // Whatever is on record under a spent label may be about another tray.
  expect not @machine.spent_labels.has(label)
  if listing.contains("seen_again") { _ = @events.add("an envelope was taken back") }
  is_pulled = @pull(at, listing)
  if @is_running and @machine.trays[at].is_on_stacker { return }
  if @dice.one_in(2) { @take_out_unreported(at) }

  envelopes = @machine.trays[at].envelopes
  reply = @server.send("RELEASE {label} {envelopes.size}")
  if not is_pulled {
    expect reply == "ERR pulls"
  } else if reply == "ERR count" {
    // The exit's last report is lost or late. With nothing lost, it's worth waiting for.
    if @dice.has_faults { @scrap(at) }
  } else if @is_on_the_line(envelopes.flat_map(envelope => envelope.contents)) {
    expect reply == "ERR waiting"
    _ = @events.add("a release waited for a sheet on the line")
  } else {
    expect reply == "OK mailed={envelopes.size}"
    for envelope in envelopes { @mail(envelope.contents, @machine.trays[at].is_hand) }
    _ = @machine.trays.remove(at)
    _ = @machine.spent_labels.add(label)
    if @is_running { _ = @events.add("a tray was mailed from a running line") }
  }
}

// Whether a camera has read one of these sheets' prints in a pocket that isn't settled.
fn Mailroom.is_on_the_line(self, papers: [Paper]) -> Bool {
  unsettled = @network.unsettled_prints(@machine.layout)
  papers.any(paper => unsettled.has(paper.print()))
}

// No print is mailed once the server has settled a sheet of it in another pocket, or one has been
// scanned as waste or in a rejected set, unless it was repaired after that.
fn Mailroom.mail(edit self, contents: List<Paper>, is_hand: Bool) {
  for paper in contents {
    pockets = @network.pocket_counts.get(paper.print()) else 0
    expect if is_hand { @repaired.get(paper.print()) == pockets } else { pockets == 1 }
    expect is_hand or not @ruined.has(paper.print())
  }

  if is_hand { _ = @events.add("a hand envelope was mailed") }
  @mailed.push(contents)
}

// The operator makes the count agree, by taking out what's behind the last position on record.
fn Mailroom.take_out_unreported(edit self, at: Int) {
  listing = @server.send("TRAYS")
  edit tray = @machine.trays[at]
  row = listing.lines()[1..].find_where(line => line.starts_with("{tray.label} "))
    else panic("a tray with a pull list is listed")
  stacked = numbers_in(listing)[row][0]
  tray.envelopes.retain(envelope => envelope.position <= stacked)
  for position in stacked + 1..=tray.stacked {
    _ = tray.taken_out.add(position)
    _ = @events.add("an unreported envelope was taken out")
  }
}

// Whether the server has gone past the cycle in which the tray got its last envelope.
fn Mailroom.has_caught_up_with(self, at: Int) -> Bool {
  last = @machine.trays[at].last_cycle else return true
  not @is_running or last < @server.next_cycle()
}

fn Mailroom.scrap(edit self, at: Int) {
  label = @machine.trays[at].label
  reply = @server.send("SCRAP {label}")
  if @must_wait(reply) or reply == "ERR missing" { return }
  expect reply.starts_with("OK listed=")
  _ = @machine.spent_labels.add(label)
  _ = @machine.trays.remove(at)
}

// This stacker never miscounts, so only a spent label can be refused for that.
fn Mailroom.is_miscounted(edit self, label: Str, reply: Str) -> Bool {
  if reply != "ERR miscounted" { return false }
  expect @machine.spent_labels.has(label)
  _ = @events.add("a spent label was miscounted")
  true
}

// Once every tray has left, any that the server still lists came from a late report.
fn Mailroom.scrap_leftovers(edit self) {
  trays = @server.send("TRAYS")
  for row, line in trays.lines()[1..] {
    label = line.cut(' ').0
    listing = @server.send("PULLS {label}")
    reply = @server.send("SCRAP {label}")
    if @machine.spent_labels.has(label) {
      expect @is_miscounted(label, listing) and reply == "OK listed=0"
    } else {
      expect @thrown_out.has(label)
      expect reply == "OK listed={numbers_in(trays)[row][0] - numbers_in(listing).size}"
      _ = @machine.spent_labels.add(label)
      _ = @events.add("a tray was reported after it was thrown out")
    }
  }
}

// An envelope is torn, and is pulled whether or not it's listed.
fn Mailroom.tear(edit self, at: Int) {
  tray = @machine.trays[at]
  if tray.envelopes.is_empty() { return }
  torn = @dice.below(tray.envelopes.size)
  reply = @server.send("PULLED {tray.label} {tray.envelopes[torn].position}")
  if reply == "ERR missing" or @is_miscounted(tray.label, reply) { return }
  expect reply == "OK"
  _ = @machine.trays[at].envelopes.remove(torn)
}

// What the operator does between two cycles.
fn Mailroom.attend(edit self) {
  if @has_repairs { @find_something_to_repair() }
  if @has_waste and @dice.one_in(5) and @machine.find_loose_sheet(edit @dice) is some(paper) {
    @waste(paper)
  }

  if not @machine.trays.is_empty() {
    tray = @dice.below(@machine.trays.size)
    if @dice.one_in(60) {
      @scrap(tray)
    } else if @dice.one_in(40) {
      @tear(tray)
    } else if @dice.below(3) == 0 {
      @tend_tray(tray)
    }
  }

  job = @dice.below(@jobs.size)
  if @dice.below(4) == 0 { @check_reprint_list(job) }
  if @dice.one_in(20) and @jobs[job].last_run < 6 { @order_reprints(job) }
  if @dice.one_in(10) and not @open_runs.is_empty() { @end_run(@dice.below(@open_runs.size)) }
}

// If the counter is reset, the server can't tell an old datagram from a new one. So those that are
// on their way have to arrive while it's stopped.
fn Mailroom.start(edit self) {
  is_reset = @dice.below(2) == 0
  if is_reset { @network.drain(edit @dice, edit @server) }
  @machine.clear(if is_reset { 0 } else { @machine.cycle + @dice.below(2) * 1_000_000 })
  expect @server.send("START {@machine.cycle}") == "OK"
  @network.start(@machine.cycle)
  @is_running = true
}

fn Mailroom.stop(edit self) {
  expect @server.send("STOP") == "OK"
  @network.stop(@machine.layout)
  @is_running = false
}

fn Mailroom.turn(edit self) {
  sightings = @machine.turn(edit @dice)
  @network.carry(edit @dice, edit @server, sightings)
}

// Feeds all that's in the hopper, and deals with everything that comes of it. In some shifts the
// operator only comes at the end.
fn Mailroom.work_shift(edit self) {
  is_attended = @dice.below(4) > 0
  @start()
  while not @machine.is_empty() {
    @turn()
    if is_attended { @attend() }
    if is_attended and @dice.one_in(200) {
      @stop()
      @start()
      _ = @events.add("the line was stopped partway")
    }
  }

  // The pockets within the drift of the last envelope have to pass the inserter too.
  Layout { to_inserter, to_exit, drift } = @machine.layout
  for _ in to_exit..to_inserter + drift { @turn() }

  @network.drain(edit @dice, edit @server)
  @stop()
  for at in reverse 0..@machine.trays.size { @tend_tray(at) }
  expect @machine.trays.is_empty()
  @scrap_leftovers()
  for at in 0..@jobs.size { @check_reprint_list(at) }
  for at in reverse 0..@open_runs.size { @end_run(at) }
}

// ## The repair bench

// A pulled envelope may hold a sheet from anywhere, even one whose letter is still to be judged.
// Besides those, a whole second copy may turn up of a print that has left the line.
fn Mailroom.find_something_to_repair(edit self) {
  if @dice.below(4) == 0 and @pulled.pop() is some(contents) and not contents.is_empty() {
    stray = if @dice.one_in(3) { @machine.find_loose_sheet(edit @dice) } else { none }
    @scan(if stray is some(paper) { contents + [paper] } else { contents })
  }

  if @machine.spares.is_empty() or not @dice.one_in(10) { return }
  recent = @machine.spares.last_items([5, 50, 500][@dice.below(3)])
  paper = recent[@dice.below(recent.size)]
  @scan(@whole_print(paper))
}

fn Mailroom.whole_print(self, paper: Paper) -> List<Paper> {
  job = @jobs.first_where(job => job.name == paper.job) else panic("it was printed for a job")
  List.filled_by(job.sheet_counts[paper.letter - 1], at => Paper { ..paper, sheet: at + 1 })
}

// What the server says of this sheet's print, or "void" if there's a later one.
fn Mailroom.status_of(edit self, paper: Paper) -> Text {
  reply = @server.send("LETTER {paper.job} {paper.letter}")
  words = reply.words().list()
  if words[3] == "run={paper.run}" { words[1] } else { "void" }
}

fn Mailroom.reason_to_reject(edit self, papers: [Paper], codes: [Text]) -> Text? {
  if codes.has("?") { return "unreadable" }
  if @status_of(papers[0]) is not "outstanding" | "listed" { return "unexpected" }
  if papers != @whole_print(papers[0]) { "wrong_sheets" } else { none }
}

fn Mailroom.scan(edit self, papers: List<Paper>) {
  codes = papers.map(paper => if @dice.one_in(20) { "?" } else { paper.barcode() })
  open = @machine.trays.first_where(tray => tray.is_hand)
  label = open?.label else "h{@machine.spent_labels.size}"
  request = "HAND {label} {(open?.stacked else 0) + 1} b7 {codes.join(" ")}"
  if @reason_to_reject(papers, codes) is some(reason) {
    @expect_rejection(request, reason, papers.filter(paper => codes.has(paper.barcode())))
  } else if @is_on_the_line(papers) {
    expect @server.send(request) == "ERR waiting"
    _ = @events.add("a repair waited for a sheet on the line")
  } else {
    expect @server.send(request) == "OK cleared"
    @seal(label, papers)
  }
}

fn Mailroom.expect_rejection(edit self, request: Str, reason: Str, legible: [Paper]) {
  before = legible.map(paper => @status_of(paper))
  complete = legible.filter(paper => @status_of(paper) == "complete")
  prints = Set.of(complete.map(paper => paper.print()))
  expect @server.send(request) == "OK rejected reason={reason} taken_back={prints.size}"
  for at, paper in legible {
    was_live = before[at] is "outstanding" | "complete"
    expect @status_of(paper) == if was_live { "listed" } else { before[at] }
    if before[at] == "outstanding" and @is_on_the_line([paper]) {
      _ = @events.add("a rejected set spoiled a print on the line")
    }
  }

  @ruined.extend(legible.map(paper => paper.print()))
  for print in prints {
    _ = @repaired.swap_remove(print)
    _ = @events.add("a rejected set took an envelope back")
  }
}

fn Mailroom.seal(edit self, label: Str, contents: List<Paper>) {
  // The stacker fills the last tray, so the hand tray is kept first.
  if not @machine.trays.any(tray => tray.is_hand) {
    @machine.trays.insert(0, Tray { label, is_on_stacker: false, is_hand: true })
  }

  print = contents[0].print()
  @repaired[print] = @network.pocket_counts.get(print) else 0
  edit tray = @machine.trays[0]
  tray.stacked += 1
  tray.envelopes.push(Envelope { position: tray.stacked, contents })
}

// ## The waste bin

fn Mailroom.waste(edit self, paper: Paper) {
  status = @status_of(paper)
  is_live = status is "outstanding" | "complete"
  before = @server.state.jobs.letters.all().to_list()
  expect @server.send("WASTE {paper.barcode()}") == "OK listed={if is_live { 1 } else { 0 }}"
  for (key, letter) in before {
    if is_live and key == (paper.job, paper.letter) {
      expect @status_of(paper) == "listed"
    } else {
      expect @server.state.jobs.letters.get(key) == letter
    }
  }

  _ = @ruined.add(paper.print())
  _ = @repaired.swap_remove(paper.print())
  _ = @events.add("a wasted print was {status}")
  if is_live and @is_on_the_line([paper]) { _ = @events.add("a wasted print was on the line") }
}

// ## A mailing

// Everyone got one envelope, which held their whole letter and nothing else.
fn Mailroom.check_mail(self) {
  received = @mailed.map(envelope => envelope.map(paper => (paper.job, paper.letter, paper.sheet)))
  letters = @jobs.flat_map(job => List.filled_by(job.sheet_counts.size, i => {
    List.filled_by(job.sheet_counts[i], sheet => (job.name, i + 1, sheet + 1))
  }))

  expect received.sorted() == letters.sorted()
}

// Returns the rare events that it went through.
fn check_mailing(
  seed: Int,
  most_letters: Int,
  has_repairs: Bool = false,
  has_waste: Bool = false,
) -> Set<Text> {
  var dice = Dice(seed)
  machine = Machine(edit dice)
  network = Network(edit dice)
  var room = Mailroom {
    server: Server { layout: machine.layout },
    dice,
    machine,
    network,
    has_repairs,
    has_waste,
  }

  // One job's name begins with another's, and only the name tells their barcodes apart.
  for name in ["j", "j2", "k"].first_items(1 + room.dice.below(3)) {
    room.load_job(name, 1 + room.dice.below(most_letters))
  }

  // Everything is mended for the fourth shift, so there's no need for a fifth.
  for shift in 1..=4 {
    room.work_shift()
    room.dice.has_faults = shift < 3
    for at in 0..room.jobs.size { room.order_reprints(at) }
  }

  room.check_mail()
  for job in room.jobs { expect room.server.send("FORGET {job.name}") == "OK" }
  room.events.union(room.network.events)
}

test "whatever the machine and the network do, everyone gets their own letter once" (seed: u32) {
  set_time_limit(120s)
  _ = check_mailing(seed, most_letters: 25)
}

test "a camera that's down as the third shift ends is mended for the fourth" {
  _ = check_mailing(1104, most_letters: 25)
}

test "an envelope that was taken out before it was reported may then be on the pull list" {
  _ = check_mailing(each(938, 1374, 1742, 2521), most_letters: 25)
}

// A long mailing takes about a second, so there are only a few.
test "everyone gets their own letter once in long mailings, which reach the rare events" {
  set_time_limit(120s)
  var events = Set<Text>()
  for seed in 0..14 { events.add_all(check_mailing(seed, most_letters: 200)) }
  expect events.keys().sorted() == [
    "a camera contradicted itself",
    "a command had to wait",
    "a release waited for a sheet on the line",
    "a report came too late",
    "a report was given up on",
    "a spent label was miscounted",
    "a tray was mailed from a running line",
    "a tray was reported after it was thrown out",
    "an envelope was taken back",
    "an unreported envelope was taken out",
    "the line was stopped partway",
  ]
}

test "whatever is repaired along the way, everyone gets their own letter once" (seed: u32) {
  set_time_limit(120s)
  _ = check_mailing(seed, most_letters: 25, has_repairs: true)
}

test "mailings with repairs reach the bench's rare events" {
  set_time_limit(120s)
  var events = Set<Text>()
  for seed in 0..6 {
    events.add_all(check_mailing(seed, most_letters: 60, has_repairs: true))
  }

  expect events.has("a hand envelope was mailed")
  expect events.has("a rejected set took an envelope back")
  expect events.has("a rejected set spoiled a print on the line")
  expect events.has("a repair waited for a sheet on the line")
}

test "whatever is scanned as waste along the way, everyone gets their own letter once" (seed: u32) {
  set_time_limit(120s)
  _ = check_mailing(seed, most_letters: 25, has_repairs: true, has_waste: true)
}

test "mailings with waste scan a print at every step of its way" {
  set_time_limit(120s)
  var events = Set<Text>()
  for seed in 0..6 {
    events.add_all(check_mailing(seed, most_letters: 60, has_repairs: true, has_waste: true))
  }

  for step in ["outstanding", "on the line", "complete", "listed", "mailed", "void"] {
    expect events.has("a wasted print was {step}")
  }
}
