// A whole mailroom, with a faulty machine and an operator who does just what the server says. It
// uses none of the server's rules to judge what's mailed.
import ./helpers { Bench }
import ./machine { Dice, Machine, Paper }
import ./network { Network }

data Job { name: Text, sheet_counts: List<Int>, last_run: Int = 1 }

data Run { job: Text, number: Int }

type Mailroom {
  bench: Bench,
  dice: Dice,
  machine: Machine,
  network: Network,
  jobs: List<Job> = [],
  open_runs: List<Run> = [],
  mailed: List<List<Paper>> = [],
}

// ## The operator

// The lines of a listing, each as its numbers.
fn numbers_in(reply: Str) -> List<List<Int>> {
  expect reply.starts_with("OK")
  reply.lines()[1..].map(line => line.split_in(ascii_set(" =")).filter_map(word => word.to_int()))
}

fn Mailroom.load_job(edit self, name: Str, letters: Int) {
  sheet_counts = List.filled_by(letters, _ => 1 + @dice.below(3))
  request = "JOB {name} {sheet_counts.map(count => "{count}").join(" ")}"
  expect @bench.send(request).starts_with("OK")
  @jobs.push(Job { name, sheet_counts })
  @print(name, 1)
}

fn Mailroom.print(edit self, job: Str, run: Int) {
  stack = numbers_in(@bench.send("RUN {job} {run}")).flat_map(line => {
    List.filled_by(line[1], i => Paper { job, run, letter: line[0], sheet: i + 1 })
  })

  @machine.load(edit @dice, stack)
  @open_runs.push(Run { job, number: run })
}

fn Mailroom.order_reprints(edit self, at: Int) {
  job = @jobs[at]
  reply = @bench.send("REPRINT {job.name}")
  if reply == "ERR nothing" { return }
  expect reply == "OK run={job.last_run + 1}"
  @jobs[at].last_run += 1
  @print(job.name, job.last_run + 1)
}

// The operator finds each envelope by counting from the front.
fn Mailroom.pull(edit self, at: Int, pulls: [List<Int>]) {
  for pull in pulls {
    expect @machine.trays[at].envelopes.remove(pull[1] - 1).position == pull[0]
    expect @bench.send("PULLED {@machine.trays[at].label} {pull[0]}") == "OK"
  }
}

// The server knows nothing of a tray whose reports were all lost.
fn Mailroom.clear_tray(edit self, at: Int) {
  label = @machine.trays[at].label
  listing = @bench.send("PULLS {label}")
  if listing != "ERR missing" {
    @pull(at, numbers_in(listing))
    envelopes = @machine.trays[at].envelopes

    // The counts differ if the exit's last report was lost.
    reply = @bench.send("RELEASE {label} {envelopes.size}")
    if reply == "ERR count" {
      expect @bench.send("SCRAP {label}").starts_with("OK")
    } else {
      expect reply == "OK mailed={envelopes.size}"
      @mailed.append(envelopes.map(envelope => envelope.contents))
    }
  }

  _ = @machine.trays.remove(at)
}

// Feeds all that's in the hopper, and deals with everything that comes of it.
fn Mailroom.work_shift(edit self) {
  @machine.clear(@dice.below(2) * @dice.below(1_000_000))
  expect @bench.send("START {@machine.cycle}") == "OK"
  @network.start(@machine.cycle)
  while not @machine.is_empty() {
    sightings = @machine.turn(edit @dice)
    @network.carry(edit @dice, edit @bench, sightings)
  }

  @network.drain(edit @dice, edit @bench)
  expect @bench.send("STOP") == "OK"
  @network.stop()
  while not @machine.trays.is_empty() { @clear_tray(0) }
  expect @bench.send("TRAYS") == "OK 0"
  for run in replace(edit @open_runs, []) {
    expect @bench.send("END {run.job} {run.number}").starts_with("OK")
  }
}

// ## A mailing

// Everyone got one envelope, which held their whole letter and nothing else.
fn Mailroom.check_mail(self) {
  received = @mailed.map(envelope => envelope.map(paper => (paper.job, paper.letter, paper.sheet)))
  letters = @jobs.flat_map(job => List.filled_by(job.sheet_counts.size, i => {
    List.filled_by(job.sheet_counts[i], sheet => (job.name, i + 1, sheet + 1))
  }))

  expect received.sorted() == letters.sorted()
}

// Returns the rare events that it went through.
fn check_mailing(seed: Int, most_letters: Int) -> Set<Text> {
  var dice = Dice(seed)
  machine = Machine(edit dice)
  network = Network(edit dice)
  var room = Mailroom { bench: Bench { layout: machine.layout }, dice, machine, network }

  // One job's name begins with another's, and only the name tells their barcodes apart.
  for name in ["j", "j2", "k"].first_items(1 + room.dice.below(3)) {
    room.load_job(name, 1 + room.dice.below(most_letters))
  }

  // Everything is mended for the fourth shift, so there's no need for a fifth.
  for shift in 1..=4 {
    room.work_shift()
    room.dice.has_faults = shift < 3
    for at in 0..room.jobs.size { room.order_reprints(at) }
  }

  room.check_mail()
  for job in room.jobs { expect room.bench.send("FORGET {job.name}") == "OK" }
  room.network.events
}

test "whatever the machine and the network do, everyone gets their own letter once" (seed: u32) {
  set_time_limit(120s)
  _ = check_mailing(seed, most_letters: 25)
}

// A long mailing takes about a second, so there are only a few.
test "everyone gets their own letter once in long mailings, which reach the rare events" {
  set_time_limit(120s)
  var events = Set<Text>()
  for seed in 0..12 { events.add_all(check_mailing(seed, most_letters: 200)) }
  expect events.keys().sorted()
    == ["a camera contradicted itself", "a report came too late", "a report was given up on"]
}
