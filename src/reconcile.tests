import ./helpers {
  Server, alter, datagrams, empty_cycles, empty_pocket, first_pull, long_line, short_line, whole,
  withhold,
}
import ./judge { Fault, Layout }
import ./machine { Dice, Machine }

test "a clean run completes every letter, and records where it went" {
  var server = Server.started("2 1 3", long_line)
  server.feed("t", [whole, "a/1/2/1", "a/1/3/1 a/1/3/2 a/1/3/3"])
  expect server.statuses() == "complete complete complete"
  expect server.send("LETTER a 3") == "OK complete sheets=3 run=1 tray=t position=3 cycle=6"
}

test "a rejected envelope's letter is listed, and its neighbors are cleared" {
  var server = Server.started("1 1 1", long_line)
  server.feed("t", ["a/1/1/1", "!a/1/2/1", "a/1/3/1"])
  expect server.statuses() == "complete listed complete"
  expect server.send("LETTER a 3") == "OK complete sheets=1 run=1 tray=t position=2 cycle=6"
}

test "an unreadable sheet spoils the envelopes beside it, even if its own is rejected" {
  var server = Server.started("1 1 2 1 1")
  server.feed("t", ["a/1/1/1", "a/1/2/1", "!a/1/3/1 ?", "a/1/4/1", "a/1/5/1"])
  expect server.statuses() == "complete listed listed listed complete"
}

test "two letters in one envelope are both spoiled" {
  var server = Server.started("1 1 1 1")
  server.feed("t", ["a/1/1/1", "a/1/2/1 a/1/3/1", "a/1/4/1"])
  expect server.statuses() == "complete listed listed complete"
}

test "a letter that vanishes spoils both envelopes that could be hiding it" {
  var server = Server.started("1 1 1 1 1")
  server.feed("t", ["a/1/1/1", "a/1/2/1", "a/1/4/1", "a/1/5/1"])
  expect server.statuses() == "complete listed outstanding listed complete"
}

test "a second copy of a letter isn't cleared, and takes back the first" {
  var server = Server.started("1")
  server.feed("t", [
    "a/1/1/1",
    empty_pocket,
    "a/1/1/1",
    empty_pocket,
    "other/1/1/1",
    empty_pocket,
    "a/1/2/1",
  ])
  expect server.send("LETTER a 1") == "OK listed sheets=1 run=1"
  expect server.state.trays.slot("t", 1) is :suspect(:seen_again, _)
  for position in 2..=4 {
    expect server.state.trays.slot("t", position) is :suspect(:unexpected, _)
  }
}

test "no envelope is cleared into a tray whose count has gone back" {
  var server = Server.started("1 1 1")
  var all = server.next_datagrams("t", ["a/1/1/1", "a/1/2/1", "a/1/3/1"])
  alter(edit all, "t 2", "t 1")
  server.hear_all(all)
  expect server.statuses() == "complete listed listed"
  expect server.state.trays.trays.get("t")?.is_miscounted == true
}

fn expect_same_records(after: State, before: State) {
  expect after.jobs.letters.all().to_list() == before.jobs.letters.all().to_list()
  expect after.trays.trays.all().to_list() == before.trays.trays.all().to_list()
  expect after.trays.slots.all().to_list() == before.trays.slots.all().to_list()
}

test "empty cycles change no record, whatever became of the last pockets" {
  var server = Server.started("2 1")
  server.feed("t", [
    each(whole, "!{whole}", "a/1/1/1", "?"),
    each("a/1/2/1", "!a/1/2/1", "a/1/1/2", "?"),
  ])
  before = copy server.state
  server.hear_all(empty_cycles(server.next_cycle(), 15))
  expect_same_records(server.state, before)
}

test "no datagram changes anything when it's repeated, however much later" {
  var server = Server.started("1 1 1 1")
  all = server.next_datagrams("t", [
    "a/1/1/1",
    "!a/1/2/1",
    "a/1/3/1",
    "a/1/4/1",
    empty_pocket,
    empty_pocket,
    "?",
  ])
  for at, text in all {
    expect server.hear(text) == "accepted"
    before = copy server.state
    for repeated in all[..at + 1] {
      expect server.hear(repeated) is "accepted" | "ERR late"
      expect server.state.line.shift == before.line.shift
      expect_same_records(server.state, before)
    }
  }
}

test "a contradiction spoils the envelopes that are still on the line, and none that's been judged" {
  var server = Server.started("1 1 1 1 1", long_line)
  for text in server.next_datagrams("t", ["a/1/1/1", "a/1/2/1", "a/1/3/1", "a/1/4/1", "a/1/5/1"]) {
    expect server.hear(text) == "accepted"
    if text.starts_with("EXIT 4") { expect server.hear("INSERTER 3 JAM") == "conflict" }
  }

  expect server.statuses() == "complete listed listed listed complete"
}

test "new distances take effect at the next start, and not before" {
  var server = Server.started("1", long_line)
  server.layout = short_line
  server.feed("t", ["a/1/1/1"])
  expect server.statuses() == "complete"
  for request in ["STOP", "START 1"] { expect server.send(request) == "OK" }
  expect server.state.line.shift?.layout == server.layout
}

test "a letter isn't complete if one of its sheets shows up in the envelope beside it" {
  var server = Server.started("2", long_line)
  (cycle, sheet) = (each(3, 5), each("a/1/1/2", "?"))
  var all = server.next_datagrams("t", [empty_pocket, whole, empty_pocket])
  alter(edit all, "INSERTER {cycle} EMPTY", "INSERTER {cycle} SEALED {sheet}")
  server.hear_all(all)
  expect server.statuses() == "listed"
}

test "an address sheet that has left its pocket spoils the envelopes on both sides" {
  var server = Server.started("1 1 2 1 1")
  var all =
    server.next_datagrams("t", ["a/1/1/1", "a/1/2/1", "!a/1/3/1 a/1/3/2", "a/1/4/1", "a/1/5/1"])
  alter(edit all, "SEALED a/1/3/1", "SEALED a/1/3/2")
  server.hear_all(all)
  expect server.statuses() == "complete listed listed listed complete"
}

test "a sheet that vanishes between the feeder and the inserter spoils the envelope ahead of it" {
  var server = Server.started("1 1", long_line)
  var all = server.next_datagrams("t", ["a/1/1/1", empty_pocket])
  alter(edit all, "FEEDER 2 EMPTY", "FEEDER 2 SHEETS a/1/2/1")
  server.hear_all(all)
  expect server.send("RELEASE t 1") == "ERR pulls"
}

test "an envelope waits for the exit to read the one behind it, if the inserter couldn't" {
  var server = Server.started("1 2", long_line)
  var all = server.next_datagrams("t", ["a/1/1/1", "!a/1/2/1 a/1/2/2"])
  alter(edit all, "SEALED a/1/2/1", "SEALED ?")
  _ = withhold(edit all, "EXIT 5")
  server.hear_all(all)

  expect server.send("LINE") == "OK running cycle=4 awaiting=EXIT"
  expect server.send("RELEASE t 1") == "ERR waiting"
  (sheet, reply) = each(("a/1/2/1", "OK mailed=1"), ("a/1/2/2", "ERR pulls"))
  expect server.hear("EXIT 5 REJECTED {sheet}") == "accepted"
  expect server.send("RELEASE t 1") == reply
}

test "an envelope is taken back when its sheet is read in a window beyond the drift" {
  var server = Server.started("2 1 1")
  var all = server.next_datagrams("t", [whole, "a/1/2/1", "a/1/3/1"])
  for word in ["SEALED", "STACKED"] { alter(edit all, "{word} a/1/3/1", "{word} a/1/1/2") }
  server.hear_all(all)

  expect server.send("PULLS t") == """
    OK 3
    3 from_front=3 reason=mismatch address=a/1/1/2
    2 from_front=2 reason=stray_sheet address=a/1/2/1
    1 from_front=1 reason=seen_again address=a/1/1/1
    """
  for position in [3, 2] { expect server.send("PULLED t {position}") == "OK" }
  expect server.send("RELEASE t 1") == "ERR pulls"
  expect server.send("REPRINTS a") == "OK 3\n1 sheets=2\n2 sheets=1\n3 sheets=1"
}

test "a stop takes back an envelope whose sheet is on the line again" {
  var server = Server.with_good_letter()
  expect server.hear("FEEDER 10 SHEETS a/1/1/2") == "accepted"
  expect server.send("STOP") == "OK"
  expect server.send("PULLS t") == first_pull("seen_again")
  expect server.send("LETTER a 1") == "OK listed sheets=2 run=1"
  expect server.send("SCRAP t") == "OK listed=0"
}

test "one camera's read takes an envelope back, whatever becomes of the later pocket" {
  var server = Server.with_good_letter()
  (heading, report) = each(
    ("FEEDER 10", "SHEETS ? other/1/1/1 a/1/1/9"),
    ("INSERTER 11", "SEALED a/1/1/2"),
    ("EXIT 12", "REJECTED a/1/1/2"),
    ("EXIT 12", "STACKED a/1/1/1 u 1"),
  )
  var all = empty_cycles(10, 12)
  alter(edit all, "{heading} EMPTY", "{heading} {report}")
  server.hear_all(all)
  expect server.send("PULLS t") == first_pull("seen_again")
  expect server.send("LETTER a 1") == "OK listed sheets=2 run=1"
}

test "an envelope is taken back from a miscounted tray, whose scrapping then spares the reprint" {
  var server = Server.with_good_letter()
  server.feed("t", ["a/1/1/2"])
  expect server.send("PULLS t") == "ERR miscounted"
  expect server.send("REPRINT a") == "OK run=2"
  expect server.send("SCRAP t") == "OK listed=0"
  expect server.send("LETTER a 1") == "OK outstanding sheets=2 run=2"
}

test "a sheet from another run of the letter takes nothing back" {
  var server = Server.with_good_letter()
  expect server.send("PULLED t 1") == "OK"
  expect server.send("REPRINT a") == "OK run=2"
  var all = server.next_datagrams("t", ["a/2/1/1 a/2/1/2"])
  alter(edit all, "t 1", "t 2")
  server.hear_all(all)
  server.feed("t", ["!a/1/1/2"])
  expect server.send("PULLS t") == "OK 0"
  expect server.send("RELEASE t 1") == "OK mailed=1"
}

test "a mailed letter stays mailed when its sheets turn up again" {
  var server = Server.with_good_letter()
  expect server.send("RELEASE t 1") == "OK mailed=1"
  server.feed("u", [whole])
  expect server.send("LETTER a 1") == "OK mailed sheets=2 run=1 tray=t position=1 cycle=3"
  expect server.send("PULLS u") == first_pull("unexpected")
}

// ## The sets after a jam

// Job a has two letters of one sheet. Cycles 1 to 299 have been empty, but for one station's report
// in cycle 2, which never arrives if it's none.
fn server_after_pause(station: Str, report: Str?) -> Server {
  var server = Server.started("1 1", short_line)
  if report is some(word) { server.hear_all(["{station} 2 {word}"]) }
  var pause = empty_cycles(1, 299)
  _ = withhold(edit pause, "{station} 2")
  server.hear_all(pause)
  server
}

const two_letters: List<Text> = datagrams(300, "t", ["a/1/1/1", "a/1/2/1"], short_line)

test "the first set after a jam or a lost report has to be pulled, however long the pause" {
  station = each("FEEDER", "INSERTER")
  reason = each("jam", "lost_report")
  var server = server_after_pause(station, if reason == "jam" { "JAM" } else { none })
  server.hear_all(two_letters)
  expect server.send("PULLS t") == first_pull(reason)
}

test "a report that's contradicted after the line has gone past it still costs the next set" {
  var server = Server.started("1 1", short_line)
  server.hear_all(empty_cycles(1, 4))
  expect server.hear("INSERTER 2 JAM") == "conflict"
  server.hear_all(empty_cycles(5, 299) + two_letters)
  expect server.send("PULLS t") == first_pull("lost_report")
}

test "a jam at the exit costs no later set" {
  var server = server_after_pause("EXIT", "JAM")
  server.hear_all(two_letters)
  expect server.send("PULLS t") == "OK 0"
}

test "a jam costs no set after the next start" {
  var server = server_after_pause("INSERTER", "JAM")
  for request in ["STOP", "START 300"] { expect server.send(request) == "OK" }
  server.hear_all(two_letters)
  expect server.send("PULLS t") == "OK 0"
}

test "a jam costs as many sets as the drift, even with empty cycles between them" {
  var server = Server.started("1 1 1", Layout { to_inserter: 3, to_exit: 5, drift: 2 })
  pockets = ["a/1/1/1", empty_pocket, "a/1/2/1", "a/1/3/1"]
  var all = empty_cycles(1, 3) + datagrams(4, "t", pockets, server.layout)
  alter(edit all, "FEEDER 2 EMPTY", "FEEDER 2 JAM")
  server.hear_all(all)
  expect server.send("PULLS t") == """
    OK 2
    2 from_front=2 reason=jam address=a/1/2/1
    1 from_front=1 reason=jam address=a/1/1/1
    """
}

// The feeder or the inserter jammed in this cycle, or its report was lost.
data Mishap { cycle: Int, fault: Fault }

// What mishaps cost the pocket that was fed in one cycle. `sets` has each cycle whose SHEETS is on
// record.
fn cost_of(mishaps: [Mishap], sets: [Int], fed: Int, layout: Layout) -> Fault? {
  reaching = mishaps.filter(mishap => {
    next_sets = sets.filter(cycle => cycle > mishap.cycle)
    fed - layout.drift <= mishap.cycle <= fed + layout.to_inserter
      or next_sets.first_items(layout.drift).has(fed)
  })

  if reaching.any(mishap => mishap.fault is :jam) { :jam } else { reaching.first()?.fault }
}

test "however the feeder pauses, jams and lost reports cost just the sets that they should" (
  seed: u32,
) {
  var dice = Dice(seed)
  layout = Machine(edit dice).layout
  var server = Server.started("1 ".repeat(20), layout)
  var pockets = List<Text>(), feedings = List<Int>()
  for letter in 1..=20 {
    pockets.grow_by(dice.below([1, 3, 20][dice.below(3)]), empty_pocket)
    feedings.push(server.next_cycle() + pockets.size)
    pockets.push("a/1/{letter}/1")
  }

  var mishaps = List<Mishap>(), sets = List<Int>()
  for text in server.next_datagrams("t", pockets.map(pocket => pocket[..])) {
    datagram = reports.parse(text) else panic("{text} has no heading")
    cycle = datagram.cycle
    if datagram.station is :exit or not dice.one_in(30) {
      server.hear_all([text])
      if datagram.report is some(:sheets(_)) { sets.push(cycle) }
      continue
    }

    // The camera says nothing, reports a jam, or contradicts itself.
    versions: List<Text> = ["{datagram.station.word} {cycle} JAM", text]
    sent = versions.first_items(dice.below(3))
    for version in sent { _ = server.hear(version) }
    mishaps.push(Mishap { cycle, fault: if sent.size == 1 { :jam } else { :lost_report } })
  }

  expect server.send("STOP") == "OK"
  for at, fed in feedings {
    cost: Fault? = match server.state.trays.slot("t", at + 1) {
      :suspect(fault, _) if fault is :jam | :lost_report => fault
      else => none
    }

    expect cost == cost_of(mishaps, sets, fed, layout)
  }
}

// ## A jump in the counter

// Sends each datagram in turn, and then resends those that were ahead for as long as that helps.
fn Server.hear_with_retries(edit self, texts: [Text]) {
  var ahead = List<Text>()
  for text in texts {
    reply = @hear(text)
    if reply == "ERR ahead" { ahead.push(text) } else { expect reply == "accepted" }
  }

  if ahead.size < texts.size { @hear_with_retries(ahead) }
}

// The cycles in which job a's 120 letters of one sheet go through the short line.
fn long_run(first_cycle: Int) -> List<Text> {
  pockets = List.filled_by(120, at => "a/1/{at + 1}/1")
  datagrams(first_cycle, "t", pockets.map(pocket => pocket[..]), short_line)
}

test "the line carries on after the counter jumps by up to 10,000" {
  var server = Server.started("1 ".repeat(120), short_line)
  server.hear_with_retries(long_run(each(9902, 9951, 10_001)))
  expect server.send("STATUS a") == "OK runs=1 outstanding=0 complete=119 listed=1 mailed=0"
  expect server.send("PULLS t") == first_pull("lost_report")
}

test "one wild cycle number from each camera costs no other report" {
  var server = Server.started("1 1", short_line)
  server.hear_all(empty_cycles(9951, 9951))
  expect server.hear("EXIT 20001 EMPTY") == "ERR ahead"
  expect server.send("LINE") == "OK running cycle=1 awaiting=FEEDER,INSERTER,EXIT"
  server.feed("t", ["a/1/1/1", "a/1/2/1"])
  expect server.send("RELEASE t 2") == "OK mailed=2"
}
