import ./helpers {
  Server, alter, empty_cycles, first_pull, long_line, saved_row, short_line, withhold,
}

// Tray t holds five envelopes, and the middle three are suspect.
fn server_with_suspects() -> Server {
  var server = Server.started("1 1 1 1 1", long_line)
  server.feed("t", ["a/1/1/1", "a/1/2/1", "?", "a/1/4/1", "a/1/5/1"])
  server
}

test "the envelopes to pull are listed from the back of the tray" {
  var server = server_with_suspects()
  expect server.send("TRAYS") == "OK 1\nt stacked=5"
  expect server.send("PULLS t") == """
    OK 3
    4 from_front=4 reason=unreadable address=a/1/4/1
    3 from_front=3 reason=unreadable address=?
    2 from_front=2 reason=unreadable address=a/1/2/1
    """
}

test "the count from the front leaves out what has been pulled, however often that's confirmed" {
  var server = server_with_suspects()
  for position in [2, 3, 2] { expect server.send("PULLED t {position}") == "OK" }
  expect server.send("PULLS t") == "OK 1\n4 from_front=2 reason=unreadable address=a/1/4/1"
}

test "pulling a cleared envelope lists its letter" {
  var server = server_with_suspects()
  for _ in 0..2 { expect server.send("PULLED t 5") == "OK" }
  expect server.statuses() == "complete listed outstanding listed listed"
}

test "only a position that the stacker has filled can be pulled" {
  var server = server_with_suspects()
  expect server.send("PULLED t 6") == "ERR missing"
  expect server.send("PULLED u 1") == "ERR missing"
  expect server.send("PULLED t 0") == "ERR bad"
  expect server.send("PULLS u") == "ERR missing"
}

test "an envelope whose exit report never came has to be pulled" {
  var server = Server.started("1 1 1")
  var all = server.next_datagrams("t", ["a/1/1/1", "a/1/2/1", "a/1/3/1"])
  _ = withhold(edit all, "STACKED a/1/2/1")
  server.hear_all(all)

  expect server.send("PULLS t") == "ERR waiting"
  expect server.send("STOP") == "OK"
  expect server.send("PULLS t") == "OK 1\n2 from_front=2 reason=unreported address=?"
  expect server.statuses() == "complete listed complete"
}

test "a tray whose label is used again before it leaves has no positions to trust" {
  var server = server_with_suspects()
  server.feed("t", ["?"])
  expect server.send("TRAYS") == "OK 1\nt stacked=5 miscounted"
  expect server.send("PULLS t") == "ERR miscounted"
  expect server.send("PULLED t 2") == "ERR miscounted"
}

test "a tray is released once nothing is left to pull, and the counts agree" {
  var server = server_with_suspects()
  for position in [4, 3, 2] {
    for count in 0..=5 { expect server.send("RELEASE t {count}") == "ERR pulls" }
    expect server.send("PULLED t {position}") == "OK"
  }

  for count in [0, 1, 3, 5] { expect server.send("RELEASE t {count}") == "ERR count" }
  expect server.send("RELEASE t 2") == "OK mailed=2"
  expect server.send("LETTER a 5") == "OK mailed sheets=1 run=1 tray=t position=5 cycle=8"
  expect server.statuses() == "mailed listed outstanding listed mailed"
  for request in ["RELEASE t 2", "SCRAP t", "PULLED t 1"] {
    expect server.send(request) == "ERR missing"
  }
}

test "a tray can't leave while an envelope in it hasn't been judged" {
  var server = Server.started("1")
  server.feed("t", ["a/1/1/1"])
  expect server.hear("EXIT {server.next_cycle()} STACKED ? t 2") == "accepted"
  for request in ["RELEASE t 1", "SCRAP t"] { expect server.send(request) == "ERR waiting" }
}

test "scrapping a tray lists its letters, and spends its label" {
  var server = server_with_suspects()
  server.feed("t", ["?"])
  expect server.send("RELEASE t 2") == "ERR miscounted"
  expect server.send("SCRAP t") == "OK listed=2"
  expect server.statuses() == "listed listed outstanding listed listed"

  expect server.send("JOB b 1") == "OK letters=1 sheets=1"
  server.feed("t", ["b/1/1/1"])
  expect server.send("RELEASE t 1") == "ERR miscounted"
}

test "releasing a tray leaves alone one whose name begins the same way" {
  var server = Server.started("1")
  server.feed("t1", ["a/1/1/1"])
  server.feed("t10", ["?"])
  expect server.send("RELEASE t1 1") == "OK mailed=1"
  expect server.send("PULLS t10") == first_pull("unreadable", "?")
}

// Tray t had two envelopes, and was scrapped before the exit's report of the second arrived.
fn server_with_late_report() -> Server {
  var server = Server.started("1 1")
  var all = server.next_datagrams("t", ["a/1/1/1", "a/1/2/1"])
  late = withhold(edit all, "STACKED a/1/2/1")
  server.hear_all(all)

  expect server.send("RELEASE t 2") == "ERR count"
  expect server.send("SCRAP t") == "OK listed=1"
  expect server.hear(late) == "accepted"
  server
}

test "an envelope that's reported after its tray was scrapped doesn't complete its letter" {
  var server = server_with_late_report()
  expect server.statuses() == "listed listed"
  expect server.send("TRAYS") == "OK 1\nt stacked=2 miscounted"
  expect server.send("SCRAP t") == "OK listed=0"

  expect server.send("REPRINT a") == "OK run=2"
  server.feed("u", ["a/2/1/1", "a/2/2/1"])
  expect server.send("RELEASE u 2") == "OK mailed=2"
}

test "an envelope from a scrapped tray can't vouch for one in the next tray with that label" {
  var server = server_with_late_report()

  // The new tray has two letters in its second envelope, and the exit's first two reports are lost.
  var all = server.next_datagrams("t", ["b/1/1/1", "b/1/2/1 b/1/3/1", "b/1/4/1"])
  for place in ["t 1", "t 2"] { _ = withhold(edit all, place) }
  server.hear_all(all)

  expect server.send("STOP") == "OK"
  for position in [3, 1] { _ = server.send("PULLED t {position}") }
  expect server.send("RELEASE t 1") == "ERR miscounted"
}

test "a tray with a new label may lose its first report" {
  var server = Server.started("1")
  var all = server.next_datagrams("t", ["?"])
  alter(edit all, "t 1", "t 2")
  server.hear_all(all)
  expect server.send("TRAYS") == "OK 1\nt stacked=2"
}

test "a label that old data has as scrapped serves once more, if it begins at position 1" {
  var server = Server.started("1")
  server.state.trays.scrapped.put("t", ())
  (place, reply) = each(("t 1", "OK mailed=1"), ("t 2", "ERR miscounted"))
  var all = server.next_datagrams("t", ["a/1/1/1"])
  alter(edit all, "t 1", place)
  server.hear_all(all)
  expect server.send("RELEASE t 1") == reply

  server.feed("t", ["?"])
  expect server.send("PULLS t") == "ERR miscounted"
}

// Tray t had two envelopes. The second was taken out and the tray released, before the exit's
// report of it arrived.
fn server_released_early() -> Server {
  var server = Server.started("1 1", short_line)
  var all = server.next_datagrams("t", ["a/1/1/1", "a/1/2/1"])
  late = withhold(edit all, "STACKED a/1/2/1")
  server.hear_all(all + empty_cycles(5, 7))  // Later reports overtake it.
  expect server.send("RELEASE t 1") == "OK mailed=1"
  expect server.hear(late) == "accepted"
  server
}

test "an envelope that's reported after its tray was released lists its letter, and no other" {
  var server = server_released_early()
  expect server.send("TRAYS") == "OK 1\nt stacked=2 miscounted"
  expect server.send("LETTER a 2") == "OK listed sheets=1 run=1"
  expect server.send("SCRAP t") == "OK listed=0"
  expect server.send("LETTER a 1") == "OK mailed sheets=1 run=1 tray=t position=1 cycle=3"
}

test "an envelope from a released tray can't vouch for one in the next tray with that label" {
  var server = server_released_early()
  expect server.send("JOB b 1 1 1") == "OK letters=3 sheets=3"
  var all = server.next_datagrams("t", ["b/1/1/1", "b/1/2/1 b/1/3/1"])
  for place in ["t 1", "t 2"] { _ = withhold(edit all, place) }
  server.hear_all(all)
  expect server.send("STOP") == "OK"
  replies = ["PULLS t", "PULLED t 1", "RELEASE t 1"].map(request => server.send(request))
  expect replies == ["ERR miscounted", "ERR miscounted", "ERR miscounted"]
}

test "a scrap spends its label, and one that's refused doesn't" {
  var server = Server.with_good_letter()
  expect server.send("SCRAP t") == "OK listed=1"
  expect server.send("REPRINT a") == "OK run=2"
  server.feed("t", ["a/2/1/1 a/2/1/2"])
  expect server.send("PULLS t") == "ERR miscounted"
  expect server.send("SCRAP t") == "OK listed=0"
  expect server.send("SCRAP u") == "ERR missing"
  expect server.send("REPRINT a") == "OK run=3"
  server.feed("u", ["a/3/1/1 a/3/1/2"])
  expect server.send("RELEASE u 1") == "OK mailed=1"
}

test "a tray can go on filling after its release is refused" {
  var server = Server.with_good_letter()
  expect server.send("RELEASE t 2") == "ERR count"
  expect server.send("JOB b 1") == "OK letters=1 sheets=1"
  var all = server.next_datagrams("t", ["b/1/1/1"])
  alter(edit all, "t 1", "t 2")
  server.hear_all(all)
  expect server.send("RELEASE t 2") == "OK mailed=2"
}

test "a release waits while any camera's read of one of its prints isn't settled" {
  var server = Server.with_good_letter()
  (heading, report) = each(
    ("FEEDER 10", "SHEETS a/1/1/2"),
    ("INSERTER 11", "SEALED a/1/1/2"),
    ("EXIT 12", "REJECTED a/1/1/2"),
    ("EXIT 12", "STACKED a/1/1/1 u 1"),
  )
  expect server.hear("{heading} {report}") == "accepted"
  var others = empty_cycles(10, 12)
  _ = withhold(edit others, heading)
  for text in others {
    expect server.send("RELEASE t 2") == "ERR count"
    expect server.send("RELEASE t 1") == "ERR waiting"
    expect server.hear(text) == "accepted"
  }

  expect server.send("RELEASE t 1") == "ERR pulls"
}

test "a release doesn't wait for another job, run or letter, or for an unreadable sheet" {
  var server = Server.with_good_letter()
  expect server.hear("FEEDER 10 SHEETS b/1/1/1 a/2/1/1 a/1/2/1 ?") == "accepted"
  expect server.send("RELEASE t 1") == "OK mailed=1"
}

test "a release doesn't wait for a print that's been pulled from its tray" {
  var server = Server.started("1 1")
  server.feed("t", ["a/1/1/1", "a/1/2/1"])
  expect server.hear("FEEDER {server.next_cycle()} SHEETS a/1/2/1") == "accepted"
  expect server.send("RELEASE t 2") == "ERR waiting"
  expect server.send("PULLED t 2") == "OK"
  expect server.send("RELEASE t 1") == "OK mailed=1"
}

test "a release doesn't wait for a read that its camera has contradicted" {
  var server = Server.with_good_letter()
  expect server.hear("FEEDER 10 SHEETS a/1/1/2") == "accepted"
  expect server.hear("FEEDER 10 EMPTY") == "conflict"
  expect server.send("RELEASE t 1") == "OK mailed=1"
}

test "a position that an earlier build saved keeps its print" {
  address = codes.parse_code("a/1/1/1") else panic("it's a barcode")
  expect saved_row<Slot>("c11af483076439b508f201014161") == :cleared(address.print)
  expect saved_row<Slot>("c2ba3cc00f66c1c595824006641c83076439b508f20102416101")
    == :suspect(:double_feed, codes.parse_read("a/1/2/1"))
}
