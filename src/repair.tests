import ./helpers { Server, alter, empty_cycles, first_pull, short_line, whole }

fn rejected(reason: Str, count: Int = 0) -> Text {
  "OK rejected reason={reason} taken_back={count}"
}

test "whole letters are cleared into a hand tray, in any order" {
  var server = Server.stopped("2 1")
  expect server.send("HAND h 2 b7 ?") == "ERR position"
  expect server.send("HAND h 1 b7 a/1/2/1") == "OK cleared"
  for position in [1, 3] {
    expect server.send("HAND h {position} b8 {whole}") == "ERR position"
  }

  expect server.send("HAND h 2 b8 {whole}") == "OK cleared"
  expect server.send("TRAYS") == "OK 1\nh stacked=2 hand"
  expect server.send("LETTER a 1") == "OK complete sheets=2 run=1 tray=h position=2 by=b8"
  expect server.send("BYHAND a") == """
    OK 2
    1 complete tray=h position=2 by=b8
    2 complete tray=h position=1 by=b7
    """
  expect server.send("CANCEL a") == "ERR begun"
  expect server.send("END a 1") == "OK listed=0"
}

test "a hand set needs a tray, a position, a badge and 1 to 200 codes" {
  var server = Server.stopped("2")
  for rest in ["", "h 1", "h 1 b7", "h 0 b7 ?", "h 5001 b7 ?", "h/ 1 b7 ?", "h 1 a/1/1/1 a/1/1/2"] {
    expect server.send("HAND {rest}") == "ERR bad"
  }

  expect server.send("HAND h 1 b7{" ?".repeat(200)}") == rejected("unreadable")
  expect server.send("HAND h 1 b7{" ?".repeat(201)}") == "ERR bad"
}

test "a rejected set makes no tray, and spoils each outstanding print in it, whatever the reason" {
  var server = Server.stopped("2 1")
  (scans, reason, listed) = each(
    ("a/1/1/1 junk", "unreadable", 1),
    ("? a/1/1/2", "unreadable", 1),
    ("z/1/1/1 ?", "unreadable", 0),
    ("z/1/1/1", "unexpected", 0),
    ("z/1/1/1 a/1/2/1", "unexpected", 1),
    ("a/2/2/1", "unexpected", 0),
    ("a/1/1/1", "wrong_sheets", 1),
    ("a/1/1/1 a/1/1/1", "wrong_sheets", 1),
    ("a/1/1/2 a/1/1/1", "wrong_sheets", 1),
    ("a/1/1/1 a/1/1/2 a/1/2/1", "wrong_sheets", 2),
  )
  expect server.send("HAND h 1 b7 {scans}") == rejected(reason)
  expect server.send("TRAYS") == "OK 0"
  expect server.send("STATUS a")
    == "OK runs=1 outstanding={2 - listed} complete=0 listed={listed} mailed=0"
}

test "only the latest print can be made up, and a pulled position isn't reused" {
  var server = Server.stopped("2")
  for request in ["END a 1", "REPRINT a"] { expect server.send(request).starts_with("OK") }
  expect server.send("HAND h 1 b7 {whole}") == rejected("unexpected")
  expect server.send("HAND h 1 b7 a/2/1/1 a/1/1/2") == rejected("wrong_sheets")
  expect server.send("LETTER a 1") == "OK listed sheets=2 run=2"
  expect server.send("HAND h 1 b7 a/2/1/1 a/2/1/2") == "OK cleared"
  expect server.send("HAND h 2 b7 {whole}") == rejected("unexpected")
  expect server.send("PULLED h 1") == "OK"
  expect server.send("BYHAND a") == "OK 0"
  expect server.send("HAND h 1 b7 a/2/1/1 a/2/1/2") == "ERR position"
  expect server.send("HAND h 2 b7 a/2/1/1 a/2/1/2") == "OK cleared"
  expect server.send("RELEASE h 1") == "OK mailed=1"
}

test "a rejected set spoils a print that no camera has read yet, and not its neighbor" {
  var server = Server.started("2 2", short_line)
  expect server.send("HAND h 1 b7 ? a/1/2/2") == rejected("unreadable")
  server.feed("t", [whole, "a/1/2/1 a/1/2/2"])
  expect server.send("PULLS t") == "OK 1\n2 from_front=2 reason=unexpected address=a/1/2/1"
  expect server.send("LETTER a 1") == "OK complete sheets=2 run=1 tray=t position=1 cycle=3"
}

test "a rejected set spoils a reprint only if it has one of that print's own sheets" {
  var server = Server.stopped("2")
  for request in ["END a 1", "REPRINT a"] { expect server.send(request).starts_with("OK") }
  expect server.send("HAND h 1 b7 {whole}") == rejected("unexpected")
  expect server.send("LETTER a 1") == "OK outstanding sheets=2 run=2"
  expect server.send("HAND h 1 b7 a/2/1/1") == rejected("wrong_sheets")
  expect server.send("LETTER a 1") == "OK listed sheets=2 run=2"
  expect server.send("HAND h 1 b7 a/2/1/1 a/2/1/2") == "OK cleared"
}

test "a rejected set takes back a complete print, which can then be repaired" {
  var server = Server.started("2 1")
  server.feed("t", [whole, "!a/1/2/1"])
  expect server.send("HAND h 1 b7 a/1/2/1 a/1/1/2") == rejected("wrong_sheets", 1)
  expect server.send("PULLS t") == first_pull("seen_again")
  expect server.send("HAND h 1 b7 {whole}") == "OK cleared"
  expect server.send("RELEASE t 1") == "ERR pulls"
  expect server.send("PULLED t 1") == "OK"
  expect server.send("LETTER a 1") == "OK complete sheets=2 run=1 tray=h position=1 by=b7"
}

test "each envelope that's taken back counts once, whatever the set is rejected for" {
  var server = Server.with_good_letter()
  for request in ["JOB b 1", "HAND h 1 b7 b/1/1/1"] {
    expect server.send(request).starts_with("OK")
  }

  (last, reason) = each(("?", "unreadable"), ("a/1/1/1", "unexpected"))
  scans = "{whole} b/1/1/1 {last}"
  expect server.send("HAND h 3 b7 {scans}") == "ERR position"
  expect server.send("HAND t 2 b7 {scans}") == "ERR label"
  expect server.send("HAND h 2 b7 {scans}") == rejected(reason, 2)
  expect server.send("PULLS t") == first_pull("seen_again")
  expect server.send("PULLS h") == first_pull("seen_again", "b/1/1/1")
}

test "a whole print waits while any camera's read of it isn't settled" {
  var server = Server.started("2 1", short_line)
  report = each("FEEDER 1 SHEETS {whole}", "INSERTER 2 SEALED a/1/1/2", "EXIT 3 REJECTED a/1/1/1")
  expect server.hear(report) == "accepted"
  expect server.send("HAND h 1 b7 {whole}") == "ERR waiting"
  expect server.send("HAND h 1 b7 a/1/1/1") == rejected("wrong_sheets")
  expect server.send("HAND g 1 b7 a/1/2/1") == "OK cleared"
  expect server.send("STOP") == "OK"
  expect server.send("HAND h 1 b7 {whole}") == "OK cleared"
}

test "a pocket that's settled later takes back a hand envelope, and its tray waits for that" {
  var server = Server.started("2", short_line)
  expect server.send("HAND h 1 b7 {whole}") == "OK cleared"
  expect server.hear("FEEDER 1 SHEETS a/1/1/2") == "accepted"
  expect server.send("RELEASE h 2") == "ERR count"
  expect server.send("RELEASE h 1") == "ERR waiting"
  expect server.send("STOP") == "OK"
  expect server.send("PULLS h") == first_pull("seen_again")
  expect server.send("BYHAND a") == "OK 0"
}

test "an envelope that the exit stacks in a hand tray, at any position, makes it miscounted" {
  var server = Server.started("2")
  expect server.send("JOB b 1 1") == "OK letters=2 sheets=2"
  expect server.send("HAND h 1 b7 {whole}") == "OK cleared"
  place = each("h 1", "h 2", "h 9")
  var all = server.next_datagrams("t", ["b/1/1/1", "b/1/2/1"])
  alter(edit all, "t 2", place)
  server.hear_all(all)

  expect server.send("TRAYS") == "OK 2\nh stacked=1 hand miscounted\nt stacked=1"
  expect server.send("LETTER b 2") == "OK listed sheets=1 run=1"
  for tray in ["t", "h"] {
    expect server.send("HAND {tray} 2 b7 b/1/2/1") == "ERR label"
  }

  expect server.send("RELEASE h 1") == "ERR miscounted"
  expect server.send("SCRAP h") == "OK listed=1"
  expect server.send("HAND h 1 b7 {whole}") == "ERR label"
}

test "a label is refused as soon as the exit reports an envelope under it" {
  var server = Server.started("2 1", short_line)
  expect server.send("HAND h 1 b7 a/1/2/1") == "OK cleared"
  server.hear_all(["EXIT 5 STACKED ? h 1", "EXIT 6 STACKED ? g 1"])
  for place in ["h 2", "g 1", "g 7"] {
    expect server.send("HAND {place} b7 {whole}") == "ERR label"
  }

  expect server.send("RELEASE h 1") == "ERR waiting"
}

test "lifting a letter out of the stack for the bench costs its neighbors" {
  var server = Server.started("1 1 1 1")
  expect server.send("HAND h 1 b7 a/1/2/1") == "OK cleared"
  server.feed("t", ["a/1/1/1", "a/1/3/1", "a/1/4/1"])
  expect server.statuses() == "listed complete listed complete"
}

test "the record of hand work has just one job's hand envelopes, until the job is forgotten" {
  var server = Server.with_good_letter()
  expect server.send("BYHAND") == "ERR bad"
  expect server.send("BYHAND a2") == "ERR missing"
  for request in ["JOB a2 1", "HAND h 1 b7 a2/1/1/1", "RELEASE h 1"] {
    expect server.send(request).starts_with("OK")
  }

  expect server.send("BYHAND a") == "OK 0"
  expect server.send("BYHAND a2") == "OK 1\n1 mailed tray=h position=1 by=b7"
  expect server.send("FORGET a2") == "OK"
  expect server.send("BYHAND a2") == "ERR missing"
  expect server.send("HAND g 1 b7 a2/1/1/1") == rejected("unexpected")
}

test "a rejected set lists its outstanding and complete prints, and counts just the complete ones" {
  var server = Server.stopped("1 1 1 1")

  // This leaves the letters mailed, complete, listed and outstanding.
  for request in ["HAND g 1 b7 a/1/1/1", "RELEASE g 1", "HAND h 1 b7 a/1/2/1", "WASTE a/1/3/1"] {
    expect server.send(request).starts_with("OK")
  }

  expect server.send("HAND h 2 b7 a/1/1/1 a/1/2/9 a/1/3/1 a/1/4/9") == rejected("unexpected", 1)
  expect server.send("STATUS a") == "OK runs=1 outstanding=0 complete=0 listed=3 mailed=1"
}

test "a report that the exit has contradicted holds up neither its label nor its print" {
  var server = Server.started("2", short_line)
  expect server.hear("EXIT 3 STACKED a/1/1/1 h 1") == "accepted"
  expect server.send("HAND h 1 b7 {whole}") == "ERR label"
  expect server.send("HAND g 1 b7 {whole}") == "ERR waiting"
  expect server.hear("EXIT 3 EMPTY") == "conflict"
  expect server.send("HAND h 1 b7 {whole}") == "OK cleared"
}

test "a hand tray's label isn't marked as one once it's spent, though its letters still are" {
  var server = Server.stopped("2")
  for request in ["HAND h 1 b7 {whole}", "RELEASE h 1", "START 1"] {
    expect server.send(request).starts_with("OK")
  }

  server.feed("h", ["?"])
  server.hear_all(empty_cycles(server.next_cycle(), 9))
  expect server.send("TRAYS") == "OK 1\nh stacked=1 miscounted"
  expect server.send("BYHAND a") == "OK 1\n1 mailed tray=h position=1 by=b7"
}
