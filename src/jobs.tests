import ./helpers { Server, first_pull, long_line, whole, withhold }

// Letters 1 and 3 were rejected, and have been ordered again as run 2.
fn server_with_reprints() -> Server {
  var server = Server.started("2 1 1")
  server.feed("t", ["!{whole}", "a/1/2/1", "!a/1/3/1"])
  expect server.send("REPRINTS a") == "OK 2\n1 sheets=2\n3 sheets=1"
  expect server.send("REPRINT a") == "OK run=2"
  server
}

test "a reprint completes its letter" {
  var server = server_with_reprints()
  expect server.send("RUN a 2") == "OK 2\n1 sheets=2\n3 sheets=1"
  server.feed("u", ["a/2/1/1 a/2/1/2", "a/2/3/1"])
  expect server.send("RELEASE u 2") == "OK mailed=2"
  expect server.send("STATUS a") == "OK runs=2 outstanding=0 complete=1 listed=0 mailed=2"
  expect server.send("RUN a 2") == "OK 0"
}

test "nothing that happens to an earlier print lists a letter whose reprint is outstanding" {
  var server = server_with_reprints()
  server.feed("u", [whole, "?", "!a/1/3/1"])
  expect server.send("END a 1") == "OK listed=0"
  expect server.send("SCRAP u") == "OK listed=0"
  expect server.send("STOP") == "OK"
  expect server.send("REPRINTS a") == "OK 0"
  expect server.send("REPRINT a") == "ERR nothing"
}

test "an earlier print that turns up whole has to be pulled" {
  var server = Server.started("1")
  expect server.send("END a 1") == "OK listed=1"
  if each(false, true) { expect server.send("REPRINT a") == "OK run=2" }
  server.feed("t", ["a/1/1/1"])
  expect server.send("PULLS t") == first_pull("unexpected", "a/1/1/1")
}

test "a reprint that's spoiled or never seen is listed again" {
  var server = server_with_reprints()
  server.feed("u", ["a/2/1/1 a/1/1/2"])
  expect server.send("REPRINTS a") == "OK 1\n1 sheets=2"
  expect server.send("REPRINT a") == "OK run=3"
  expect server.send("END a 2") == "OK listed=1"
  expect server.send("REPRINTS a") == "OK 1\n3 sheets=1"
  expect server.send("LETTER a 1") == "OK outstanding sheets=2 run=3"
}

test "a run can't be ended while one of its sheets is on the line" {
  var server = Server.started("1", long_line)
  expect server.hear("FEEDER 1 SHEETS a/1/1/1") == "accepted"
  for cycle in 1..=4 {
    expect server.send("END a 1") == "ERR waiting"
    if cycle > 1 { _ = server.hear("FEEDER {cycle} EMPTY") }
    for station in ["INSERTER", "EXIT"] { _ = server.hear("{station} {cycle} EMPTY") }
  }

  expect server.statuses() == "listed"
  expect server.send("END a 1") == "OK listed=0"
}

test "a reprint that only the inserter or the exit has reported so far isn't listed again" {
  var server = Server.started("1")
  expect server.send("END a 1") == "OK listed=1"
  expect server.send("REPRINT a") == "OK run=2"

  var all = server.next_datagrams("t", ["a/2/1/1"])
  late = [withhold(edit all, "SHEETS"), withhold(edit all, each("SEALED", "STACKED"))]
  server.hear_all(all)
  expect server.send("END a 2") == "ERR waiting"
  server.hear_all(late)
  expect server.send("END a 2") == "OK listed=0"
  expect server.statuses() == "complete"
}

test "a run waits for any sheet with its job and number, and a hand set only for its own print" {
  var server = Server.stopped("1 1")
  for request in ["JOB b 1", "WASTE a/1/1/1", "REPRINT a", "START 1"] {
    expect server.send(request).starts_with("OK")
  }

  // Job b has no letter 7.
  expect server.hear("FEEDER 1 SHEETS a/2/1/1 b/1/7/1") == "accepted"
  for request in ["END a 2", "END b 1"] { expect server.send(request) == "ERR waiting" }
  expect server.send("END a 1") == "OK listed=1"
  expect server.send("HAND h 1 b7 b/1/1/1") == "OK cleared"
}

test "a job or a run that doesn't exist is missing" {
  var server = Server.started("1")
  request = each("STATUS b", "REPRINTS b", "REPRINT b", "RUN b 1", "END b 1", "RUN a 2", "END a 2")
  expect server.send(request) == "ERR missing"
}

test "a job is forgotten only once it's all mailed, and its name stays taken" {
  var server = Server.started("1")
  expect server.send("FORGET a") == "ERR unfinished"
  server.feed("t", ["a/1/1/1"])
  expect server.send("FORGET a") == "ERR unfinished"
  expect server.send("RELEASE t 1") == "OK mailed=1"
  expect server.send("CANCEL a") == "ERR begun"
  expect server.send("FORGET a") == "OK"
  for request in ["STATUS a", "CANCEL a", "LETTER a 1"] {
    expect server.send(request) == "ERR missing"
  }

  expect server.send("JOB a 1") == "ERR exists"
}

test "a wrong job list can be replaced, until a letter is complete or reprinted" {
  var server = Server.started("1")
  server.feed("t", [whole])
  expect server.send("CANCEL a") == "OK"
  expect server.send("JOB a 2") == "OK letters=1 sheets=2"

  server.feed("u", [whole])
  expect server.send("CANCEL a") == "ERR begun"
  expect server.send("SCRAP u") == "OK listed=1"
  expect server.send("REPRINT a") == "OK run=2"
  expect server.send("CANCEL a") == "ERR begun"
}
