import ./helpers { Server, first_pull, good_letter, short_line, whole }

test "a ruined sheet needs a barcode from a known run and letter, with any sheet's number" {
  var server = Server.stopped("2")
  for request in ["WASTE", "WASTE ?", "WASTE {whole}", "WASTE a/1/1/100"] {
    expect server.send(request) == "ERR bad"
  }

  for code in ["z/1/1/1", "a/2/1/1", "a/1/2/1"] {
    expect server.send("WASTE {code}") == "ERR missing"
  }

  expect server.send("REPRINTS a") == "OK 0"
  expect server.send("WASTE a/1/1/9") == "OK listed=1"
  expect server.send("CANCEL a") == "OK"
}

test "a wasted print that's fed later has to be pulled" {
  var server = Server.started("2")
  expect server.send("WASTE a/1/1/1") == "OK listed=1"
  server.hear_all(good_letter())
  expect server.send("PULLS t") == first_pull("unexpected")
  expect server.send("LETTER a 1") == "OK listed sheets=2 run=1"
}

test "a print that's wasted while it's on the line has to be pulled, and its neighbor doesn't" {
  var server = Server.started("2 1", short_line)
  all = server.next_datagrams("t", [whole, "a/1/2/1"])
  server.hear_all(all[..1])
  expect server.send("WASTE a/1/1/2") == "OK listed=1"
  server.hear_all(all[1..])
  expect server.send("PULLS t") == first_pull("unexpected")
  expect server.send("LETTER a 2") == "OK complete sheets=1 run=1 tray=t position=2 cycle=4"
}

test "a print that's wasted by mistake can be saved at the bench" {
  var server = Server.stopped("2")
  expect server.send("WASTE a/1/1/1") == "OK listed=1"
  expect server.send("HAND h 1 b7 {whole}") == "OK cleared"
  expect server.send("REPRINTS a") == "OK 0"
  expect server.send("RELEASE h 1") == "OK mailed=1"
  expect server.send("FORGET a") == "OK"
  for request in ["BYHAND a", "WASTE a/1/1/1"] { expect server.send(request) == "ERR missing" }
}

// Job a's only letter is complete at the front of tray t.
fn server_with_envelope(is_hand: Bool) -> Server {
  if not is_hand { return Server.with_good_letter() }
  var server = Server.stopped("2")
  expect server.send("HAND t 1 b7 {whole}") == "OK cleared"
  server
}

test "a ruined sheet takes back its print's envelope, and pulling that spares the reprint" {
  var server = server_with_envelope(is_hand: each(false, true))
  expect server.send("WASTE a/1/1/2") == "OK listed=1"
  expect server.send("WASTE a/1/1/2") == "OK listed=0"
  expect server.send("PULLS t") == first_pull("seen_again")
  expect server.send("RELEASE t 1") == "ERR pulls"
  expect server.send("REPRINT a") == "OK run=2"
  expect server.send("PULLED t 1") == "OK"
  expect server.send("LETTER a 1") == "OK outstanding sheets=2 run=2"
}

test "a ruined sheet lists a letter that's complete in a miscounted tray" {
  var server = Server.with_good_letter()
  server.feed("t", ["?"])
  expect server.send("PULLS t") == "ERR miscounted"
  expect server.send("WASTE a/1/1/2") == "OK listed=1"
  expect server.send("SCRAP t") == "OK listed=0"
}

test "a ruined sheet leaves a mailed letter mailed" {
  var server = server_with_envelope(is_hand: each(false, true))
  expect server.send("RELEASE t 1") == "OK mailed=1"
  expect server.send("WASTE a/1/1/2") == "OK listed=0"
  expect server.send("STATUS a") == "OK runs=1 outstanding=0 complete=0 listed=0 mailed=1"
}

test "only a reprint's own sheet lists it again, whether it's outstanding or complete" {
  var server = Server.started("1 1")
  expect server.send("WASTE a/1/1/1") == "OK listed=1"
  expect server.send("REPRINT a") == "OK run=2"
  if each(false, true) { server.feed("t", ["a/2/1/1"]) }

  // The second letter wasn't in run 2.
  for code in ["a/1/1/1", "a/2/2/1"] { expect server.send("WASTE {code}") == "OK listed=0" }
  expect server.send("REPRINTS a") == "OK 0"
  expect server.send("WASTE a/2/1/1") == "OK listed=1"
  expect server.send("LETTER a 1") == "OK listed sheets=1 run=2"
}

test "a job that's canceled and loaded again has no spoiled print" {
  var server = Server.stopped("2")
  for request in [each("WASTE a/1/1/2", "HAND h 1 b7 a/1/1/2"), "CANCEL a", "JOB a 2"] {
    expect server.send(request).starts_with("OK")
  }

  expect server.send("LETTER a 1") == "OK outstanding sheets=2 run=1"
  expect server.send("WASTE a/1/1/2") == "OK listed=1"
}

test "a ruined sheet that's scanned again undoes its letter's repair, which can be made again" {
  var server = Server.stopped("2")
  expect server.send("WASTE a/1/1/1") == "OK listed=1"
  expect server.send("HAND h 1 b7 {whole}") == "OK cleared"
  expect server.send("WASTE a/1/1/1") == "OK listed=1"
  expect server.send("HAND h 2 b8 {whole}") == "OK cleared"
  expect server.send("PULLS h") == first_pull("seen_again")
  expect server.send("PULLED h 1") == "OK"
  expect server.send("RELEASE h 1") == "OK mailed=1"
  expect server.send("BYHAND a") == "OK 1\n1 mailed tray=h position=2 by=b8"
}
