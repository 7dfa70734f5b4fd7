import ./helpers { Bench, datagrams }

// Tray t holds five envelopes, and the middle three are suspect.
fn bench_with_suspects() -> Bench {
  var bench = Bench("1 1 1 1 1")
  bench.feed("t", ["j/1/1/1", "j/1/2/1", "?", "j/1/4/1", "j/1/5/1"])
  bench
}

test "the envelopes to pull are listed from the back of the tray" {
  var bench = bench_with_suspects()
  expect bench.send("TRAYS") == "OK 1\nt stacked=5"
  expect bench.send("PULLS t") == """
    OK 3
    4 from_front=4 reason=unreadable address=j/1/4/1
    3 from_front=3 reason=unreadable address=?
    2 from_front=2 reason=unreadable address=j/1/2/1
    """
}

test "the count from the front leaves out what has been pulled, however often that's confirmed" {
  var bench = bench_with_suspects()
  for position in [2, 3, 2] { expect bench.send("PULLED t {position}") == "OK" }
  expect bench.send("PULLS t") == "OK 1\n4 from_front=2 reason=unreadable address=j/1/4/1"
}

test "pulling a cleared envelope lists its letter" {
  var bench = bench_with_suspects()
  for _ in 0..2 { expect bench.send("PULLED t 5") == "OK" }
  expect bench.statuses() == "complete listed outstanding listed listed"
}

test "only a position that the stacker has filled can be pulled" {
  var bench = bench_with_suspects()
  expect bench.send("PULLED t 6") == "ERR missing"
  expect bench.send("PULLED u 1") == "ERR missing"
  expect bench.send("PULLED t 0") == "ERR bad"
  expect bench.send("PULLS u") == "ERR missing"
}

test "an envelope whose exit report never came has to be pulled" {
  var bench = Bench("1 1 1")
  for text in datagrams(0, "t", ["j/1/1/1", "j/1/2/1", "j/1/3/1"]) {
    if not text.starts_with("EXIT 4") { _ = bench.hear(text) }
  }

  expect bench.send("PULLS t") == "ERR waiting"
  expect bench.send("STOP") == "OK"
  expect bench.send("PULLS t") == "OK 1\n2 from_front=2 reason=unreported address=?"
  expect bench.statuses() == "complete listed complete"
}

test "a tray whose label is used again before it leaves has no positions to trust" {
  var bench = bench_with_suspects()
  bench.feed("t", ["?"])
  expect bench.send("TRAYS") == "OK 1\nt stacked=5 miscounted"
  expect bench.send("PULLS t") == "ERR miscounted"
  expect bench.send("PULLED t 2") == "ERR miscounted"
}
