// These tests run the real main on a simulated network, disk and clock.
import tasks
import server/scenarios {
  checkpoint, power_loss, send_sigterm, set_disk_fault, start, udp_connect_to, write_bytes,
}
import ./helpers {
  Server, alter, datagrams, empty_cycles, first_pull, good_letter, long_line, short_line, whole,
  withhold,
}

with scenarios

fn with_server(scenario: fn()) { with_server_on(short_line, scenario) }

fn with_server_on(layout: Layout, scenario: fn()) {
  addresses: List<Text> = ["--operators", "127.0.0.1:8090", "--cameras", "127.0.0.1:8091"]
  distances: List<Text> = ["--to-inserter", "{layout.to_inserter}", "--to-exit", "{layout.to_exit}"]
  scenarios.run(main, settings: addresses + distances, () => {
    for station in ["FEEDER", "INSERTER", "EXIT"] { udp_connect_to(station, 8091) }
    scenario()
  })
}

// Sends a request on the named connection, which stays open. Returns the reply, which is empty if
// there wasn't one.
fn send(connection: Str, request: Str) -> Text {
  write_bytes(connection, "{request}\n", 10s).bytes().utf8_lossy().trim_end()
}

// Sends a datagram from the camera that it names, and returns the reply.
fn report(datagram: Str) -> Text {
  write_bytes(datagram.cut(' ').0, datagram, 2s).bytes().utf8_lossy().trim_end()
}

fn report_all(all: [Text]) {
  for datagram in all { expect report(datagram).starts_with("OK") }
}

fn load_and_start(sheet_counts: Str) {
  expect send("setup", "JOB a {sheet_counts}").starts_with("OK")
  expect send("setup", "START 1") == "OK"
}

fn stack_good_letter() {
  load_and_start("2")
  report_all(good_letter())
}

fn hand_request(place: Str) -> Text { "HAND {place} b7 {whole}" }

// ## Requests and connections

test "a bad job list is refused whole" {
  with_server(() => {
    for request in ["JOB", "JOB acme", "JOB acme 1 0", "JOB acme 1 100", "JOB a/b 1", "JOB a -1"] {
      expect send("ann", request) == "ERR bad"
    }

    expect send("ann", "LETTER acme 1") == "ERR missing"
  })
}

test "a known verb with too many or too few arguments is bad, and leaves the connection open" {
  verbs = """
    JOB LETTER START PULLS PULLED RELEASE SCRAP STATUS REPRINTS REPRINT RUN END CANCEL FORGET HAND
    BYHAND WASTE
    """
  with_server(() => {
    for request in ["STOP 1", "LINE 1", "TRAYS 1"] { expect send("ann", request) == "ERR bad" }
    for verb in verbs.words() { expect send("ann", verb) == "ERR bad" }
    reply = write_bytes("ann", "line\n", 1s)
    expect reply.bytes() == "ERR unknown\n" and reply.is_closed()
  })
}

test "a line that isn't a request closes the connection, and the lines after it aren't run" {
  with_server(() => {
    reply = write_bytes("stranger", "HELLO\nJOB acme 1\n", 1s)
    expect reply.bytes() == "ERR unknown\n"
    expect reply.is_closed()
    expect send("ann", "LETTER acme 1") == "ERR missing"
  })
}

test "an extra Enter loses no scan, though an unknown request still closes the connection" {
  with_server(() => {
    expect send("ann", "JOB a 1 1 1").starts_with("OK")
    expect send("scanner", "WASTE a/1/1/1") == "OK listed=1"
    expect send("scanner", "\n\r\n \t\nWASTE a/1/2/1") == "OK listed=1"

    reply = write_bytes("scanner", "HELLO\nWASTE a/1/3/1\n", 1s)
    expect reply.bytes() == "ERR unknown\n"
    expect reply.is_closed()
    expect send("ann", "LETTER a 3") == "OK outstanding sheets=1 run=1"
  })
}

table Blank       | text: Str {
  enter           | "\n"
  carriage_return | "\r"
  space           | " "
  tab             | "\t"
  vertical_tab    | "\u{b}"
  form_feed       | "\u{c}"
  no_break_space  | "\u{a0}"
}

test "lines of white space get no reply, and leave the connection open" (blanks: List<Blank>) {
  padding = blanks.map(blank => blank.text).join("")
  with_server(() => {
    // This waits for longer than a request may take to arrive.
    silence = write_bytes("ann", "{padding}\n", 1m)
    expect silence.bytes() == "" and not silence.is_closed()
    for _ in 0..2 {
      expect send("ann", "{padding}\nLINE\n{padding}") == "OK stopped"
    }
  })
}

test "a line that's too long closes the connection, even if it's blank" {
  with_server(() => {
    expect send("ann", "{" ".repeat(300_000)}\nLINE") == "OK stopped"
    reply = write_bytes("ann", "{" ".repeat(301_000)}\n", 10s)
    expect reply.bytes() == "ERR bad\n" and reply.is_closed()
  })
}

test "a scanned code that isn't UTF-8 is unreadable, though no other request may have one" {
  with_server(() => {
    stack_good_letter()
    garbled: List<u8> = [0xff, '\n']
    scanned = write_bytes("ann", concat(["HAND h 1 b7 a/1/1/2 ", garbled]), 1s)
    expect scanned.bytes() == "OK rejected reason=unreadable taken_back=1\n"
    expect write_bytes("ann", concat(["STATUS ", garbled]), 1s).bytes() == "ERR unknown\n"
  })
}

test "a ruined sheet's code that isn't UTF-8 is bad, and its scanner stays connected" {
  with_server(() => {
    expect send("ann", "JOB a 2").starts_with("OK")
    garbled: List<u8> = [0xff, '\n']
    expect write_bytes("ann", concat(["WASTE a/1/1/1", garbled]), 1s).bytes() == "ERR bad\n"
    expect send("ann", "WASTE a/1/1/1") == "OK listed=1"
  })
}

// ## Reports and stopping

test "a camera is told what became of each report" {
  with_server(() => {
    expect report("FEEDER 5 EMPTY") == "ERR stopped FEEDER 5"
    expect send("ann", "LINE") == "OK stopped"
    expect send("ann", "START 5") == "OK"
    for _ in 0..2 { expect report("FEEDER 5 EMPTY") == "OK FEEDER 5" }
    expect report("FEEDER 5 JAM") == "ERR conflict FEEDER 5"
    expect report("EXIT 4 EMPTY") == "ERR late EXIT 4"
    expect report("EXIT 5 SEALED ?") == "ERR bad EXIT 5"
    expect report("EXIT 20005 EMPTY") == "RETRY ahead EXIT 20005"
    expect report("EXIT now") == ""
    expect send("ann", "LINE") == "OK running cycle=5 awaiting=INSERTER,EXIT"
  })
}

test "a stop lists the letters that were still on the line" {
  with_server_on(long_line, () => {
    load_and_start("1 1")
    expect report("FEEDER 1 SHEETS a/1/1/1") == "OK FEEDER 1"
    expect send("ann", "STOP") == "OK"
    expect send("ann", "LETTER a 1") == "OK listed sheets=1 run=1"
    expect send("ann", "LETTER a 2") == "OK outstanding sheets=1 run=1"
    expect send("ann", "STOP") == "ERR stopped"
  })
}

test "a shutdown doesn't wait for an idle operator or camera" {
  with_server(() => {
    load_and_start("1")
    since = checkpoint()
    send_sigterm()
    expect since.exit_codes() == [0] and checkpoint().at - since.at < 1000
  })
}

// ## Restarts

test "a job list survives a power failure" {
  with_server(() => {
    expect send("before", "JOB acme 2 1 3") == "OK letters=3 sheets=6"
    power_loss()
    start([])
    expect send("after", "LETTER acme 3") == "OK outstanding sheets=3 run=1"
    expect send("after", "LETTER acme 4") == "ERR missing"
  })
}

// Every kind of report and command, in a mailing that has a reject, a pull and a contradiction.
fn whole_mailing() -> List<Text> {
  var steps: List<Text> = ["JOB a 1 1 1 1", "JOB b 1", "CANCEL b", "START 1"]
  steps.append(datagrams(1, "t", ["a/1/1/1", "!a/1/2/1", "a/1/3/1"], long_line))
  steps.extend(["PULLED t 2", "RELEASE t 1", "END a 1", "REPRINT a"])
  steps.append(datagrams(7, "u", ["a/2/2/1", "a/2/3/1", "a/2/4/1"], long_line))
  steps.extend(["SCRAP u", "EXIT 13 EMPTY", "EXIT 13 JAM", "STOP", "REPRINT a", "START 1"])
  steps.append(datagrams(1, "v", ["a/3/2/1", "a/3/3/1", "a/3/4/1"], long_line))
  steps + ["RELEASE v 3", "FORGET a"]
}

test "a power failure after every step of a mailing leaves the server as if there had been none" {
  set_time_limit(120s)
  queries = ["LINE", "TRAYS", "PULLS t", "PULLS u", "PULLS v", "STATUS a", "STATUS b", "REPRINTS a"]
  with_server_on(long_line, () => {
    var unbroken = Server { layout: long_line }
    for at, step in whole_mailing() {
      if step.cut(' ').0 is "FEEDER" | "INSERTER" | "EXIT" {
        is_conflict = unbroken.hear(step) == "conflict"
        expect report(step).starts_with(if is_conflict { "ERR conflict" } else { "OK" })
      } else {
        reply = send("ann {at}", step)
        expect reply.starts_with("OK") and reply == unbroken.send(step)
      }

      power_loss()
      start([])
      for query in queries { expect send("bo {at}", query) == unbroken.send(query) }
    }

    expect send("last", "JOB a 1") == "ERR exists"
  })
}

test "the first set after a jam has to be pulled, even after a pause and a restart" {
  with_server(() => {
    load_and_start("1 1")
    var pause = empty_cycles(1, 299)
    alter(edit pause, "INSERTER 2 EMPTY", "INSERTER 2 JAM")
    report_all(pause)
    power_loss()
    start([])

    report_all(datagrams(300, "t", ["a/1/1/1", "a/1/2/1"], short_line))
    expect send("after", "PULLS t") == first_pull("jam")
  })
}

test "a label stays spent once its job is forgotten, the line stopped and the server restarted" {
  with_server(() => {
    stack_good_letter()
    expect send("before", "RELEASE t 1") == "OK mailed=1"
    for request in ["FORGET a", "STOP"] { expect send("before", request) == "OK" }
    power_loss()
    start([])

    for request in ["JOB b 1", "START 1"] { expect send("after", request).starts_with("OK") }
    report_all(datagrams(1, "t", ["b/1/1/1"], short_line))
    expect send("after", "RELEASE t 1") == "ERR miscounted"
    expect send("after", "LETTER b 1") == "OK listed sheets=1 run=1"
  })
}

test "an envelope stays taken back after a restart, and pulling it spares the reprint" {
  with_server(() => {
    stack_good_letter()
    report_all(datagrams(10, "t", ["!a/1/1/2"], short_line))
    power_loss()
    start([])

    expect send("ann", "PULLS t") == first_pull("seen_again")
    expect send("ann", "REPRINT a") == "OK run=2"
    expect send("ann", "PULLED t 1") == "OK"
    expect send("ann", "LETTER a 1") == "OK outstanding sheets=2 run=2"
    expect send("ann", "REPRINTS a") == "OK 0"
  })
}

test "a repaired letter outlasts its old tray and a restart, and is mailed once" {
  with_server(() => {
    load_and_start("2")
    var all = good_letter()
    for word in ["SEALED", "STACKED"] { alter(edit all, "{word} a/1/1/1", "{word} ?") }
    report_all(all)

    expect send("before", hand_request("h 1")) == "OK cleared"
    expect send("before", "PULLS t") == first_pull("mismatch", "?")
    expect send("before", "PULLED t 1") == "OK"
    expect send("before", "SCRAP t") == "OK listed=0"
    power_loss()
    start([])

    expect send("after", hand_request("h 1")) == "ERR position"
    expect send("after", "LETTER a 1") == "OK complete sheets=2 run=1 tray=h position=1 by=b7"
    expect send("after", "REPRINT a") == "ERR nothing"
    expect send("after", "TRAYS") == "OK 1\nh stacked=1 hand"
    expect send("after", "RELEASE h 1") == "OK mailed=1"
    expect send("after", "BYHAND a") == "OK 1\n1 mailed tray=h position=1 by=b7"
    expect send("after", hand_request("h 1")) == "ERR label"
    expect send("after", hand_request("g 1")) == "OK rejected reason=unexpected taken_back=0"
  })
}

test "a letter whose sheet was found in another envelope is pulled, though its verdict comes later" {
  with_server(() => {
    load_and_start("2 2")
    var all = datagrams(1, "t", ["!{whole}", "a/1/2/1 a/1/2/2"], short_line)
    delayed = withhold(edit all, "REJECTED a/1/1/1")
    report_all(all + empty_cycles(5, 9))  // Later reports overtake it.
    expect send("before", "{hand_request("h 1")} a/1/2/2")
      == "OK rejected reason=wrong_sheets taken_back=0"
    listed = send("before", "REPRINTS a")
    power_loss()
    start([])

    expect report(delayed) == "OK EXIT 3"
    expect send("after", "RELEASE t 1") == "ERR pulls"
    expect send("after", "PULLS t") == first_pull("unexpected", "a/1/2/1")
    expect listed == "OK 2\n1 sheets=2\n2 sheets=2"
    expect send("after", "HAND h 1 b7 a/1/2/1 a/1/2/2") == "OK cleared"
  })
}

test "a ruined sheet's letter stays listed through a restart, and is reprinted by itself" {
  with_server(() => {
    expect send("before", "JOB a 2 1").starts_with("OK")
    expect send("before", "WASTE a/1/1/2") == "OK listed=1"
    power_loss()
    start([])

    expect send("after", "WASTE a/1/1/1") == "OK listed=0"
    expect send("after", "REPRINTS a") == "OK 1\n1 sheets=2"
    expect send("after", "STATUS a") == "OK runs=1 outstanding=1 complete=0 listed=1 mailed=0"
    expect send("after", "REPRINT a") == "OK run=2"
    expect send("after", "RUN a 2") == "OK 1\n1 sheets=2"
    expect send("after", "RUN a 1") == "OK 1\n2 sheets=1"
  })
}

// ## A full or slow disk

test "a report that can't be saved isn't confirmed" {
  with_server(() => {
    load_and_start("1")
    set_disk_fault(:full)
    expect report("FEEDER 1 JAM") == "RETRY down FEEDER 1"
    set_disk_fault(:ok)
    expect report("FEEDER 1 EMPTY") == "OK FEEDER 1"
  })
}

test "a ruined sheet needs room on the disk only if it lists a letter" {
  with_server(() => {
    for request in ["JOB a 2 1", "WASTE a/1/1/1"] {
      expect send("setup", request).starts_with("OK")
    }

    set_disk_fault(:full)
    expect send("ann", "WASTE a/1/1/2") == "OK listed=0"
    expect send("ann", "WASTE a/1/2/1") == "ERR down"
  })
}

test "neither a repeat nor a query confirms a report that's still on its way to the disk" {
  with_server(() => {
    load_and_start("1")
    set_disk_fault(:slow(30s))
    for _ in 0..2 { expect report("FEEDER 1 JAM") == "" }
    expect send("ann", "LINE") == "OK running cycle=1 awaiting=FEEDER,INSERTER,EXIT"
  })
}

test "a scan that's still being saved shows once a later command is confirmed" {
  with_server(() => {
    expect send("setup", "JOB a 2").starts_with("OK")
    set_disk_fault(:slow(700ms))
    expect write_bytes("ann", "WASTE a/1/1/2\n", 10ms).bytes() == ""
    expect send("bo", "REPRINTS a") == "OK 0"
    expect send("bo", "WASTE a/1/1/2") == "OK listed=0"
    expect send("bo", "REPRINTS a") == "OK 1\n1 sheets=2"
  })
}

// ## Faults at any moment

test "whatever fails, a confirmed report is kept, and one that's sent again counts once" {
  with_server_on(long_line, () => {
    load_and_start("1")
    all = datagrams(1, "t", ["a/1/1/1"], long_line)
    last = all[all.size - 1]
    report_all(all[..all.size - 1])
    reply = simulate(() => report(last))

    complete = "OK complete sheets=1 run=1 tray=t position=1 cycle=4"
    if reply == "OK EXIT 4" { expect send("before", "LETTER a 1") == complete }

    // A late reply to the first try would pass for the second's, so that has its own socket.
    udp_connect_to("again", 8091)
    expect write_bytes("again", last, 2s).bytes() == "OK EXIT 4\n"
    expect send("after", "LETTER a 1") == complete
  })
}

test "whatever fails, a reprint is ordered whole or not at all, and a confirmed one is kept" {
  with_server(() => {
    load_and_start("1 2")
    expect send("ann", "END a 1") == "OK listed=2"
    reply = simulate(() => send("ann", "REPRINT a"))

    status = send("bo", "STATUS a")
    was_saved = status == "OK runs=2 outstanding=2 complete=0 listed=0 mailed=0"
    was_dropped = status == "OK runs=1 outstanding=0 complete=0 listed=2 mailed=0"
    expect was_saved or (was_dropped and reply != "OK run=2")
  })
}

test "whatever fails, a hand envelope is saved whole or not at all, and can be sent again" {
  with_server(() => {
    expect send("setup", "JOB a 2").starts_with("OK")
    reply = simulate(() => send("ann", hand_request("h 1")))

    again = send("bo", hand_request("h 1"))
    expect again == "ERR position" or (again == "OK cleared" and reply != "OK cleared")
    expect send("bo", "TRAYS") == "OK 1\nh stacked=1 hand"
    expect send("bo", "BYHAND a") == "OK 1\n1 complete tray=h position=1 by=b7"
  })
}

test "whatever fails, a ruined sheet lists its letter and takes its envelope back, or does neither" {
  with_server(() => {
    for request in ["JOB a 2", hand_request("h 1")] {
      expect send("setup", request).starts_with("OK")
    }

    reply = simulate(() => send("ann", "WASTE a/1/1/2"))

    // A query doesn't wait for a change that's still on its way to the disk, but a command does.
    expect send("bo", "START 1") == "OK"
    was_saved = send("bo", "PULLS h") != "OK 0"
    expect was_saved or reply != "OK listed=1"
    expect send("bo", "WASTE a/1/1/2") == if was_saved { "OK listed=0" } else { "OK listed=1" }
    expect send("bo", "PULLS h") == first_pull("seen_again")
    expect send("bo", "REPRINTS a") == "OK 1\n1 sheets=2"
  })
}

// ## Races

test "when two operators load the same job at once, only one succeeds" {
  with_server(() => {
    replies = simulate(only: [], () => tasks.map(["ann", "bo"], name => send(name, "JOB acme 2")))
    expect replies.sorted() == ["ERR exists", "OK letters=1 sheets=2"]
  })
}

test "the cameras may report at the same time" {
  with_server_on(long_line, () => {
    load_and_start("2 1")
    all = datagrams(1, "t", [whole, "a/1/2/1"], long_line)
    simulate(only: [], () => {
      _ = tasks.map(["FEEDER", "INSERTER", "EXIT"], station => {
        report_all(all.filter(datagram => datagram.starts_with(station)))
      })
    })

    expect send("ann", "LETTER a 1") == "OK complete sheets=2 run=1 tray=t position=1 cycle=4"
    expect send("ann", "LETTER a 2") == "OK complete sheets=1 run=1 tray=t position=2 cycle=5"
  })
}

test "an envelope that's pulled as its tray is released is either mailed or listed" {
  with_server_on(long_line, () => {
    load_and_start("1")
    report_all(datagrams(1, "t", ["a/1/1/1"], long_line))
    replies = simulate(only: [], () => {
      tasks.all(() => send("ann", "RELEASE t 1"), () => send("bo", "PULLED t 1"))
    })

    is_mailed = send("ann", "LETTER a 1").starts_with("OK mailed")
    expect replies == if is_mailed { ("OK mailed=1", "ERR missing") } else { ("ERR count", "OK") }
  })
}

test "an envelope that's taken back as its tray is released isn't mailed" {
  with_server(() => {
    stack_good_letter()
    report_all(["FEEDER 10 SHEETS a/1/1/2"])
    replies = simulate(only: [], () => {
      tasks.all(() => send("ann", "STOP"), () => send("bo", "RELEASE t 1"))
    })

    expect replies is ("OK", "ERR pulls" | "ERR waiting")
    expect send("ann", "LETTER a 1") == "OK listed sheets=2 run=1"
  })
}

test "a letter that's wasted as its tray is released is either mailed or listed" {
  with_server(() => {
    stack_good_letter()
    replies = simulate(only: [], () => {
      tasks.all(() => send("ann", "RELEASE t 1"), () => send("bo", "WASTE a/1/1/2"))
    })

    is_mailed = send("ann", "LETTER a 1").starts_with("OK mailed")
    expect replies
      == if is_mailed { ("OK mailed=1", "OK listed=0") } else { ("ERR pulls", "OK listed=1") }
  })
}

test "when two operators order reprints at once, each letter is reprinted once" {
  with_server(() => {
    load_and_start("1 2")
    expect send("ann", "END a 1") == "OK listed=2"
    replies = simulate(only: [], () => tasks.map(["ann", "bo"], name => send(name, "REPRINT a")))
    expect replies.sorted() == ["ERR nothing", "OK run=2"]
  })
}

test "a letter that's repaired as reprints are ordered is either cleared or reprinted" {
  with_server(() => {
    for request in ["JOB a 2", "END a 1"] { expect send("setup", request).starts_with("OK") }
    replies = simulate(only: [], () => {
      tasks.all(() => send("ann", hand_request("h 1")), () => send("bo", "REPRINT a"))
    })

    expect replies == ("OK cleared", "ERR nothing")
      or replies == ("OK rejected reason=unexpected taken_back=0", "OK run=2")
  })
}

test "a letter is listed once when two of its sheets are wasted as reprints are ordered" {
  with_server(() => {
    expect send("setup", "JOB a 2").starts_with("OK")
    (first, second, order) = simulate(
      only: [],
      () => tasks.all(
        () => send("ann", "WASTE a/1/1/1"),
        () => send("bo", "WASTE a/1/1/2"),
        () => send("cy", "REPRINT a"),
      ),
    )

    expect [first, second].sorted() == ["OK listed=0", "OK listed=1"]
    outcome = (order, send("setup", "LETTER a 1"))
    expect outcome == ("OK run=2", "OK outstanding sheets=2 run=2")
      or outcome == ("ERR nothing", "OK listed sheets=2 run=1")
  })
}

test "when two operators scan copies of one print at once, neither stays cleared" {
  with_server(() => {
    expect send("setup", "JOB a 2").starts_with("OK")
    replies = simulate(only: [], () => {
      tasks.map(["g", "h"], tray => send(tray, hand_request("{tray} 1")))
    })

    expect replies.sorted() == ["OK cleared", "OK rejected reason=unexpected taken_back=1"]
    expect send("setup", "LETTER a 1") == "OK listed sheets=2 run=1"
  })
}
