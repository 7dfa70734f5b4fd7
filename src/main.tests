// These tests run the real main on a simulated network, disk and clock.
import tasks
import server/scenarios { power_loss, start, write_bytes }

with scenarios

fn with_server(scenario: fn()) {
  scenarios.run(main, settings: ["--operators", "127.0.0.1:8090"], scenario)
}

// Sends a request on the named connection, which stays open. Returns the reply, which is empty if
// there wasn't one.
fn send(connection: Str, request: Str) -> Text {
  write_bytes(connection, "{request}\n", 10s).bytes().utf8_lossy().trim_end()
}

test "a job list survives a power failure" {
  with_server(() => {
    expect send("before", "JOB acme 2 1 3") == "OK letters=3 sheets=6"
    power_loss()
    start([])
    expect send("after", "LETTER acme 3") == "OK outstanding sheets=3 run=1"
    expect send("after", "LETTER acme 4") == "ERR missing"
  })
}

test "a bad job list is refused whole" {
  with_server(() => {
    for request in ["JOB", "JOB acme", "JOB acme 1 0", "JOB acme 1 100", "JOB a/b 1", "JOB a -1"] {
      expect send("ann", request) == "ERR bad"
    }

    expect send("ann", "LETTER acme 1") == "ERR missing"
  })
}

test "when two operators load the same job at once, only one succeeds" {
  with_server(() => {
    replies = simulate(only: [], () => tasks.map(["ann", "bo"], name => send(name, "JOB acme 2")))
    expect replies.sorted() == ["ERR exists", "OK letters=1 sheets=2"]
  })
}

test "a line that isn't a request closes the connection, and the lines after it aren't run" {
  with_server(() => {
    reply = write_bytes("stranger", "HELLO\nJOB acme 1\n", 1s)
    expect reply.bytes() == "ERR unknown\n"
    expect reply.is_closed()
    expect send("ann", "LETTER acme 1") == "ERR missing"
  })
}
