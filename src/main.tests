// These tests run the real main on a simulated network, disk and clock.
import server/scenarios { power_loss, start, write_bytes }

with scenarios

fn with_server(scenario: fn()) {
  scenarios.run(main, settings: ["--listen", "127.0.0.1:8090"], scenario)
}

// Sends a line on the named connection, which stays open. Returns the reply, or "" if there's none.
fn send(connection: Str, line: Str) -> Text {
  write_bytes(connection, "{line}\n", 5s).bytes().utf8_lossy().trim_end()
}

test "requests for the same figure share a job, even across a power loss" {
  with_server(() => {
    first = send("ann", "REQUEST 1ubq front 800x600 1..9=#f00")
    expect first.starts_with("OK ")
    expect send("ann", "REQUEST 1ubq front 800x600 1..8=#f00") != first

    power_loss()
    start([])
    expect send("bob", "REQUEST 1UBQ front 800x600 5..9=#FF0000 1..4=#f00") == first
  })
}

test "a line that isn't a command closes the connection, but a bad argument doesn't" {
  with_server(() => {
    reply = write_bytes("ann", "REQUEST 1ubq front big\nHELLO\nREQUEST 1ubq front 1x1\n", 5s)
    expect reply.bytes() == "ERR size\nERR unknown\n"
    expect reply.is_closed()
  })
}
