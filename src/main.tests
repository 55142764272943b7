// These tests run the real main on a simulated network, disk and clock.
import server/scenarios { close, power_loss, start, write_bytes }

with scenarios

const members: List<Text> = ["ann", "bob", "cy"]
const renderers: List<Text> = ["gpu1", "gpu2"]

fn token_of(name: Str) -> Text { "secret-token-of-{name}" }

fn tokens_of(names: [Text]) -> Text { names.map(name => "{name}:{token_of(name)}").join(",") }

// Starts the server, with a connection for each member and renderer that has their name.
fn with_server(scenario: fn()) {
  settings: List<Text> = [
    "--listen",
    "127.0.0.1:8090",
    "MEMBERS={tokens_of(members)}",
    "RENDERERS={tokens_of(renderers)}",
  ]
  scenarios.run(main, settings: settings.map(setting => setting[..]), () => {
    connect_everyone()
    scenario()
  })
}

fn connect_everyone() {
  for name in members { expect send(name, "MEMBER {token_of(name)}") == "OK {name}" }
  for name in renderers {
    expect send(name, "RENDERER {token_of(name)}") == "OK {name}"
  }
}

fn cut_power_and_restart() {
  power_loss()
  start([])
  for name in members + renderers { close(name) }
  connect_everyone()
}

// Sends a line on the named connection, which stays open. Returns the reply, or "" if there's none.
fn send(connection: Str, line: Str) -> Text {
  write_bytes(connection, "{line}\n", 5s).bytes().utf8_lossy().trim_end()
}

test "requests for the same figure share a job, even across a power loss" {
  with_server(() => {
    first = send("ann", "REQUEST 1ubq front 800x600 1..9=#f00")
    expect first.starts_with("OK ")
    expect send("ann", "REQUEST 1ubq front 800x600 1..8=#f00") != first

    cut_power_and_restart()
    expect send("bob", "REQUEST 1UBQ front 800x600 5..9=#FF0000 1..4=#f00") == first
  })
}

test "a line that isn't a command closes the connection, but a bad argument doesn't" {
  with_server(() => {
    reply = write_bytes("ann", "REQUEST 1ubq front big\nHELLO\nREQUEST 1ubq front 1x1\n", 5s)
    expect reply.bytes() == "ERR size\nERR unknown\n"
    expect reply.is_closed()
  })
}

test "nothing runs without a known token" {
  with_server(() => {
    wrong_role = ["MEMBER {token_of("gpu1")}", "RENDERER {token_of("ann")}"]
    first_lines: List<Text> = ["MEMBER guess", "MEMBER", "MEMBER ann", "", "REQUEST 1ubq front 1x1"]
    for i, first_line in first_lines + wrong_role {
      reply = write_bytes("stranger-{i}", "{first_line}\nMEMBER {token_of("ann")}\n", 5s)
      expect reply.bytes() == "ERR denied\n"
      expect reply.is_closed()
    }
  })
}
