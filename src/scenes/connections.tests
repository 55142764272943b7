// Signing in, lines that aren't commands, timeouts and shutdown.
import server/scenarios { checkpoint, send_sigterm, wait, write_bytes }
import ./helpers {
  receive, reconnect_everyone, request, send, start_shared_job, token_of, with_server,
}

with scenarios

test "a line that isn't a command closes the connection, but a bad argument doesn't" {
  with_server(() => {
    expect send("ann", "REQUEST 10 1ubq front 8x6") == "ERR priority"
    expect send("ann", "CANCEL") == "ERR arguments"
    expect send("ann", "CANCEL {"a".repeat(9_000)}") == "ERR missing"

    reply = write_bytes("ann", "REQUEST 5 1ubq front big\nHELLO\nREQUEST 5 1ubq front 1x1\n", 5s)
    expect reply.bytes() == "ERR size\nERR unknown\n"
    expect reply.is_closed()
  })
}

test "nothing runs without a known token" {
  with_server(() => {
    wrong_role = ["MEMBER {token_of("gpu1")}", "RENDERER {token_of("ann")}"]
    first_lines: List<Text> = [
      "MEMBER guess",
      "MEMBER",
      "MEMBER ann",
      "",
      "REQUEST 5 1ubq front 1x1",
    ]
    for i, first_line in first_lines + wrong_role {
      reply = write_bytes("stranger-{i}", "{first_line}\nMEMBER {token_of("ann")}\n", 5s)
      expect reply.bytes() == "ERR denied\n"
      expect reply.is_closed()
    }
  })
}

test "members and renderers can't use each other's commands" {
  with_server(() => {
    id = request("ann", "5 m front 8x6")
    expect send("bob", "TAKE") == "ERR unknown"
    expect send("gpu1", "CANCEL {id}") == "ERR unknown"
  })
}

test "a shutdown isn't held up by clients that are idle or waiting" {
  with_server(() => {
    expect send("gpu1", "TAKE 600") == ""
    expect send("ann", "INBOX 600") == ""
    since = checkpoint()
    send_sigterm()
    expect since.exit_codes() == [0]
    expect checkpoint().at - since.at < 1_000
  })
}

// Expects the server to close a silent connection after this long, and to send nothing.
fn expect_closed_after(connection: Str, silence: Duration) {
  wait(silence - 2s)
  expect not write_bytes(connection, "", 100ms).is_closed()

  reply = write_bytes(connection, "", 4s)
  expect reply.is_closed() and reply.bytes().is_empty()
}

test "a client has a minute to sign in" {
  with_server(() => {
    _ = write_bytes("stranger", each("", "MEMBER secret"), 100ms)
    expect_closed_after("stranger", 1m)
  })
}

test "a client may be silent for a minute inside a line or a picture" {
  with_server(() => {
    id = start_shared_job()
    beginnings: List<(Text, Text)> = [
      ("ann", "CANCEL {id}"),
      ("gpu1", "FAIL {id} 1 oops"),
      ("gpu1", "DELIVER {id} 4\npng"),
    ]
    (client, beginning) = each(beginnings)
    _ = write_bytes(client, beginning, 100ms)
    expect_closed_after(client, 1m)

    // The unfinished command did nothing.
    reconnect_everyone()
    expect send("ann", "LIST") == "OK 1\n{id} queued 5 5 m front 8x6"
  })
}

test "a client may be silent for an hour between commands" {
  with_server(() => {
    (client, command, reply) = each(("ann", "LIST", "OK 0"), ("gpu1", "TAKE", "NONE"))
    wait(59m)
    expect send(client, command) == reply
    expect_closed_after(client, 1h)
  })
}

test "the longest wait gets its reply, and doesn't count as silence" {
  with_server(() => {
    (client, command, reply) = each(("ann", "INBOX", "OK 0"), ("gpu1", "TAKE", "NONE"))
    wait(30m)
    expect send(client, "{command} 3600") == ""  // This listens for 5 seconds.
    wait(3_593s)
    expect receive(client) == ""
    wait(1s)
    expect receive(client) == reply

    wait(59m)
    expect send(client, command) == reply
  })
}

test "a FAIL that's malformed closes the connection, but one for no job doesn't" {
  with_server(() => {
    id = request("ann", "5 m v 8x6")
    _ = send("gpu1", "TAKE")
    cases: List<(List<u8>, Text, Bool)> = [
      (concat(["FAIL abc 1 oops\n"]), "ERR missing\n", true),
      (concat(["FAIL {id} x oops\n"]), "ERR arguments\n", true),
      (concat(["FAIL ", [0xff], " 1 oops\n"]), "ERR unknown\n", true),
      (concat(["FAIL {"0".repeat(32)} 1 oops\n"]), "ERR missing\n", false),
    ]
    (line, refusal, is_closed) = each(cases)
    reply = write_bytes("gpu2", line, 5s)
    expect reply.bytes() == refusal and reply.is_closed() == is_closed
    expect send("ann", "LIST") == "OK 1\n{id} rendering 5 5 m v 8x6"
  })
}
