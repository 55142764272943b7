// Asking for figures, and sharing a job.
import server/scenarios { write_bytes }
import ./helpers { cut_power_and_restart, request, send, token_of, with_server }

with scenarios

test "requests for the same figure share a job, even across a power loss" {
  with_server(() => {
    id = request("ann", "5 1ubq front 800x600 1..9=#f00")
    cut_power_and_restart()
    expect request("bob", "7 1UBQ front 800x600 5..9=#FF0000 1..4=#f00") == id
    expect send("bob", "SHOW {id}") == "OK 1UBQ front 800x600 1..9=#ff0000"
    expect send("ann", "LIST") == "OK 1\n{id} queued 5 7 1UBQ front 800x600"
  })
}

test "requests that differ in anything get their own jobs" {
  with_server(() => {
    figures = [
      "1ubq front 800x600 1..9=#f00",
      "2ubq front 800x600 1..9=#f00",
      "1ubq side 800x600 1..9=#f00",
      "1ubq front 600x800 1..9=#f00",
      "1ubq front 800x601 1..9=#f00",
      "1ubq front 800x600 1..8=#f00",
      "1ubq front 800x600 1..9=#fe0000",
      "1ubq front 800x600 1..9=#f00 10=#000",
      "1ubq front 800x600",
    ]
    expect Set.of(figures.map(figure => request("ann", "5 {figure}"))).size == figures.size
  })
}

test "a member sees and cancels only their own request" {
  with_server(() => {
    id = request("ann", "2 1ubq front 8x6")
    for command in ["SHOW", "CANCEL"] { expect send("bob", "{command} {id}") == "ERR missing" }
    expect send("bob", "LIST") == "OK 0"

    expect request("bob", "9 1ubq front 8x6") == id
    expect send("bob", "CANCEL {id}") == "OK"
    expect send("ann", "LIST") == "OK 1\n{id} queued 2 2 1UBQ front 8x6"
  })
}

test "white space, CR LF and a leading zero make no difference to a request" {
  with_server(() => {
    expect send("ann's laptop", "MEMBER {token_of("ann")}\r") == "OK ann"
    reply = send("ann's laptop", "  REQUEST\t05  1ubq front 8x6 A:1=#f00 \r")
    id = reply.trim_prefix("OK ")
    expect send("ann's laptop", "LIST") == "OK 1\n{id} queued 5 5 1UBQ front 8x6"
    expect send("bob", "REQUEST 2 1UBQ front 8x6 A:1=#f00".pad_end(2_000)) == "OK {id}"
  })
}

test "a request's faults are reported in the same order, however long its line is" {
  with_server(() => {
    turns: List<(Text, Text)> = [
      ("REQUEST 10 ../m -v 0x0 A:9..1=red", "ERR priority"),
      ("REQUEST 5 ../m -v 0x0 A:9..1=red", "ERR size"),
      ("REQUEST 5 ../m -v 8x6 A:9..1=red", "ERR structure"),
      ("REQUEST 5 m -v 8x6 A:9..1=red", "ERR view"),
      ("REQUEST 5 m v 8x6 A:9..1=red", "ERR range"),
      ("REQUEST 5 m v 8x6 A:1..9=red", "ERR color"),
    ]
    for (line, reply) in turns {
      expect send("ann", line) == reply
      expect send("ann", line.pad_end(2_000)) == reply
    }

    expect send("ann", "LIST") == "OK 0"

    last = write_bytes("ann", "HELLO".pad_end(2_000) + "\n", 5s)
    expect last.bytes() == "ERR unknown\n" and last.is_closed()
  })
}
