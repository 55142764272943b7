// Pictures and failures, from the renderer to each inbox.
import server/scenarios { close, wait, write_bytes }
import ./helpers {
  cut_power_and_restart, deliver, has_picture, request, send, start_shared_job, with_server,
}

with scenarios

test "a picture stays in each inbox until that member confirms it or withdraws" {
  with_server(() => {
    picture: List<u8> = [0x89, 'P', 'N', 'G', '\r', '\n', 0, 0xff]
    id = request("ann", "5 m front 8x6")
    _ = request("bob", "5 m front 8x6")
    _ = send("gpu1", "TAKE")
    for command in ["FETCH", "CONFIRM"] { expect send("ann", "{command} {id}") == "ERR unfinished" }
    expect send("ann", "INBOX") == "OK 0"

    expect deliver("gpu1", id, picture) == "OK"
    expect send("cy", "FETCH {id}") == "ERR missing"
    expect has_picture("ann", id, picture)
    expect send("ann", "INBOX") == "OK 1\n{id} ready m front 8x6 8"
    expect send("ann", "CONFIRM {id}") == "OK"
    expect send("ann", "INBOX") == "OK 0"
    expect send("ann", "FETCH {id}") == "ERR missing"

    cut_power_and_restart()
    expect has_picture("bob", id, picture)

    // A latecomer gets the picture that's kept, with no new render.
    expect request("cy", "5 m front 8x6") == id
    expect send("bob", "CANCEL {id}") == "OK"
    expect has_picture("cy", id, picture)
    expect send("gpu1", "TAKE") == "NONE"

    expect send("cy", "CONFIRM {id}") == "OK"
    expect request("cy", "5 m front 8x6") != id
  })
}

test "the first picture counts, even from a renderer whose lease has ended" {
  with_server(() => {
    id = request("ann", "5 m front 8x6")
    _ = send("gpu1", "TAKE")
    wait(70s)
    expect send("gpu2", "TAKE") == "OK {id} 2 60 m front 8x6"
    expect deliver("gpu1", id, "first") == "OK"
    expect send("gpu2", "RENEW {id} 2") == "ERR finished"
    expect deliver("gpu2", id, "second") == "ERR finished"

    wait(70s)
    expect send("gpu2", "TAKE") == "NONE"
    expect has_picture("ann", id, "first")
  })
}

test "a picture that's cut off isn't delivered" {
  with_server(() => {
    id = request("ann", "5 m front 8x6")
    _ = send("gpu1", "TAKE")
    expect send("gpu1", "DELIVER {id} 100\nhalf") == ""
    close("gpu1")
    expect send("ann", "FETCH {id}") == "ERR unfinished"
  })
}

test "a refused picture's bytes don't run as commands" {
  with_server(() => {
    id = request("ann", "5 m front 8x6")
    expect deliver("gpu1", "0".repeat(32), "TAKE\n") == "ERR missing"

    reply = write_bytes("gpu1", "DELIVER {id} {each(0, (32 << 20) + 1)}\nTAKE\n", 5s)
    expect reply.bytes() == "ERR size\n"
    expect reply.is_closed()
    expect send("ann", "LIST") == "OK 1\n{id} queued 5 5 m front 8x6"
  })
}

test "a failure reaches each inbox, and asking again starts a new job" {
  with_server(() => {
    id = request("ann", "5 m front 8x6")
    _ = request("bob", "5 m front 8x6")
    _ = send("gpu1", "TAKE")
    expect send("gpu1", "FAIL {id} 1 no such structure") == "OK"
    expect send("ann", "FETCH {id}") == "ERR failed"

    retry = request("ann", "5 m front 8x6")
    expect send("ann", "CONFIRM {id}") == "OK"
    expect send("bob", "INBOX") == "OK 1\n{id} failed m front 8x6 no such structure"
    expect send("gpu1", "TAKE") == "OK {retry} 1 60 m front 8x6"
  })
}

test "at every stage, someone else's job looks like one that doesn't exist" {
  with_server(() => {
    id = request("ann", "5 m front 8x6")
    stage = each("queued", "rendering", "ready", "failed")
    if stage != "queued" { _ = send("gpu1", "TAKE") }

    // Bob once shared the job, and Cy never did.
    expect request("bob", "9 m front 8x6") == id
    if stage == "ready" { expect deliver("gpu1", id, "png") == "OK" }
    if stage == "failed" { expect send("gpu1", "FAIL {id} 1 oops") == "OK" }
    expect send("bob", "CANCEL {id}") == "OK"

    for outsider in ["bob", "cy"] {
      for command in ["LIST", "INBOX"] { expect send(outsider, command) == "OK 0" }
      expect send(outsider, "RESIZE {id} 16x12") == "ERR missing"
      for command in ["SHOW", "FETCH", "CONFIRM", "CANCEL"] {
        expect send(outsider, "{command} {id}") == "ERR missing"
        expect send(outsider, "{command} {"0".repeat(32)}") == "ERR missing"
      }
    }

    expect send("ann", "LIST") == "OK 1\n{id} {stage} 5 5 m front 8x6"
  })
}

test "a renderer that lost its job can't fail it" {
  with_server(() => {
    id = request("ann", "5 m front 8x6")
    _ = send("gpu1", "TAKE")
    wait(70s)
    _ = send("gpu2", "TAKE")
    expect send("gpu1", "FAIL {id} 1 out of memory") == "ERR stale"
    expect deliver("gpu2", id, "png") == "OK"
    expect send("gpu2", "FAIL {id} 2 too late") == "ERR finished"
  })
}

const escape = "{Char(u8(0x1b))}"

test "a failure with a tool's colored text reaches each inbox, and ends the job" {
  with_server(() => {
    id = start_shared_job()
    reason = "{escape}[31mError{escape}[0m: no such view"
    expect send("gpu1", "FAIL {id} 2 {reason}") == "ERR stale"
    expect send("ann", "LIST") == "OK 1\n{id} rendering 5 5 m front 8x6"

    expect send("gpu1", "FAIL {id} 1 {reason}") == "OK"
    for name in ["ann", "bob"] {
      expect send(name, "INBOX") == "OK 1\n{id} failed m front 8x6 ?[31mError?[0m: no such view"
    }

    wait(61s)
    expect send("gpu1", "TAKE") == "NONE"
  })
}

test "a reason is made short and safe to print, whatever it holds" {
  with_server(() => {
    id = start_shared_job()
    longest = (128 << 10) - "FAIL {id} 1 ".size
    cases: List<(List<u8>, Text)> = [
      (concat([" ", "x".repeat(1_001)]), "x".repeat(1_000)),
      (concat([" x", "é".repeat(500)]), "x" + "é".repeat(499)),
      (concat([" caf", [0xe9]]), "caf?"),
      (concat([" ", [0xe2, 0x80], "\t\r a", [0xe2, 0x80, 0xae, 0x0b, 0]]), "?? a???"),
      (concat([" ", List.filled(longest, u8(0xff))]), "?".repeat(1_000)),
      ([], "no reason given"),
      (concat([" \t "]), "no reason given"),
    ]
    (sent, kept) = each(cases)
    expect write_bytes("gpu1", concat(["FAIL {id} 1", sent, "\n"]), 5s).bytes() == "OK\n"
    expect send("ann", "INBOX") == "OK 1\n{id} failed m front 8x6 {kept}"
  })
}
