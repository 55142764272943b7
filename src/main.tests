// These tests run the real main on a simulated network, disk and clock.
import tasks
import server/scenarios {
  checkpoint, close, move_clock, power_loss, send_sigterm, set_disk_fault, start, wait, write_bytes,
  write_bytes_until,
}
import ./scenes/helpers {
  cut_power_and_restart, deliver, expect_marked_picture_to_leave_disk, expect_queue, has_picture,
  is_marked_picture_on_disk, marked, members, picture_of_size, receive, reconnect_everyone,
  renderers, request, resize, send, sign_in, start_shared_job, token_of, use_up_disk_space,
  with_server,
}

with scenarios

test "requests for the same figure share a job, even across a power loss" {
  with_server(() => {
    id = request("ann", "5 1ubq front 800x600 1..9=#f00")
    cut_power_and_restart()
    expect request("bob", "7 1UBQ front 800x600 5..9=#FF0000 1..4=#f00") == id
    expect send("bob", "SHOW {id}") == "OK 1UBQ front 800x600 1..9=#ff0000"
    expect send("ann", "LIST") == "OK 1\n{id} queued 5 7 1UBQ front 800x600"
  })
}

test "requests that differ in anything get their own jobs" {
  with_server(() => {
    figures = [
      "1ubq front 800x600 1..9=#f00",
      "2ubq front 800x600 1..9=#f00",
      "1ubq side 800x600 1..9=#f00",
      "1ubq front 600x800 1..9=#f00",
      "1ubq front 800x601 1..9=#f00",
      "1ubq front 800x600 1..8=#f00",
      "1ubq front 800x600 1..9=#fe0000",
      "1ubq front 800x600 1..9=#f00 10=#000",
      "1ubq front 800x600",
    ]
    expect Set.of(figures.map(figure => request("ann", "5 {figure}"))).size == figures.size
  })
}

test "a member sees and cancels only their own request" {
  with_server(() => {
    id = request("ann", "2 1ubq front 8x6")
    for command in ["SHOW", "CANCEL"] { expect send("bob", "{command} {id}") == "ERR missing" }
    expect send("bob", "LIST") == "OK 0"

    expect request("bob", "9 1ubq front 8x6") == id
    expect send("bob", "CANCEL {id}") == "OK"
    expect send("ann", "LIST") == "OK 1\n{id} queued 2 2 1UBQ front 8x6"
  })
}

test "members who ask at once share one job" {
  with_server(() => {
    ids = simulate(only: [], () => tasks.map(members, name => request(name, "5 1ubq front 8x6")))
    expect Set.of(ids).size == 1
  })
}

test "a request that races the only other requester's cancellation is kept" {
  with_server(() => {
    first = request("ann", "9 1ubq front 8x6")
    (reply, id) = simulate(only: [], () => {
      tasks.all(() => send("ann", "CANCEL {first}"), () => request("bob", "5 1ubq front 8x6"))
    })

    expect reply == "OK"
    expect send("bob", "LIST") == "OK 1\n{id} queued 5 5 1UBQ front 8x6"
  })
}

test "a line that isn't a command closes the connection, but a bad argument doesn't" {
  with_server(() => {
    expect send("ann", "REQUEST 10 1ubq front 8x6") == "ERR priority"
    expect send("ann", "CANCEL") == "ERR arguments"
    expect send("ann", "CANCEL {"a".repeat(9_000)}") == "ERR missing"

    reply = write_bytes("ann", "REQUEST 5 1ubq front big\nHELLO\nREQUEST 5 1ubq front 1x1\n", 5s)
    expect reply.bytes() == "ERR size\nERR unknown\n"
    expect reply.is_closed()
  })
}

test "nothing runs without a known token" {
  with_server(() => {
    wrong_role = ["MEMBER {token_of("gpu1")}", "RENDERER {token_of("ann")}"]
    first_lines: List<Text> = [
      "MEMBER guess",
      "MEMBER",
      "MEMBER ann",
      "",
      "REQUEST 5 1ubq front 1x1",
    ]
    for i, first_line in first_lines + wrong_role {
      reply = write_bytes("stranger-{i}", "{first_line}\nMEMBER {token_of("ann")}\n", 5s)
      expect reply.bytes() == "ERR denied\n"
      expect reply.is_closed()
    }
  })
}

// ## Renderers

test "renderers get the most urgent job first, and then the oldest" {
  with_server(() => {
    low = request("ann", "1 low front 8x6")
    older = request("ann", "5 older front 8x6")
    newer = request("ann", "5 newer front 8x6")
    raised = request("ann", "0 raised front 8x6 1..2=#00f")
    _ = request("bob", "6 raised front 8x6 2=#00f 1=#00f")
    _ = request("cy", "9 low front 8x6")
    expect send("cy", "CANCEL {low}") == "OK"

    expect send("gpu1", "TAKE") == "OK {raised} 1 60 raised front 8x6 1..2=#0000ff"
    for id in [older, newer, low] { expect send("gpu1", "TAKE").starts_with("OK {id} 1 ") }
    expect send("gpu1", "TAKE") == "NONE"
  })
}

test "the oldest job goes first across restarts, even if the clock is set back" {
  with_server(() => {
    var ids = List<Text>()
    for structure in ["e", "d", "c", "b", "a"] {
      ids.push(request("ann", "5 {structure} front 8x6"))
      power_loss()
      if structure is "d" | "b" { move_clock(-1h) }
      start([])
      reconnect_everyone()
    }

    // A job keeps its age when it's requeued, and when somebody joins it.
    expect send("gpu1", "TAKE") == "OK {ids[0]} 1 60 e front 8x6"
    wait(61s)
    expect request("bob", "5 d front 8x6") == ids[1]
    for id in ids { expect send("gpu1", "TAKE").starts_with("OK {id} ") }
  })
}

test "of two renderers that ask at once, only one gets the job" {
  with_server(() => {
    id = request("ann", "5 m front 8x6")
    replies = simulate(only: [], () => tasks.map(renderers, name => send(name, "TAKE")))
    expect replies.sorted() == ["NONE", "OK {id} 1 60 m front 8x6"]
  })
}

test "a job goes back in the queue when its renderer falls silent, even across a power loss" {
  with_server(() => {
    id = request("ann", "5 m front 8x6")
    expect send("gpu1", "RENEW {id} 0") == "ERR stale"
    expect send("gpu1", "TAKE") == "OK {id} 1 60 m front 8x6"
    wait(50s)
    expect send("gpu1", "RENEW {id} 1") == "OK 60"

    cut_power_and_restart()
    wait(45s)
    expect request("bob", "3 m front 8x6") == id
    expect send("bob", "LIST") == "OK 1\n{id} rendering 3 5 m front 8x6"
    expect send("gpu2", "TAKE") == "NONE"

    wait(20s)
    expect send("gpu2", "TAKE") == "OK {id} 2 60 m front 8x6"
    expect send("gpu1", "RENEW {id} 1") == "ERR stale"
  })
}

test "a lease goes on running while the server is down" {
  with_server(() => {
    id = start_shared_job()
    power_loss()
    wait(61s)
    start([])
    reconnect_everyone()
    expect send("gpu2", "TAKE 3") == "OK {id} 2 60 m front 8x6"
  })
}

test "a dead renderer's job is requeued after a clock that was a year fast is put right" {
  with_server(() => {
    move_clock(365 * 24h)
    id = start_shared_job()
    move_clock(-365 * 24h)
    wait(5m)
    expect send("gpu2", "TAKE") == "OK {id} 2 60 m front 8x6"
  })
}

test "however the clock is set, every silent renderer's job is soon back in the queue" {
  with_server(() => {
    taken = start_shared_job()
    renewed = request("ann", "5 n front 8x6")
    _ = send("gpu1", "TAKE")
    wait(20s)
    expect send("gpu1", "RENEW {renewed} 1") == "OK 60"

    is_down = each(false, true)
    if is_down { power_loss() }
    step = each(24h, -50s, -2m, -3_650 * 24h)
    move_clock(step)
    if is_down {
      start([])
      reconnect_everyone()
    }

    // Setting it back never ends a lease early.
    wait(35s)
    if step < 0s { expect send("gpu2", "TAKE") == "NONE" }

    wait(95s)  // That's a lease in all, and the 70 seconds that NOTES.md allows.
    for id in [taken, renewed] { expect send("gpu2", "TAKE").starts_with("OK {id} 2 ") }
  })
}

test "a lease ends on time, whoever joins or leaves the job" {
  with_server(() => {
    id = start_shared_job()
    wait(30s)
    expect request("cy", "9 m front 8x6") == id
    expect send("ann", "CANCEL {id}") == "OK"
    wait(28s)
    expect send("gpu2", "TAKE") == "NONE"
    wait(3s)
    expect send("gpu2", "TAKE") == "OK {id} 2 60 m front 8x6"
  })
}

test "a late renderer keeps a job that nobody else took, until nobody wants it" {
  with_server(() => {
    id = request("ann", "5 m front 8x6")
    _ = send("gpu1", "TAKE")
    wait(70s)
    expect send("gpu1", "RENEW {id} 1") == "OK 60"
    expect send("gpu2", "TAKE") == "NONE"

    expect send("ann", "CANCEL {id}") == "OK"
    expect send("gpu1", "RENEW {id} 1") == "ERR missing"
  })
}

test "members and renderers can't use each other's commands" {
  with_server(() => {
    id = request("ann", "5 m front 8x6")
    expect send("bob", "TAKE") == "ERR unknown"
    expect send("gpu1", "CANCEL {id}") == "ERR unknown"
  })
}

// ## Results

test "a picture stays in each inbox until that member confirms it or withdraws" {
  with_server(() => {
    picture: List<u8> = [0x89, 'P', 'N', 'G', '\r', '\n', 0, 0xff]
    id = request("ann", "5 m front 8x6")
    _ = request("bob", "5 m front 8x6")
    _ = send("gpu1", "TAKE")
    for command in ["FETCH", "CONFIRM"] { expect send("ann", "{command} {id}") == "ERR unfinished" }
    expect send("ann", "INBOX") == "OK 0"

    expect deliver("gpu1", id, picture) == "OK"
    expect send("cy", "FETCH {id}") == "ERR missing"
    expect has_picture("ann", id, picture)
    expect send("ann", "INBOX") == "OK 1\n{id} ready m front 8x6 8"
    expect send("ann", "CONFIRM {id}") == "OK"
    expect send("ann", "INBOX") == "OK 0"
    expect send("ann", "FETCH {id}") == "ERR missing"

    cut_power_and_restart()
    expect has_picture("bob", id, picture)

    // A latecomer gets the picture that's kept, with no new render.
    expect request("cy", "5 m front 8x6") == id
    expect send("bob", "CANCEL {id}") == "OK"
    expect has_picture("cy", id, picture)
    expect send("gpu1", "TAKE") == "NONE"

    expect send("cy", "CONFIRM {id}") == "OK"
    expect request("cy", "5 m front 8x6") != id
  })
}

test "the first picture counts, even from a renderer whose lease has ended" {
  with_server(() => {
    id = request("ann", "5 m front 8x6")
    _ = send("gpu1", "TAKE")
    wait(70s)
    expect send("gpu2", "TAKE") == "OK {id} 2 60 m front 8x6"
    expect deliver("gpu1", id, "first") == "OK"
    expect send("gpu2", "RENEW {id} 2") == "ERR finished"
    expect deliver("gpu2", id, "second") == "ERR finished"

    wait(70s)
    expect send("gpu2", "TAKE") == "NONE"
    expect has_picture("ann", id, "first")
  })
}

test "a picture that's cut off isn't delivered" {
  with_server(() => {
    id = request("ann", "5 m front 8x6")
    _ = send("gpu1", "TAKE")
    expect send("gpu1", "DELIVER {id} 100\nhalf") == ""
    close("gpu1")
    expect send("ann", "FETCH {id}") == "ERR unfinished"
  })
}

test "a refused picture's bytes don't run as commands" {
  with_server(() => {
    id = request("ann", "5 m front 8x6")
    expect deliver("gpu1", "0".repeat(32), "TAKE\n") == "ERR missing"

    reply = write_bytes("gpu1", "DELIVER {id} {each(0, (32 << 20) + 1)}\nTAKE\n", 5s)
    expect reply.bytes() == "ERR size\n"
    expect reply.is_closed()
    expect send("ann", "LIST") == "OK 1\n{id} queued 5 5 m front 8x6"
  })
}

test "a failure reaches each inbox, and asking again starts a new job" {
  with_server(() => {
    id = request("ann", "5 m front 8x6")
    _ = request("bob", "5 m front 8x6")
    _ = send("gpu1", "TAKE")
    expect send("gpu1", "FAIL {id} 1 no such structure") == "OK"
    expect send("ann", "FETCH {id}") == "ERR failed"

    retry = request("ann", "5 m front 8x6")
    expect send("ann", "CONFIRM {id}") == "OK"
    expect send("bob", "INBOX") == "OK 1\n{id} failed m front 8x6 no such structure"
    expect send("gpu1", "TAKE") == "OK {retry} 1 60 m front 8x6"
  })
}

test "at every stage, someone else's job looks like one that doesn't exist" {
  with_server(() => {
    id = request("ann", "5 m front 8x6")
    stage = each("queued", "rendering", "ready", "failed")
    if stage != "queued" { _ = send("gpu1", "TAKE") }

    // Bob once shared the job, and Cy never did.
    expect request("bob", "9 m front 8x6") == id
    if stage == "ready" { expect deliver("gpu1", id, "png") == "OK" }
    if stage == "failed" { expect send("gpu1", "FAIL {id} 1 oops") == "OK" }
    expect send("bob", "CANCEL {id}") == "OK"

    for outsider in ["bob", "cy"] {
      for command in ["LIST", "INBOX"] { expect send(outsider, command) == "OK 0" }
      expect send(outsider, "RESIZE {id} 16x12") == "ERR missing"
      for command in ["SHOW", "FETCH", "CONFIRM", "CANCEL"] {
        expect send(outsider, "{command} {id}") == "ERR missing"
        expect send(outsider, "{command} {"0".repeat(32)}") == "ERR missing"
      }
    }

    expect send("ann", "LIST") == "OK 1\n{id} {stage} 5 5 m front 8x6"
  })
}

test "a renderer that lost its job can't fail it" {
  with_server(() => {
    id = request("ann", "5 m front 8x6")
    _ = send("gpu1", "TAKE")
    wait(70s)
    _ = send("gpu2", "TAKE")
    expect send("gpu1", "FAIL {id} 1 out of memory") == "ERR stale"
    expect deliver("gpu2", id, "png") == "OK"
    expect send("gpu2", "FAIL {id} 2 too late") == "ERR finished"
  })
}

const escape = "{Char(u8(0x1b))}"

test "a failure with a tool's colored text reaches each inbox, and ends the job" {
  with_server(() => {
    id = start_shared_job()
    reason = "{escape}[31mError{escape}[0m: no such view"
    expect send("gpu1", "FAIL {id} 2 {reason}") == "ERR stale"
    expect send("ann", "LIST") == "OK 1\n{id} rendering 5 5 m front 8x6"

    expect send("gpu1", "FAIL {id} 1 {reason}") == "OK"
    for name in ["ann", "bob"] {
      expect send(name, "INBOX") == "OK 1\n{id} failed m front 8x6 ?[31mError?[0m: no such view"
    }

    wait(61s)
    expect send("gpu1", "TAKE") == "NONE"
  })
}

test "a reason is made short and safe to print, whatever it holds" {
  with_server(() => {
    id = start_shared_job()
    longest = (128 << 10) - "FAIL {id} 1 ".size
    cases: List<(List<u8>, Text)> = [
      (concat([" ", "x".repeat(1_001)]), "x".repeat(1_000)),
      (concat([" x", "é".repeat(500)]), "x" + "é".repeat(499)),
      (concat([" caf", [0xe9]]), "caf?"),
      (concat([" ", [0xe2, 0x80], "\t\r a", [0xe2, 0x80, 0xae, 0x0b, 0]]), "?? a???"),
      (concat([" ", List.filled(longest, u8(0xff))]), "?".repeat(1_000)),
      ([], "no reason given"),
      (concat([" \t "]), "no reason given"),
    ]
    (sent, kept) = each(cases)
    expect write_bytes("gpu1", concat(["FAIL {id} 1", sent, "\n"]), 5s).bytes() == "OK\n"
    expect send("ann", "INBOX") == "OK 1\n{id} failed m front 8x6 {kept}"
  })
}

// ## Waiting

test "a waiting renderer gets a new job, and a waiting member gets its result" {
  with_server(() => {
    expect send("gpu1", "TAKE 600") == ""
    wait(2m)
    id = request("ann", "5 m front 8x6")
    expect receive("gpu1") == "OK {id} 1 60 m front 8x6"

    for name in ["ann", "bob"] { expect send(name, "INBOX 600") == "" }
    expect deliver("gpu1", id, "png") == "OK"
    expect receive("ann") == "OK 1\n{id} ready m front 8x6 3"
    expect receive("bob") == ""
  })
}

test "of two waiting renderers one gets the job, and the other gets it if that one dies" {
  with_server(() => {
    simulate(only: [], () => {
      for name in renderers { expect send(name, "TAKE 600") == "" }
      id = request("ann", "5 m front 8x6")
      expect renderers.map(name => receive(name)).sorted() == ["", "OK {id} 1 60 m front 8x6"]

      wait(61s)
      expect renderers.map(name => receive(name)).sorted() == ["", "OK {id} 2 60 m front 8x6"]
    })
  })
}

test "a wait ends when its time is up, or when the client sends another command" {
  with_server(() => {
    expect send("gpu1", "TAKE 3") == "NONE"
    expect send("ann", "INBOX 3") == "OK 0"
    expect send("ann", "INBOX 3601") == "ERR seconds"
    expect send("ann", "INBOX 3600") == ""
    expect send("ann", "CANCEL") == "OK 0\nERR arguments"
  })
}

test "a renderer that hung up while waiting isn't given a job" {
  with_server(() => {
    expect send("gpu1", "TAKE 600") == ""
    close("gpu1")
    id = request("ann", "5 m front 8x6")
    expect send("gpu2", "TAKE") == "OK {id} 1 60 m front 8x6"
  })
}

test "a shutdown isn't held up by clients that are idle or waiting" {
  with_server(() => {
    expect send("gpu1", "TAKE 600") == ""
    expect send("ann", "INBOX 600") == ""
    since = checkpoint()
    send_sigterm()
    expect since.exit_codes() == [0]
    expect checkpoint().at - since.at < 1_000
  })
}

// ## Chains

const hemoglobin = "4HHB front 800x600"

test "requests that color each chain alike share a job, even across a power loss" {
  with_server(() => {
    id = request("ann", "2 {hemoglobin} A,C:1..141=#f00 B,D:*=#00f")
    cut_power_and_restart()
    ranges = "D:*=#0000FF C:1..141=#f00 B:*=#00f A:71..141=#f00 A:1..70=#f00"
    expect request("bob", "7 {hemoglobin} {ranges}") == id
    expect send("ann", "LIST") == "OK 1\n{id} queued 2 7 {hemoglobin}"

    (alpha, beta) = ("1..141=#ff0000", "-999999999..999999999=#0000ff")
    expect send("ann", "SHOW {id}") == "OK {hemoglobin} A:{alpha} B:{beta} C:{alpha} D:{beta}"
    expect send("gpu1", "TAKE") == "NONE"
  })
}

test "a chain that makes no difference is left out, and naming some never means all" {
  with_server(() => {
    id = request("ann", "5 {hemoglobin} 1..10=#ccc")
    for ranges in ["1..10=#ccc A:3..5=#ccc", "A:2=#f00 1..10=#ccc"] {
      expect request("ann", "5 {hemoglobin} {ranges}") == id
    }

    for chains in ["A", "a", "A,B"] { _ = request("ann", "5 {hemoglobin} {chains}:1..10=#ccc") }
    expect send("ann", "LIST").starts_with("OK 4\n")
    expect send("gpu1", "TAKE") == "OK {id} 1 60 {hemoglobin} 1..10=#cccccc"
    expect send("gpu1", "TAKE") == "NONE"
  })
}

test "a refused request with chains leaves no job" {
  with_server(() => {
    most = "5 {hemoglobin}" + " A,B:1=#f00".repeat(2_500)
    id = request("ann", most)
    expect send("ann", "REQUEST {most} 1=#000") == "ERR arguments"
    expect send("ann", "REQUEST 5 {hemoglobin} A,:1=#f00") == "ERR range"
    expect send("ann", "REQUEST 5 {hemoglobin} A:1=red") == "ERR color"

    chains = List.filled_by(100, i => "{i}").join(",")
    stripes = List.filled_by(100, i => "{2 * i}=#00f").join(" ")
    expect send("ann", "REQUEST 5 {hemoglobin} {chains}:*=#f00 {stripes}") == "ERR detail"
    expect send("ann", "LIST") == "OK 1\n{id} queued 5 5 {hemoglobin}"
  })
}

test "a plain TAKE passes over a job with a chain" {
  with_server(() => {
    chained = request("ann", "9 {hemoglobin} A:1=#f00")
    low = request("ann", "1 {hemoglobin} 1=#f00")
    high = request("ann", "5 {hemoglobin} 2=#f00")
    for id in [high, low] { expect send("gpu1", "TAKE").starts_with("OK {id} 1 ") }
    expect send("gpu1", "TAKE") == "NONE"
    expect send("gpu1", "TAKE 3") == "NONE"
    expect send("ann", "LIST").contains("{chained} queued ")
    expect send("gpu1", "TAKE CHAINS") == "OK {chained} 1 60 {hemoglobin} A:1..1=#ff0000"

    // That doesn't carry over to the connection's next TAKE.
    _ = request("ann", "9 {hemoglobin} B:1=#f00")
    expect send("gpu1", "TAKE") == "NONE"
  })
}

test "a waiting renderer gets a job that it can draw, whoever else is waiting" {
  with_server("2", () => {
    sign_in("gpu3", "gpu1")
    expect send("gpu1", "TAKE 30") == ""
    expect send("gpu2", "TAKE CHAINS 30") == ""
    id = request("ann", "5 {hemoglobin} A:1=#f00")
    expect receive("gpu2") == "OK {id} 1 2 {hemoglobin} A:1..1=#ff0000"
    expect send("gpu3", "TAKE CHAINS 30") == "OK {id} 2 2 {hemoglobin} A:1..1=#ff0000"
    expect receive("gpu1") == ""

    plain = request("ann", "5 {hemoglobin} 1=#f00")
    expect receive("gpu1") == "OK {plain} 1 2 {hemoglobin} 1..1=#ff0000"
  })
}

test "of two jobs that arrive at once, the plain renderer never gets the one with a chain" {
  with_server(() => {
    expect send("gpu1", "TAKE 600") == ""
    (chained, plain, reply) = simulate(
      only: [],
      () => tasks.all(
        () => request("ann", "9 m front 8x6 A:1=#f00"),
        () => request("bob", "1 m front 8x6"),
        () => send("gpu2", "TAKE CHAINS 600"),
      ),
    )

    if reply == "OK {plain} 1 60 m front 8x6" {
      expect receive("gpu1") == ""
    } else {
      expect reply == "OK {chained} 1 60 m front 8x6 A:1..1=#ff0000"
      expect receive("gpu1") == "OK {plain} 1 60 m front 8x6"
    }
  })
}

// ## Resizing

test "a resized request keeps all but its size" {
  with_server(() => {
    first = request("ann", "4 4hhb front 800x600 1..141=#ccc A:87=#f00")
    id = resize("ann", first, "2400x1800")
    figure = "4HHB front 2400x1800 1..141=#cccccc A:87..87=#ff0000"
    expect send("ann", "LIST") == "OK 1\n{id} queued 4 4 4HHB front 2400x1800"
    expect send("ann", "SHOW {id}") == "OK {figure}"
    expect send("gpu1", "TAKE") == "NONE"
    expect send("gpu1", "TAKE CHAINS") == "OK {id} 1 60 {figure}"
    expect deliver("gpu1", id, "png\n") == "OK"
    expect send("ann", "INBOX") == "OK 1\n{id} ready 4HHB front 2400x1800 4"
  })
}

test "a resized request keeps its place in the queue, the list and the inbox" {
  with_server(() => {
    first = request("ann", "5 1UBQ front 800x600")
    side = request("ann", "5 1UBQ side 800x600")
    _ = request("bob", "5 1UBQ top 800x600")
    front = resize("ann", resize("ann", first, "1600x1200"), "0640x480")
    if each(false, true) { cut_power_and_restart() }

    expect send("ann", "LIST")
      == "OK 2\n{front} queued 5 5 1UBQ front 640x480\n{side} queued 5 5 1UBQ side 800x600"
    expect_queue(["1UBQ front 640x480", "1UBQ side 800x600", "1UBQ top 800x600"])

    for id in [side, front] { expect deliver("gpu1", id, "png") == "OK" }
    expect send("ann", "INBOX")
      == "OK 2\n{front} ready 1UBQ front 640x480 3\n{side} ready 1UBQ side 800x600 3"
  })
}

test "a RESIZE that's refused, or gives the same size, changes nothing" {
  with_server(() => {
    id = request("ann", "5 1UBQ front 800x600")
    turns: List<(Text, Text, Text)> = [
      ("ann", "RESIZE", "ERR arguments"),
      ("ann", "RESIZE {id}", "ERR arguments"),
      ("ann", "RESIZE {id} 8x6 1=#f00", "ERR arguments"),
      ("ann", "RESIZE {id} 0x600", "ERR size"),
      ("ann", "RESIZE {id} 32769x1", "ERR size"),
      ("ann", "RESIZE {id} 800X600", "ERR size"),
      ("ann", "RESIZE {id} 800", "ERR size"),
      ("bob", "RESIZE {id} 8x6", "ERR missing"),
      ("bob", "RESIZE {id} 0x0", "ERR size"),
      ("ann", "RESIZE {id} 800x600", "OK {id}"),
    ]
    for (member, line, reply) in turns {
      expect send(member, line) == reply
      expect send("ann", "LIST") == "OK 1\n{id} queued 5 5 1UBQ front 800x600"
    }

    _ = resize("ann", id, "32768x32768")
    expect_queue(["1UBQ front 32768x32768"])
  })
}

test "a job that has started or finished can't be resized" {
  with_server(() => {
    id = request("ann", "5 1UBQ front 800x600")
    _ = send("gpu1", "TAKE")
    for size in ["8x6", "800x600"] { expect send("ann", "RESIZE {id} {size}") == "ERR started" }
    expect send("gpu1", "RENEW {id} 1") == "OK 60"

    expect deliver("gpu1", id, "png") == "OK"
    expect send("ann", "RESIZE {id} 8x6") == "ERR finished"
    expect has_picture("ann", id, "png")

    failed = request("ann", "5 1UBQ side 800x600")
    _ = send("gpu1", "TAKE")
    expect send("gpu1", "FAIL {failed} 1 oops") == "OK"
    expect send("ann", "RESIZE {failed} 8x6") == "ERR finished"
  })
}

test "a member at their quota can resize, and that survives a power loss" {
  set_time_limit(120s)
  with_server(() => {
    ids = List.filled_by(1_000, i => request("ann", "1 m{i + 1} front 8x6"))
    id = resize("ann", ids[0], "16x12")
    cut_power_and_restart()

    list = send("ann", "LIST")
    expect list.starts_with("OK 1000\n{id} queued 1 1 m1 front 16x12\n")
    expect list.lines().size == 1 + 1_000
    expect send("gpu1", "TAKE") == "OK {id} 1 60 m1 front 16x12"

    // Joining someone else's job isn't a further request either.
    shared = request("bob", "1 m2 front 16x12")
    expect resize("ann", ids[1], "16x12") == shared
  })
}

test "the most detailed figure keeps all its ranges when it's resized" {
  with_server(() => {
    chains = List.filled_by(100, i => "{i + 1}:*=#f00").join(" ")
    stripes = List.filled_by(98, i => "{2 * i + 2}=#00f").join(" ")
    first = request("ann", "5 {hemoglobin} {chains} {stripes} X,Y:1=#0f0")
    ranges = copy send("ann", "SHOW {first}").trim_prefix("OK {hemoglobin} ")
    expect ranges.words().count() == 10_000

    id = resize("ann", first, "1600x1200")
    expect send("ann", "SHOW {id}") == "OK 4HHB front 1600x1200 {ranges}"
  })
}

test "resizing a shared job's request leaves the others' as they were" {
  with_server(() => {
    shared = request("ann", "2 m front 8x6")
    _ = request("bob", "7 m front 8x6")
    _ = request("cy", "5 n front 8x6")

    id = resize("bob", shared, "16x12")
    expect send("ann", "LIST") == "OK 1\n{shared} queued 2 2 m front 8x6"
    expect send("bob", "LIST") == "OK 1\n{id} queued 7 7 m front 16x12"
    expect send("bob", "CANCEL {shared}") == "ERR missing"
    expect_queue(["m front 16x12", "n front 8x6", "m front 8x6"])
  })
}

test "when a shared job is split, whoever asked first goes first" {
  with_server(() => {
    shared = request("ann", "5 m front 8x6")
    _ = request("cy", "5 n front 8x6")
    _ = request("bob", "5 m front 8x6")
    _ = resize("bob", shared, "16x12")
    _ = resize("ann", shared, "32x24")
    expect_queue(["m front 32x24", "m front 16x12", "n front 8x6"])
  })
}

test "a request that's resized into a later job lends it its age, and no list is reordered" {
  with_server(() => {
    first = request("ann", "5 m front 8x6")
    between = request("ann", "5 n front 8x6")
    _ = request("bob", "5 n front 8x6")
    later = request("bob", "5 m front 16x12")
    bobs_list = send("bob", "LIST")

    expect resize("ann", first, "16x12") == later
    expect send("ann", "LIST")
      == "OK 2\n{later} queued 5 5 m front 16x12\n{between} queued 5 5 n front 8x6"
    expect send("bob", "LIST") == bobs_list
    expect request("bob", "5 m front 16x12") == later
    expect send("bob", "LIST") == bobs_list
    if each(true, false) {
      expect_queue(["m front 16x12", "n front 8x6"])
    } else {
      _ = resize("ann", later, "8x6")
      expect_queue(["m front 8x6", "n front 8x6", "m front 16x12"])
    }
  })
}

test "a resized request joins the new size's job at any stage, unless that has failed" {
  with_server(() => {
    other = request("bob", "7 m front 16x12")
    stage = each("queued", "rendering", "ready", "failed")
    if stage != "queued" { _ = send("gpu1", "TAKE") }
    if stage == "ready" { expect deliver("gpu1", other, "png") == "OK" }
    if stage == "failed" { expect send("gpu1", "FAIL {other} 1 oops") == "OK" }

    id = resize("ann", request("ann", "2 m front 8x6"), "16x12")
    if stage == "failed" {
      expect id != other and send("ann", "LIST") == "OK 1\n{id} queued 2 2 m front 16x12"
    } else {
      expect id == other and send("ann", "LIST") == "OK 1\n{id} {stage} 2 7 m front 16x12"
    }

    expect send("bob", "LIST") == "OK 1\n{other} {stage} 7 7 m front 16x12"
    if stage == "rendering" { expect send("gpu1", "RENEW {id} 1") == "OK 60" }
    if stage == "ready" { expect has_picture("ann", id, "png") }
    expect_queue(if stage is "queued" | "failed" { ["m front 16x12"] } else { [] })
  })
}

test "resizing into one's own other request leaves one, in the older one's place" {
  with_server(() => {
    older = request("ann", "2 m front 8x6")
    between = request("ann", "5 n front 8x6")
    newer = request("ann", "7 m front 16x12")
    (from, size, to) = each((older, "16x12", newer), (newer, "8x6", older))
    expect resize("ann", from, size) == to
    expect send("ann", "LIST")
      == "OK 2\n{to} queued 7 7 m front {size}\n{between} queued 5 5 n front 8x6"
  })
}

test "resizing into one's own other request keeps the higher priority, until it's repeated" {
  with_server(() => {
    (first_priority, second_priority) = each((9, 1), (1, 9))
    first = request("ann", "{first_priority} p v 8x6")
    second = request("ann", "{second_priority} p v 9x9")
    _ = request("bob", "5 q v 8x6")
    expect resize("ann", second, "8x6") == first
    expect send("ann", "LIST") == "OK 1\n{first} queued 9 9 p v 8x6"
    expect_queue(["p v 8x6", "q v 8x6"])

    expect request("ann", "1 p v 8x6") == first
    expect send("ann", "LIST") == "OK 1\n{first} rendering 1 1 p v 8x6"
  })
}

test "a resized request doesn't take on someone else's priority" {
  with_server(() => {
    urgent = request("bob", "9 p v 8x6")
    expect resize("ann", request("ann", "1 p v 9x9"), "8x6") == urgent
    expect send("ann", "LIST") == "OK 1\n{urgent} queued 1 9 p v 8x6"
  })
}

test "a late picture of the old size never reaches a resized request" {
  with_server(() => {
    first = request("ann", "5 m front 8x6")
    is_shared = each(false, true)
    if is_shared { _ = request("bob", "5 m front 8x6") }
    _ = send("gpu1", "TAKE")
    wait(61s)

    id = resize("ann", first, "16x12")
    expect deliver("gpu1", first, "small") == if is_shared { "OK" } else { "ERR missing" }
    expect send("ann", "LIST") == "OK 1\n{id} queued 5 5 m front 16x12"
    expect_queue(["m front 16x12"])
    if is_shared { expect has_picture("bob", first, "small") }
  })
}

test "a waiting member hears of a picture that their resized request has found" {
  with_server(() => {
    kept = request("bob", "5 m front 16x12")
    expect deliver("gpu1", kept, "png") == "OK"
    first = request("ann", "5 m front 8x6")
    sign_in("ann's laptop", "ann")
    expect send("ann's laptop", "INBOX 600") == ""
    _ = resize("ann", first, "16x12")
    expect receive("ann's laptop") == "OK 1\n{kept} ready m front 16x12 3"
  })
}

test "a resize that races a renderer is either refused or rendered" {
  with_server(() => {
    first = request("ann", "5 m front 8x6")
    (reply, taken) = simulate(only: [], () => {
      tasks.all(() => send("ann", "RESIZE {first} 16x12"), () => send("gpu1", "TAKE"))
    })

    if reply == "ERR started" {
      expect taken == "OK {first} 1 60 m front 8x6"
    } else {
      expect taken == "{reply} 1 60 m front 16x12"
    }

    expect_queue([])
  })
}

test "members who resize to one size at once share one job" {
  with_server(() => {
    firsts = members.map(name => (name, request(name, "5 m front 8x6")))
    ids = simulate(only: [], () => tasks.map(firsts, ((name, id)) => resize(name, id, "16x12")))
    expect Set.of(ids).size == 1
    expect_queue(["m front 16x12"])
  })
}

test "whatever fails, a request has one size or the other, and an acknowledged resize is kept" {
  with_server(() => {
    shared = request("ann", "5 m front 8x6")
    _ = request("bob", "5 m front 8x6")
    reply = simulate(() => send("ann", "RESIZE {shared} 16x12"))
    reconnect_everyone()

    retry = send("ann", "RESIZE {shared} 16x12")
    if reply.starts_with("OK") { expect retry == "ERR missing" }
    if reply == "ERR busy" { expect retry.starts_with("OK ") }

    cut_power_and_restart()
    id = request("cy", "5 m front 16x12")
    if reply.starts_with("OK") { expect reply == "OK {id}" }
    expect send("ann", "LIST") == "OK 1\n{id} queued 5 5 m front 16x12"
    expect send("bob", "LIST") == "OK 1\n{shared} queued 5 5 m front 8x6"
  })
}

test "while the store is full, a resize is refused and changes nothing" {
  with_server(() => {
    id = request("ann", "5 m front 8x6")
    _ = request("bob", "5 m front 8x6")
    use_up_disk_space()
    expect send("ann", "RESIZE {id} 16x12") == "ERR busy"
    expect send("ann", "RESIZE {id} 8x6") == "OK {id}"
    expect send("cy", "RESIZE {id} 16x12") == "ERR missing"
    expect send("ann", "LIST") == "OK 1\n{id} queued 5 5 m front 8x6"
  })
}

// ## Timeouts

// Expects the server to close a silent connection after this long, and to send nothing.
fn expect_closed_after(connection: Str, silence: Duration) {
  wait(silence - 2s)
  expect not write_bytes(connection, "", 100ms).is_closed()

  reply = write_bytes(connection, "", 4s)
  expect reply.is_closed() and reply.bytes().is_empty()
}

test "a client has a minute to sign in" {
  with_server(() => {
    _ = write_bytes("stranger", each("", "MEMBER secret"), 100ms)
    expect_closed_after("stranger", 1m)
  })
}

test "a client may be silent for a minute inside a line or a picture" {
  with_server(() => {
    id = start_shared_job()
    beginnings: List<(Text, Text)> = [
      ("ann", "CANCEL {id}"),
      ("gpu1", "FAIL {id} 1 oops"),
      ("gpu1", "DELIVER {id} 4\npng"),
    ]
    (client, beginning) = each(beginnings)
    _ = write_bytes(client, beginning, 100ms)
    expect_closed_after(client, 1m)

    // The unfinished command did nothing.
    reconnect_everyone()
    expect send("ann", "LIST") == "OK 1\n{id} queued 5 5 m front 8x6"
  })
}

test "a client may be silent for an hour between commands" {
  with_server(() => {
    (client, command, reply) = each(("ann", "LIST", "OK 0"), ("gpu1", "TAKE", "NONE"))
    wait(59m)
    expect send(client, command) == reply
    expect_closed_after(client, 1h)
  })
}

test "the longest wait gets its reply, and doesn't count as silence" {
  with_server(() => {
    (client, command, reply) = each(("ann", "INBOX", "OK 0"), ("gpu1", "TAKE", "NONE"))
    wait(30m)
    expect send(client, "{command} 3600") == ""  // This listens for 5 seconds.
    wait(3_593s)
    expect receive(client) == ""
    wait(1s)
    expect receive(client) == reply

    wait(59m)
    expect send(client, command) == reply
  })
}

// ## Races and faults

test "a latecomer who races the last confirmation gets the picture or a new job" {
  with_server(() => {
    first = start_shared_job()
    expect deliver("gpu1", first, "png") == "OK"
    (replies, id) = simulate(
      only: [],
      () => tasks.all(
        () => tasks.map(["ann", "bob"], name => send(name, "CONFIRM {first}")),
        () => request("cy", "5 m front 8x6"),
      ),
    )
    expect replies == ["OK", "OK"]
    if id == first {
      expect has_picture("cy", id, "png")
    } else {
      expect send("gpu1", "TAKE") == "OK {id} 1 60 m front 8x6"
    }
  })
}

test "a fetch that races the last confirmation gets the whole picture or is refused" {
  with_server(() => {
    id = request("ann", "5 m front 8x6")
    picture = picture_of_size(70_000)  // This takes two pieces.
    expect deliver("gpu1", id, picture) == "OK"
    sign_in("ann's laptop", "ann")
    (fetched, reply) = simulate(only: [], () => {
      tasks.all(
        () => write_bytes("ann", "FETCH {id}\n", 5s),
        () => send("ann's laptop", "CONFIRM {id}"),
      )
    })

    expect reply == "OK"
    expect not fetched.is_closed()
    expect fetched.bytes() == "ERR missing\n" or fetched.bytes() == concat(["OK 70000\n", picture])
  })
}

// Returns the start of the reply. The server sends what the connection has room for, and waits.
fn begin_fetch(connection: Str, id: Str) -> List<u8> {
  start = write_bytes_until(connection, "FETCH {id}\n", 0s, _ => true).bytes()
  wait(1s)
  start
}

// Returns all that arrives on a connection, which has to stay open.
fn rest_of_fetch(connection: Str) -> List<u8> {
  rest = write_bytes(connection, "", 5s)
  expect not rest.is_closed()
  rest.bytes()
}

test "a fetch that has begun sends the whole picture, whoever confirms or cancels" {
  with_server(() => {
    id = start_shared_job()
    picture = marked(picture_of_size(400_000))
    expect deliver("gpu1", id, picture) == "OK"
    sign_in("ann's laptop", "ann")
    start = begin_fetch("ann", id)

    leavers: List<Text> = each(["bob"], ["ann's laptop"], ["bob", "ann's laptop"])
    command = each("CONFIRM", "CANCEL")
    for leaver in leavers {
      expect send(leaver, "{command} {id}") == "OK"
      expect send(leaver, "LIST") == "OK 0"
      expect send(leaver, "FETCH {id}") == "ERR missing"
    }

    wait(30s)
    expect start + rest_of_fetch("ann") == concat(["OK {picture.size}\n", picture])
    if not leavers.has("bob") { expect has_picture("bob", id, picture) }
  })
}

test "a picture that everyone has left stays until its last fetch ends, however that ends" {
  with_server(() => {
    id = start_shared_job()
    picture = marked(picture_of_size(400_000))
    whole = concat(["OK {picture.size}\n", picture])
    expect deliver("gpu1", id, picture) == "OK"
    starts = ["ann", "bob"].map(name => begin_fetch(name, id))
    for name in ["ann", "bob"] {
      sign_in("{name}'s laptop", name)
      expect send("{name}'s laptop", "CONFIRM {id}") == "OK"
    }

    // The job has gone, so asking again starts another.
    expect request("cy", "5 m front 8x6") != id
    expect starts[0] + rest_of_fetch("ann") == whole
    wait(10s)
    expect is_marked_picture_on_disk()

    match each("reads on", "hangs up", "stalls", "power fails") {
      "reads on" => expect starts[1] + rest_of_fetch("bob") == whole
      "hangs up" => close("bob")
      "power fails" => cut_power_and_restart()
      else => {}
    }

    expect_marked_picture_to_leave_disk()
  })
}

test "a member who hangs up partway through a fetch keeps the picture" {
  with_server(() => {
    id = request("ann", "5 m front 8x6")
    picture = picture_of_size(300_000)
    expect deliver("gpu1", id, picture) == "OK"
    expect begin_fetch("ann", id).size < picture.size
    close("ann")
    wait(1s)

    sign_in("ann", "ann")
    expect has_picture("ann", id, picture)
  })
}

test "a renderer that starts to wait just as a job arrives doesn't miss it" {
  with_server(() => {
    (replies, id) = simulate(
      only: [],
      () => tasks.all(
        () => tasks.map(renderers, name => send(name, "TAKE 600")),
        () => request("ann", "5 m front 8x6"),
      ),
    )
    expect replies.sorted() == ["", "OK {id} 1 60 m front 8x6"]
  })
}

// This runs many times, each with a different crash, power loss or disk fault inside `simulate`.
test "whatever fails, an acknowledged request is kept, and a retry doesn't double it" {
  with_server(() => {
    reply = simulate(() => send("ann", "REQUEST 5 m front 8x6"))
    reconnect_everyone()

    id = request("ann", "5 m front 8x6")
    if reply.starts_with("OK") { expect reply == "OK {id}" }
    expect send("ann", "LIST") == "OK 1\n{id} queued 5 5 m front 8x6"
  })
}

test "whatever fails, a picture is saved whole or not at all, and an acknowledged one is kept" {
  with_server(() => {
    id = start_shared_job()
    picture = picture_of_size(70_000)  // This takes two pieces.
    reply = simulate(() => deliver("gpu1", id, picture))
    reconnect_everyone()

    retry = deliver("gpu1", id, picture)
    expect retry == "ERR finished" or (retry == "OK" and reply != "OK")
    if reply == "ERR busy" { expect retry == "OK" }

    cut_power_and_restart()
    for name in ["ann", "bob"] { expect has_picture(name, id, picture) }
  })
}

test "whatever fails, one member's confirmation leaves the other's picture" {
  with_server(() => {
    id = start_shared_job()
    expect deliver("gpu1", id, "png") == "OK"
    reply = simulate(() => send("ann", "CONFIRM {id}"))
    reconnect_everyone()

    if reply == "OK" { expect send("ann", "INBOX") == "OK 0" }
    expect has_picture("bob", id, "png")
  })
}

test "a large picture is all removed in the end, even if the disk is full or the power fails" {
  with_server(() => {
    id = request("ann", "5 m front 8x6")
    picture = marked(List.filled(40 * 65_536, u8(0)))  // This takes three removals.
    expect deliver("gpu1", id, picture) == "OK"
    expect is_marked_picture_on_disk()
    if each(true, false) {
      use_up_disk_space()
      expect send("bob", "REQUEST 5 another front 8x6") == "ERR busy"
      expect send("ann", "CONFIRM {id}") == "OK"
    } else {
      set_disk_fault(:slow(1s))
      expect send("ann", "CONFIRM {id}") == "OK"
      wait(each(0s, 2s, 4s))  // The power fails before or between the removals.
      power_loss()
      set_disk_fault(:ok)
      start([])
    }

    expect_marked_picture_to_leave_disk()
  })
}

test "on a full disk a picture is refused, and can be delivered once there's room" {
  with_server(() => {
    id = start_shared_job()
    set_disk_fault(:full)
    expect deliver("gpu1", id, "png") == "ERR busy"
    expect send("ann", "FETCH {id}") == "ERR unfinished"

    set_disk_fault(:ok)
    wait(5s)  // The store sets its reserve of disk space aside again before it takes more data.
    expect deliver("gpu1", id, "png") == "OK"
    expect has_picture("ann", id, "png")
  })
}

test "while the store is full, a renderer can renew, and members can cancel and confirm" {
  with_server(() => {
    done = start_shared_job()
    expect deliver("gpu1", done, "png") == "OK"
    slow = request("ann", "5 slow front 8x6")
    _ = request("bob", "7 slow front 8x6")
    expect send("gpu1", "TAKE").starts_with("OK {slow} ")
    wait(40s)

    commands: List<(Text, Text, Text)> = [
      ("gpu1", "RENEW {slow} 1", "OK 60"),
      ("bob", "CANCEL {slow}", "OK"),
      ("ann", "CONFIRM {done}", "OK"),
      ("bob", "CONFIRM {done}", "OK"),
    ]
    use_up_disk_space()
    for (client, command, reply) in commands {
      expect deliver("gpu1", slow, "png") == "ERR busy"  // The store is full, and stays so.
      expect send(client, command) == reply
    }

    // They were all saved. By now the job's first lease has ended.
    cut_power_and_restart()
    wait(30s)
    expect send("ann", "LIST") == "OK 1\n{slow} rendering 5 5 slow front 8x6"
    expect send("bob", "LIST") == "OK 0"
  })
}

test "while the store is full, a silent renderer's job still goes back in the queue" {
  with_server(() => {
    id = start_shared_job()
    use_up_disk_space()
    expect deliver("gpu1", id, "png") == "ERR busy"
    wait(61s)
    expect send("cy", "REQUEST 5 another front 8x6") == "ERR busy"
    expect send("ann", "LIST") == "OK 1\n{id} queued 5 5 m front 8x6"

    scenarios.main_host().edit_disk(disk => { disk.free_bytes = 1 << 30 })
    wait(5s)
    expect send("gpu2", "TAKE") == "OK {id} 2 60 m front 8x6"
  })
}

test "while the store is full, a failure still reaches the inbox" {
  with_server(() => {
    id = start_shared_job()
    use_up_disk_space()
    expect deliver("gpu1", id, "png") == "ERR busy"
    expect send("gpu1", "FAIL {id} 1 {"x".repeat(1_000)}") == "OK"

    cut_power_and_restart()
    expect send("ann", "INBOX") == "OK 1\n{id} failed m front 8x6 {"x".repeat(1_000)}"
  })
}
