// The order of the queue, and renderers' leases.
import server/scenarios { kill, move_clock, power_loss, start, wait, write_bytes }
import ./helpers {
  cut_power_and_restart, reconnect_everyone, request, send, start_shared_job, with_server,
}

with scenarios

test "renderers get the most urgent job first, and then the oldest" {
  with_server(() => {
    low = request("ann", "1 low front 8x6")
    older = request("ann", "5 older front 8x6")
    newer = request("ann", "5 newer front 8x6")
    raised = request("ann", "0 raised front 8x6 1..2=#00f")
    _ = request("bob", "6 raised front 8x6 2=#00f 1=#00f")
    _ = request("cy", "9 low front 8x6")
    expect send("cy", "CANCEL {low}") == "OK"

    expect send("gpu1", "TAKE") == "OK {raised} 1 60 raised front 8x6 1..2=#0000ff"
    for id in [older, newer, low] { expect send("gpu1", "TAKE").starts_with("OK {id} 1 ") }
    expect send("gpu1", "TAKE") == "NONE"
  })
}

test "the oldest job goes first across restarts, even if the clock is set back" {
  with_server(() => {
    var ids = List<Text>()
    for structure in ["e", "d", "c", "b", "a"] {
      ids.push(request("ann", "5 {structure} front 8x6"))
      power_loss()
      if structure is "d" | "b" { move_clock(-1h) }
      start([])
      reconnect_everyone()
    }

    // A job keeps its age when it's requeued, and when somebody joins it.
    expect send("gpu1", "TAKE") == "OK {ids[0]} 1 60 e front 8x6"
    wait(61s)
    expect request("bob", "5 d front 8x6") == ids[1]
    for id in ids { expect send("gpu1", "TAKE").starts_with("OK {id} ") }
  })
}

test "a job goes back in the queue when its renderer falls silent, even across a power loss" {
  with_server(() => {
    id = request("ann", "5 m front 8x6")
    expect send("gpu1", "RENEW {id} 0") == "ERR stale"
    expect send("gpu1", "TAKE") == "OK {id} 1 60 m front 8x6"
    wait(50s)
    expect send("gpu1", "RENEW {id} 1") == "OK 60"

    cut_power_and_restart()
    wait(45s)
    expect request("bob", "3 m front 8x6") == id
    expect send("bob", "LIST") == "OK 1\n{id} rendering 3 5 m front 8x6"
    expect send("gpu2", "TAKE") == "NONE"

    wait(20s)
    expect send("gpu2", "TAKE") == "OK {id} 2 60 m front 8x6"
    expect send("gpu1", "RENEW {id} 1") == "ERR stale"
  })
}

test "a lease goes on running while the server is down" {
  with_server(() => {
    id = start_shared_job()
    power_loss()
    wait(61s)
    start([])
    reconnect_everyone()
    expect send("gpu2", "TAKE 3") == "OK {id} 2 60 m front 8x6"
  })
}

test "a dead renderer's job is requeued after a clock that was a year fast is put right" {
  with_server(() => {
    move_clock(365 * 24h)
    id = start_shared_job()
    move_clock(-365 * 24h)
    wait(5m)
    expect send("gpu2", "TAKE") == "OK {id} 2 60 m front 8x6"
  })
}

test "however the clock is set, every silent renderer's job is soon back in the queue" {
  with_server(() => {
    taken = start_shared_job()
    renewed = request("ann", "5 n front 8x6")
    _ = send("gpu1", "TAKE")
    wait(20s)
    expect send("gpu1", "RENEW {renewed} 1") == "OK 60"

    is_down = each(false, true)
    if is_down { power_loss() }
    step = each(24h, -50s, -2m, -3_650 * 24h)
    move_clock(step)
    if is_down {
      start([])
      reconnect_everyone()
    }

    // Setting it back never ends a lease early.
    wait(35s)
    if step < 0s { expect send("gpu2", "TAKE") == "NONE" }

    wait(95s)  // That's a lease in all, and the 70 seconds that NOTES.md allows.
    for id in [taken, renewed] { expect send("gpu2", "TAKE").starts_with("OK {id} 2 ") }
  })
}

test "a lease ends on time, whoever joins or leaves the job" {
  with_server(() => {
    id = start_shared_job()
    wait(30s)
    expect request("cy", "9 m front 8x6") == id
    expect send("ann", "CANCEL {id}") == "OK"
    wait(28s)
    expect send("gpu2", "TAKE") == "NONE"
    wait(3s)
    expect send("gpu2", "TAKE") == "OK {id} 2 60 m front 8x6"
  })
}

test "a late renderer keeps a job that nobody else took, until nobody wants it" {
  with_server(() => {
    id = request("ann", "5 m front 8x6")
    _ = send("gpu1", "TAKE")
    wait(70s)
    expect send("gpu1", "RENEW {id} 1") == "OK 60"
    expect send("gpu2", "TAKE") == "NONE"

    expect send("ann", "CANCEL {id}") == "OK"
    expect send("gpu1", "RENEW {id} 1") == "ERR missing"
  })
}

test "a late renderer can fail a job that nobody else took" {
  with_server("1", () => {
    id = request("ann", "5 m v 8x6")
    _ = send("gpu1", "TAKE")
    wait(3s)
    expect send("ann", "LIST") == "OK 1\n{id} queued 5 5 m v 8x6"
    expect send("gpu1", "FAIL {id} 1 too slow") == "OK"
    expect send("ann", "INBOX") == "OK 1\n{id} failed m v 8x6 too slow"
    expect send("gpu1", "TAKE") == "NONE"
  })
}

test "a lease is cut short when the server restarts with a lower --lease" {
  with_server("600", () => {
    id = request("ann", "5 m v 8x6")
    _ = send("gpu1", "TAKE")
    kill()
    start(["--listen", "127.0.0.1:8090", "--lease", "2"])
    reconnect_everyone()
    expect write_bytes("gpu2", "TAKE 72\n", 73s).bytes() == "OK {id} 2 2 m v 8x6\n"
  })
}
