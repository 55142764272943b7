// Crashes, power losses and disk faults. Each `simulate` is run many times, with different ones.
import server/scenarios { power_loss, set_disk_fault, start, wait }
import ./helpers {
  cut_power_and_restart, deliver, expect_marked_picture_to_leave_disk, has_picture,
  is_marked_picture_on_disk, marked, picture_of_size, reconnect_everyone, request, send,
  start_shared_job, use_up_disk_space, with_server,
}

with scenarios

test "whatever fails, a request has one size or the other, and an acknowledged resize is kept" {
  with_server(() => {
    shared = request("ann", "5 m front 8x6")
    _ = request("bob", "5 m front 8x6")
    reply = simulate(() => send("ann", "RESIZE {shared} 16x12"))
    reconnect_everyone()

    retry = send("ann", "RESIZE {shared} 16x12")
    if reply.starts_with("OK") { expect retry == "ERR missing" }
    if reply == "ERR busy" { expect retry.starts_with("OK ") }

    cut_power_and_restart()
    id = request("cy", "5 m front 16x12")
    if reply.starts_with("OK") { expect reply == "OK {id}" }
    expect send("ann", "LIST") == "OK 1\n{id} queued 5 5 m front 16x12"
    expect send("bob", "LIST") == "OK 1\n{shared} queued 5 5 m front 8x6"
  })
}

test "whatever fails, an acknowledged request is kept, and a retry doesn't double it" {
  with_server(() => {
    reply = simulate(() => send("ann", "REQUEST 5 m front 8x6"))
    reconnect_everyone()

    id = request("ann", "5 m front 8x6")
    if reply.starts_with("OK") { expect reply == "OK {id}" }
    expect send("ann", "LIST") == "OK 1\n{id} queued 5 5 m front 8x6"
  })
}

test "whatever fails, a picture is saved whole or not at all, and an acknowledged one is kept" {
  with_server(() => {
    id = start_shared_job()
    picture = picture_of_size(70_000)  // This takes two pieces.
    reply = simulate(() => deliver("gpu1", id, picture))
    reconnect_everyone()

    retry = deliver("gpu1", id, picture)
    expect retry == "ERR finished" or (retry == "OK" and reply != "OK")
    if reply == "ERR busy" { expect retry == "OK" }

    cut_power_and_restart()
    for name in ["ann", "bob"] { expect has_picture(name, id, picture) }
  })
}

test "whatever fails, one member's confirmation leaves the other's picture" {
  with_server(() => {
    id = start_shared_job()
    expect deliver("gpu1", id, "png") == "OK"
    reply = simulate(() => send("ann", "CONFIRM {id}"))
    reconnect_everyone()

    if reply == "OK" { expect send("ann", "INBOX") == "OK 0" }
    expect has_picture("bob", id, "png")
  })
}

test "a large picture is all removed in the end, even if the disk is full or the power fails" {
  with_server(() => {
    id = request("ann", "5 m front 8x6")
    picture = marked(List.filled(40 * 65_536, u8(0)))  // This takes three removals.
    expect deliver("gpu1", id, picture) == "OK"
    expect is_marked_picture_on_disk()
    if each(true, false) {
      use_up_disk_space()
      expect send("bob", "REQUEST 5 another front 8x6") == "ERR busy"
      expect send("ann", "CONFIRM {id}") == "OK"
    } else {
      set_disk_fault(:slow(1s))
      expect send("ann", "CONFIRM {id}") == "OK"
      wait(each(0s, 2s, 4s))  // The power fails before or between the removals.
      power_loss()
      set_disk_fault(:ok)
      start([])
    }

    expect_marked_picture_to_leave_disk()
  })
}
