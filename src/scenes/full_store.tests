// What's refused when the disk is full, and what still works.
// test/full_memory.py fills the memory.
import server/scenarios { set_disk_fault, wait }
import ./helpers {
  cut_power_and_restart, deliver, has_picture, request, send, start_shared_job, use_up_disk_space,
  with_server,
}

with scenarios

test "while the store is full, a resize is refused and changes nothing" {
  with_server(() => {
    id = request("ann", "5 m front 8x6")
    _ = request("bob", "5 m front 8x6")
    use_up_disk_space()
    expect send("ann", "RESIZE {id} 16x12") == "ERR busy"
    expect send("ann", "RESIZE {id} 8x6") == "OK {id}"
    expect send("cy", "RESIZE {id} 16x12") == "ERR missing"
    expect send("ann", "LIST") == "OK 1\n{id} queued 5 5 m front 8x6"
  })
}

test "on a full disk a picture is refused, and can be delivered once there's room" {
  with_server(() => {
    id = start_shared_job()
    set_disk_fault(:full)
    expect deliver("gpu1", id, "png") == "ERR busy"
    expect send("ann", "FETCH {id}") == "ERR unfinished"

    set_disk_fault(:ok)
    wait(5s)  // The store sets its reserve of disk space aside again before it takes more data.
    expect deliver("gpu1", id, "png") == "OK"
    expect has_picture("ann", id, "png")
  })
}

test "while the store is full, a renderer can renew, and members can cancel and confirm" {
  with_server(() => {
    done = start_shared_job()
    expect deliver("gpu1", done, "png") == "OK"
    slow = request("ann", "5 slow front 8x6")
    _ = request("bob", "7 slow front 8x6")
    expect send("gpu1", "TAKE").starts_with("OK {slow} ")
    wait(40s)

    commands: List<(Text, Text, Text)> = [
      ("gpu1", "RENEW {slow} 1", "OK 60"),
      ("bob", "CANCEL {slow}", "OK"),
      ("ann", "CONFIRM {done}", "OK"),
      ("bob", "CONFIRM {done}", "OK"),
    ]
    use_up_disk_space()
    for (client, command, reply) in commands {
      expect deliver("gpu1", slow, "png") == "ERR busy"  // The store is full, and stays so.
      expect send(client, command) == reply
    }

    // They were all saved. By now the job's first lease has ended.
    cut_power_and_restart()
    wait(30s)
    expect send("ann", "LIST") == "OK 1\n{slow} rendering 5 5 slow front 8x6"
    expect send("bob", "LIST") == "OK 0"
  })
}

test "while the store is full, a silent renderer's job still goes back in the queue" {
  with_server(() => {
    id = start_shared_job()
    use_up_disk_space()
    expect deliver("gpu1", id, "png") == "ERR busy"
    wait(61s)
    expect send("cy", "REQUEST 5 another front 8x6") == "ERR busy"
    expect send("ann", "LIST") == "OK 1\n{id} queued 5 5 m front 8x6"

    scenarios.main_host().edit_disk(disk => { disk.free_bytes = 1 << 30 })
    wait(5s)
    expect send("gpu2", "TAKE") == "OK {id} 2 60 m front 8x6"
  })
}

test "while the store is full, a failure still reaches the inbox" {
  with_server(() => {
    id = start_shared_job()
    use_up_disk_space()
    expect deliver("gpu1", id, "png") == "ERR busy"
    expect send("gpu1", "FAIL {id} 1 {"x".repeat(1_000)}") == "OK"

    cut_power_and_restart()
    expect send("ann", "INBOX") == "OK 1\n{id} failed m front 8x6 {"x".repeat(1_000)}"
  })
}
