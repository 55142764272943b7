// Fetches that take a while, and what happens to their pictures meanwhile.
import server/scenarios { close, wait, write_bytes, write_bytes_until }
import ./helpers {
  cut_power_and_restart, deliver, expect_marked_picture_to_leave_disk, has_picture,
  is_marked_picture_on_disk, marked, picture_of_size, request, send, sign_in, start_shared_job,
  with_server,
}

with scenarios

// Returns the start of the reply. The server sends what the connection has room for, and waits.
fn begin_fetch(connection: Str, id: Str) -> List<u8> {
  start = write_bytes_until(connection, "FETCH {id}\n", 0s, _ => true).bytes()
  wait(1s)
  start
}

// Returns all that arrives on a connection, which has to stay open.
fn rest_of_fetch(connection: Str) -> List<u8> {
  rest = write_bytes(connection, "", 5s)
  expect not rest.is_closed()
  rest.bytes()
}

test "a fetch that has begun sends the whole picture, whoever confirms or cancels" {
  with_server(() => {
    id = start_shared_job()
    picture = marked(picture_of_size(400_000))
    expect deliver("gpu1", id, picture) == "OK"
    sign_in("ann's laptop", "ann")
    start = begin_fetch("ann", id)

    leavers: List<Text> = each(["bob"], ["ann's laptop"], ["bob", "ann's laptop"])
    command = each("CONFIRM", "CANCEL")
    for leaver in leavers {
      expect send(leaver, "{command} {id}") == "OK"
      expect send(leaver, "LIST") == "OK 0"
      expect send(leaver, "FETCH {id}") == "ERR missing"
    }

    wait(30s)
    expect start + rest_of_fetch("ann") == concat(["OK {picture.size}\n", picture])
    if not leavers.has("bob") { expect has_picture("bob", id, picture) }
  })
}

test "a picture that everyone has left stays until its last fetch ends, however that ends" {
  with_server(() => {
    id = start_shared_job()
    picture = marked(picture_of_size(400_000))
    whole = concat(["OK {picture.size}\n", picture])
    expect deliver("gpu1", id, picture) == "OK"
    starts = ["ann", "bob"].map(name => begin_fetch(name, id))
    for name in ["ann", "bob"] {
      sign_in("{name}'s laptop", name)
      expect send("{name}'s laptop", "CONFIRM {id}") == "OK"
    }

    // The job has gone, so asking again starts another.
    expect request("cy", "5 m front 8x6") != id
    expect starts[0] + rest_of_fetch("ann") == whole
    wait(10s)
    expect is_marked_picture_on_disk()

    match each("reads on", "hangs up", "stalls", "power fails") {
      "reads on" => expect starts[1] + rest_of_fetch("bob") == whole
      "hangs up" => close("bob")
      "power fails" => cut_power_and_restart()
      else => {}
    }

    expect_marked_picture_to_leave_disk()
  })
}

test "a member who hangs up partway through a fetch keeps the picture" {
  with_server(() => {
    id = request("ann", "5 m front 8x6")
    picture = picture_of_size(300_000)
    expect deliver("gpu1", id, picture) == "OK"
    expect begin_fetch("ann", id).size < picture.size
    close("ann")
    wait(1s)

    sign_in("ann", "ann")
    expect has_picture("ann", id, picture)
  })
}
