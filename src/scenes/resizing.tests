// Changing a request's size.
import server/scenarios { wait }
import ./helpers {
  cut_power_and_restart, deliver, expect_queue, has_picture, receive, request, resize, send,
  sign_in, with_server,
}

with scenarios

test "a resized request keeps all but its size" {
  with_server(() => {
    first = request("ann", "4 4hhb front 800x600 1..141=#ccc A:87=#f00")
    id = resize("ann", first, "2400x1800")
    figure = "4HHB front 2400x1800 1..141=#cccccc A:87..87=#ff0000"
    expect send("ann", "LIST") == "OK 1\n{id} queued 4 4 4HHB front 2400x1800"
    expect send("ann", "SHOW {id}") == "OK {figure}"
    expect send("gpu1", "TAKE") == "NONE"
    expect send("gpu1", "TAKE CHAINS") == "OK {id} 1 60 {figure}"
    expect deliver("gpu1", id, "png\n") == "OK"
    expect send("ann", "INBOX") == "OK 1\n{id} ready 4HHB front 2400x1800 4"
  })
}

test "a resized request keeps its place in the queue, the list and the inbox" {
  with_server(() => {
    first = request("ann", "5 1UBQ front 800x600")
    side = request("ann", "5 1UBQ side 800x600")
    _ = request("bob", "5 1UBQ top 800x600")
    front = resize("ann", resize("ann", first, "1600x1200"), "0640x480")
    if each(false, true) { cut_power_and_restart() }

    expect send("ann", "LIST")
      == "OK 2\n{front} queued 5 5 1UBQ front 640x480\n{side} queued 5 5 1UBQ side 800x600"
    expect_queue(["1UBQ front 640x480", "1UBQ side 800x600", "1UBQ top 800x600"])

    for id in [side, front] { expect deliver("gpu1", id, "png") == "OK" }
    expect send("ann", "INBOX")
      == "OK 2\n{front} ready 1UBQ front 640x480 3\n{side} ready 1UBQ side 800x600 3"
  })
}

test "a RESIZE that's refused, or gives the same size, changes nothing" {
  with_server(() => {
    id = request("ann", "5 1UBQ front 800x600")
    turns: List<(Text, Text, Text)> = [
      ("ann", "RESIZE", "ERR arguments"),
      ("ann", "RESIZE {id}", "ERR arguments"),
      ("ann", "RESIZE {id} 8x6 1=#f00", "ERR arguments"),
      ("ann", "RESIZE {id} 0x600", "ERR size"),
      ("ann", "RESIZE {id} 32769x1", "ERR size"),
      ("ann", "RESIZE {id} 800X600", "ERR size"),
      ("ann", "RESIZE {id} 800", "ERR size"),
      ("bob", "RESIZE {id} 8x6", "ERR missing"),
      ("bob", "RESIZE {id} 0x0", "ERR size"),
      ("ann", "RESIZE {id} 800x600", "OK {id}"),
    ]
    for (member, line, reply) in turns {
      expect send(member, line) == reply
      expect send("ann", "LIST") == "OK 1\n{id} queued 5 5 1UBQ front 800x600"
    }

    _ = resize("ann", id, "32768x32768")
    expect_queue(["1UBQ front 32768x32768"])
  })
}

test "a job that has started or finished can't be resized" {
  with_server(() => {
    id = request("ann", "5 1UBQ front 800x600")
    _ = send("gpu1", "TAKE")
    for size in ["8x6", "800x600"] { expect send("ann", "RESIZE {id} {size}") == "ERR started" }
    expect send("gpu1", "RENEW {id} 1") == "OK 60"

    expect deliver("gpu1", id, "png") == "OK"
    expect send("ann", "RESIZE {id} 8x6") == "ERR finished"
    expect has_picture("ann", id, "png")

    failed = request("ann", "5 1UBQ side 800x600")
    _ = send("gpu1", "TAKE")
    expect send("gpu1", "FAIL {failed} 1 oops") == "OK"
    expect send("ann", "RESIZE {failed} 8x6") == "ERR finished"
  })
}

test "a member at their quota can resize, and that survives a power loss" {
  set_time_limit(120s)
  with_server(() => {
    ids = List.filled_by(1_000, i => request("ann", "1 m{i + 1} front 8x6"))
    id = resize("ann", ids[0], "16x12")
    cut_power_and_restart()

    list = send("ann", "LIST")
    expect list.starts_with("OK 1000\n{id} queued 1 1 m1 front 16x12\n")
    expect list.lines().size == 1 + 1_000
    expect send("gpu1", "TAKE") == "OK {id} 1 60 m1 front 16x12"

    // Joining someone else's job isn't a further request either.
    shared = request("bob", "1 m2 front 16x12")
    expect resize("ann", ids[1], "16x12") == shared
  })
}

test "the most detailed figure keeps all its ranges when it's resized" {
  with_server(() => {
    chains = List.filled_by(100, i => "{i + 1}:*=#f00").join(" ")
    stripes = List.filled_by(98, i => "{2 * i + 2}=#00f").join(" ")
    first = request("ann", "5 4HHB front 800x600 {chains} {stripes} X,Y:1=#0f0")
    ranges = copy send("ann", "SHOW {first}").trim_prefix("OK 4HHB front 800x600 ")
    expect ranges.words().count() == 10_000

    id = resize("ann", first, "1600x1200")
    expect send("ann", "SHOW {id}") == "OK 4HHB front 1600x1200 {ranges}"
  })
}

test "resizing a shared job's request leaves the others' as they were" {
  with_server(() => {
    shared = request("ann", "2 m front 8x6")
    _ = request("bob", "7 m front 8x6")
    _ = request("cy", "5 n front 8x6")

    id = resize("bob", shared, "16x12")
    expect send("ann", "LIST") == "OK 1\n{shared} queued 2 2 m front 8x6"
    expect send("bob", "LIST") == "OK 1\n{id} queued 7 7 m front 16x12"
    expect send("bob", "CANCEL {shared}") == "ERR missing"
    expect_queue(["m front 16x12", "n front 8x6", "m front 8x6"])
  })
}

test "when a shared job is split, whoever asked first goes first" {
  with_server(() => {
    shared = request("ann", "5 m front 8x6")
    _ = request("cy", "5 n front 8x6")
    _ = request("bob", "5 m front 8x6")
    _ = resize("bob", shared, "16x12")
    _ = resize("ann", shared, "32x24")
    expect_queue(["m front 32x24", "m front 16x12", "n front 8x6"])
  })
}

test "a request that's resized into a later job lends it its age, and no list is reordered" {
  with_server(() => {
    first = request("ann", "5 m front 8x6")
    between = request("ann", "5 n front 8x6")
    _ = request("bob", "5 n front 8x6")
    later = request("bob", "5 m front 16x12")
    bobs_list = send("bob", "LIST")

    expect resize("ann", first, "16x12") == later
    expect send("ann", "LIST")
      == "OK 2\n{later} queued 5 5 m front 16x12\n{between} queued 5 5 n front 8x6"
    expect send("bob", "LIST") == bobs_list
    expect request("bob", "5 m front 16x12") == later
    expect send("bob", "LIST") == bobs_list
    if each(true, false) {
      expect_queue(["m front 16x12", "n front 8x6"])
    } else {
      _ = resize("ann", later, "8x6")
      expect_queue(["m front 8x6", "n front 8x6", "m front 16x12"])
    }
  })
}

test "a resized request joins the new size's job at any stage, unless that has failed" {
  with_server(() => {
    other = request("bob", "7 m front 16x12")
    stage = each("queued", "rendering", "ready", "failed")
    if stage != "queued" { _ = send("gpu1", "TAKE") }
    if stage == "ready" { expect deliver("gpu1", other, "png") == "OK" }
    if stage == "failed" { expect send("gpu1", "FAIL {other} 1 oops") == "OK" }

    id = resize("ann", request("ann", "2 m front 8x6"), "16x12")
    if stage == "failed" {
      expect id != other and send("ann", "LIST") == "OK 1\n{id} queued 2 2 m front 16x12"
    } else {
      expect id == other and send("ann", "LIST") == "OK 1\n{id} {stage} 2 7 m front 16x12"
    }

    expect send("bob", "LIST") == "OK 1\n{other} {stage} 7 7 m front 16x12"
    if stage == "rendering" { expect send("gpu1", "RENEW {id} 1") == "OK 60" }
    if stage == "ready" { expect has_picture("ann", id, "png") }
    expect_queue(if stage is "queued" | "failed" { ["m front 16x12"] } else { [] })
  })
}

test "resizing into one's own other request leaves one, in the older one's place" {
  with_server(() => {
    older = request("ann", "2 m front 8x6")
    between = request("ann", "5 n front 8x6")
    newer = request("ann", "7 m front 16x12")
    (from, size, to) = each((older, "16x12", newer), (newer, "8x6", older))
    expect resize("ann", from, size) == to
    expect send("ann", "LIST")
      == "OK 2\n{to} queued 7 7 m front {size}\n{between} queued 5 5 n front 8x6"
  })
}

test "resizing into one's own other request keeps the higher priority, until it's repeated" {
  with_server(() => {
    (first_priority, second_priority) = each((9, 1), (1, 9))
    first = request("ann", "{first_priority} p v 8x6")
    second = request("ann", "{second_priority} p v 9x9")
    _ = request("bob", "5 q v 8x6")
    expect resize("ann", second, "8x6") == first
    expect send("ann", "LIST") == "OK 1\n{first} queued 9 9 p v 8x6"
    expect_queue(["p v 8x6", "q v 8x6"])

    expect request("ann", "1 p v 8x6") == first
    expect send("ann", "LIST") == "OK 1\n{first} rendering 1 1 p v 8x6"
  })
}

test "a resized request doesn't take on someone else's priority" {
  with_server(() => {
    urgent = request("bob", "9 p v 8x6")
    expect resize("ann", request("ann", "1 p v 9x9"), "8x6") == urgent
    expect send("ann", "LIST") == "OK 1\n{urgent} queued 1 9 p v 8x6"
  })
}

test "a late picture of the old size never reaches a resized request" {
  with_server(() => {
    first = request("ann", "5 m front 8x6")
    is_shared = each(false, true)
    if is_shared { _ = request("bob", "5 m front 8x6") }
    _ = send("gpu1", "TAKE")
    wait(61s)

    id = resize("ann", first, "16x12")
    expect deliver("gpu1", first, "small") == if is_shared { "OK" } else { "ERR missing" }
    expect send("ann", "LIST") == "OK 1\n{id} queued 5 5 m front 16x12"
    expect_queue(["m front 16x12"])
    if is_shared { expect has_picture("bob", first, "small") }
  })
}

test "a waiting member hears of a picture that their resized request has found" {
  with_server(() => {
    kept = request("bob", "5 m front 16x12")
    expect deliver("gpu1", kept, "png") == "OK"
    first = request("ann", "5 m front 8x6")
    sign_in("ann's laptop", "ann")
    expect send("ann's laptop", "INBOX 600") == ""
    _ = resize("ann", first, "16x12")
    expect receive("ann's laptop") == "OK 1\n{kept} ready m front 16x12 3"
  })
}
