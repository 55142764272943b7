// Clients that act at the same time. Each `simulate` is run with the tasks in many orders.
import tasks
import server/scenarios { wait, write_bytes }
import ./helpers {
  deliver, expect_queue, has_picture, members, picture_of_size, receive, renderers, request, resize,
  send, sign_in, start_shared_job, with_server,
}

with scenarios

test "members who ask at once share one job" {
  with_server(() => {
    ids = simulate(only: [], () => tasks.map(members, name => request(name, "5 1ubq front 8x6")))
    expect Set.of(ids).size == 1
  })
}

test "a request that races the only other requester's cancellation is kept" {
  with_server(() => {
    first = request("ann", "9 1ubq front 8x6")
    (reply, id) = simulate(only: [], () => {
      tasks.all(() => send("ann", "CANCEL {first}"), () => request("bob", "5 1ubq front 8x6"))
    })

    expect reply == "OK"
    expect send("bob", "LIST") == "OK 1\n{id} queued 5 5 1UBQ front 8x6"
  })
}

test "of two renderers that ask at once, only one gets the job" {
  with_server(() => {
    id = request("ann", "5 m front 8x6")
    replies = simulate(only: [], () => tasks.map(renderers, name => send(name, "TAKE")))
    expect replies.sorted() == ["NONE", "OK {id} 1 60 m front 8x6"]
  })
}

test "of two waiting renderers one gets the job, and the other gets it if that one dies" {
  with_server(() => {
    simulate(only: [], () => {
      for name in renderers { expect send(name, "TAKE 600") == "" }
      id = request("ann", "5 m front 8x6")
      expect renderers.map(name => receive(name)).sorted() == ["", "OK {id} 1 60 m front 8x6"]

      wait(61s)
      expect renderers.map(name => receive(name)).sorted() == ["", "OK {id} 2 60 m front 8x6"]
    })
  })
}

test "of two jobs that arrive at once, the plain renderer never gets the one with a chain" {
  with_server(() => {
    expect send("gpu1", "TAKE 600") == ""
    (chained, plain, reply) = simulate(
      only: [],
      () => tasks.all(
        () => request("ann", "9 m front 8x6 A:1=#f00"),
        () => request("bob", "1 m front 8x6"),
        () => send("gpu2", "TAKE CHAINS 600"),
      ),
    )

    if reply == "OK {plain} 1 60 m front 8x6" {
      expect receive("gpu1") == ""
    } else {
      expect reply == "OK {chained} 1 60 m front 8x6 A:1..1=#ff0000"
      expect receive("gpu1") == "OK {plain} 1 60 m front 8x6"
    }
  })
}

test "a resize that races a renderer is either refused or rendered" {
  with_server(() => {
    first = request("ann", "5 m front 8x6")
    (reply, taken) = simulate(only: [], () => {
      tasks.all(() => send("ann", "RESIZE {first} 16x12"), () => send("gpu1", "TAKE"))
    })

    if reply == "ERR started" {
      expect taken == "OK {first} 1 60 m front 8x6"
    } else {
      expect taken == "{reply} 1 60 m front 16x12"
    }

    expect_queue([])
  })
}

test "members who resize to one size at once share one job" {
  with_server(() => {
    firsts = members.map(name => (name, request(name, "5 m front 8x6")))
    ids = simulate(only: [], () => tasks.map(firsts, ((name, id)) => resize(name, id, "16x12")))
    expect Set.of(ids).size == 1
    expect_queue(["m front 16x12"])
  })
}

test "a latecomer who races the last confirmation gets the picture or a new job" {
  with_server(() => {
    first = start_shared_job()
    expect deliver("gpu1", first, "png") == "OK"
    (replies, id) = simulate(
      only: [],
      () => tasks.all(
        () => tasks.map(["ann", "bob"], name => send(name, "CONFIRM {first}")),
        () => request("cy", "5 m front 8x6"),
      ),
    )
    expect replies == ["OK", "OK"]
    if id == first {
      expect has_picture("cy", id, "png")
    } else {
      expect send("gpu1", "TAKE") == "OK {id} 1 60 m front 8x6"
    }
  })
}

test "a fetch that races the last confirmation gets the whole picture or is refused" {
  with_server(() => {
    id = request("ann", "5 m front 8x6")
    picture = picture_of_size(70_000)  // This takes two pieces.
    expect deliver("gpu1", id, picture) == "OK"
    sign_in("ann's laptop", "ann")
    (fetched, reply) = simulate(only: [], () => {
      tasks.all(
        () => write_bytes("ann", "FETCH {id}\n", 5s),
        () => send("ann's laptop", "CONFIRM {id}"),
      )
    })

    expect reply == "OK"
    expect not fetched.is_closed()
    expect fetched.bytes() == "ERR missing\n" or fetched.bytes() == concat(["OK 70000\n", picture])
  })
}

test "a renderer that starts to wait just as a job arrives doesn't miss it" {
  with_server(() => {
    (replies, id) = simulate(
      only: [],
      () => tasks.all(
        () => tasks.map(renderers, name => send(name, "TAKE 600")),
        () => request("ann", "5 m front 8x6"),
      ),
    )
    expect replies.sorted() == ["", "OK {id} 1 60 m front 8x6"]
  })
}
