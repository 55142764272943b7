// Clients that wait for a job or a result.
import server/scenarios { close, wait }
import ./helpers { deliver, receive, request, send, with_server }

with scenarios

test "a waiting renderer gets a new job, and a waiting member gets its result" {
  with_server(() => {
    expect send("gpu1", "TAKE 600") == ""
    wait(2m)
    id = request("ann", "5 m front 8x6")
    expect receive("gpu1") == "OK {id} 1 60 m front 8x6"

    for name in ["ann", "bob"] { expect send(name, "INBOX 600") == "" }
    expect deliver("gpu1", id, "png") == "OK"
    expect receive("ann") == "OK 1\n{id} ready m front 8x6 3"
    expect receive("bob") == ""
  })
}

test "a wait ends when its time is up, or when the client sends another command" {
  with_server(() => {
    expect send("gpu1", "TAKE 3") == "NONE"
    expect send("ann", "INBOX 3") == "OK 0"
    expect send("ann", "INBOX 3601") == "ERR seconds"
    expect send("ann", "INBOX 3600") == ""
    expect send("ann", "CANCEL") == "OK 0\nERR arguments"
  })
}

test "a renderer that hung up while waiting isn't given a job" {
  with_server(() => {
    expect send("gpu1", "TAKE 600") == ""
    close("gpu1")
    id = request("ann", "5 m front 8x6")
    expect send("gpu2", "TAKE") == "OK {id} 1 60 m front 8x6"
  })
}
