// Figures with chains, and the renderers that can draw them.
import server/scenarios
import ./helpers { cut_power_and_restart, receive, request, send, sign_in, with_server }

with scenarios

const hemoglobin = "4HHB front 800x600"

test "requests that color each chain alike share a job, even across a power loss" {
  with_server(() => {
    id = request("ann", "2 {hemoglobin} A,C:1..141=#f00 B,D:*=#00f")
    cut_power_and_restart()
    ranges = "D:*=#0000FF C:1..141=#f00 B:*=#00f A:71..141=#f00 A:1..70=#f00"
    expect request("bob", "7 {hemoglobin} {ranges}") == id
    expect send("ann", "LIST") == "OK 1\n{id} queued 2 7 {hemoglobin}"

    (alpha, beta) = ("1..141=#ff0000", "-999999999..999999999=#0000ff")
    expect send("ann", "SHOW {id}") == "OK {hemoglobin} A:{alpha} B:{beta} C:{alpha} D:{beta}"
    expect send("gpu1", "TAKE") == "NONE"
  })
}

test "a chain that makes no difference is left out, and naming some never means all" {
  with_server(() => {
    id = request("ann", "5 {hemoglobin} 1..10=#ccc")
    for ranges in ["1..10=#ccc A:3..5=#ccc", "A:2=#f00 1..10=#ccc"] {
      expect request("ann", "5 {hemoglobin} {ranges}") == id
    }

    for chains in ["A", "a", "A,B"] { _ = request("ann", "5 {hemoglobin} {chains}:1..10=#ccc") }
    expect send("ann", "LIST").starts_with("OK 4\n")
    expect send("gpu1", "TAKE") == "OK {id} 1 60 {hemoglobin} 1..10=#cccccc"
    expect send("gpu1", "TAKE") == "NONE"
  })
}

test "a refused request with chains leaves no job" {
  with_server(() => {
    most = "5 {hemoglobin}" + " A,B:1=#f00".repeat(2_500)
    id = request("ann", most)
    expect send("ann", "REQUEST {most} 1=#000") == "ERR arguments"
    expect send("ann", "REQUEST 5 {hemoglobin} A,:1=#f00") == "ERR range"
    expect send("ann", "REQUEST 5 {hemoglobin} A:1=red") == "ERR color"

    chains = List.filled_by(100, i => "{i}").join(",")
    stripes = List.filled_by(100, i => "{2 * i}=#00f").join(" ")
    expect send("ann", "REQUEST 5 {hemoglobin} {chains}:*=#f00 {stripes}") == "ERR detail"
    expect send("ann", "LIST") == "OK 1\n{id} queued 5 5 {hemoglobin}"
  })
}

test "a plain TAKE passes over a job with a chain" {
  with_server(() => {
    chained = request("ann", "9 {hemoglobin} A:1=#f00")
    low = request("ann", "1 {hemoglobin} 1=#f00")
    high = request("ann", "5 {hemoglobin} 2=#f00")
    for id in [high, low] { expect send("gpu1", "TAKE").starts_with("OK {id} 1 ") }
    expect send("gpu1", "TAKE") == "NONE"
    expect send("gpu1", "TAKE 3") == "NONE"
    expect send("ann", "LIST").contains("{chained} queued ")
    expect send("gpu1", "TAKE CHAINS") == "OK {chained} 1 60 {hemoglobin} A:1..1=#ff0000"

    // That doesn't carry over to the connection's next TAKE.
    _ = request("ann", "9 {hemoglobin} B:1=#f00")
    expect send("gpu1", "TAKE") == "NONE"
  })
}

test "a waiting renderer gets a job that it can draw, whoever else is waiting" {
  with_server("2", () => {
    sign_in("gpu3", "gpu1")
    expect send("gpu1", "TAKE 30") == ""
    expect send("gpu2", "TAKE CHAINS 30") == ""
    id = request("ann", "5 {hemoglobin} A:1=#f00")
    expect receive("gpu2") == "OK {id} 1 2 {hemoglobin} A:1..1=#ff0000"
    expect send("gpu3", "TAKE CHAINS 30") == "OK {id} 2 2 {hemoglobin} A:1..1=#ff0000"
    expect receive("gpu1") == ""

    plain = request("ann", "5 {hemoglobin} 1=#f00")
    expect receive("gpu1") == "OK {plain} 1 2 {hemoglobin} 1..1=#ff0000"
  })
}
