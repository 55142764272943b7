test "a request that was saved with no age is as old as its job's id, whoever joins or leaves" {
  var job = Job {
    figure: Frozen.of(figure.parse(["m", "front", "8x6"])),
    requesters: Map.of_pairs([("ann", 2)]),
  }

  anns = Request { priority: 2, age: Age { since: "b", made: "b" } }
  bobs = Request { priority: 7, age: Age { since: "a", made: "c" } }
  job.join("bob", bobs)
  expect job.request_of("b", "ann") == anns and job.request_of("b", "bob") == bobs
  expect job.age("b") == bobs.age

  left = job.without("bob") else panic("Ann is still waiting")
  expect left.request_of("b", "bob") is none and left.ages.is_empty()
  expect left.age("b") == anns.age
}
