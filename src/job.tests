test "a request that version 1 saved keeps its priority, and its age or else its job's" {
  job = Job.upgrade(JobV1 {
    figure: Frozen.of(figure.parse(["m", "front", "8x6"])),
    requesters: Map.of_pairs([("ann", 2), ("bob", 7)]),
    stage: :rendering(Moment.epoch()),
    attempt: 3,
    ages: Frozen.of(Map.of_pairs([("bob", ("a", "c"))])),
  })

  expect job.request_of("b", "ann") == Request { priority: 2, age: Age { since: "b", made: "b" } }
  expect job.request_of("b", "bob") == Request { priority: 7, age: Age { since: "a", made: "c" } }
  expect job.request_of("b", "cy") is none
  expect job.stage == :rendering(Moment.epoch()) and job.attempt == 3
}
