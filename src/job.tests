test "a request reads back as it was given, and its age is only saved if it isn't the job's id" {
  anns = Request { priority: 2, age: Age { since: "b", made: "b" } }
  bobs = Request { priority: 7, age: Age { since: "a", made: "c" } }
  var job = Job("b", figure.parse(["m", "front", "8x6"]), "ann", anns)
  expect job.ages.is_empty()

  job.join("b", "bob", bobs)
  expect job.request_of("b", "ann") == anns and job.request_of("b", "bob") == bobs
  expect job.age("b") == bobs.age

  left = job.without("bob") else panic("Ann is still waiting")
  expect left.request_of("b", "bob") is none and left.ages.is_empty()
  expect left.age("b") == anns.age
}
