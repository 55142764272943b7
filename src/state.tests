fn figure_named(structure: Str) -> Figure { figure.parse([structure, "front", "8x6"]) }

// Each structure's name serves as its job's id.
fn State.ask(edit self, member: Member, priority: Priority, structure: Str) -> JobId {
  @request(member, priority, figure_named(structure), structure)
}

test "a shared job has the highest priority of those who are still waiting" {
  var state = State {}
  for (member, priority) in [("ann", 2), ("bob", 9), ("cy", 5)] {
    _ = state.ask(member, priority, "a")
  }

  expect state.job_of("ann", "a").priority() == 9

  state.withdraw("bob", "a")
  expect state.job_of("ann", "a").priority() == 5

  _ = state.ask("cy", 0, "a")
  expect state.job_of("ann", "a").priority() == 2
}

test "a job goes only when its last requester does" {
  var state = State {}
  for member in ["ann", "ann", "bob"] { _ = state.ask(member, 1, "a") }
  expect state.withdraw("cy", "a") fails :missing

  state.withdraw("ann", "a")
  expect state.withdraw("ann", "a") fails :missing
  expect state.jobs.size() == 1

  state.withdraw("bob", "a")
  expect state.jobs.size() == 0
}

test "a member at their quota can't add or join a job, but can change a priority" {
  var state = State {}
  for i in 0..1_000 { _ = state.ask("ann", 1, "m{i}") }
  _ = state.ask("bob", 1, "shared")

  expect state.ask("ann", 1, "new") fails :quota
  expect state.ask("ann", 1, "shared") fails :quota
  expect state.ask("ann", 9, "m0") == "m0"

  state.withdraw("ann", "m0")
  expect state.ask("ann", 1, "new") == "new"
}

test "a picture is removed with its last requester" {
  var state = State {}
  for member in ["ann", "bob"] { _ = state.ask(member, 1, "a") }
  state.deliver("a", "png")

  state.confirm("ann", "a")
  expect state.picture("bob", "a").join("") == "png"

  if each(true, false) { state.confirm("bob", "a") } else { state.withdraw("bob", "a") }
  expect state.jobs.size() == 0 and state.pieces.size() == 0
}

test "a picture of any size reads back whole" {
  size = each(1, piece_size - 1, piece_size, piece_size + 1, 3 * piece_size)
  picture = List.filled_by(size, i => u8(i % 251))
  var state = State {}
  for id in ["a", "ab"] { _ = state.ask("ann", 1, id) }
  state.deliver("a", picture)
  state.deliver("ab", "another")
  expect state.picture("ann", "a").join("") == picture
}
