import tasks

fn figure_named(structure: Str) -> Figure { figure.parse([structure, "front", "8x6"]) }

// Each structure's name serves as its job's id.
fn State.ask(edit self, member: Member, priority: Priority, structure: Str) -> JobId {
  @request(member, priority, figure_named(structure), structure)
}

fn State.picture(self, member: Member, id: JobId) -> List<u8> {
  piece_count = @picture_size(member, id).ceil_div(piece_size)
  List.filled_by(piece_count, number => @piece(id, number)).join("")
}

fn State.remove_leftovers(edit self) {
  while @leftover_ids().first() is some(id) { _ = @remove_some_pieces(id) }
}

test "a shared job has the highest priority of those who are still waiting" {
  var state = State {}
  for (member, priority) in [("ann", 2), ("bob", 9), ("cy", 5)] {
    _ = state.ask(member, priority, "a")
  }

  expect state.job_of("ann", "a").priority() == 9

  state.withdraw("bob", "a")
  expect state.job_of("ann", "a").priority() == 5

  _ = state.ask("cy", 0, "a")
  expect state.job_of("ann", "a").priority() == 2
}

test "a job with a chain is passed over by a plain renderer, and keeps its place" {
  var state = State {}
  _ = state.request("ann", 5, figure.parse(["b", "front", "8x6", "A:1=#000"]), "b")
  for id in ["a", "c", "d"] { _ = state.ask("ann", 5, id) }

  turns: List<(Ability, JobId?)> = [
    (:chains, "a"),
    (:plain, "c"),
    (:chains, "b"),
    (:plain, "d"),
    (:chains, none),
  ]
  for (ability, id) in turns { expect state.start_next(ability, Moment.epoch())?.0 == id }

  state.requeue("b")
  expect state.start_next(:plain, Moment.epoch()) is none
  expect state.start_next(:chains, Moment.epoch())?.0 == "b"
}

test "a request that joins a job is as old as the job, behind those that were there first" {
  var state = State {}
  for id in ["a", "b"] { _ = state.ask("ann", 5, id) }
  _ = state.request("bob", 5, figure_named("b"), "c")
  _ = state.request("bob", 5, figure_named("a"), "d")
  _ = state.request("bob", 5, figure_named("a"), "e")
  expect state.jobs_of("bob") == ["a", "b"]

  shared = state.job_of("bob", "a")
  expect shared.request_of("a", "ann")?.age == Age { since: "a", made: "a" }
  expect shared.request_of("a", "bob")?.age == Age { since: "a", made: "d" }

  // The job keeps its place when the member who started it leaves.
  state.withdraw("ann", "a")
  expect state.start_next(:plain, Moment.epoch())?.0 == "a"
}

test "a job goes only when its last requester does" {
  var state = State {}
  for member in ["ann", "ann", "bob"] { _ = state.ask(member, 1, "a") }
  expect state.withdraw("cy", "a") fails :missing

  state.withdraw("ann", "a")
  expect state.withdraw("ann", "a") fails :missing
  expect state.jobs.size() == 1

  state.withdraw("bob", "a")
  expect state.jobs.size() == 0 and state.leftovers.size() == 0
}

test "a member at their quota can't add or join a job, but can change a priority" {
  var state = State {}
  for i in 0..1_000 { _ = state.ask("ann", 1, "m{i}") }
  _ = state.ask("bob", 1, "shared")

  expect state.ask("ann", 1, "new") fails :quota
  expect state.ask("ann", 1, "shared") fails :quota
  expect state.ask("ann", 9, "m0") == "m0"

  state.withdraw("ann", "m0")
  expect state.ask("ann", 1, "new") == "new"
}

test "an edit is refused if it takes the jobs over their budget, or further over it" {
  var state = State {}
  for id in ["a", "b"] { _ = state.ask("ann", 1, id) }
  full = state.footprint()
  expect state.within_budget(full / 2 * 3, it => it.ask("ann", 1, "c")) == "c"
  state.withdraw("ann", "c")

  budget = each(full, full - 1, 0)
  expect state.within_budget(budget, it => it.ask("ann", 9, "a")) == "a"
  expect state.within_budget(budget, it => it.resize("ann", "b", 9, 9, () => "d")) == "d"
  (member, structure) = each(("ann", "new"), ("bob", "a"))
  expect state.within_budget(budget, it => it.ask(member, 1, structure)) fails :busy
}

test "a job needs no more of the budget as it's rendered, and gives it all back" {
  var state = State {}
  _ = state.ask("ann", 1, "a")
  queued = state.footprint()
  _ = state.start_next(:plain, Moment.epoch())
  expect state.footprint() == queued

  if each(true, false) {
    state.deliver("a", "png")
  } else {
    state.give_up("a", 1, "x".repeat(1_000))
  }

  expect state.footprint() == queued

  state.confirm("ann", "a")
  expect state.footprint() == 0
}

test "a picture is removed after its last requester has left" {
  var state = State {}
  for member in ["ann", "bob"] { _ = state.ask(member, 1, "a") }
  state.deliver("a", "png")

  state.confirm("ann", "a")
  state.remove_leftovers()
  expect state.picture("bob", "a") == "png"

  if each(true, false) { state.confirm("bob", "a") } else { state.withdraw("bob", "a") }
  expect state.jobs.size() == 0 and state.piece("a", 0) == "png"

  state.remove_leftovers()
  expect state.pieces.size() == 0
}

test "a large picture is removed a few pieces at a time, and no other is touched" {
  piece_count = each(15, 16, 17, 32, 33)
  var state = State {}
  for id in ["a", "ab"] { _ = state.ask("ann", 1, id) }
  state.deliver("a", List.filled(piece_count * piece_size, u8(0)))
  state.deliver("ab", "another")

  state.confirm("ann", "a")
  for step in 0..=piece_count / 16 {
    expect state.pieces.size() == 1 + piece_count - 16 * step and state.leftovers.has("a")
    expect state.remove_some_pieces("a") == (step < piece_count / 16)
  }

  expect not state.remove_some_pieces("ab")
  expect state.pieces.size() == 1 and state.leftovers.size() == 0
  expect state.picture("ann", "ab") == "another"
}

test "a picture of any size reads back whole" {
  size = each(1, piece_size - 1, piece_size, piece_size + 1, 3 * piece_size)
  picture = List.filled_by(size, i => u8(i % 251))
  var state = State {}
  for id in ["a", "ab"] { _ = state.ask("ann", 1, id) }
  state.deliver("a", picture)
  state.deliver("ab", "another")
  expect state.picture("ann", "a") == picture
}

// Lookups run on the core that all clients share, for up to 1,000 jobs at a time. These colors take
// 240 KB, so the memory limit stops any lookup that copies them.
test "no lookup copies a figure's colors" {
  spots = List.filled_by(4_999, i => "{2 * i + 1}=#001").join(" ")
  wanted = figure.parse("m front 8x6 0..10000=#000 {spots}".words().list())

  var state = State {}
  id = state.request("ann", 5, wanted, "a")
  stage = each("queued", "rendering", "ready", "failed")
  if stage != "queued" { _ = state.start_next(:plain, Moment.epoch()) }
  if stage == "ready" { state.deliver(id, "png") }
  if stage == "failed" { state.give_up(id, 1, "oops") }

  tasks.isolated(limits: tasks.Limits { memory: 128 << 10 }, () => {
    expect state.jobs_of("ann") == [id]
    expect state.job_of("ann", id).figure.coloring.spans.size == 9_999
    expect state.job_of("bob", id) fails :missing
    expect state.inbox_of("ann").is_empty() != state.has_results_for("ann")
    expect (state.next_in_queue(:plain) == id) == (stage == "queued")
    if stage == "ready" { expect state.picture("ann", id) == "png" }
  })
}

// ## The rules on every change

// Returns the rule that this edit breaks, starting from a picture that Ann and Bob share.
fn broken_by(make_edit: fn(edit State) fails Rejection) -> Text? {
  var before = State {}
  for member in ["ann", "bob"] { _ = before.ask(member, 1, "a") }
  before.deliver("a", "png")

  var after = copy before, tx = saved_state.fake_tx("", Moment.epoch())
  make_edit(edit after)
  saved_state.run_rules(before, after, edit tx)
  (tx.broken_rule?.text()).map(line => copy Str(line))
}

test "the rules refuse changes that no command makes" {
  expect broken_by(state => state.confirm("ann", "a")) is none
  expect broken_by(state => state.jobs.remove("a")) == "a job that's shared is never removed"
  expect broken_by(state => state.pieces.remove(("a", 0)))
    == "a picture is kept until after its job has gone"

  queued = Job("a", figure_named("a"), "ann", Request { priority: 1, age: Age.starting("a") })
  expect broken_by(state => state.jobs.put("a", queued)) == "a job's figure and result never change"

  // A piece can't be added to a finished picture, or where there's no job.
  for key in [("a", 1), ("b", 0)] {
    expect broken_by(state => state.pieces.put(key, Piece { bytes: [0] }))
      == "a piece is only added as its picture is delivered"
  }
}

// ## A model
// It's written from the spec, with plain lists, and shares no code with the State.

type Person = ann | bob | cy

// Spellings with the same `meaning` give every residue of every chain the same color.
table Spelling  | ranges: Str                           | meaning: Int {
  whole         | "1..4=#f00"                           | 0
  halves        | "3..4=#ff0000 1..2=#F00"              | 0
  painted_over  | "2=#00f 1..4=#f00"                    | 0
  spotted       | "1..4=#f00 2=#00f"                    | 1
  spelled_out   | "1=#f00 2=#00f 3..4=#f00"             | 1
  gapped        | "1=#f00 3..4=#f00"                    | 2
  hidden_chain  | "A:2=#00f 1..4=#f00"                  | 0
  two_chains    | "A,B:1..4=#f00"                       | 3
  each_chain    | "B:1..4=#f00 A:3..4=#f00 A:1..2=#f00" | 3
  spotted_chain | "1..4=#f00 A:2=#00f"                  | 4
}

const meanings_with_chains = [3, 4]

// A step names a job by its place in the order of creation. It may not exist yet, or any longer.
type Pick = Int where 0 <= it <= 3
type Attempt = Int where 0 <= it <= 2
type Width = Int where 8 <= it <= 10

type Step =
  | request(Person, Priority, Spelling, Width)
  | resize(Person, Pick, Width)
  | cancel(Person, Pick)
  | confirm(Person, Pick)
  | start(Ability)
  | renew(Pick, Attempt)
  | lapse(Pick)
  | deliver(Pick)
  | give_up(Pick, Attempt)

type Status = queued | rendering | ready | failed
data ModelJob { meaning: Int, width: Int, status: Status = :queued, attempt: Int = 0 }

// `since` is the number of the job that its age dates from.
data ModelRequest { person: Person, job: Int, priority: Int, since: Int }

// The requests stand in one line, oldest first.
data Model { jobs: List<ModelJob> = [], requests: List<ModelRequest> = [] }

fn id_of(job: Int) -> JobId { "job{job.zero_pad(6)}" }

fn Model.is_wanted(self, job: Int) -> Bool { @requests.any(it => it.job == job) }

fn Model.is_open(self, job: Int) -> Bool {
  @is_wanted(job) and @jobs[job].status is :queued | :rendering
}

fn Model.urgency(self, job: Int) -> Int {
  @requests.filter(it => it.job == job).map(it => it.priority).max() else -1
}

fn Model.remove_request(edit self, person: Person, job: Int) -> Bool {
  count = @requests.size
  @requests.retain(it => it.person != person or it.job != job)
  @requests.size < count
}

// Returns the job that makes this picture, and starts one if there's none.
fn Model.job_for(edit self, meaning: Int, width: Int) -> Int {
  for job, made in @jobs {
    is_same = made.meaning == meaning and made.width == width
    if is_same and @is_wanted(job) and made.status is not :failed { return job }
  }

  @jobs.push(ModelJob { meaning, width })
  @jobs.size - 1
}

// If the person now has two requests for the job, only the older stays.
fn Model.keep_one_request(edit self, person: Person, job: Int, priority: Int) {
  at = @requests.find_where(it => it.person == person and it.job == job) else panic("none")
  kept = ModelRequest { ..@requests[at], priority }
  _ = @remove_request(person, job)
  @requests.insert(at, kept)
}

// Returns the id of the job that the step acted on, or none if it did nothing.
fn Model.apply(edit self, step: Step) -> JobId? {
  match step {
    :request(person, priority, spelling, width) => {
      job = @job_for(spelling.meaning, width)
      if not @requests.any(it => it.person == person and it.job == job) {
        since = @requests.first_where(it => it.job == job)?.since else job
        @requests.push(ModelRequest { person, job, priority, since })
        @requests.sort_by(it => it.since)
      }

      @keep_one_request(person, job, priority)
      id_of(job)
    }
    :resize(person, from, width) => {
      at = try @requests.find_where(it => it.person == person and it.job == from)
      if @jobs[from].status is not :queued { return none }
      job = @job_for(@jobs[from].meaning, width)
      @requests[at].job = job
      own = @requests.filter(it => it.person == person and it.job == job)
      @keep_one_request(person, job, own.map(it => it.priority).max() else panic("none"))
      id_of(job)
    }
    :cancel(person, job) => if @remove_request(person, job) { id_of(job) } else { none }
    :confirm(person, job) => {
      if not @is_open(job) and @remove_request(person, job) { id_of(job) } else { none }
    }
    :start(ability) => {
      queue = @requests
        .map(it => it.job)
        .filter(job => @jobs[job].status is :queued)
        .filter(job => ability is :chains or not meanings_with_chains.has(@jobs[job].meaning))
      job = try queue.sorted_by(job => -@urgency(job)).first()
      @jobs[job].attempt += 1
      @move(job, :rendering, true)
    }
    :renew(job, attempt) => @move(job, :rendering, @is_latest(job, attempt))
    :lapse(job) => @move(job, :queued, @is_open(job) and @jobs[job].status is :rendering)
    :deliver(job) => @move(job, :ready, @is_open(job))
    :give_up(job, attempt) => @move(job, :failed, @is_latest(job, attempt))
  }
}

fn Model.is_latest(self, job: Int, attempt: Int) -> Bool {
  @is_open(job) and attempt > 0 and attempt == @jobs[job].attempt
}

fn Model.move(edit self, job: Int, status: Status, is_allowed: Bool) -> JobId? {
  if not is_allowed { return none }
  @jobs[job].status = status
  id_of(job)
}

fn State.apply(edit self, step: Step, new_id: JobId) -> JobId? {
  match step {
    :request(person, priority, spelling, width) => {
      wanted = figure.parse("1ubq front {width}x6 {spelling.ranges}".words().list())
      return @request(person.name, priority, wanted, new_id)
    }
    :resize(person, job, width) => return @resize(person.name, id_of(job), width, 6, () => new_id)
    :start(ability) => return @start_next(ability, Moment.epoch())?.0
    :cancel(person, job) => {
      @withdraw(person.name, id_of(job))
      id_of(job)
    }
    :confirm(person, job) => {
      @confirm(person.name, id_of(job))
      id_of(job)
    }
    :renew(job, attempt) => {
      @renew(id_of(job), attempt, Moment.epoch())
      id_of(job)
    }
    :deliver(job) => {
      @deliver(id_of(job), "picture {job}")
      id_of(job)
    }
    :give_up(job, attempt) => {
      @give_up(id_of(job), attempt, "oops")
      id_of(job)
    }
    :lapse(job) => {
      if @jobs.get(id_of(job))?.stage is not some(:rendering(_)) { return none }
      @requeue(id_of(job))
      id_of(job)
    }
  }
}

fn expect_same_view(state: State, model: Model, person: Person) {
  own = model.requests.filter(it => it.person == person)
  expect state.jobs_of(person.name).map(id => {
    job = state.job_of(person.name, id)
    "{id} {job.requesters[person.name]} {job.priority()} {job.figure.width}"
  })
    == own.map(
      it => "{id_of(it.job)} {it.priority} {model.urgency(it.job)} {model.jobs[it.job].width}"
    )

  expect state.inbox_of(person.name)
    == own.filter(it => not model.is_open(it.job)).map(it => id_of(it.job))

  for request in own {
    if model.jobs[request.job].status is :ready {
      expect state.picture(person.name, id_of(request.job)) == "picture {request.job}"
    }
  }
}

fn expect_agreement(steps: [Step]) {
  var state = State {}, model = Model {}
  for turn, step in steps {
    job_count = model.jobs.size
    expected = model.apply(step)

    // Each step has a later id than the one before, whether or not it starts a job.
    new_id = if model.jobs.size > job_count {
      id_of(job_count)
    } else {
      "{id_of(job_count - 1)}+{turn.zero_pad(6)}"
    }

    actual = state.apply(step, new_id) catch _ { none }
    expect actual == expected
    for person in Person.all { expect_same_view(state, model, person) }

    wanted = Set.of(model.requests.map(it => it.job))
    for job in wanted {
      expect state.is_due_at(id_of(job), Moment.epoch()) == (model.jobs[job].status is :rendering)
    }

    // Nothing is kept that nobody wants.
    state.remove_leftovers()
    expect state.jobs.size() == wanted.size
    expect state.pieces.size() == wanted.count(job => model.jobs[job].status is :ready)
  }
}

test "the State agrees with the model" (steps: List<Step>) { expect_agreement(steps) }

// Random steps seldom resize one job into another, so these begin with jobs that are shared and
// differ only in size. They're all as urgent, and the queue is emptied to show its order.
test "the State agrees with the model as shared jobs are resized" (
  moves: List<(Person, Pick, Width, Bool)>,
) {
  var steps: List<Step> = [
    :request(:ann, 5, :whole, 8),
    :request(:cy, 5, :gapped, 8),
    :request(:bob, 5, :whole, 9),
    :request(:bob, 5, :whole, 8),
    :request(:cy, 5, :whole, 8),
  ]
  for (person, job, width, is_resize) in moves {
    steps.push(
      if is_resize { :resize(person, job, width) } else { :request(person, 5, :whole, width) }
    )
  }

  expect_agreement(steps + List.filled(6, Step.start(:plain)))
}
