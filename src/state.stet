// The saved jobs, and every way to change them. A change that's rejected is discarded whole.
import server/saved_state
import server/store
import ./figure { Ability, Figure, Pixels }
import ./job { Age, Job, Member, PictureSize, Priority, Reason }
import ./rejection { Rejection }

const max_requests_per_member = 1_000
pub const piece_size = 64 << 10
const pieces_per_removal = 16

// Later ids sort after earlier ones, and none is used twice.
pub type JobId = Text

data JobIndexes {
  figure: store.Index<[u8; 32]>,
  requester: store.Index<Member>,
  inbox: store.Index<Member>,
  queue: store.Index<(Int, Age, JobId)>,  // The most urgent job comes first, and then the oldest.
  plain_queue: store.Index<(Int, Age, JobId)>,  // The same, without the figures that have chains.
  lease_end: store.Due,
  footprint: store.Index<Int>,  // Every job has the key 0, whose total is all their footprints.
}

JobIndexes is store.Indexes<JobId, Job> {
  fn add_keys(edit self, id: JobId, job: Job) {
    claim every member: Member {
      @requester.has(member) == ((old @requester).has(member) or job.requesters.has(member))
    }

    claim every member: Member {
      @inbox.has(member)
        == ((old @inbox).has(member) or (job.requesters.has(member) and job.stage is :finished(_)))
    }

    claim every time: Moment {
      @lease_end.index.has(time)
        == ((old @lease_end).index.has(time) or job.stage == :rendering(time))
    }

    if not job.has_failed() { @figure.add_unique(job.figure.digest()) }
    @footprint.add_amount(0, job.footprint())
    add_requesters(edit @requester, job)
    match job.stage {
      :queued => {
        place = (-job.priority(), job.age(id), id)
        @queue.add(place)
        if not job.figure.has_chains() { @plain_queue.add(place) }
      }
      :rendering(lease_end) => @lease_end.add(lease_end)
      :finished(_) => add_requesters(edit @inbox, job)
    }
  }
}

// The proof of the queue's order needs `add_keys` to have no loop of its own.
fn add_requesters(edit index: store.Index<Member>, job: Job) {
  claim every member: Member {
    index.has(member) == ((old index).has(member) or job.requesters.has(member))
  }

  for member, _ in job.requesters { index.add(member) }
}

// A picture is saved in pieces, because a row of many megabytes would hold up other clients.
data Piece { bytes: List<u8> }

// Marks a picture whose job has gone, while some of its pieces may remain. They're removed later,
// since a fetch may still be reading them. Only earlier builds read `due`.
data Leftover { due: Moment }

pub type State {
  jobs: store.Table<JobId, Job, store.InMemory, JobIndexes> = store.Table(),
  pieces: store.Table<(JobId, Int), Piece, store.OnDisk> = store.Table(),
  leftovers: store.Table<JobId, Leftover> = store.Table(),
}

pub State is store.Tables

pub State is saved_state.Stored {
  // This runs after every change, and nothing is saved if a rule is broken.
  fn rules(before: State, after: State, edit tx: saved_state.Tx) {
    jobs_are_fixed = after.jobs.all_changes(before.jobs, (_, old_job, new_job) => {
      was = old_job else return true
      now = new_job else return true
      now.figure == was.figure and (was.stage is not :finished(_) or now.stage == was.stage)
    })

    kept_jobs = tx.keeps_rule("a job's figure and result never change", jobs_are_fixed)
    proved require kept_jobs

    shared_jobs_stay = after.jobs.all_changes(before.jobs, (_, old_job, new_job) => {
      new_job is not none or old_job?.requesters.size == 1
    })

    kept_shared_jobs = tx.keeps_rule("a job that's shared is never removed", shared_jobs_stay)
    proved require kept_shared_jobs

    pictures_stay = after.pieces.all_changes(before.pieces, ((id, _), old_piece, _) => {
      old_piece is none or (before.leftovers.has(id) and not after.jobs.has(id))
    })

    kept_pictures = tx.keeps_rule("a picture is kept until after its job has gone", pictures_stay)
    proved require kept_pictures

    pictures_come_whole = after.pieces.all_changes(before.pieces, ((id, _), _, new_piece) => {
      new_piece is none or (after.is_ready(id) and not before.is_ready(id))
    })

    kept_whole =
      tx.keeps_rule("a piece is only added as its picture is delivered", pictures_come_whole)
    proved require kept_whole

    // These two are only proved, and never run.
    if not tx.skips_proof {
      proved require if before.has_whole_pictures() { after.has_whole_pictures() }
      proved require every id: JobId, bytes: List<u8> {
        if before.has_picture(id, bytes) and after.jobs.row(id) is not none {
          after.has_picture(id, bytes)
        }
      }
    }
  }
}

fn State.is_ready(self, id: JobId) -> Bool {
  @jobs.read(id, job => job.stage is :finished(:ready(_))) else false
}

pub const database = saved_state.Database<State>.new()

// ## Terms for claims

// The priority that a member has asked for, or none if they aren't among the job's requesters.
pub spec fn State.request_of(self, member: Member, id: JobId) -> Priority? {
  job = try @jobs.row(id)
  job.requesters.get(member)
}

// The age of a member's request, or none if they aren't among the job's requesters.
spec fn State.age_of(self, member: Member, id: JobId) -> Age? {
  job = try @jobs.row(id)
  if job.requesters.has(member) { job.age_of(id, member) } else { none }
}

// Whether this job will make that figure, or has made it.
spec fn State.offers(self, id: JobId, figure: Figure) -> Bool {
  @jobs.row(id) is some(job) and job.figure == figure and job.stage is not :finished(:failed(_))
}

spec fn State.has_same_request(self, before: State, member: Member, id: JobId) -> Bool {
  @request_of(member, id) == before.request_of(member, id)
    and @age_of(member, id) == before.age_of(member, id)
}

spec fn State.has_same_requests(self, before: State) -> Bool {
  every member: Member, id: JobId { @has_same_request(before, member, id) }
}

spec fn State.has_same_requests_except(self, before: State, member: Member, id: JobId) -> Bool {
  every other: Member, other_id: JobId {
    (other == member and other_id == id) or @has_same_request(before, other, other_id)
  }
}

// Whether these jobs are in the order of the member's requests for them, oldest first.
spec fn State.is_oldest_first(self, member: Member, ids: [JobId]) -> Bool {
  every i in 1..ids.size {
    @age_of(member, ids[i - 1]) is some(earlier)
      and @age_of(member, ids[i]) is some(later)
      and (earlier, ids[i - 1]) < (later, ids[i])
  }
}

// Whether each job that's still here has the same attempt and stage, which includes its lease.
spec fn State.has_same_progress(self, before: State) -> Bool {
  every id: JobId {
    if before.jobs.row(id) is some(was) and @jobs.row(id) is some(now) {
      now.stage == was.stage and now.attempt == was.attempt
    }
  }
}

// Whether every other job, and every other job's picture, is just as it was.
spec fn State.has_same_jobs_except(self, before: State, id: JobId) -> Bool {
  every other: JobId, number: Int {
    if other != id {
      identical(@jobs.row(other), before.jobs.row(other))
        and @pieces.row((other, number)) == before.pieces.row((other, number))
    }
  }
}

spec fn State.is_unfinished(self, id: JobId) -> Bool {
  @jobs.row(id)?.stage is some(:queued | :rendering(_))
}

spec fn is_queued_for(job: Job, ability: Ability) -> Bool {
  job.stage is :queued and (ability is :chains or job.figure.chains.size == 0)
}

// Whether the job has been handed out, and this was the last time.
spec fn State.is_latest_attempt(self, id: JobId, attempt: Int) -> Bool {
  attempt > 0 and @jobs.row(id) is some(job) and job.attempt == attempt
}

// Whether the member has a request for the job, and it has a picture or has failed.
spec fn State.is_result_for(self, member: Member, id: JobId) -> Bool {
  @request_of(member, id) is not none and @jobs.row(id)?.stage is some(:finished(_))
}

spec fn State.can_fetch(self, member: Member, id: JobId) -> Bool {
  @request_of(member, id) is not none and @jobs.row(id)?.stage is some(:finished(:ready(_)))
}

// The size that a job's picture is said to have, or 0 if it has no picture.
pub spec fn State.announced_size(self, id: JobId) -> Int {
  if @jobs.row(id)?.stage is some(:finished(:ready(size))) { size } else { 0 }
}

// Whether the job is ready, and these bytes are its picture.
pub spec fn State.has_picture(self, id: JobId, bytes: [u8]) -> Bool {
  0 < bytes.size == @announced_size(id) and @has_pieces_of(id, bytes)
}

// Whether these bytes are saved under this id, even if the job has gone.
spec fn State.has_pieces_of(self, id: JobId, bytes: [u8]) -> Bool {
  every number: Int {
    if 0 <= number * piece_size < bytes.size {
      @pieces.row((id, number)) is some(piece)
        and piece.bytes == bytes[number * piece_size..min((number + 1) * piece_size, bytes.size)]
    }
  }
}

// Whether each job's pieces are just enough for its announced size, with none missing or extra, and
// any pieces that have no job are marked for removal.
pub spec fn State.has_whole_pictures(self) -> Bool {
  every id: JobId, number: Int {
    left = @announced_size(id) - number * piece_size
    if @leftovers.row(id) is not none {
      @jobs.row(id) is none
    } else if number >= 0 and left > 0 {
      @pieces.row((id, number))?.bytes.size == min(left, piece_size)
    } else {
      @pieces.row((id, number)) is none
    }
  }
}

spec fn State.is_gone_or_marked(self, id: JobId) -> Bool {
  @leftovers.row(id) is not none or every number: Int { @pieces.row((id, number)) is none }
}

pub proof fn new_state_has_whole_pictures() { claim State {}.has_whole_pictures() }

// ## Memory

pub fn State.footprint(self) -> Size { @jobs.sum_by(it => it.footprint, 0) }

// Makes an edit that may need more memory, and refuses it if that takes the jobs over their budget.
// They may be over it already, if the limit has been lowered.
pub fn State.within_budget(
  edit self,
  budget: Int,
  make_edit: fn(edit State) -> JobId fails Rejection,
) -> JobId fails Rejection {
  allowed = max(budget, @footprint())
  id = make_edit(edit self)
  if @footprint() > allowed { fail Rejection.busy }
  id
}

// ## Members

// Someone else's job looks the same as one that doesn't exist.
pub fn State.job_of(self, member: Member, id: JobId) -> Job fails Rejection {
  claim succeeds == (@request_of(member, id) is not none)
  claim if fails { fails Rejection.missing }
  claim if succeeds { identical(@jobs.row(id), some(result)) }

  job = @jobs.get(id) else fail Rejection.missing
  if not job.requesters.has(member) { fail Rejection.missing }
  job
}

// Returns the ids of a member's jobs, oldest request first.
pub fn State.jobs_of(self, member: Member) -> List<JobId> {
  claim every id: JobId { result.has(id) == (@request_of(member, id) is not none) }
  claim @is_oldest_first(member, result)

  @oldest_first(member, @jobs.all_with_key(it => it.requester, member).keys())
}

// Returns the ids of a member's finished jobs, oldest request first.
pub fn State.inbox_of(self, member: Member) -> List<JobId> {
  claim every id: JobId { result.has(id) == @is_result_for(member, id) }
  claim @is_oldest_first(member, result)

  @oldest_first(member, @jobs.all_with_key(it => it.inbox, member).keys())
}

fn State.oldest_first(self, member: Member, ids: [JobId]) -> List<JobId> {
  proved require every id in ids { @request_of(member, id) is not none }
  proved require every i in 0..ids.size, j in 0..i { ids[j] != ids[i] }

  claim every id: JobId { result.has(id) == ids.has(id) }
  claim @is_oldest_first(member, result)

  places = ids.map(id => {
    age = @jobs.read(id, job => job.age_of(id, member)) else panic("a job in an index exists")
    (age, copy id)
  })

  prove every i in 0..ids.size {
    places[i].1 == ids[i] and @age_of(member, ids[i]) == places[i].0
  }

  spec unsorted = places
  sorted = places.sorted()
  prove is_permutation(sorted, unsorted)
  prove every place in sorted { @age_of(member, place.1) == place.0 }
  prove every place in sorted { ids.has(place.1) }
  prove every i in 0..ids.size { sorted.has(unsorted[i]) }
  prove unsorted.all_distinct(place => place.1)
  proof permutation_distinct(sorted, unsorted, place => place.1)
  prove every i in 1..sorted.size { sorted[i - 1] < sorted[i] }
  sorted.map(place => place.1)
}

pub fn State.has_results_for(self, member: Member) -> Bool {
  claim result == any id: JobId { @is_result_for(member, id) }

  @jobs.count_by(it => it.inbox, member) > 0
}

pub fn State.picture_size(self, member: Member, id: JobId) -> PictureSize fails Rejection {
  claim succeeds == @can_fetch(member, id)
  claim if @request_of(member, id) is none { fails Rejection.missing }
  claim if succeeds { result == @announced_size(id) }

  match @job_of(member, id).stage {
    :queued | :rendering(_) => fail Rejection.unfinished
    :finished(:ready(size)) => size
    :finished(:failed(_)) => fail Rejection.failed
  }
}

// Returns a piece of the picture, counting from 0. Its number has to be within the picture. The job
// may have gone since the fetch began, so it's `picture_size` that decides who may fetch.
pub fn State.piece(self, id: JobId, number: Size) -> List<u8> {
  claim if @announced_size(id) > 0 and @has_whole_pictures() {
    result.size == min(@announced_size(id) - number * piece_size, piece_size)
  }

  claim every bytes: List<u8> {
    if @has_pieces_of(id, bytes) and number * piece_size < bytes.size {
      result == bytes[number * piece_size..min((number + 1) * piece_size, bytes.size)]
    }
  }

  piece = @pieces.get((id, number)) else panic("a picture that's held has all its pieces")
  piece.bytes
}

// Returns the id of the job that makes this figure, which is `new_id` if there wasn't one.
pub fn State.request(
  edit self,
  member: Member,
  priority: Priority,
  figure: Figure,
  new_id: JobId,
) -> JobId fails Rejection {
  // The member is left waiting for just the figure that they asked for, and not for a failed job.
  claim if succeeds { @offers(result, figure) }
  claim if succeeds { @request_of(member, result) == priority }
  claim if succeeds { @has_same_requests_except(old self, member, result) }

  // A repeat keeps its age. Any other request dates from the job that it joins or starts.
  claim if succeeds {
    @age_of(member, result)
      == ((old self).age_of(member, result)
        else ((old self).jobs.row(result)?.age(result).0 else new_id, new_id))
  }

  // Joining a job doesn't disturb its render, and a new job starts in the queue.
  claim @has_same_progress(old self)
  claim if succeeds { @has_same_jobs_except(old self, result) }
  claim if succeeds and (old self).jobs.row(result) is none {
    @jobs.row(result) is some(job) and job.stage is :queued and job.attempt == 0
  }

  // Only a member who's at their quota is refused.
  claim if fails {
    (old self).jobs.count_by(it => it.requester, member) >= max_requests_per_member
  }

  // No job is added for a figure that already has one, unless that failed.
  claim every id: JobId {
    if succeeds and (old self).offers(id, figure) { (old self).offers(result, figure) }
  }

  (id, shared) = @job_for(figure) else {
    @check_quota(member)
    @add_job(new_id, Job(figure, member, priority))
    return new_id
  }

  is_repeat = shared.requesters.has(member)
  if not is_repeat { @check_quota(member) }
  age = if is_repeat { shared.age_of(id, member) } else { (shared.age(id).0, new_id) }
  _ = @jobs.update(id, job => job.join(id, member, priority, age))
  id
}

// Moves a member's request to the job for the same figure at another size, and returns that job's
// id, which is a new one if there was no such job. The old job is never edited to fit, since others
// may share it, and a renderer whose lease has ended may yet deliver its picture.
pub fn State.resize(
  edit self,
  member: Member,
  id: JobId,
  width: Pixels,
  height: Pixels,
  make_id: fn() -> JobId,  // Making one is a write, which a full store would refuse.
) -> JobId fails Rejection {
  spec before = old self
  spec is_own = before.request_of(member, id) is not none
  spec stage = before.jobs.row(id)?.stage

  // Nothing but a wrong id or stage is refused, and a refusal changes nothing.
  claim succeeds == (is_own and stage is some(:queued))
  claim if not is_own { fails Rejection.missing }
  claim if is_own and stage is some(:rendering(_)) { fails Rejection.started }
  claim if is_own and stage is some(:finished(_)) { fails Rejection.finished }
  claim if fails { identical(self, before) }

  // The member is left waiting for the same figure at the new size, and no longer at the old one.
  claim if succeeds and before.jobs.row(id) is some(was) {
    @offers(result, Figure { ..was.figure.value, width, height })
  }

  claim if succeeds and result != id { @request_of(member, id) is none }
  claim if succeeds and before.jobs.row(id) is some(was) {
    if was.figure.width == width and was.figure.height == height {
      result == id and identical(self, before)
    }
  }

  // The request keeps its priority and its age, unless it absorbs a more urgent or an older one.
  claim if succeeds and before.request_of(member, id) is some(priority) {
    @request_of(member, result) == max(priority, before.request_of(member, result) else priority)
  }

  claim if succeeds and before.age_of(member, id) is some(age) {
    @age_of(member, result) == min(age, before.age_of(member, result) else age)
  }

  // Nobody is left waiting at a lower priority than before, for any picture.
  claim every anyone: Member, other_id: JobId {
    if succeeds and before.request_of(anyone, other_id) is some(was) {
      followed = if anyone == member and other_id == id { result } else { other_id }
      @request_of(anyone, followed) is some(now) and now >= was
    }
  }

  // No other request, render or picture is disturbed, and a new job starts in the queue.
  claim every other: Member, other_id: JobId {
    if succeeds and not (other == member and (other_id == id or other_id == result)) {
      @has_same_request(before, other, other_id)
    }
  }

  claim every other_id: JobId {
    if succeeds and other_id != id and other_id != result {
      identical(@jobs.row(other_id), before.jobs.row(other_id))
    }
  }

  claim @has_same_progress(before) and identical(@pieces, before.pieces)
  claim if succeeds and before.jobs.row(result) is none {
    @jobs.row(result) is some(job) and job.stage is :queued and job.attempt == 0
  }

  // No job is added for a figure that already has one, unless that failed.
  claim every other_id: JobId {
    if succeeds and before.jobs.row(id) is some(was) {
      resized = Figure { ..was.figure.value, width, height }
      if before.offers(other_id, resized) { before.offers(result, resized) }
    }
  }

  current = @job_of(member, id)
  match current.stage {
    :queued => {}
    :rendering(_) => fail Rejection.started
    :finished(_) => fail Rejection.finished
  }

  if current.figure.width == width and current.figure.height == height { return id }

  figure = Figure { ..current.figure.value, width, height }
  (priority, age) = (current.requesters[member], current.age_of(id, member))
  resized_id = match @job_for(figure) {
    some((shared_id, shared)) => {
      higher = max(priority, shared.requesters.get(member) else priority)
      _ = @jobs.update(shared_id, job => job.join(shared_id, member, higher, age))
      shared_id
    }
    none => {
      new_id = make_id()
      @add_job(new_id, Job.with_age(figure, member, priority, age))
      new_id
    }
  }

  match current.without(member) {
    some(job) => @jobs.put(id, job)
    none => @jobs.remove(id)
  }

  resized_id
}

fn State.add_job(edit self, id: JobId, take job: Job) {
  if @leftovers.has(id) { panic("no id is used twice") }
  @jobs.insert(id, job)
}

fn State.check_quota(self, member: Member) fails Rejection {
  if @jobs.count_by(it => it.requester, member) >= max_requests_per_member { fail Rejection.quota }
}

// The digest only narrows the search. Whether two requests merge depends on the figures themselves.
fn State.job_for(self, figure: Figure) -> (JobId, Job)? {
  (id, job) = try @jobs.find(it => it.figure, figure.digest())
  if job.figure.value == figure { (id, job) } else { none }
}

pub fn State.withdraw(edit self, member: Member, id: JobId) fails Rejection {
  // A member can always withdraw, and that ends one request: their own.
  claim succeeds == ((old self).request_of(member, id) is not none)
  claim @request_of(member, id) is none
  claim @has_same_requests_except(old self, member, id)
  claim if fails { fails Rejection.missing }

  // The render goes on for the others.
  claim @has_same_progress(old self)
  claim @has_same_jobs_except(old self, id)

  // A picture stays whole for any fetch that has begun, and is marked to follow its job.
  claim identical(@pieces, (old self).pieces)
  claim if succeeds and @jobs.row(id) is none and (old self).has_whole_pictures() {
    @is_gone_or_marked(id)
  }

  // It doesn't read the picture, which may be damaged.
  claim never uses store.DiskReads

  match @job_of(member, id).without(member) {
    some(job) => @jobs.put(id, job)
    none => {
      if @is_ready(id) { @leftovers.put(id, Leftover { due: Moment.epoch() }) }
      @jobs.remove(id)
    }
  }
}

// Removes the next few pieces of a picture whose job has gone. A change holds all the rows that it
// removes, so removing a large picture at once would fail when memory is full.
pub fn State.remove_some_pieces(edit self, id: JobId) {
  require @leftovers.has(id), not @jobs.has(id)

  claim @is_gone_or_marked(id)
  claim @has_same_jobs_except(old self, id) and @jobs.row(id) is none

  removed = @pieces.remove_range(:under(id), limit: pieces_per_removal)
  if removed.size < pieces_per_removal { @leftovers.remove(id) }
}

pub fn State.leftover_ids(self) -> List<JobId> { @leftovers.all().keys() }

pub fn State.is_leftover(self, id: JobId) -> Bool { @leftovers.has(id) }

pub fn State.confirm(edit self, member: Member, id: JobId) fails Rejection {
  spec is_finished = (old self).jobs.row(id)?.stage is some(:finished(_))

  claim succeeds == ((old self).request_of(member, id) is not none and is_finished)
  claim if (old self).request_of(member, id) is none { fails Rejection.missing }
  claim if succeeds { @request_of(member, id) is none }
  claim @has_same_requests_except(old self, member, id)
  claim @has_same_progress(old self)
  claim @has_same_jobs_except(old self, id)
  claim identical(@pieces, (old self).pieces)
  claim never uses store.DiskReads

  if @job_of(member, id).stage is not :finished(_) { fail Rejection.unfinished }
  @withdraw(member, id)
}

// ## Renderers

// Hands out the first job in the queue that the renderer can draw, if there is one.
pub fn State.start_next(edit self, ability: Ability, lease_end: Moment) -> (JobId, Job)? {
  claim @has_same_requests(old self)
  claim if result is some((id, _)) {
    @has_same_jobs_except(old self, id)
  } else {
    identical(self, old self)
  }

  // The renderer is given the figure of a job that was queued, with a new attempt and a lease.
  claim if result is some((id, chosen)) {
    (old self).jobs.row(id) is some(was)
      and was.stage is :queued
      and chosen.figure == was.figure
      and chosen.priority() == was.priority()
      and chosen.attempt == was.attempt + 1
      and chosen.stage == :rendering(lease_end)
      and identical(@jobs.row(id), some(chosen))
  }

  // It's never given a chain unless it has said that it draws them.
  claim if ability is :plain and result is some((_, chosen)) { chosen.figure.chains.size == 0 }

  // If it can draw any queued job, it's given one, and none that it can draw is more urgent.
  claim every id: JobId {
    if (old self).jobs.row(id) is some(other) and is_queued_for(other, ability) {
      result is some((_, chosen)) and chosen.priority() >= other.priority()
    }
  }

  // Among those that are as urgent, it's the oldest, and then the one with the earliest id.
  claim every other_id: JobId {
    if result is some((id, chosen)) and (old self).jobs.row(other_id) is some(other) {
      if is_queued_for(other, ability) and other.priority() == chosen.priority() {
        (chosen.age(id), id) <= (other.age(other_id), other_id)
      }
    }
  }

  id = try @next_in_queue(ability)
  var job = @jobs.get(id) else panic("a job in the queue exists")
  job.start(lease_end)
  @jobs.put(id, job)
  (id, job)
}

pub fn State.next_in_queue(self, ability: Ability) -> JobId? {
  // If the renderer can draw any queued job, the result is that one or one ahead of it.
  claim every other_id: JobId {
    if @jobs.row(other_id) is some(other) and is_queued_for(other, ability) {
      result is some(id)
        and @jobs.row(id) is some(first)
        and (-first.priority(), first.age(id), id)
          <= (-other.priority(), other.age(other_id), other_id)
    }
  }

  match ability {
    :plain => @jobs.all_by(it => it.plain_queue).limit(1).keys().first()
    :chains => @jobs.all_by(it => it.queue).limit(1).keys().first()
  }
}

pub fn State.renew(edit self, id: JobId, attempt: Int, lease_end: Moment) fails Rejection {
  claim @has_same_requests(old self)
  claim @has_same_jobs_except(old self, id)
  claim succeeds == ((old self).is_unfinished(id) and (old self).is_latest_attempt(id, attempt))
  claim if succeeds {
    @jobs.row(id)?.stage == :rendering(lease_end) and @is_latest_attempt(id, attempt)
  }

  if not @jobs.update(id, job => job.renew(attempt, lease_end)) { fail Rejection.missing }
}

pub fn State.check_is_unfinished(self, id: JobId) fails Rejection {
  claim succeeds == @is_unfinished(id)

  job = @jobs.get(id) else fail Rejection.missing
  if job.stage is :finished(_) { fail Rejection.finished }
}

pub fn State.deliver(edit self, id: JobId, bytes: [u8]) fails Rejection {
  claim @has_same_requests(old self)
  claim @has_same_jobs_except(old self, id)
  claim succeeds == ((old self).is_unfinished(id) and 1 <= bytes.size <= 32 << 20)
  claim if succeeds { @has_picture(id, bytes) }
  claim every number: Int {
    if not (0 <= number * piece_size < bytes.size) {
      @pieces.row((id, number)) == (old self).pieces.row((id, number))
    }
  }

  size = PictureSize.of(bytes.size) else fail Rejection.size
  if not @jobs.update(id, job => job.deliver(size)) { fail Rejection.missing }
  for number in 0..bytes.size.ceil_div(piece_size) {
    @pieces.insert((id, number), Piece {
      bytes: copy bytes[number * piece_size..].first_items(piece_size),
    })
  }
}

pub fn State.give_up(edit self, id: JobId, attempt: Int, reason: Reason) fails Rejection {
  claim @has_same_requests(old self)
  claim @has_same_jobs_except(old self, id)
  claim succeeds == ((old self).is_unfinished(id) and (old self).is_latest_attempt(id, attempt))
  claim if succeeds { @jobs.row(id)?.stage == :finished(:failed(reason)) }

  if not @jobs.update(id, job => job.give_up(attempt, reason)) { fail Rejection.missing }
}

pub fn State.lease_ends(self) -> store.Times<JobId> { @jobs.times(it => it.lease_end) }

// The server doesn't call this. It's here to prove that a job is in the index of `lease_ends`
// exactly while it's being rendered, and is due when its lease ends.
pub fn State.is_due_at(self, id: JobId, time: Moment) -> Bool {
  claim result == (@jobs.row(id)?.stage == :rendering(time))

  @jobs.all_with_key(it => it.lease_end.index, time).keys().has(id)
}

pub fn State.leases_past(self, time: Moment) -> List<JobId> {
  @jobs.all_by(it => it.lease_end.index).after(time).keys()
}

// Brings the job's lease forward to `latest_end`, if it still has one that ends after that.
pub fn State.shorten_lease(edit self, id: JobId, latest_end: Moment) {
  claim @has_same_requests(old self)
  claim @has_same_jobs_except(old self, id)
  claim @jobs.row(id)?.attempt == (old self).jobs.row(id)?.attempt
  claim @jobs.row(id)?.stage == match (old self).jobs.row(id)?.stage {
    some(:rendering(end)) => some(:rendering(min(end, latest_end)))
    other => other
  }

  _ = @jobs.update(id, job => job.shorten_lease(latest_end))
}

pub fn State.requeue(edit self, id: JobId) {
  claim @has_same_requests(old self)
  claim @has_same_jobs_except(old self, id)
  claim @jobs.row(id)?.stage is some(:queued)
  claim @jobs.row(id)?.attempt == (old self).jobs.row(id)?.attempt

  if not @jobs.update(id, job => job.requeue()) { panic("a job whose lease has ended exists") }
}
