// The saved jobs, and every way to change them. A change that's rejected is discarded whole.
import server/saved_state
import server/store
import ./figure { Figure }
import ./job { Job, Member, PictureSize, Priority, Reason }
import ./rejection { Rejection }

const max_requests_per_member = 1_000
const piece_size = 64 << 10

// Later ids sort after earlier ones, and none is used twice.
pub type JobId = Text

data JobIndexes {
  figure: store.Index<[u8; 32]>,
  requester: store.Index<Member>,
  inbox: store.Index<Member>,
  queue: store.Index<(Int, JobId)>,  // The most urgent job comes first, and then the oldest.
  lease_end: store.Due,
}

JobIndexes is store.Indexes<JobId, Job> {
  fn add_keys(edit self, id: JobId, job: Job) {
    if not job.has_failed() { @figure.add_unique(job.figure.digest()) }
    for member, _ in job.requesters { @requester.add(member) }
    match job.stage {
      :queued => @queue.add((-job.priority(), id))
      :rendering(lease_end) => @lease_end.add(lease_end)
      :finished(_) => for member, _ in job.requesters { @inbox.add(member) }
    }
  }
}

// A picture is saved in pieces, because a row of many megabytes would hold up other clients.
data Piece { bytes: List<u8> }

pub type State {
  jobs: store.Table<JobId, Job, store.InMemory, JobIndexes> = store.Table(),
  pieces: store.Table<(JobId, Int), Piece, store.OnDisk> = store.Table(),
}

pub State is store.Tables

pub State is saved_state.Stored {
  fn rules(before: State, after: State, edit tx: saved_state.Tx) {
    figures_are_fixed = after.jobs.all_changes(before.jobs, (_, old_job, new_job) => {
      if old_job is some(was) and new_job is some(now) { now.figure == was.figure } else { true }
    })

    tx.guard_rule("a job's figure never changes", figures_are_fixed)
  }
}

pub const database = saved_state.Database<State>.new()

// ## Members

// Someone else's job looks the same as one that doesn't exist.
pub fn State.job_of(self, member: Member, id: JobId) -> Job fails Rejection {
  job = @jobs.get(id) else fail Rejection.missing
  if not job.requesters.has(member) { fail Rejection.missing }
  job
}

// Describes each of a member's jobs, oldest first.
pub fn State.jobs_of(self, member: Member, describe: fn(JobId, Job) -> Text) -> List<Text> {
  @jobs.all_with_key(it => it.requester, member).map(row => describe(row.key(), row.value()))
}

// Describes each of a member's finished jobs, oldest first.
pub fn State.inbox_of(self, member: Member, describe: fn(JobId, Job) -> Text) -> List<Text> {
  @jobs.all_with_key(it => it.inbox, member).map(row => describe(row.key(), row.value()))
}

pub fn State.has_results_for(self, member: Member) -> Bool {
  @jobs.count_by(it => it.inbox, member) > 0
}

pub fn State.picture_size(self, member: Member, id: JobId) -> PictureSize fails Rejection {
  match @job_of(member, id).stage {
    :queued | :rendering(_) => fail Rejection.unfinished
    :finished(:ready(size)) => size
    :finished(:failed(_)) => fail Rejection.failed
  }
}

// Returns the picture's pieces, in order.
pub fn State.picture(self, member: Member, id: JobId) -> List<List<u8>> fails Rejection {
  _ = @picture_size(member, id)
  @pieces.all().under(id).map(row => row.value().bytes)
}

// Returns the id of the job that makes this figure, which is `new_id` if there wasn't one.
pub fn State.request(
  edit self,
  member: Member,
  priority: Priority,
  figure: Figure,
  new_id: JobId,
) -> JobId fails Rejection {
  (id, shared) = @job_for(figure) else {
    @check_quota(member)
    @jobs.insert(new_id, Job(figure, member, priority))
    return new_id
  }

  if not shared.requesters.has(member) { @check_quota(member) }
  _ = @jobs.update(id, job => job.join(member, priority))
  id
}

fn State.check_quota(self, member: Member) fails Rejection {
  if @jobs.count_by(it => it.requester, member) >= max_requests_per_member { fail Rejection.quota }
}

// The digest only narrows the search. Whether two requests merge depends on the figures themselves.
fn State.job_for(self, figure: Figure) -> (JobId, Job)? {
  (id, job) = try @jobs.find(it => it.figure, figure.digest())
  if job.figure == figure { (id, job) } else { none }
}

pub fn State.withdraw(edit self, member: Member, id: JobId) fails Rejection {
  match @job_of(member, id).without(member) {
    some(job) => @jobs.put(id, job)
    none => {
      @jobs.remove(id)
      _ = @pieces.remove_range(:under(id))
    }
  }
}

pub fn State.confirm(edit self, member: Member, id: JobId) fails Rejection {
  if @job_of(member, id).stage is not :finished(_) { fail Rejection.unfinished }
  @withdraw(member, id)
}

// ## Renderers

// Hands out the job at the front of the queue, if there is one.
pub fn State.start_next(edit self, lease_end: Moment) -> (JobId, Job)? {
  id = try @next_in_queue()
  var job = @jobs.get(id) else panic("a job in the queue exists")
  job.start(lease_end)
  @jobs.put(id, job)
  (id, job)
}

pub fn State.next_in_queue(self) -> JobId? { @jobs.all_by(it => it.queue).limit(1).keys().first() }

pub fn State.renew(edit self, id: JobId, attempt: Int, lease_end: Moment) fails Rejection {
  if not @jobs.update(id, job => job.renew(attempt, lease_end)) { fail Rejection.missing }
}

pub fn State.deliver(edit self, id: JobId, bytes: [u8]) fails Rejection {
  size = PictureSize.of(bytes.size) else fail Rejection.size
  if not @jobs.update(id, job => job.deliver(size)) { fail Rejection.missing }
  for number in 0..bytes.size.ceil_div(piece_size) {
    @pieces.insert((id, number), Piece {
      bytes: copy bytes[number * piece_size..].first_items(piece_size),
    })
  }
}

pub fn State.give_up(edit self, id: JobId, attempt: Int, reason: Reason) fails Rejection {
  if not @jobs.update(id, job => job.give_up(attempt, reason)) { fail Rejection.missing }
}

pub fn State.lease_ends(self) -> store.Times<JobId> { @jobs.times(it => it.lease_end) }

pub fn State.requeue(edit self, id: JobId) {
  if not @jobs.update(id, job => job.requeue()) { panic("a job whose lease has ended exists") }
}
