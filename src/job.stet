// One picture to make, and the members who want it.
import server/store
import ./figure { Figure }
import ./rejection { Rejection }

// Later ids sort after earlier ones, and none is used twice.
pub type JobId = Text

pub type Member = Text
pub type Priority = Int where 0 <= it <= 9  // 9 is the most urgent.

pub const max_picture_size = 32 << 20
pub const max_reason_size = 1_000

// The memory for a job without its colors and for a request, each with its keys in the indexes.
const job_bytes = 4 << 10
const request_bytes = 1 << 10

pub type PictureSize = Int where 1 <= it <= max_picture_size
pub type Reason = Text where 1 <= it.size <= max_reason_size
pub type Outcome = ready(PictureSize) | failed(Reason)
pub type Stage = queued | rendering(lease_end: Moment) | finished(Outcome)

// A request's place in line, where the older sorts first. It's two ids: the one that dates the job
// that the request first joined, and one from when the request was made.
pub type Age = (JobId, JobId)

// The job's priority and age aren't stored, so they can't outlast the request that they came from.
pub type Job {
  pub readonly figure: Frozen<Figure>,  // Each lookup copies the job, and this can take 630 KB.
  pub readonly requesters: Map<Member, Priority>,
  pub readonly stage: Stage = :queued,
  pub readonly attempt: Size = 0,  // How many times it has been handed to a renderer.

  // A request that isn't here is as old as the job's id.
  pub readonly ages: Frozen<Map<Member, Age>> = Frozen.of(Map()),
} where requesters.size > 0

pub Job is store.Row

pub fn Job.new(figure: Figure, member: Member, priority: Priority) -> Job {
  Job { figure: Frozen.of(figure), requesters: Map.of_pairs([(member, priority)]) }
}

// Returns a new job for a request that has already been waiting.
pub fn Job.with_age(figure: Figure, member: Member, priority: Priority, age: Age) -> Job {
  Job { ..Job(figure, member, priority), ages: Frozen.of(Map.of_pairs([(member, age)])) }
}

pub fn Job.priority(self) -> Priority {
  // Nobody who's waiting asked for more, and somebody who's waiting asked for this much.
  claim every _, asked in @requesters { asked <= result }
  claim any _, asked in @requesters { asked == result }

  @requesters.values().max() else panic("a job has a requester")
}

// Returns the age of a member's request for this job, whose id is `id`.
pub fn Job.age_of(self, id: JobId, member: Member) -> Age { @ages.get(member) else (id, id) }

pub fn Job.age(self, id: JobId) -> Age {
  // A job is as old as its oldest request.
  claim every member, _ in @requesters { result <= @age_of(id, member) }
  claim any member, _ in @requesters { result == @age_of(id, member) }

  @requesters.keys().map(member => @age_of(id, member)).min() else panic("a job has a requester")
}

// Returns about how many bytes of memory the job takes. That allows for any stage and the longest
// reason, so a job that has been accepted always has room to finish.
pub fn Job.footprint(self) -> Size {
  job_bytes + @requesters.size * request_bytes + @figure.footprint()
}

// A request never joins a job that has failed, so asking again is the way to retry.
pub fn Job.has_failed(self) -> Bool { @stage is :finished(:failed(_)) }

// A member has one request for a job, so a second gives the first its priority, and its age if
// that's older.
pub fn Job.join(edit self, id: JobId, member: Member, priority: Priority, age: Age) {
  if not @requesters.has(member) or age < @age_of(id, member) {
    @ages.edit_value(it => { it[member] = age })
  }

  @requesters[member] = priority
}

// Returns the job that the others still share, or none if there are no others.
pub fn Job.without(self, member: Member) -> Job? {
  var requesters = @requesters, ages = @ages
  requesters.swap_remove(member)
  _ = ages.edit_value(it => it.swap_remove(member))
  if requesters.is_empty() { none } else { Job { ..self, requesters, ages } }
}

// ## Rendering

pub fn Job.start(edit self, lease_end: Moment) {
  require @stage is :queued

  @attempt += 1
  @stage = :rendering(lease_end)
}

// A renderer whose lease has run out still gets the job back, if nobody has taken it since.
pub fn Job.renew(edit self, attempt: Int, lease_end: Moment) fails Rejection {
  @check_is_current(attempt)
  @stage = :rendering(lease_end)
}

fn Job.check_is_current(self, attempt: Int) fails Rejection {
  if @stage is :finished(_) { fail Rejection.finished }
  if @attempt == 0 or attempt != @attempt { fail Rejection.stale }
}

pub fn Job.shorten_lease(edit self, latest_end: Moment) {
  if @stage is :rendering(end) and end > latest_end { @stage = :rendering(latest_end) }
}

pub fn Job.requeue(edit self) {
  require @stage is :rendering(_)

  @stage = :queued
}

// The first picture counts, whichever attempt made it. A late one is as good as any, and was slow
// to make.
pub fn Job.deliver(edit self, size: PictureSize) fails Rejection {
  if @stage is :finished(_) { fail Rejection.finished }
  @stage = :finished(:ready(size))
}

// Only the latest attempt can fail the job, since another renderer may be about to succeed.
pub fn Job.give_up(edit self, attempt: Int, reason: Reason) fails Rejection {
  @check_is_current(attempt)
  @stage = :finished(:failed(reason))
}
