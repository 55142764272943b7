// One picture to make, and the members who want it.
import server/store
import ./figure { Figure }
import ./rejection { Rejection }

part job/saved

// Later ids sort after earlier ones, and none is used twice.
pub type JobId = Text

pub type Member = Text
pub type Priority = Int where 0 <= it <= 9  // 9 is the most urgent.

pub const max_picture_size = 32 << 20
pub const max_reason_size = 1_000

pub type PictureSize = Int where 1 <= it <= max_picture_size
pub type Reason = Text where 1 <= it.size <= max_reason_size
pub type Outcome = ready(PictureSize) | failed(Reason)
pub type Stage = queued | rendering(lease_end: Moment) | finished(Outcome)

// A request's place in line, where the older sorts first. Ids serve as its dates.
pub data Age {
  since: JobId,  // dates the job that the request first joined or started
  made: JobId,   // dates the request itself
}

pub Age is Ordered

// Returns the age of the request that starts the job with this id.
pub fn Age.starting(id: JobId) -> Age { Age { since: id, made: id } }

// Returns the age of a request that joins a job of this age. It's behind those that are there.
pub fn Age.joining(self, new_id: JobId) -> Age { Age { since: @since, made: new_id } }

// One member's request for one job.
pub data Request { priority: Priority, age: Age }

// Returns the one request that's left when a resize brings two of a member's together.
pub fn Request.merged_with(self, other: Request) -> Request {
  Request { priority: max(@priority, other.priority), age: min(@age, other.age) }
}

// The job's priority and age aren't stored, so they can't outlast the request that they came from.
pub type Job {
  pub readonly figure: Frozen<Figure>,  // Each lookup copies the job, and this can take 630 KB.
  pub readonly stage: Stage = :queued,
  pub readonly attempt: Size = 0,  // How many times it has been handed to a renderer.

  // These two hold the requests, which job/saved.stet reads and writes.
  pub readonly requesters: Map<Member, Priority>,
  ages: Frozen<Map<Member, SavedAge>> = Frozen.of(Map()),
} where requesters.size > 0

pub Job is store.Row

pub fn Job.priority(self) -> Priority {
  // Nobody who's waiting asked for more, and somebody who's waiting asked for this much.
  claim every _, asked in @requesters { asked <= result }
  claim any _, asked in @requesters { asked == result }

  @requesters.values().max() else panic("a job has a requester")
}

pub fn Job.age(self, id: JobId) -> Age {
  // A job is as old as its oldest request.
  claim every member, _ in @requesters { result <= @age_of(id, member) }
  claim any member, _ in @requesters { result == @age_of(id, member) }

  @requesters.keys().map(member => @age_of(id, member)).min() else panic("a job has a requester")
}

// A request never joins a job that has failed, so asking again is the way to retry.
pub fn Job.has_failed(self) -> Bool { @stage is :finished(:failed(_)) }

// ## Rendering

pub fn Job.start(edit self, lease_end: Moment) {
  require @stage is :queued

  @attempt += 1
  @stage = :rendering(lease_end)
}

// A renderer whose lease has run out still gets the job back, if nobody has taken it since.
pub fn Job.renew(edit self, attempt: Int, lease_end: Moment) fails Rejection {
  @check_is_current(attempt)
  @stage = :rendering(lease_end)
}

fn Job.check_is_current(self, attempt: Int) fails Rejection {
  if @stage is :finished(_) { fail Rejection.finished }
  if @attempt == 0 or attempt != @attempt { fail Rejection.stale }
}

pub fn Job.shorten_lease(edit self, latest_end: Moment) {
  if @stage is :rendering(end) and end > latest_end { @stage = :rendering(latest_end) }
}

pub fn Job.requeue(edit self) {
  require @stage is :rendering(_)

  @stage = :queued
}

// The first picture counts, whichever attempt made it. A late one is as good as any, and was slow
// to make.
pub fn Job.deliver(edit self, size: PictureSize) fails Rejection {
  if @stage is :finished(_) { fail Rejection.finished }
  @stage = :finished(:ready(size))
}

// Only the latest attempt can fail the job, since another renderer may be about to succeed.
pub fn Job.give_up(edit self, attempt: Int, reason: Reason) fails Rejection {
  @check_is_current(attempt)
  @stage = :finished(:failed(reason))
}
