// Turns a Request into the shape that's saved, and back. Other modules' code only uses `requesters`
// to see who has one.
//
// A request's priority is saved in `requesters`, and its age in `ages`, which was added later. They
// stay apart because after any change to a saved type, the server can't start on a full disk until
// it has written to it, and earlier builds refuse the data.
part of job

type SavedAge = (JobId, JobId)

pub fn Job.new(id: JobId, figure: Figure, member: Member, request: Request) -> Job {
  requesters = Map.of_pairs([(member, request.priority)])
  var job = Job { figure: Frozen.of(figure), requesters }
  job.set_age(id, member, request.age)
  job
}

// Returns a member's request for this job, whose id is `id`.
pub fn Job.request_of(self, id: JobId, member: Member) -> Request? {
  Request { priority: try @priority_of(member), age: @age_of(id, member) }
}

pub fn Job.priority_of(self, member: Member) -> Priority? { @requesters.get(member) }

// A request that has no saved age is as old as its job's id.
fn Job.age_of(self, id: JobId, member: Member) -> Age {
  (since, made) = @ages.get(member) else return Age.starting(id)
  Age { since, made }
}

fn Job.set_age(edit self, id: JobId, member: Member, age: Age) {
  if age != @age_of(id, member) {
    @ages.edit_value(it => { it[member] = (age.since, age.made) })
  }
}

// A member has one request for a job, so this takes the place of any that they had.
pub fn Job.join(edit self, id: JobId, member: Member, request: Request) {
  @requesters[member] = request.priority
  @set_age(id, member, request.age)
}

// Returns the job that the others still share, or none if there are no others.
pub fn Job.without(self, member: Member) -> Job? {
  var requesters = @requesters, ages = @ages
  requesters.swap_remove(member)
  _ = ages.edit_value(it => it.swap_remove(member))
  if requesters.is_empty() { none } else { Job { ..self, requesters, ages } }
}
