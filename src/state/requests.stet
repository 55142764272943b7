// Makes, resizes and ends members' requests.
part of state

const max_requests_per_member = 1_000

// Returns the id of the job that makes this figure, which is `new_id` if there wasn't one.
pub fn State.request(
  edit self,
  member: Member,
  priority: Priority,
  figure: Figure,
  new_id: JobId,
) -> JobId fails Rejection {
  // The member is left waiting for just the figure that they asked for, and not for a failed job.
  claim if succeeds { @offers(result, figure) }
  claim if succeeds { @request_of(member, result) == priority }
  claim if succeeds { @has_same_requests_except(old self, member, result) }

  // A repeat keeps its age. Any other request dates from the job that it joins or starts.
  claim if succeeds {
    @age_of(member, result) == ((old self).age_of(member, result)
      else Age { since: (old self).jobs.row(result)?.age(result).since else new_id, made: new_id })
  }

  // Joining a job doesn't disturb its render, and a new job starts in the queue.
  claim @has_same_progress(old self)
  claim if succeeds { @has_same_jobs_except(old self, result) }
  claim if succeeds and (old self).jobs.row(result) is none {
    @jobs.row(result) is some(job) and job.stage is :queued and job.attempt == 0
  }

  // Only a member who's at their quota is refused.
  claim if fails {
    (old self).jobs.count_by(it => it.requester, member) >= max_requests_per_member
  }

  // No job is added for a figure that already has one, unless that failed.
  claim every id: JobId {
    if succeeds and (old self).offers(id, figure) { (old self).offers(result, figure) }
  }

  found = @job_for(figure)
  is_repeat = found is some((_, shared)) and shared.requesters.has(member)
  if not is_repeat { @check_quota(member) }
  age = match found {
    some((id, job)) => job.request_of(id, member)?.age else job.age(id).joining(new_id)
    none => Age.starting(new_id)
  }

  @join_or_start(found?.0, figure, member, Request { priority, age }, () => new_id)
}

// Moves a member's request to the job for the same figure at another size, and returns that job's
// id, which is a new one if there was no such job. The old job is never edited to fit, since others
// may share it, and a renderer whose lease has ended may yet deliver its picture.
pub fn State.resize(
  edit self,
  member: Member,
  id: JobId,
  width: Pixels,
  height: Pixels,
  make_id: fn() -> JobId,  // Making one is a write, which a full store would refuse.
) -> JobId fails Rejection {
  spec before = old self
  spec is_own = before.request_of(member, id) is not none
  spec stage = before.jobs.row(id)?.stage

  // Nothing but a wrong id or stage is refused, and a refusal changes nothing.
  claim succeeds == (is_own and stage is some(:queued))
  claim if not is_own { fails Rejection.missing }
  claim if is_own and stage is some(:rendering(_)) { fails Rejection.started }
  claim if is_own and stage is some(:finished(_)) { fails Rejection.finished }
  claim if fails { identical(self, before) }

  // The member is left waiting for the same figure at the new size, and no longer at the old one.
  claim if succeeds and before.jobs.row(id) is some(was) {
    @offers(result, Figure { ..was.figure.value, width, height })
  }

  claim if succeeds and result != id { @request_of(member, id) is none }
  claim if succeeds and before.jobs.row(id) is some(was) {
    if was.figure.width == width and was.figure.height == height {
      result == id and identical(self, before)
    }
  }

  // The request keeps its priority and its age, unless it absorbs a more urgent or an older one.
  claim if succeeds and before.request_of(member, id) is some(priority) {
    @request_of(member, result) == max(priority, before.request_of(member, result) else priority)
  }

  claim if succeeds and before.age_of(member, id) is some(age) {
    @age_of(member, result) == min(age, before.age_of(member, result) else age)
  }

  // Nobody is left waiting at a lower priority than before, for any picture.
  claim every anyone: Member, other_id: JobId {
    if succeeds and before.request_of(anyone, other_id) is some(was) {
      followed = if anyone == member and other_id == id { result } else { other_id }
      @request_of(anyone, followed) is some(now) and now >= was
    }
  }

  // No other request, render or picture is disturbed, and a new job starts in the queue.
  claim every other: Member, other_id: JobId {
    if succeeds and not (other == member and (other_id == id or other_id == result)) {
      @has_same_request(before, other, other_id)
    }
  }

  claim every other_id: JobId {
    if succeeds and other_id != id and other_id != result {
      identical(@jobs.row(other_id), before.jobs.row(other_id))
    }
  }

  claim @has_same_progress(before) and identical(@pieces, before.pieces)
  claim if succeeds and before.jobs.row(result) is none {
    @jobs.row(result) is some(job) and job.stage is :queued and job.attempt == 0
  }

  // No job is added for a figure that already has one, unless that failed.
  claim every other_id: JobId {
    if succeeds and before.jobs.row(id) is some(was) {
      resized = Figure { ..was.figure.value, width, height }
      if before.offers(other_id, resized) { before.offers(result, resized) }
    }
  }

  current = @job_of(member, id)
  match current.stage {
    :queued => {}
    :rendering(_) => fail Rejection.started
    :finished(_) => fail Rejection.finished
  }

  if current.figure.width == width and current.figure.height == height { return id }

  figure = Figure { ..current.figure.value, width, height }
  moved = current.request_of(id, member) else panic("a member has a request for their own job")
  found = @job_for(figure)
  request = if found is some((other_id, other))
      and other.request_of(other_id, member) is some(own) {
    moved.merged_with(own)
  } else {
    moved
  }

  resized_id = @join_or_start(found?.0, figure, member, request, make_id)

  // Leaving the old job can't disturb the new one. The proof is slow without this step.
  prove resized_id != id and @offers(resized_id, figure)
  @leave(id, current, member)
  resized_id
}

pub fn State.withdraw(edit self, member: Member, id: JobId) fails Rejection {
  // A member can always withdraw, and that ends one request: their own.
  claim succeeds == ((old self).request_of(member, id) is not none)
  claim @request_of(member, id) is none
  claim @has_same_requests_except(old self, member, id)
  claim if fails { fails Rejection.missing }

  // The render goes on for the others.
  claim @has_same_progress(old self)
  claim @has_same_jobs_except(old self, id)

  // A picture stays whole for any fetch that has begun, and is marked to follow its job.
  claim identical(@pieces, (old self).pieces)
  claim if succeeds and @jobs.row(id) is none and (old self).has_whole_pictures() {
    @is_gone_or_marked(id)
  }

  // It doesn't read the picture, which may be damaged.
  claim never uses store.DiskReads

  @leave(id, @job_of(member, id), member)
}

pub fn State.confirm(edit self, member: Member, id: JobId) fails Rejection {
  spec is_finished = (old self).jobs.row(id)?.stage is some(:finished(_))

  claim succeeds == ((old self).request_of(member, id) is not none and is_finished)
  claim if (old self).request_of(member, id) is none { fails Rejection.missing }
  claim if succeeds { @request_of(member, id) is none }
  claim @has_same_requests_except(old self, member, id)
  claim @has_same_progress(old self)
  claim @has_same_jobs_except(old self, id)
  claim identical(@pieces, (old self).pieces)
  claim never uses store.DiskReads

  if @job_of(member, id).stage is not :finished(_) { fail Rejection.unfinished }
  @withdraw(member, id)
}

// ## Joining and leaving a job

fn State.check_quota(self, member: Member) fails Rejection {
  if @jobs.count_by(it => it.requester, member) >= max_requests_per_member { fail Rejection.quota }
}

// The digest only narrows the search. Whether two requests merge depends on the figures themselves.
fn State.job_for(self, figure: Figure) -> (JobId, Job)? {
  (id, job) = try @jobs.find(it => it.figure, figure.digest())
  if job.figure.value == figure { (id, job) } else { none }
}

// Puts the request on the job that `job_for` found, or else on a new one. Returns that job's id.
fn State.join_or_start(
  edit self,
  found_id: JobId?,
  figure: Figure,
  member: Member,
  request: Request,
  make_id: fn() -> JobId,
) -> JobId {
  if found_id is some(id) {
    _ = @jobs.update(id, job => job.join(id, member, request))
    return id
  }

  new_id = make_id()
  if @leftovers.has(new_id) { panic("no id is used twice") }
  @jobs.insert(new_id, Job(new_id, figure, member, request))
  new_id
}

// The last requester to leave removes the job, and marks any picture to follow it.
fn State.leave(edit self, id: JobId, job: Job, member: Member) {
  match job.without(member) {
    some(shared) => @jobs.put(id, shared)
    none => {
      if job.stage is :finished(:ready(_)) { @leftovers.put(id, Leftover {}) }
      @jobs.remove(id)
    }
  }
}
