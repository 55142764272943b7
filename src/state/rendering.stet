// Hands jobs to renderers, and keeps track of their leases.
part of state

// Hands out the first job in the queue that the renderer can draw, if there is one.
pub fn State.start_next(edit self, ability: Ability, lease_end: Moment) -> (JobId, Job)? {
  claim @has_same_requests(old self)
  claim if result is some((id, _)) {
    @has_same_jobs_except(old self, id)
  } else {
    identical(self, old self)
  }

  // The renderer is given the figure of a job that was queued, with a new attempt and a lease.
  claim if result is some((id, chosen)) {
    (old self).jobs.row(id) is some(was)
      and was.stage is :queued
      and chosen.figure == was.figure
      and chosen.priority() == was.priority()
      and chosen.attempt == was.attempt + 1
      and chosen.stage == :rendering(lease_end)
      and identical(@jobs.row(id), some(chosen))
  }

  // It's never given a chain unless it has said that it draws them.
  claim if ability is :plain and result is some((_, chosen)) { chosen.figure.chains.size == 0 }

  // If it can draw any queued job, it's given one, and none that it can draw is more urgent.
  claim every id: JobId {
    if (old self).jobs.row(id) is some(other) and is_queued_for(other, ability) {
      result is some((_, chosen)) and chosen.priority() >= other.priority()
    }
  }

  // Among those that are as urgent, it's the oldest, and then the one with the earliest id.
  claim every other_id: JobId {
    if result is some((id, chosen)) and (old self).jobs.row(other_id) is some(other) {
      if is_queued_for(other, ability) and other.priority() == chosen.priority() {
        (chosen.age(id), id) <= (other.age(other_id), other_id)
      }
    }
  }

  id = try @next_in_queue(ability)
  var job = @jobs.get(id) else panic("a job in the queue exists")
  job.start(lease_end)
  @jobs.put(id, job)
  (id, job)
}

pub fn State.next_in_queue(self, ability: Ability) -> JobId? {
  // If the renderer can draw any queued job, the result is that one or one ahead of it.
  claim every other_id: JobId {
    if @jobs.row(other_id) is some(other) and is_queued_for(other, ability) {
      result is some(id)
        and @jobs.row(id) is some(first)
        and (-first.priority(), first.age(id), id)
          <= (-other.priority(), other.age(other_id), other_id)
    }
  }

  match ability {
    :plain => @jobs.all_by(it => it.plain_queue).limit(1).keys().first()
    :chains => @jobs.all_by(it => it.queue).limit(1).keys().first()
  }
}

pub fn State.renew(edit self, id: JobId, attempt: Int, lease_end: Moment) fails Rejection {
  claim @has_same_requests(old self)
  claim @has_same_jobs_except(old self, id)
  claim succeeds == ((old self).is_unfinished(id) and (old self).is_latest_attempt(id, attempt))
  claim if succeeds {
    @jobs.row(id)?.stage == :rendering(lease_end) and @is_latest_attempt(id, attempt)
  }

  if not @jobs.update(id, job => job.renew(attempt, lease_end)) { fail Rejection.missing }
}

pub fn State.give_up(edit self, id: JobId, attempt: Int, reason: Reason) fails Rejection {
  claim @has_same_requests(old self)
  claim @has_same_jobs_except(old self, id)
  claim succeeds == ((old self).is_unfinished(id) and (old self).is_latest_attempt(id, attempt))
  claim if succeeds { @jobs.row(id)?.stage == :finished(:failed(reason)) }

  if not @jobs.update(id, job => job.give_up(attempt, reason)) { fail Rejection.missing }
}

pub fn State.lease_ends(self) -> store.Times<JobId> { @jobs.times(it => it.lease_end) }

// The server doesn't call this. It's here to prove that a job is in the index of `lease_ends`
// exactly while it's being rendered, and is due when its lease ends.
pub fn State.is_due_at(self, id: JobId, time: Moment) -> Bool {
  claim result == (@jobs.row(id)?.stage == :rendering(time))

  @jobs.all_with_key(it => it.lease_end.index, time).keys().has(id)
}

pub fn State.leases_past(self, time: Moment) -> List<JobId> {
  @jobs.all_by(it => it.lease_end.index).after(time).keys()
}

// Brings the job's lease forward to `latest_end`, if it still has one that ends after that.
pub fn State.shorten_lease(edit self, id: JobId, latest_end: Moment) {
  claim @has_same_requests(old self)
  claim @has_same_jobs_except(old self, id)
  claim @jobs.row(id)?.attempt == (old self).jobs.row(id)?.attempt
  claim @jobs.row(id)?.stage == match (old self).jobs.row(id)?.stage {
    some(:rendering(end)) => some(:rendering(min(end, latest_end)))
    other => other
  }

  _ = @jobs.update(id, job => job.shorten_lease(latest_end))
}

pub fn State.requeue(edit self, id: JobId) {
  claim @has_same_requests(old self)
  claim @has_same_jobs_except(old self, id)
  claim @jobs.row(id)?.stage is some(:queued)
  claim @jobs.row(id)?.attempt == (old self).jobs.row(id)?.attempt

  if not @jobs.update(id, job => job.requeue()) { panic("a job whose lease has ended exists") }
}
