// The terms that the claims are written in. None of this runs, and it's kept apart from the code
// that it judges, so that one slip can't change both.
part of state

// The priority that a member has asked for, or none if they aren't among the job's requesters.
pub spec fn State.request_of(self, member: Member, id: JobId) -> Priority? {
  job = try @jobs.row(id)
  job.requesters.get(member)
}

// The age of a member's request, or none if they aren't among the job's requesters.
spec fn State.age_of(self, member: Member, id: JobId) -> Age? {
  job = try @jobs.row(id)
  job.request_of(id, member)?.age
}

// Whether this job will make that figure, or has made it.
spec fn State.offers(self, id: JobId, figure: Figure) -> Bool {
  @jobs.row(id) is some(job) and job.figure == figure and job.stage is not :finished(:failed(_))
}

spec fn State.has_same_request(self, before: State, member: Member, id: JobId) -> Bool {
  @request_of(member, id) == before.request_of(member, id)
    and @age_of(member, id) == before.age_of(member, id)
}

spec fn State.has_same_requests(self, before: State) -> Bool {
  every member: Member, id: JobId { @has_same_request(before, member, id) }
}

spec fn State.has_same_requests_except(self, before: State, member: Member, id: JobId) -> Bool {
  every other: Member, other_id: JobId {
    (other == member and other_id == id) or @has_same_request(before, other, other_id)
  }
}

// Whether these jobs are in the order of the member's requests for them, oldest first.
spec fn State.is_oldest_first(self, member: Member, ids: [JobId]) -> Bool {
  every i in 1..ids.size {
    @age_of(member, ids[i - 1]) is some(earlier)
      and @age_of(member, ids[i]) is some(later)
      and (earlier, ids[i - 1]) < (later, ids[i])
  }
}

// Whether each job that's still here has the same attempt and stage, which includes its lease.
spec fn State.has_same_progress(self, before: State) -> Bool {
  every id: JobId {
    if before.jobs.row(id) is some(was) and @jobs.row(id) is some(now) {
      now.stage == was.stage and now.attempt == was.attempt
    }
  }
}

// Whether every other job, and every other job's picture, is just as it was.
spec fn State.has_same_jobs_except(self, before: State, id: JobId) -> Bool {
  every other: JobId, number: Int {
    if other != id {
      identical(@jobs.row(other), before.jobs.row(other))
        and @pieces.row((other, number)) == before.pieces.row((other, number))
    }
  }
}

spec fn State.is_unfinished(self, id: JobId) -> Bool {
  @jobs.row(id)?.stage is some(:queued | :rendering(_))
}

spec fn is_queued_for(job: Job, ability: Ability) -> Bool {
  job.stage is :queued and (ability is :chains or job.figure.chains.size == 0)
}

// Whether the job has been handed out, and this was the last time.
spec fn State.is_latest_attempt(self, id: JobId, attempt: Int) -> Bool {
  attempt > 0 and @jobs.row(id) is some(job) and job.attempt == attempt
}

// Whether the member has a request for the job, and it has a picture or has failed.
spec fn State.is_result_for(self, member: Member, id: JobId) -> Bool {
  @request_of(member, id) is not none and @jobs.row(id)?.stage is some(:finished(_))
}

spec fn State.can_fetch(self, member: Member, id: JobId) -> Bool {
  @request_of(member, id) is not none and @jobs.row(id)?.stage is some(:finished(:ready(_)))
}

// The size that a job's picture is said to have, or 0 if it has no picture.
pub spec fn State.announced_size(self, id: JobId) -> Int {
  if @jobs.row(id)?.stage is some(:finished(:ready(size))) { size } else { 0 }
}

// Whether the job is ready, and these bytes are its picture.
pub spec fn State.has_picture(self, id: JobId, bytes: [u8]) -> Bool {
  0 < bytes.size == @announced_size(id) and @has_pieces_of(id, bytes)
}

// Whether these bytes are saved under this id, even if the job has gone.
spec fn State.has_pieces_of(self, id: JobId, bytes: [u8]) -> Bool {
  every number: Int {
    if 0 <= number * piece_size < bytes.size {
      @pieces.row((id, number)) is some(piece)
        and piece.bytes == bytes[number * piece_size..min((number + 1) * piece_size, bytes.size)]
    }
  }
}

// Whether each job's pieces are just enough for its announced size, with none missing or extra, and
// any pieces that have no job are marked for removal.
pub spec fn State.has_whole_pictures(self) -> Bool {
  every id: JobId, number: Int {
    left = @announced_size(id) - number * piece_size
    if @leftovers.row(id) is not none {
      @jobs.row(id) is none
    } else if number >= 0 and left > 0 {
      @pieces.row((id, number))?.bytes.size == min(left, piece_size)
    } else {
      @pieces.row((id, number)) is none
    }
  }
}

spec fn State.is_gone_or_marked(self, id: JobId) -> Bool {
  @leftovers.row(id) is not none or every number: Int { @pieces.row((id, number)) is none }
}

pub proof fn new_state_has_whole_pictures() { claim State {}.has_whole_pictures() }
