// How a job is saved, and all that's here for the sake of data that earlier builds wrote.
part of job

// Version 1 saved no age for a request that was as old as its job's id. An upgrade isn't told the
// id, so those ages stay missing, and `read` fills them in. Every later request has its own.
pub type SavedRequest { pub readonly priority: Priority, age: Age? }

pub SavedRequest is store.Row

fn SavedRequest.new(request: Request) -> SavedRequest {
  SavedRequest { priority: request.priority, age: request.age }
}

fn SavedRequest.read(self, job_id: JobId) -> Request {
  Request { priority: @priority, age: @age else Age.starting(job_id) }
}

pub Job is store.Row {
  version = 2
  fn upgrade(take old: JobV1) -> Job {
    var requesters = Map<Member, SavedRequest>()
    for member, priority in old.requesters {
      age = old.ages.get(member).map(((since, made)) => Age { since, made })
      requesters[member] = SavedRequest { priority, age }
    }

    Job {
      figure: old.figure,
      requesters: Frozen.of(requesters),
      stage: old.stage,
      attempt: old.attempt,
    }
  }
}

type JobV1 {
  figure: Frozen<Figure>,
  requesters: Map<Member, Priority>,
  stage: Stage = :queued,
  attempt: Size = 0,
  ages: Frozen<Map<Member, (JobId, JobId)>> = Frozen.of(Map()),
} where requesters.size > 0

pub JobV1 is store.Row
