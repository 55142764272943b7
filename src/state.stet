// The saved jobs, and every way to change them. A change that's rejected is discarded whole.
import server/saved_state
import server/store
import ./figure { Figure }

// Later ids sort after earlier ones, and none is used twice.
pub type JobId = Text

data Job { figure: Figure }

data JobIndexes { figure: store.Index<[u8; 32]> }

JobIndexes is store.Indexes<JobId, Job> {
  fn add_keys(edit self, _id: JobId, job: Job) { @figure.add_unique(job.figure.digest()) }
}

pub type State { jobs: store.Table<JobId, Job, store.InMemory, JobIndexes> = store.Table() }

pub State is store.Tables

pub State is saved_state.Stored {
  fn rules(before: State, after: State, edit tx: saved_state.Tx) {
    figures_are_fixed = after.jobs.all_changes(before.jobs, (_, old_job, new_job) => {
      if old_job is some(was) and new_job is some(now) { now.figure == was.figure } else { true }
    })

    tx.guard_rule("a job's figure never changes", figures_are_fixed)
  }
}

pub const database = saved_state.Database<State>.new()

// Returns the id of the job that makes this figure, which is `new_id` if there wasn't one.
pub fn State.request(edit self, figure: Figure, new_id: JobId) -> JobId {
  if @job_for(figure) is some(id) { return id }
  @jobs.insert(new_id, Job { figure })
  new_id
}

// The digest only narrows the search. Whether two requests merge depends on the figures themselves.
fn State.job_for(self, figure: Figure) -> JobId? {
  (id, job) = try @jobs.find(it => it.figure, figure.digest())
  if job.figure == figure { id } else { none }
}
