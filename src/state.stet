// The saved tables and their indexes. The parts in state/ have every way to read and change them. A
// change that's rejected is discarded whole.
import server/saved_state
import server/store
import ./figure { Ability, Figure, Pixels }
import ./footprint
import ./job { Age, Job, JobId, Member, PictureSize, Priority, Reason, Request }
import ./rejection { Rejection }

part state/rules, state/terms
part state/budget, state/lookups, state/pictures, state/rendering, state/requests

data JobIndexes {
  figure: store.Index<[u8; 32]>,
  requester: store.Index<Member>,
  inbox: store.Index<Member>,
  queue: store.Index<(Int, Age, JobId)>,  // The most urgent job comes first, and then the oldest.
  plain_queue: store.Index<(Int, Age, JobId)>,  // The same, without the figures that have chains.
  lease_end: store.Due,
  footprint: store.Index<Int>,  // Every job has the key 0, whose total is all their footprints.
}

JobIndexes is store.Indexes<JobId, Job> {
  fn add_keys(edit self, id: JobId, job: Job) {
    claim every member: Member {
      @requester.has(member) == ((old @requester).has(member) or job.requesters.has(member))
    }

    claim every member: Member {
      @inbox.has(member)
        == ((old @inbox).has(member) or (job.requesters.has(member) and job.stage is :finished(_)))
    }

    claim every time: Moment {
      @lease_end.index.has(time)
        == ((old @lease_end).index.has(time) or job.stage == :rendering(time))
    }

    if not job.has_failed() { @figure.add_unique(job.figure.digest()) }
    @footprint.add_amount(0, footprint.of_job(job))
    add_requesters(edit @requester, job)
    match job.stage {
      :queued => {
        place = (-job.priority(), job.age(id), id)
        @queue.add(place)
        if not job.figure.has_chains() { @plain_queue.add(place) }
      }
      :rendering(lease_end) => @lease_end.add(lease_end)
      :finished(_) => add_requesters(edit @inbox, job)
    }
  }
}

// The proof of the queue's order needs `add_keys` to have no loop of its own.
fn add_requesters(edit index: store.Index<Member>, job: Job) {
  claim every member: Member {
    index.has(member) == ((old index).has(member) or job.requesters.has(member))
  }

  for member, _ in job.requesters { index.add(member) }
}

// A picture is saved in pieces, because a row of many megabytes would hold up other clients.
data Piece { bytes: List<u8> }

// Marks a picture whose job has gone, while some of its pieces may remain. They're removed later,
// since a fetch may still be reading them.
//
// Only the mark counts. `due` stays because dropping it would change a saved type, and
// job/saved.stet says what that costs.
data Leftover { due: Moment = Moment.epoch() }

pub type State {
  jobs: store.Table<JobId, Job, store.InMemory, JobIndexes> = store.Table(),
  pieces: store.Table<(JobId, Int), Piece, store.OnDisk> = store.Table(),
  leftovers: store.Table<JobId, Leftover> = store.Table(),
}

pub State is store.Tables

pub const database = saved_state.Database<State>.new()
