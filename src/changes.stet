// The ways to change the saved State. Each returns once the change is on disk.
import error
import server/rules
import server/saved_state
import ./job { JobId }
import ./memory
import ./rejection { Rejection }
import ./state { database, State }

// It's refused while the disk or the memory is full, if it adds data.
pub fn change<T: Copy + Owned, E: Copy + Owned>(make_edit: saved_state.Edit<State, T, E>) -> T
    fails E | error.Error {
  database.change(rules.no_caller(), make_edit)
}

// This may use the store's reserve. It's for small changes that make room, or that mustn't be lost.
pub fn change_even_if_full<T: Copy + Owned, E: Copy + Owned>(
  make_edit: saved_state.Edit<State, T, E>,
) -> T fails E | error.Error {
  change((state, tx) => {
    tx.allow_when_full()
    make_edit(edit state, edit tx)
  })
}

// This is also refused if it takes the jobs over their share of the memory.
pub fn change_within_budget(make_edit: saved_state.Edit<State, JobId, Rejection>) -> JobId
    fails Rejection | error.Error {
  budget = memory.job_budget()
  change((state, tx) => state.within_budget(budget, it => make_edit(edit it, edit tx)))
}
