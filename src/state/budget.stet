// Keeps the jobs within the memory that they're allowed. memory.stet decides how much that is.
part of state

pub fn State.footprint(self) -> Size { @jobs.sum_by(it => it.footprint, 0) }

// Makes an edit that may need more memory, and refuses it if that takes the jobs over their budget.
// They may be over it already, if the limit has been lowered.
pub fn State.within_budget<E>(
  edit self,
  budget: Int,
  make_edit: fn(edit State) -> JobId fails E,
) -> JobId fails E | Rejection {
  allowed = max(budget, @footprint())
  id = make_edit(edit self)
  if @footprint() > allowed { fail Rejection.busy }
  id
}
