// The work that no command asks for.
import tasks
import server/jobs
import ./changes { change_even_if_full }
import ./fetches { Fetches }
import ./job { JobId }
import ./state { database, State }

const clock_check_interval = 10s
const removal_interval = 1s

// Runs until the server stops.
pub fn run(lease: Duration) {
  _ = tasks.all(
    requeue_abandoned_jobs,
    () => shorten_overlong_leases(lease),
    remove_leftover_pictures,
  )
}

// A lease isn't tied to a connection, so a renderer may hang up while it works.
fn requeue_abandoned_jobs() {
  jobs.when_due(
    database,
    state => state.lease_ends(),
    (state, tx, id) => {
      tx.allow_when_full()
      state.requeue(id)
    },
  )
}

// A lease is saved as a date, so if the clock were set back, a dead renderer would otherwise keep
// its job for that much longer.
fn shorten_overlong_leases(lease: Duration) {
  while tasks.sleep(clock_check_interval) is :woke {
    for id in database.state().leases_past(Clock.now() + lease) {
      change_even_if_full((state, tx) => state.shorten_lease(id, tx.now + lease)) catch failure {
        Log.line("the store failed: {failure}")
      }
    }
  }
}

// Removes the pictures that everyone has left. One that's still being fetched, or can't be removed
// just now, waits for a later round.
fn remove_leftover_pictures() {
  while tasks.sleep(removal_interval) is :woke {
    tasks.isolated(() => {
      news = database.watch(state => not state.leftover_ids().is_empty())
      _ = news.key.wait_until(forever, () => news.is_due())
      ids = database.state().leftover_ids()
      for id in ids {
        remove_unless_held(id) catch failure { Log.line("the store failed: {failure}") }
      }
    }) catch failure {
      Log.line("couldn't remove pictures: {failure}")
    }
  }
}

// The job's removal has been saved, so no fetch of its picture can begin after this check.
fn remove_unless_held(id: JobId) {
  claim before State.remove_some_pieces(_, removed) { Fetches.is_held(removed) returned false }

  if Fetches.is_held(id) { return }
  loop {
    may_have_more = change_even_if_full((state, _) => state.remove_some_pieces(id))
    if not may_have_more { return }
  }
}
