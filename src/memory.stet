// Shares out the memory limit. It goes by the jobs' footprints and not by the memory that's in use,
// because the same jobs can take twice as much once a restart has read them back.
import runtime
import system

// The most that the jobs' footprints may add up to. That leaves room for connections and the store,
// which starts to refuse changes when three quarters of the limit is in use.
pub fn job_budget() -> Int { limit() / 2 }

fn limit() -> Int { runtime.read(:memory_limit) else system.no_limit }
