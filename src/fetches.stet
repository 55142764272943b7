// The fetches that are under way, whose pictures have to stay on the disk until they end. They
// aren't saved, since none outlasts the server.
import ./job { JobId }

pub type Holds { jobs: Map<Int, JobId> = Map(), last_number: Int = 0 }

pub shared port Fetches = Holds { hold, release, is_held }

// Keeps a job's picture until it's dropped, however the fetch ends.
pub unique type Hold { number: Int } cleanup Fetches.release(number)

pub fn Holds.new() -> Holds { Holds {} }

pub fn Holds.hold(edit self, id: JobId) -> Hold {
  @last_number += 1
  @jobs[@last_number] = id
  Hold { number: @last_number }
}

pub fn Holds.release(edit self, number: Int) { @jobs.swap_remove(number) }

pub fn Holds.is_held(self, id: JobId) -> Bool { @jobs.any((_, held) => held == id) }
