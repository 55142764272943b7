// Shares out the memory limit. It goes by the jobs' footprints and not by the memory that's in use,
// because the same jobs can take twice as much once a restart has read them back.
import runtime
import system
import tasks
import server/slots
import ./footprint
import ./job { PictureSize }
import ./state { database }

const max_picture_wait = 1s
const max_figure_wait = 10s

// The fractions of the limit that may be used.
table Share       | parts: Size | out_of: Size {
  // All that the jobs' footprints may add up to. The rest is for pictures and connections.
  jobs            | 1           | 2

  // The large requests that are being parsed and saved.
  unsaved_figures | 1           | 16

  // No large work is begun past seven tenths. That leaves a margin below three quarters, where the
  // runtime starts to stop large tasks.
  ceiling         | 7           | 10
}

fn Share.bytes(self) -> Size {
  limit = runtime.read(:memory_limit) else system.no_limit
  limit / @out_of * @parts
}

pub fn job_budget() -> Int { Share.jobs.bytes() }

// Runs `receive` when there's room to read and save a picture of this size, beside the jobs and the
// other pictures that are arriving. Returns false, without running it, if there isn't.
pub fn with_room_for_picture<E>(size: PictureSize, receive: fn() fails E) -> Bool fails E {
  needed = footprint.of_unsaved_picture(size)
  taken = footprint.of_jobs_at_peak(database.state().footprint())
  room = Size.of(Share.ceiling.bytes() - taken) else return false
  needed <= room
    and slots.run_when_free_by_size("pictures", needed, room, max_picture_wait, receive) is not none
}

// Runs `request` when there's room for another figure that hasn't been saved yet. Returns false,
// without running it, if there isn't.
pub fn with_room_for_figure<E>(request: fn() fails E) -> Bool fails E {
  // Those that wait hold their lines, and a crowd of them mustn't take what other commands need.
  if runtime.read(:memory) is some(in_use) and in_use > Share.ceiling.bytes() { return false }

  (needed, room) = (footprint.of_unsaved_figure, Share.unsaved_figures.bytes())
  slots.run_when_free_by_size("figures", needed, room, max_figure_wait, request) is not none
}
