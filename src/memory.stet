// Shares out the memory limit. It goes by the jobs' footprints and not by the memory that's in use,
// because the same jobs can take twice as much once a restart has read them back.
import runtime
import system
import tasks
import server/slots
import ./job { PictureSize }
import ./state { database }

const max_picture_wait = 1s
const max_figure_wait = 10s

// What it takes to parse and save the most detailed figure.
const figure_bytes = 4 << 20

// The most that the jobs' footprints may add up to. The rest is for pictures and connections.
pub fn job_budget() -> Int { limit() / 2 }

// The store needs more than the jobs' footprints while it rewrites their file.
fn room_for_pictures() -> Int { ceiling() - database.state().footprint() / 4 * 5 }

// The runtime stops large tasks once three quarters of the limit is in use.
fn ceiling() -> Int { limit() / 10 * 7 }

fn limit() -> Int { runtime.read(:memory_limit) else system.no_limit }

// Runs `receive` when there's room to read and save a picture of this size, beside the jobs and the
// other pictures that are arriving. Returns false, without running it, if there isn't.
pub fn with_room_for_picture<E>(size: PictureSize, receive: fn() fails E) -> Bool fails E {
  needed = size * 13 / 2  // The store makes several copies as it saves. This was measured.
  room = Size.of(room_for_pictures()) else return false
  needed <= room
    and slots.run_when_free_by_size("pictures", needed, room, max_picture_wait, receive) is not none
}

// Runs `request` when there's room for another figure that hasn't been saved yet. Those share a
// sixteenth of the limit. Returns false, without running it, if there isn't.
pub fn with_room_for_figure<E>(request: fn() fails E) -> Bool fails E {
  // Those that wait hold their lines, and a crowd of them mustn't take what other commands need.
  if runtime.read(:memory) is some(in_use) and in_use > ceiling() { return false }

  slots.run_when_free_by_size("figures", figure_bytes, limit() / 16, max_figure_wait, request)
    is not none
}
