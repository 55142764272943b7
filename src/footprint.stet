// About how many bytes of memory things take. These were all measured on the built server, so
// measure again after upgrading Stet. The scripts that fill the server fail if they're far too low.
import ./figure { Figure }
import ./job { Job, PictureSize }

// A job without its colors, and a request, each with its keys in the indexes.
const job_bytes = 4 << 10
const request_bytes = 1 << 10

// The parts of a figure's colors, once they've been read back from the disk.
const span_bytes = 24
const chain_bytes = 48
const chain_name_bytes = 24

// The most detailed figure, while it's parsed and saved.
pub const of_unsaved_figure = 4 << 20

// The store makes several copies of a picture as it saves it.
const unsaved_picture_percent = 650

// It also needs more than the jobs' own footprints while it rewrites their file.
const rewritten_jobs_percent = 125

// This allows for any stage and the longest reason, so a job that has been accepted always has room
// to finish.
pub fn of_job(job: Job) -> Size {
  job_bytes + job.requesters.size * request_bytes + of_colors(job.figure)
}

fn of_colors(figure: Figure) -> Size {
  of_list(figure.coloring.spans.size, span_bytes)
    + of_list(figure.chains.size, chain_bytes)
    + figure.chains.sum(own => chain_name_bytes + of_list(own.coloring.spans.size, span_bytes))
}

// The store's reader doubles a list's room each time that it's full.
fn of_list(count: Size, item_bytes: Size) -> Size {
  if count == 0 { 0 } else { item_bytes << (count - 1).bit_width() }
}

pub fn of_unsaved_picture(size: PictureSize) -> Size { size * unsaved_picture_percent / 100 }

// Returns the most that the jobs take at any time, given the sum of their footprints.
pub fn of_jobs_at_peak(total: Size) -> Int { total * rewritten_jobs_percent / 100 }
