// Saves pictures in pieces, reads them back, and removes them once their jobs have gone.
part of state

pub const piece_size = 64 << 10
const pieces_per_removal = 16

// ## Saving

pub fn State.check_is_unfinished(self, id: JobId) fails Rejection {
  claim succeeds == @is_unfinished(id)

  job = @jobs.get(id) else fail Rejection.missing
  if job.stage is :finished(_) { fail Rejection.finished }
}

pub fn State.deliver(edit self, id: JobId, bytes: [u8]) fails Rejection {
  claim @has_same_requests(old self)
  claim @has_same_jobs_except(old self, id)
  claim succeeds == ((old self).is_unfinished(id) and 1 <= bytes.size <= 32 << 20)
  claim if succeeds { @has_picture(id, bytes) }
  claim every number: Int {
    if not (0 <= number * piece_size < bytes.size) {
      @pieces.row((id, number)) == (old self).pieces.row((id, number))
    }
  }

  size = PictureSize.of(bytes.size) else fail Rejection.size
  if not @jobs.update(id, job => job.deliver(size)) { fail Rejection.missing }
  for number in 0..bytes.size.ceil_div(piece_size) {
    @pieces.insert((id, number), Piece {
      bytes: copy bytes[number * piece_size..].first_items(piece_size),
    })
  }
}

// ## Reading

pub fn State.picture_size(self, member: Member, id: JobId) -> PictureSize fails Rejection {
  claim succeeds == @can_fetch(member, id)
  claim if @request_of(member, id) is none { fails Rejection.missing }
  claim if succeeds { result == @announced_size(id) }

  match @job_of(member, id).stage {
    :queued | :rendering(_) => fail Rejection.unfinished
    :finished(:ready(size)) => size
    :finished(:failed(_)) => fail Rejection.failed
  }
}

// Returns a piece of the picture, counting from 0. Its number has to be within the picture. The job
// may have gone since the fetch began, so it's `picture_size` that decides who may fetch.
pub fn State.piece(self, id: JobId, number: Size) -> List<u8> {
  claim if @announced_size(id) > 0 and @has_whole_pictures() {
    result.size == min(@announced_size(id) - number * piece_size, piece_size)
  }

  claim every bytes: List<u8> {
    if @has_pieces_of(id, bytes) and number * piece_size < bytes.size {
      result == bytes[number * piece_size..min((number + 1) * piece_size, bytes.size)]
    }
  }

  piece = @pieces.get((id, number)) else panic("a picture that's held has all its pieces")
  piece.bytes
}

// ## Removing

// Removes the next few pieces of a picture if it's marked, and returns whether it still is. A
// change holds all the rows that it removes, so removing a large picture at once would fail when
// memory is full.
pub fn State.remove_some_pieces(edit self, id: JobId) -> Bool {
  claim result == (@leftovers.row(id) is not none)
  claim @has_same_jobs_except(old self, id)
  claim if (old self).leftovers.row(id) is not none {
    @is_gone_or_marked(id) and @jobs.row(id) is none
  } else {
    identical(self, old self)
  }

  if not @leftovers.has(id) { return false }
  if @jobs.has(id) { panic("a marked picture's job has gone") }

  removed = @pieces.remove_range(:under(id), limit: pieces_per_removal)
  may_have_more = removed.size >= pieces_per_removal
  if not may_have_more { @leftovers.remove(id) }
  may_have_more
}

pub fn State.leftover_ids(self) -> List<JobId> { @leftovers.all().keys() }
