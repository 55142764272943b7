// Parses a line into a command.
import ./access { Role }
import ./figure { Ability, Figure, Pixels }
import ./job { JobId, max_reason_size, PictureSize, Priority, Reason }
import ./notation
import ./rejection { Rejection }

const job_id_size = 32
const max_wait_seconds = 3_600
const max_small_request_size = 1_024

pub type MemberCommand =
  | request(Priority, Figure)
  | resize(JobId, width: Pixels, height: Pixels)
  | cancel(JobId)
  | list
  | show(JobId)
  | inbox(wait: Duration)
  | fetch(JobId)
  | confirm(JobId)

pub type RendererCommand =
  | take_job(Ability, wait: Duration)
  | renew(JobId, attempt: Int)
  | deliver(JobId, PictureSize)
  | give_up(JobId, attempt: Int, Reason)

// Returns the role and the token in a connection's first line.
pub fn parse_sign_in(line: [u8]) -> (Role, Text) fails Rejection {
  match (line.utf8() else fail Rejection.denied).words().list() {
    ["MEMBER", token] => (:member, token)
    ["RENDERER", token] => (:renderer, token)
    else => fail Rejection.denied
  }
}

// Tells, without parsing the line, whether it may ask for a figure that takes much memory. With
// chains, even a short line can.
pub fn may_be_large_request(line: [u8]) -> Bool {
  (line.size > max_small_request_size or line.has(':')) and line.words().first() == "REQUEST"
}

pub fn parse_member_command(line: [u8]) -> MemberCommand fails Rejection {
  // A request has the priority and the figure that its line spells.
  claim if succeeds and result is :request(priority, wanted) {
    line.utf8() is some(text) and notation.spells_request(text.words().list(), priority, wanted)
  }

  // A line that spells a request is accepted.
  claim every priority: Priority, wanted: Figure {
    if line.utf8() is some(text)
        and notation.spells_request(text.words().list(), priority, wanted) {
      succeeds and result == :request(priority, wanted)
    }
  }

  // A resize has the id and the size that its line spells.
  claim if succeeds and result is :resize(id, width, height) {
    line.utf8() is some(text)
      and text.words().list() is ["RESIZE", named, size]
      and id == named
      and notation.spells_size(size, width, height)
  }

  words = as_text(line).words().list()
  match words {
    ["REQUEST", priority, ..] =>
      :request(parse_priority(priority) else fail Rejection.priority, figure.parse(words[2..]))
    ["RESIZE", id, size] => {
      // A bad size is reported ahead of a bad id.
      (width, height) = figure.parse_size(size) else fail Rejection.size
      :resize(parse_id(id), width, height)
    }
    ["CANCEL", id] => :cancel(parse_id(id))
    ["LIST"] => :list
    ["SHOW", id] => :show(parse_id(id))
    ["INBOX"] => :inbox(0s)
    ["INBOX", seconds] => :inbox(parse_wait(seconds))
    ["FETCH", id] => :fetch(parse_id(id))
    ["CONFIRM", id] => :confirm(parse_id(id))
    ["REQUEST" | "RESIZE" | "CANCEL" | "LIST" | "SHOW" | "INBOX" | "FETCH" | "CONFIRM", ..] =>
      fail Rejection.arguments
    else => fail Rejection.unknown
  }
}

pub fn parse_renderer_command(line: [u8]) -> RendererCommand fails Rejection {
  // A renderer is taken to draw chains exactly when it says so.
  claim if succeeds and result is :take_job(ability, _) {
    line.utf8() is some(text)
      and (ability is :chains) == (text.words().list() is ["TAKE", "CHAINS", ..])
  }

  // A FAIL that names a job and an attempt is accepted, whatever follows them.
  claim if line.words().list() is [word, id, attempt, ..] and word == "FAIL" {
    if id.utf8()?.size == job_id_size and attempt.utf8()?.to_int() is some(number) {
      succeeds and result is :give_up(named, given, _) and named.bytes == id and given == number
    }
  }

  claim if succeeds and result is :give_up(_, _, reason) {
    every char in reason.char_list() { not char.is_unsafe_to_print() }
  }

  words = line.words().list()
  match words {
    ["FAIL", id, attempt, ..] => parse_failure(as_text(id), as_text(attempt), words[3..])

    // Only a reason may hold bytes that aren't UTF-8.
    _ if line.utf8() is none => fail Rejection.unknown
    ["TAKE", "CHAINS"] => :take_job(:chains, 0s)
    ["TAKE", "CHAINS", seconds] => :take_job(:chains, parse_wait(seconds))
    ["TAKE"] => :take_job(:plain, 0s)
    ["TAKE", seconds] => :take_job(:plain, parse_wait(seconds))
    ["RENEW", id, attempt] => :renew(parse_id(as_text(id)), parse_attempt(attempt))
    ["DELIVER", id, size] =>
      :deliver(parse_id(as_text(id)), parse_picture_size(size) else fail Rejection.size)
    ["TAKE" | "RENEW" | "DELIVER" | "FAIL", ..] => fail Rejection.arguments
    else => fail Rejection.unknown
  }
}

fn parse_failure(id: Str, attempt: Str, reason: [[u8]]) -> RendererCommand fails Rejection {
  :give_up(parse_id(id), parse_attempt(attempt), clean_reason(reason))
}

fn parse_picture_size(word: [u8]) -> PictureSize? { PictureSize.of(try word.parse_digits(10)) }

fn as_text(bytes: [u8]) -> Str fails Rejection { bytes.utf8() else fail Rejection.unknown }

// A reason ends up on a member's terminal. It's cleaned and never refused, since the members would
// then not hear of the failure.
fn clean_reason(words: [[u8]]) -> Reason {
  claim every char in result.char_list() { not char.is_unsafe_to_print() }

  if words.is_empty() { return "no reason given" }

  bytes = words.join(" ")
  var text = "", at = 0
  while at < bytes.size {
    invariant every char in text.char_list() { not char.is_unsafe_to_print() }

    (char, size) = bytes.decode_char(at) else ('?', 1)
    text.push_char(if char.is_unsafe_to_print() { '?' } else { char })
    at += size
  }

  text.first_bytes(max_reason_size)
}

fn parse_wait(word: [u8]) -> Duration fails Rejection {
  seconds = word.to_int() else fail Rejection.seconds
  if not (0 <= seconds <= max_wait_seconds) { fail Rejection.seconds }
  Duration.from_seconds(seconds)
}

fn parse_attempt(word: [u8]) -> Int fails Rejection { word.to_int() else fail Rejection.arguments }

fn parse_priority(word: Str) -> Priority? { Priority.of(try word.parse_digits(10)) }

fn parse_id(word: Str) -> JobId fails Rejection {
  if word.size != job_id_size { fail Rejection.missing }
  word
}
