// Carries out a member's commands, and words their replies.
import server/listener
import server/saved_state
import server/store
import ./changes { change_even_if_full, change_within_budget }
import ./fetches { Fetches }
import ./job { Job, JobId, Member, Stage }
import ./protocol { MemberCommand }
import ./state { database, piece_size, State }
import ./waiting

pub fn respond(edit connection: listener.Connection, member: Member, command: MemberCommand) {
  // Each change is the one that was asked for, and is made for this member.
  claim before State.request(_, who, priority, figure, _) {
    who == member and command == :request(priority, figure)
  }

  claim before State.resize(_, who, id, width, height, _) {
    who == member and command == :resize(id, width, height)
  }

  claim before State.withdraw(_, who, id) {
    who == member and (command == :cancel(id) or command == :confirm(id))
  }

  // Members make room by canceling and confirming, so a full store has to let those through.
  claim before State.withdraw(_, _, _) { saved_state.Tx.allow_when_full called }

  // It only looks up this member's jobs.
  claim before State.job_of(_, who, _) { who == member }
  claim before State.jobs_of(_, who) { who == member }
  claim before State.inbox_of(_, who) { who == member }
  claim before State.has_results_for(_, who) { who == member }
  claim before send_picture(_, who, id) { who == member and command == :fetch(id) }

  reply: Text = match command {
    :request(priority, figure) => {
      id = change_within_budget((state, tx) => state.request(member, priority, figure, tx.new_id()))
      "OK {id}"
    }
    :resize(id, width, height) => {
      resized_id = change_within_budget((state, tx) => {
        state.resize(member, id, width, height, () => tx.new_id())
      })

      "OK {resized_id}"
    }
    :cancel(id) => {
      change_even_if_full((state, _) => state.withdraw(member, id))
      "OK"
    }
    :confirm(id) => {
      change_even_if_full((state, _) => state.confirm(member, id))
      "OK"
    }
    :list => list_reply(database.state(), member)
    :inbox(wait) => {
      wait_for_result(edit connection, member, wait)
      inbox_reply(database.state(), member)
    }
    :show(id) => "OK {database.state().job_of(member, id).figure.text()}"
    :fetch(id) => return send_picture(edit connection, member, id)
  }

  connection.send("{reply}\n")
}

fn wait_for_result(edit connection: listener.Connection, member: Member, wait: Duration) {
  deadline = Clock.monotonic() + wait
  while not database.state().has_results_for(member) {
    if not waiting.until(edit connection, deadline, state => state.has_results_for(member)) {
      return
    }
  }
}

// It holds one piece at a time, so it works when memory is full, and a slow reader costs little.
fn send_picture(edit connection: listener.Connection, member: Member, id: JobId) {
  // It sends the size of this member's picture, then each of its pieces in order, and nothing else.
  claim before listener.Connection.send(_, sent) {
    if listener.Connection.send.calls.size == 0 {
      any State.picture_size(_, who, asked) returned size {
        who == member and asked == id and sent == "OK " + signed_decimal(size) + "\n"
      }
    } else {
      read_piece(id, listener.Connection.send.calls.size - 1) returned sent
    }
  }

  claim if succeeds {
    any State.picture_size(_, _, _) returned size {
      listener.Connection.send.calls.size == 1 + size.ceil_div(piece_size)
    }
  }

  // The picture is held from before it's looked up until its last piece has been read.
  claim before State.picture_size(_, _, _) { Fetches.hold(id) called }
  claim before read_piece(_, _) { Fetches.release never called }

  _hold = Fetches.hold(id)
  size = database.state().picture_size(member, id)
  connection.send("OK {size}\n")
  for number in 0..size.ceil_div(piece_size) {
    invariant listener.Connection.send.calls.size == 1 + number

    connection.send(read_piece(id, number))
  }
}

// The reply has begun, so a failure has to end the connection. An ERR would pass for the picture.
// Holding one State for the whole fetch would let a slow reader hold up the store.
fn read_piece(id: JobId, number: Size) -> List<u8> fails listener.EndReason {
  claim if succeeds {
    any State.piece(_, asked, at) returned piece {
      asked == id and at == number and result == piece
    }
  }

  store.read_state(database.state(), state => state.piece(id, number)) catch failure {
    Log.line("the store failed: {failure}")
    fail listener.EndReason.aborted
  }
}

fn list_reply(state: State, member: Member) -> Text {
  listing(state.jobs_of(member).map(id => request_line(member, id, state.job_of(member, id))))
}

fn inbox_reply(state: State, member: Member) -> Text {
  listing(state.inbox_of(member).map(id => inbox_line(id, state.job_of(member, id))))
}

fn listing(lines: [Text]) -> Text {
  var text = "OK {lines.size}"
  for line in lines { text.add("\n{line}") }

  text
}

fn request_line(member: Member, id: JobId, job: Job) -> Text {
  priority = job.priority_of(member) else panic("a member has a request for their own job")
  "{id} {stage_word(job.stage)} {priority} {job.priority()} {job.figure.settings_text()}"
}

fn inbox_line(id: JobId, job: Job) -> Text {
  :finished(outcome) = job.stage else panic("a job in an inbox is finished")
  detail = match outcome {
    :ready(size) => "{size}"
    :failed(reason) => reason
  }

  "{id} {stage_word(job.stage)} {job.figure.settings_text()} {detail}"
}

table stage_word(stage: Stage) -> Str {
  :queued               => "queued"
  :rendering(_)         => "rendering"
  :finished(:ready(_))  => "ready"
  :finished(:failed(_)) => "failed"
}
