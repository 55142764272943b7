// Carries out a member's commands, and words their replies.
import server/listener
import server/rules
import server/saved_state
import server/store
import ./job { Job, Member, Stage }
import ./protocol { MemberCommand }
import ./rejection { Rejection }
import ./state { database, JobId, State }
import ./waiting

pub fn respond(edit connection: listener.Connection, member: Member, command: MemberCommand) {
  // Each change is the one that was asked for, and is made for this member.
  claim before State.request(_, who, priority, figure, _) {
    who == member and command == :request(priority, figure)
  }

  claim before State.withdraw(_, who, id) {
    who == member and (command == :cancel(id) or command == :confirm(id))
  }

  // Members make room by canceling and confirming, so a full store has to let those through.
  claim before State.withdraw(_, _, _) { saved_state.Tx.allow_when_full called }

  // It only looks up this member's jobs.
  claim before State.job_of(_, who, _) { who == member }
  claim before State.jobs_of(_, who) { who == member }
  claim before State.inbox_of(_, who) { who == member }
  claim before send_picture(_, who, id) { who == member and command == :fetch(id) }

  reply: Text = match command {
    :request(priority, figure) => {
      id = database.change(rules.no_caller(), (state, tx) => {
        state.request(member, priority, figure, tx.new_id())
      })

      "OK {id}"
    }
    :cancel(id) => {
      database.change(rules.no_caller(), (state, tx) => {
        tx.allow_when_full()
        state.withdraw(member, id)
      })

      "OK"
    }
    :confirm(id) => {
      database.change(rules.no_caller(), (state, tx) => {
        tx.allow_when_full()
        state.confirm(member, id)
      })

      "OK"
    }
    :list => list_reply(database.state(), member)
    :inbox(wait) => {
      wait_for_result(edit connection, member, wait)
      inbox_reply(database.state(), member)
    }
    :show(id) => "OK {database.state().job_of(member, id).figure.text()}"
    :fetch(id) => return send_picture(edit connection, member, id)
  }

  connection.send("{reply}\n")
}

fn wait_for_result(edit connection: listener.Connection, member: Member, wait: Duration) {
  deadline = Clock.monotonic() + wait
  while not database.state().has_results_for(member) {
    if not waiting.until(edit connection, deadline, state => state.has_results_for(member)) {
      return
    }
  }
}

fn send_picture(edit connection: listener.Connection, member: Member, id: JobId) {
  // It sends the reply for this member's job, and nothing else.
  claim never uses listener.Connection.send except [send_parts]
  claim if succeeds { send_parts.calls.size == 1 }
  claim before send_parts(_, sent) {
    any fetch_reply(_, who, asked) returned reply {
      who == member and asked == id and sent == reply
    }
  }

  connection.reserve_memory(database.state().picture_size(member, id))

  // One read gets all of it, so a confirmation from another connection can't cut it short.
  parts = store.read_state(database.state(), state => fetch_reply(state, member, id))
  send_parts(edit connection, parts)
}

// Returns the reply in parts, since joining them would copy the picture.
fn fetch_reply(state: State, member: Member, id: JobId) -> List<List<u8>> fails Rejection {
  claim succeeds == (state.request_of(member, id) is not none and state.announced_size(id) > 0)
  claim every bytes: List<u8> {
    if succeeds and state.has_picture(id, bytes) {
      result.join("") == "OK " + signed_decimal(bytes.size) + "\n" + bytes
    }
  }

  var parts = state.picture(member, id)
  parts.insert(0, "OK {state.picture_size(member, id)}\n".into_bytes())
  parts
}

fn send_parts(edit connection: listener.Connection, parts: [List<u8>]) {
  // Each part is sent once, in order.
  claim before listener.Connection.send(_, sent) {
    parts.get(listener.Connection.send.calls.size) == sent
  }

  claim if succeeds { listener.Connection.send.calls.size == parts.size }

  for part in parts { connection.send(part) }
}

fn list_reply(state: State, member: Member) -> Text {
  listing(state.jobs_of(member).map(id => request_line(member, id, state.job_of(member, id))))
}

fn inbox_reply(state: State, member: Member) -> Text {
  listing(state.inbox_of(member).map(id => inbox_line(id, state.job_of(member, id))))
}

fn listing(lines: [Text]) -> Text {
  var text = "OK {lines.size}"
  for line in lines { text.add("\n{line}") }

  text
}

fn request_line(member: Member, id: JobId, job: Job) -> Text {
  "{id} {stage_word(job.stage)} {job.requesters[member]} {job.priority()} {job.figure.settings_text()}"
}

fn inbox_line(id: JobId, job: Job) -> Text {
  :finished(outcome) = job.stage else panic("a job in an inbox is finished")
  detail = match outcome {
    :ready(size) => "{size}"
    :failed(reason) => reason
  }

  "{id} {stage_word(job.stage)} {job.figure.settings_text()} {detail}"
}

table stage_word(stage: Stage) -> Str {
  :queued               => "queued"
  :rendering(_)         => "rendering"
  :finished(:ready(_))  => "ready"
  :finished(:failed(_)) => "failed"
}
