// Carries out a renderer's commands, and words their replies.
import tasks
import server/listener
import server/saved_state
import ./changes { change, change_even_if_full }
import ./figure { Ability }
import ./job { JobId, PictureSize }
import ./memory
import ./protocol { RendererCommand }
import ./rejection { Rejection }
import ./state { database, State }
import ./waiting

pub fn respond(edit connection: listener.Connection, command: RendererCommand, lease: Duration) {
  claim before State.start_next(_, ability, _) { command is :take_job(said, _) and ability == said }
  claim before State.renew(_, id, attempt, _) { command == :renew(id, attempt) }
  claim before State.give_up(_, id, attempt, reason) { command == :give_up(id, attempt, reason) }

  // A full store mustn't cost a renderer its lease.
  claim before State.renew(_, _, _, _) { saved_state.Tx.allow_when_full called }

  // Nor may it hide a failure from the members.
  claim before State.give_up(_, _, _, _) { saved_state.Tx.allow_when_full called }

  // The picture that's saved is the bytes that followed the command, for the job that it named.
  claim before State.deliver(_, id, saved) {
    command is :deliver(named, size)
      and id == named
      and saved.size == size
      and any listener.Connection.read_exact(_, _) returned bytes { saved == bytes }
  }

  reply: Text = match command {
    :take_job(ability, wait) => wait_for_job(edit connection, ability, wait, lease) else "NONE"
    :renew(id, attempt) => {
      change_even_if_full((state, tx) => state.renew(id, attempt, tx.now + lease))
      "OK {lease.seconds()}"
    }
    :deliver(id, size) => {
      receive_picture(edit connection, id, size)
      "OK"
    }
    :give_up(id, attempt, reason) => {
      change_even_if_full((state, _) => state.give_up(id, attempt, reason))
      "OK"
    }
  }

  connection.send("{reply}\n")
}

fn receive_picture(edit connection: listener.Connection, id: JobId, size: PictureSize) {
  connection.flush()
  had_room = memory.with_room_for_picture(size, () => {
    picture = connection.read_exact(size)

    // The store's own work can still leave too little room. That mustn't end the connection.
    tasks.isolated(() => change((state, _) => state.deliver(id, picture)))
  })

  if had_room { return }

  // The picture's bytes mustn't run as commands.
  var left: Int = size
  while left > 0 { left -= connection.read_some(left).size }

  // There's no use in sending it again if it's no longer wanted.
  database.state().check_is_unfinished(id)
  fail Rejection.busy
}

// A new job wakes every waiting renderer that can draw it, and those that don't get it wait again.
fn wait_for_job(
  edit connection: listener.Connection,
  ability: Ability,
  wait: Duration,
  lease: Duration,
) -> Text? {
  deadline = Clock.monotonic() + wait
  loop {
    if take_job(ability, lease) is some(reply) { return reply }
    if not waiting.until(
      edit connection,
      deadline,
      state => state.next_in_queue(ability) is not none,
    ) {
      return none
    }
  }
}

fn take_job(ability: Ability, lease: Duration) -> Text? {
  (id, job) = try change((state, tx) => state.start_next(ability, tx.now + lease))
  "OK {id} {job.attempt} {lease.seconds()} {job.figure.text()}"
}
