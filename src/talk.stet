// Handles one connection. A change gets its reply only once it's on disk.
import cores
import error
import net
import tasks
import server/listener
import ./access { Role, Roster }
import ./job { Member }
import ./member
import ./memory
import ./protocol
import ./rejection { Rejection }
import ./renderer

const max_sign_in_size = 1_024
const max_line_size = 128 << 10
const max_line_size_to_parse_in_place = 1_024
const idle_timeout_once_signed_in = 1h

pub const options: listener.Options = listener.Options {
  read_timeout: 60s,
  shutdown_timeout: 4s,
  files_per_connection: 0,
  memory_per_connection: 2 * max_line_size,
}

pub fn handle_connection(edit connection: listener.Connection, roster: Roster, lease: Duration) {
  // Commands only run after a sign-in, and in the role and the name that the token was good for.
  claim before member.respond(_, who, _) {
    any Roster.identify(_, _, role, _) returned name { role is :member and who == name }
  }

  claim before renderer.respond(_, _, _) {
    any Roster.identify(_, _, role, _) returned _ { role is :renderer }
  }

  connection.mark_idle()
  line = connection.read_line(max_sign_in_size)
  (role, name) = sign_in(connection.socket, line, roster) catch reason {
    return refuse(edit connection, reason)
  }

  connection.idle_timeout = idle_timeout_once_signed_in
  connection.send("OK {name}\n")
  match role {
    :member => serve_member(edit connection, name)
    :renderer => serve_renderer(edit connection, lease)
  }
}

fn sign_in(socket: net.Conn, line: [u8], roster: Roster) -> (Role, Text) {
  (role, token) = protocol.parse_sign_in(line)
  (role, roster.identify(socket, role, token))
}

fn serve_member(edit connection: listener.Connection, name: Member) {
  // The command that runs is the one that was just parsed, from a line that this member sent.
  claim before member.respond(_, _, command) { last parse_member_line returned command }
  claim before parse_member_line(line) { listener.Connection.read_line(_, _) returned line }

  loop {
    line = next_line(edit connection)
    in_turn(line, () => {
      command = parse_member_line(line)
      rejecting_on_failure(() => member.respond(edit connection, name, command))
    }) catch Rejection(reason) {
      refuse(edit connection, reason)

      // A typo in an argument is forgiven, but this client may be speaking another protocol.
      if reason is :unknown { return }
    }
  }
}

// A request holds its figure until it has been saved, so one that may be large waits for room.
fn in_turn<E>(line: [u8], run: fn() fails E | Rejection) fails E | Rejection {
  if not protocol.may_be_large_request(line) { return run() }
  if not memory.with_room_for_figure(run) { fail Rejection.busy }
}

// Other clients are served meanwhile, since the largest request takes tens of milliseconds to
// parse. A short line is parsed here, so that it doesn't queue for a thread behind long ones.
fn parse_member_line(line: [u8]) -> protocol.MemberCommand {
  claim if succeeds { protocol.parse_member_command(line) returned result }

  if line.size <= max_line_size_to_parse_in_place { return protocol.parse_member_command(line) }

  // The lines that are waiting can leave too little memory even for one.
  tasks.isolated(() => {
    cores.compute(() => protocol.parse_member_command(line)) else fail Rejection.busy
  }) catch tasks.StopReport(_) {
    fail Rejection.busy
  }
}

fn serve_renderer(edit connection: listener.Connection, lease: Duration) {
  // The command that runs is the one that was just parsed.
  claim before renderer.respond(_, command, _) {
    last protocol.parse_renderer_command returned command
  }

  loop {
    command = protocol.parse_renderer_command(next_line(edit connection)) catch Rejection(reason) {
      // A picture may follow this line, and its bytes mustn't run as commands.
      return refuse(edit connection, reason)
    }

    rejecting_on_failure(() => {
      renderer.respond(edit connection, command, lease)
    }) catch Rejection(reason) {
      refuse(edit connection, reason)
    }
  }
}

fn next_line(edit connection: listener.Connection) -> List<u8> {
  connection.mark_idle()  // A shutdown doesn't wait for a connection that is between commands.
  connection.read_line(max_line_size)
}

// Runs a command, and turns a failure of the store or a want of memory into a Rejection.
fn rejecting_on_failure(
  respond: fn() fails Rejection | error.Error | tasks.StopReport | listener.EndReason,
) fails Rejection | listener.EndReason {
  respond() catch e {
    match e {
      error.Error(failure) => {
        Log.line("the store failed: {failure}")
        fail if failure.had_no_effect() { Rejection.busy } else { Rejection.unsure }
      }
      tasks.StopReport(stop) => fail if stop.had_side_effect {
        Rejection.unsure
      } else {
        Rejection.busy
      }
      Rejection(reason) => fail reason
      listener.EndReason(reason) => fail reason
    }
  }
}

fn refuse(edit connection: listener.Connection, reason: Rejection) {
  connection.send(refusal_line(reason))
}

fn refusal_line(reason: Rejection) -> Text { "ERR {reason.name}\n" }

pub fn send_goodbye(socket: net.Conn, reason: listener.EndReason) {
  match reason {
    :full => _ = Net.write(socket, refusal_line(:busy))
    :too_long => _ = Net.write(socket, refusal_line(:long))
    :draining | :idle | :stopped(_) | :closed | :aborted => {}
  }
}
