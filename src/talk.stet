// Handles one connection. A change gets its reply only once it's on disk.
import error
import net
import server/listener
import ./access { Role, Roster }
import ./member
import ./protocol
import ./rejection { Rejection }
import ./renderer

const max_sign_in_size = 1_024
const max_line_size = 128 << 10
const idle_timeout_once_signed_in = 1h

pub const options: listener.Options = listener.Options {
  read_timeout: 60s,
  shutdown_timeout: 4s,
  files_per_connection: 0,
  memory_per_connection: 2 * max_line_size,
}

pub fn handle_connection(edit connection: listener.Connection, roster: Roster, lease: Duration) {
  connection.mark_idle()
  line = connection.read_line(max_sign_in_size)
  (role, name) = sign_in(connection.socket, line, roster) catch reason {
    return connection.send("ERR {reason.name}\n")
  }

  connection.idle_timeout = idle_timeout_once_signed_in
  connection.send("OK {name}\n")
  serve(edit connection, role, name, lease)
}

fn sign_in(socket: net.Conn, line: [u8], roster: Roster) -> (Role, Text) {
  (role, token) = protocol.parse_sign_in(line)
  (role, roster.identify(socket, role, token))
}

fn serve(edit connection: listener.Connection, role: Role, name: Text, lease: Duration) {
  loop {
    connection.mark_idle()  // A shutdown doesn't wait for a connection that is between commands.
    line = connection.read_line(max_line_size)
    reply = respond(role, name, line, lease) catch e {
      match e {
        // The client may be speaking another protocol, so its later lines mustn't run as commands.
        Rejection(:unknown) => return connection.send("ERR unknown\n")
        Rejection(reason) => "ERR {reason.name}"
        error.Error(failure) => {
          Log.line("the store failed: {failure}")
          if failure.had_no_effect() { "ERR busy" } else { "ERR unsure" }
        }
      }
    }

    connection.send("{reply}\n")
  }
}

fn respond(role: Role, name: Text, line: [u8], lease: Duration) -> Text {
  match role {
    :member => member.run(name, protocol.parse_member_command(line))
    :renderer => renderer.run(protocol.parse_renderer_command(line), lease)
  }
}

pub fn send_goodbye(socket: net.Conn, reason: listener.EndReason) {
  match reason {
    :full => _ = Net.write(socket, "ERR busy\n")
    :too_long => _ = Net.write(socket, "ERR long\n")
    :draining | :idle | :stopped(_) | :closed | :aborted => {}
  }
}
