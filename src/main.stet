// MEMBERS=name:token,… RENDERERS=name:token,… figure-queue --listen HOST:PORT [--data DIR]
//
// A queue that merges requests for the same molecule figure. README.md describes the protocol.
import cli
import net
import system
import tasks
import server/listener
import server/saved_state
import ./access { Roster }
import ./state { database }
import ./talk

data Options is cli.Cli {
  listen: net.Address,  // where members and renderers connect
  data: cli.File?,      // the folder that holds the jobs and pictures (data by default)
}

fn serve(address: net.Address, roster: Roster) {
  has_listened = listener.serve(
    address.host,
    address.port,
    talk.options,
    port => Console.line("listening on {address.line_with_port(port)}"),
    connection => talk.handle_connection(edit connection, roster),
    talk.send_goodbye,
  )
  if not has_listened { tasks.quit(1) }
}

fn main() {
  system.private_file_modes()  // so that this machine's other users can't read what it saves
  options = cli.read<Options>("figure-queue")
  roster = Roster.from_env()
  folder: Path = options.data?.path() else "data"
  with saved_state.Store = database.open_in(folder, saved_state.Options {}) {
    database.upkeep().run(() => serve(options.listen, roster))
  }
}
