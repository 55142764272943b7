// MEMBERS=name:token,… RENDERERS=name:token,… figure-queue --listen HOST:PORT [--data DIR]
//   [--lease SECONDS]
//
// A queue that merges requests for the same molecule figure. README.md describes the protocol.
import cli
import net
import system
import tasks
import server/listener
import server/saved_state
import server/saved_state_disk
import ./access { Roster }
import ./background
import ./fetches { Fetches, Holds }
import ./state { database }
import ./talk

type LeaseSeconds = Int where 1 <= it <= 7 * 86_400

data Options is cli.Cli {
  listen: net.Address,        // where members and renderers connect
  data: cli.File?,            // the folder that holds the jobs and pictures (data by default)
  lease: LeaseSeconds = 600,  // how many seconds a silent renderer keeps its job
}

fn serve(address: net.Address, roster: Roster, lease: Duration) {
  has_listened = listener.serve(
    address.host,
    address.port,
    talk.options,
    port => Console.line("listening on {address.line_with_port(port)}"),
    connection => talk.handle_connection(edit connection, roster, lease),
    talk.send_goodbye,
    background: () => background.run(lease),
  )
  if not has_listened { tasks.quit(1) }
}

fn main() {
  system.private_file_modes()  // so that this machine's other users can't read what it saves
  options = cli.read<Options>("figure-queue")
  roster = Roster.from_env()
  folder: Path = options.data?.path() else "data"
  with saved_state.Store = saved_state_disk.open_in(database, folder), Fetches = Holds() {
    database.upkeep().run(() => serve(options.listen, roster, Duration.from_seconds(options.lease)))
  }
}
