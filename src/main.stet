// lizard-floor --listen HOST:PORT [--data DIR]
//
// A shared tiling that players reshape over a line-by-line TCP connection.
import cli
import net
import system
import tasks
import server/listener
import server/rules
import server/saved_state
import server/saved_state_disk
import ./crowd
import ./state { database }
import ./talk
import ./announcer

data Options is cli.Cli {
  listen: net.Address,  // where players connect
  data: cli.File?,      // the folder that holds the floors (data by default)
}

fn serve(address: net.Address) {
  has_listened = listener.serve(
    address.host,
    address.port,
    talk.options,
    port => Console.line("listening on {address.line_with_port(port)}"),
    connection => talk.handle_connection(edit connection),
    talk.send_goodbye,
  )
  if not has_listened { tasks.quit(1) }
}

fn main() {
  system.private_file_modes()  // so that this machine's other users can't read what it saves
  options = cli.read<Options>("lizard-floor")
  folder: Path = options.data?.path() else "data"
  with saved_state.Store = saved_state_disk.open_in(database, folder) {
    database.change(rules.no_caller(), (state, _) => state.pave_halls())
    with crowd.Present = crowd.new(), announcer.Announcer = announcer.Line() {
      database.upkeep().run(() => serve(options.listen))
    }
  }
}
