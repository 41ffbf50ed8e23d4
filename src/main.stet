// editor --listen HOST:PORT --data FOLDER
//
// A server for editing plain text together. PROTOCOL.md describes its protocol.
import cli
import net
import system
import tasks
import server/listener
import server/saved_state
import server/saved_state_disk
import ./state { database }
import ./talk
import ./visits

data Options is cli.Cli {
  listen: net.Address,  // where writers connect
  data: cli.File,       // the folder that holds the documents
}

// One revision may save all of a document's pages, with the text that's kept for undo and redo.
const store_options: saved_state.Options = saved_state.Options { max_change_bytes: 256 << 20 }

fn run_listener(address: net.Address) {
  has_listened = listener.serve(
    address.host,
    address.port,
    talk.options,
    port => Console.line("listening on {address.line_with_port(port)}"),
    connection => talk.handle_connection(edit connection),
    talk.send_goodbye,
    background: visits.sweep_rooms,
  )
  if not has_listened { tasks.quit(1) }
}

fn main() {
  system.private_file_modes()  // so that this machine's other users can't read the documents
  options = cli.read<Options>("editor")
  with saved_state.Store = saved_state_disk.open_in(database, options.data.path(), store_options) {
    with visits.OpenSeats = visits.SeatIds.new() {
      database.upkeep().run(() => run_listener(options.listen))
    }
  }
}
