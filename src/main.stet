// gale-organ --listen HOST:PORT [--data DIR]
//
// Moors of organ pipes that the wind plays. README.md has the rules and the commands.
import cli
import net
import system
import tasks
import server/listener as tcp
import server/saved_state
import ./joining
import ./metronome
import ./sending
import ./sheets
import ./state { database }
import ./talk
import ./turns

// Nothing changes a moor or takes a name except by way of the two functions that claim who may.
claim never uses state.State.build except [talk.handle_connection]
claim never uses state.State.transpose except [talk.handle_connection]
claim never uses state.State.found except [talk.handle_connection]
claim never uses state.State.decree except [talk.handle_connection]
claim never uses state.State.add_builder except [joining.sign_up]

data Options is cli.Cli {
  listen: net.Address,  // where players connect
  data: cli.File?,      // the folder that holds the moors (data by default)
}

fn serve(address: net.Address) {
  beat = metronome.start()
  has_listened = tcp.serve(
    address.host,
    address.port,
    talk.options,
    port => Console.line("listening on {address.line_with_port(port)}"),
    connection => talk.handle_connection(edit connection, beat),
    talk.send_goodbye,
    background: () => {
      _ = tasks.all(() => beat.run(), turns.run, sending.watch_for_shutdown)
    },
  )
  if not has_listened { tasks.quit(1) }
}

// The exit code is 2 for a bad option, 3 if the data is in use, 4 if it's damaged, and 1 for any
// other failure. This is public so that the tests in src/scenes can run it.
pub fn main() {
  system.private_file_modes()
  options = cli.read<Options>("gale-organ")
  data: Path = options.data?.path() else "data"
  with saved_state.Store = database.open_in(data, saved_state.Options {}),
      sheets.Sheets = sheets.Shelf(talk.options.effective_max_connections()),
      turns.Turns = turns.Lobby() {
    database.upkeep().run(() => serve(options.listen))
  }
}
