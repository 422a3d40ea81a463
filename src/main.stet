// paint-dictionary --listen HOST:PORT
//
// Gives animation painters the exact colors for a shot. README.md describes the protocol.
import cli
import net
import system
import tasks
import server/listener
import server/saved_state
import ./privacy
import ./session
import ./staff { Staff }
import ./state { database }
import ./talk

// Nothing reads or changes what's saved, except in answer to a signed-in connection's request.
claim never uses saved_state.Database.state except [session.Session.respond]
claim never uses saved_state.Database.change except [session.Session.respond]

// Approving `*` saves every costume's palettes in one change, however many costumes there are.
const store_options = saved_state.Options { max_change_bytes: system.no_limit }

data Options is cli.Cli {
  listen: net.Address,  // where painters and designers connect
}

fn run_listener(address: net.Address, members: Staff) {
  has_listened = listener.serve(
    address.host,
    address.port,
    talk.options,
    port => Console.line("listening on {address.line_with_port(port)}"),
    connection => talk.handle_connection(edit connection, members),
    talk.send_goodbye,
  )
  if not has_listened { tasks.quit(1) }
}

fn main() {
  system.private_file_modes()  // so that this machine's other users can't read what it saves
  options = cli.read<Options>("paint-dictionary")
  members = staff.from_env()
  with saved_state.Store = database.open(store_options) {
    database.upkeep().run(() => run_listener(options.listen, members))
  }
}
