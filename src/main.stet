// narrowest --listen HOST:PORT
//
// The Narrowest Answer, a quiz server. README.md has the rules and the commands.
import cli
import net
import shared_state
import tasks
import server/listener
import ./state { Shared }
import ./talk

data Options is cli.Cli {
  listen: net.Address,  // where clients connect
}

fn close_old_rooms() {
  while tasks.sleep(1m) is :woke {
    shared_state.change(Shared, (shared, _) => shared.close_old_rooms())
  }
}

// The exit code is 2 for a bad option, and 1 for any other failure.
fn main() {
  Options { listen: address } = cli.read<Options>("narrowest")
  with Shared = state.new() {
    has_listened = listener.serve(
      address.host,
      address.port,
      talk.options,
      port => Console.line("listening on {address.line_with_port(port)}"),
      connection => talk.handle_connection(edit connection),
      talk.send_goodbye,
      background: close_old_rooms,
    )
    if not has_listened { tasks.quit(1) }
  }
}
