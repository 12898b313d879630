// Handles one connection: it reads each line, runs its command, and sends the reply.
import net
import shared_state
import tasks
import server/listener
import ./commands
import ./state { Shared }

const max_line_size = 2000

pub const options: listener.Options = listener.Options {
  shutdown_timeout: 4s,
  files_per_connection: 0,
  limits: tasks.Limits { cpu: :per_slice(10s), memory: 8 << 20 },
}

pub fn handle_connection(edit connection: listener.Connection) {
  loop {
    connection.mark_idle()  // A shutdown doesn't wait for a connection that is between requests.
    line = connection.read_line(max_line_size)
    reply = run(line) catch refusal { "No: {refusal.explanation()}" }
    connection.send("{reply}\n")
  }
}

fn run(line: [u8]) -> Text {
  :host(room) = commands.parse(line)
  shared_state.change(Shared, (state, _) => state.open_room(room))
  "You're the host of {room}."
}

// The listener calls this whenever a connection ends, unless handle_connection returned normally.
pub fn send_goodbye(socket: net.Conn, reason: listener.EndReason) {
  match reason {
    :full => _ = Net.write(socket, "The server is full. Try again later.\n")
    :draining => _ = Net.write(socket, "The server is shutting down.\n")
    :idle | :too_long | :stopped(_) | :closed | :aborted => {}
  }
}
