// Handles one connection. Only its own task writes to its socket, so a slow client delays nobody.
import net
import shared_state
import tasks
import server/config
import server/listener
import ./commands
import ./refusals { Refusal }
import ./room { ClientId }
import ./screens
import ./state { Shared }

const max_line_size = 2000

pub const options: listener.Options = listener.Options {
  idle_timeout: 5m,
  shutdown_timeout: 4s,
  files_per_connection: 0,

  // A client that stops reading holds a full outbox, the one that was being sent to it, and the
  // connection's own buffers. The listener admits only as many of those as fit.
  memory_per_connection: 2 * state.max_outbox_size + (128 << 10),
  limits: tasks.Limits { cpu: :per_slice(10s), memory: 8 << 20 },
}

// However the connection ends, even in a panic, its Presence is dropped, and that runs the cleanup.
unique type Presence { id: ClientId } cleanup disconnect(id)

fn disconnect(id: ClientId) {
  shared_state.change(Shared, (shared, tx) => shared.disconnect(edit tx, id))
}

pub fn handle_connection(edit connection: listener.Connection) {
  // It only ever waits for input in the one call that also returns for output.
  claim never uses network except [listener.Connection.read_line_or, listener.Connection.send]

  presence = Presence { id: shared_state.change(Shared, (shared, _) => shared.connect()) }
  connection.send("{screens.greeting()}\n")
  var is_too_long = false
  loop {
    output = shared_state.change(Shared, (shared, _) => shared.take_output(presence.id))
    connection.send(output.text)
    if output.is_last { return }

    // A member may only listen for a long time. TCP keepalive drops a dead one.
    if output.is_seated { connection.idle_timeout = forever }
    connection.mark_idle()
    serve_next_line(edit connection, presence.id, edit is_too_long) catch Refusal(refusal) {
      refuse(presence.id, refusal, output.is_seated)
    }
  }
}

// Returns early if the client has output waiting. An over-long line is dropped as it arrives, over
// several calls, and `is_too_long` is set until it's refused at its newline.
fn serve_next_line(edit connection: listener.Connection, id: ClientId, edit is_too_long: Bool) {
  received = connection.read_line_or(
    max_line_size,
    state.output_notify(id),
    () => shared_state.read(Shared, shared => shared.has_output(id)),
  ) catch :too_long {
    connection.skip(connection.buffered().find_or_end('\n'))
    is_too_long = true
    return
  }

  line = received else return
  if replace(edit is_too_long, false) { fail Refusal.too_long }
  command = commands.parse(line) else return
  state.run_and_give_way(id, command, () => config.has_memory_for_growth())
}

// A member's typing slips are forgiven, but a stranger may be speaking some other protocol, or
// guessing at keys.
fn refuse(id: ClientId, refusal: Refusal, is_seated: Bool) {
  ends_connection =
    not is_seated and refusal is :unknown_command | :unprintable | :too_long | :wrong_key
  shared_state.change(Shared, (shared, tx) => {
    shared.tell(edit tx, id, "No: {refusal.explanation()}")
    if ends_connection {
      shared.dismiss(edit tx, id, "Goodbye. Connect again to start over.")
    }
  })
}

// The listener calls this whenever a connection ends, unless handle_connection returned normally.
pub fn send_goodbye(socket: net.Conn, reason: listener.EndReason) {
  match reason {
    :full => _ = Net.write(socket, "The server is full. Try again later.\n")
    :draining => _ = Net.write(socket, "The server is shutting down.\n")
    :idle => _ = Net.write(socket, "You didn't enter a room in time. Goodbye.\n")
    :too_long | :stopped(_) | :closed | :aborted => {}
  }
}
