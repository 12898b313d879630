// What the scripts share: starting the built server, and talking to it over real sockets.
import exec
import net
import settings
import server/listener

// Returns once the server is listening. Dropping the child kills it. `memory` is a size such as
// "128M", and without it the server may use all of the machine's.
pub fn start_server(memory: Setting? = none) -> exec.Child {
  program = Env.get("PROGRAM") else panic("PROGRAM isn't set")
  command = exec.any_program(program, ["--listen", "127.0.0.1:{port()}"])
  var start = exec.Start { output: :pipe, error: :inherit }
  if memory is some(value) {
    start.settings.push(exec.EnvVar { name: "STET_MEMORY", value })
  }

  :started(server) = exec.start(command, start) else panic("the server didn't start")
  if Exec.stream(server, :output)?.next() is none { panic("the server didn't start") }
  server
}

fn port() -> net.Port { settings.port("PORT") else panic("PORT isn't set") }

// A bare socket suits a client that never reads.
pub fn open_socket() -> net.Conn { net.connect("127.0.0.1", port()) }

pub unique type Client { socket: net.Conn, connection: listener.Connection }

pub fn connect() -> Client {
  socket = open_socket()
  connection = listener.wrap_outgoing(socket.id(), 60s)
  Client { socket, connection }
}

// Connects, and sends a line that enters a room.
pub fn enter(line: Str) -> Client {
  var client = connect()
  _ = client.enter(line)
  client
}

// Returns the line that gets the place back.
pub fn Client.enter(edit self, line: Str) -> Text {
  preface = "If you're cut off, send: "
  @ask(line, preface).trim_prefix(preface)
}

pub fn Client.send(edit self, lines: Str) {
  @connection.send("{lines}\n")
  @connection.flush()
}

// Fails with :closed once the server has closed the connection.
pub fn Client.read_line(edit self) -> Text { @connection.read_line(4000).utf8_lossy() }

// Returns the next line that starts this way. Any refusal before it fails the script.
pub fn Client.wait_for(edit self, start: Str) -> Text {
  loop {
    line = @read_line()
    if line.starts_with("No:") and not start.starts_with("No:") {
      panic("a command was refused: {line}")
    }

    if line.starts_with(start) { return line }
  }
}

pub fn Client.ask(edit self, lines: Str, start: Str) -> Text {
  @send(lines)
  @wait_for(start)
}

// Returns once the server has closed the connection, and so knows that the client has left.
pub fn Client.leave(edit self) {
  @send("quit")
  loop {
    _ = @read_line() catch :closed { return }
  }
}
