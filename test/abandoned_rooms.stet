// Runs the built server with 128 MB, and has a stranger fill far more rooms with questions than
// fit, and leave them. Just the oldest of those have to give way, and nobody else may notice.
import exec
import net
import settings
import server/listener

const abandoned = 600

unique type Client { socket: net.Conn, connection: listener.Connection }

fn connect(port: net.Port) -> Client {
  socket = net.connect("127.0.0.1", port)
  connection = listener.wrap_outgoing(socket.id(), 60s)
  Client { socket, connection }
}

// Returns the next line that starts this way, or that's a refusal.
fn Client.reply(edit self, start: Str) -> Text {
  loop {
    line = @connection.read_line(4000).utf8_lossy()
    if line.starts_with(start) or line.starts_with("No:") { return line }
  }
}

// Sends some lines that have to be accepted, and returns the rest of the reply that starts this
// way.
fn Client.ask(edit self, lines: Str, start: Str) -> Text {
  @connection.send("{lines}\n")
  reply = @reply(start)
  reply.strip_prefix(start) else panic("{lines.first_bytes(20)} was refused: {reply}")
}

// Returns the line that gets the place back.
fn Client.enter(edit self, line: Str) -> Text { @ask(line, "If you're cut off, send: ") }

// Returns once the server has closed the connection, and so knows that the client has left.
fn Client.leave(edit self) {
  @connection.send("quit\n")
  loop {
    _ = @connection.read_line(4000) catch :closed { return }
  }
}

fn Client.load_questions(edit self, count: Int) {
  for _ in 0..count {
    _ = @ask("question Long? | 1 9 | 5 | Odd".pad_end(2000, '!'), "Loaded")
  }
}

// A wrong key tells whether a room is open, and leaves it as it was.
fn is_open(port: net.Port, room: Str) -> Bool {
  var client = connect(port)
  client.connection.send("resume {room} 00\n")
  client.reply("No:") == "No: that key isn't for this room."
}

// Returns the host, the three players and the spectator. It's Ann's turn after the first hint.
fn start_game(port: net.Port, room: Str) -> (List<Client>, Text) {
  var members = List.filled_by(5, _ => connect(port))
  resume = members[0].enter("host {room}")
  for at, name in ["ann", "bo", "cy"] { _ = members[at + 1].enter("join {room} {name}") }
  _ = members[4].enter("watch {room} di")
  _ = members[0].ask("question Bones? | 1 1000 | 206 | Even | Over 100\nnext", "QUESTION")
  _ = members[1].ask("guess 150 240", "Sealed")
  _ = members[2].ask("guess 190 230", "Sealed")
  _ = members[0].ask("skip\nnext", "It's ann's turn.")
  (members, resume)
}

// The news that waits for spectators who don't read takes memory too, though no question is loaded.
fn play_to_stalled_spectators(port: net.Port) {
  var host = connect(port), ann = connect(port), spectators = List<net.Conn>()
  _ = host.enter("host club")
  _ = ann.enter("join club ann")
  for _ in 0..4 {
    _ = host.ask("question One? | 1 9 | 5{" | Odd".repeat(8)}", "Loaded")
  }

  for seat in 0..80 {
    spectator = net.connect("127.0.0.1", port)
    _ = Net.write(spectator, "watch club s{seat}\n" + "help\n".repeat(4000))
    _ = host.reply("s{seat} joins")
    spectators.push(spectator)
  }

  for _ in 0..4 {
    _ = host.ask("next", "QUESTION")
    _ = ann.ask("guess 5", "Sealed")
    _ = host.ask("next", "THE RANGES")
    for _ in 0..8 {
      _ = host.ask("next", "HINT")
      _ = ann.ask("offer 1 1\n".repeat(120) + "done", "ann is done.")
    }

    _ = host.ask("next", "THE ANSWER")
  }
}

fn main() {
  program = Env.get("PROGRAM") else panic("PROGRAM isn't set")
  port = settings.port("PORT") else panic("PORT isn't set")
  command = exec.any_program(program, ["--listen", "127.0.0.1:{port}"])
  memory = exec.EnvVar { name: "STET_MEMORY", value: "128M" }
  :started(server) = exec.start(command, exec.Start { output: :pipe, settings: [memory] })
    else panic("the server didn't start")
  if Exec.stream(server, :output)?.next() is none { panic("the server didn't start") }

  var live = start_game(port, "pub"), paused = start_game(port, "paused")
  for edit member in paused.0 { member.leave() }
  for number in 0..abandoned {
    var stranger = connect(port)
    _ = stranger.enter("host r{number}")
    stranger.load_questions(100)
    stranger.leave()
  }

  live.0[0].load_questions(20)
  for line in ["watch pub ed", "host new"] {
    var newcomer = connect(port)
    _ = newcomer.enter(line)
  }

  // 300 of these rooms have 60 MB of questions, so there's no need to close the newest 300.
  are_open = List.filled_by(abandoned, number => is_open(port, "r{number}"))
  if are_open[0] or not are_open.is_sorted() { panic("the oldest rooms didn't give way first") }
  if not are_open[abandoned - 300] { panic("too many rooms gave way") }

  play_to_stalled_spectators(port)
  var host = connect(port)
  _ = host.ask(paused.1, "It's ann's turn.")
  _ = live.0[1].ask("done", "ann is done.")
  _ = take server  // That kills it.
}
