// Runs the built server with little memory, and has strangers ask for far more than they read. The
// members of a room mustn't lose their connections for it.
import exec
import net
import settings
import tasks
import server/listener

unique type Client { socket: net.Conn, connection: listener.Connection }

fn connect(port: net.Port) -> Client {
  socket = net.connect("127.0.0.1", port)
  connection = listener.wrap_outgoing(socket.id(), 60s)
  Client { socket, connection }
}

// Sends some lines, and reads up to a reply that starts this way.
fn Client.ask(edit self, lines: Str, reply: Str) {
  @connection.send("{lines}\n")
  while not @connection.read_line(4000).starts_with(reply) {}
}

fn main() {
  program = Env.get("PROGRAM") else panic("PROGRAM isn't set")
  port = settings.port("PORT") else panic("PORT isn't set")
  command = exec.any_program(program, ["--listen", "127.0.0.1:{port}"])
  memory = exec.EnvVar { name: "STET_MEMORY", value: "32M" }
  :started(server) = exec.start(command, exec.Start { output: :pipe, settings: [memory] })
    else panic("the server didn't start")
  if Exec.stream(server, :output)?.next() is none { panic("the server didn't start") }

  var members = List<Client>()
  for seat in 0..=12 {
    var member = connect(port)
    member.ask(if seat == 0 { "host pub" } else { "join pub p{seat}" }, "If you're cut off")
    members.push(member)
  }

  var strangers = List<net.Conn>()
  for _ in 0..40 {
    for _ in 0..20 {
      // A full server turns newcomers away, and may reset one before it has finished connecting.
      stranger = net.connect("127.0.0.1", port) catch _ { continue }
      _ = Net.write(stranger, "help\n".repeat(4000))
      strangers.push(stranger)
    }

    _ = tasks.sleep(50ms)
    for edit member in members {
      member.ask("scores\n".repeat(50) + "help", "  quit") catch reason {
        panic("a member was cut off: {reason}")
      }
    }
  }

  _ = take server  // That kills it.
}
