// Runs the built server with little memory, and has strangers ask for far more than they read. The
// members of a room mustn't lose their connections for it.
import net
import tasks
import ./support/harness { Client, enter }

fn main() {
  server = harness.start_server(memory: "32M")
  var members: List<Client> = [enter("host pub")]
  for seat in 1..=12 { members.push(enter("join pub p{seat}")) }

  var strangers = List<net.Conn>()
  for _ in 0..40 {
    for _ in 0..20 {
      // A full server turns newcomers away, and may reset one before it has finished connecting.
      stranger = harness.open_socket() catch _ { continue }
      _ = Net.write(stranger, "help\n".repeat(4000))
      strangers.push(stranger)
    }

    _ = tasks.sleep(50ms)
    for edit member in members {
      _ = member.ask("scores\n".repeat(50) + "help", "  quit") catch reason {
        panic("a member was cut off: {reason}")
      }
    }
  }

  _ = take server  // That kills it.
}
