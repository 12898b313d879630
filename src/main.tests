// These tests run the real main on a simulated network and clock, so a wait takes no time and a
// race can be repeated.
import tasks
import server/scenarios { checkpoint, send_sigterm, write_bytes }

fn with_server(scenario: fn()) {
  scenarios.run(main, settings: ["--listen", "127.0.0.1:8090"], scenario)
}

// Sends a line on the named connection, which stays open, and returns what has arrived on it.
fn send(client: Str, line: Str) -> Text { write_bytes(client, "{line}\n", 1s).bytes().utf8_lossy() }

test "of the hosts who open the same room at once, one gets it" with scenarios {
  with_server(() => {
    replies = simulate(only: [], () => tasks.map_index(3, i => send("host-{i}", "host pub")))
    expect replies.count(reply => reply.contains("You're the host of pub.")) == 1
    expect replies.count(reply => reply.contains("No: there's already a room")) == 2
  })
}

test "a shutdown doesn't wait for an idle client" with scenarios {
  with_server(() => {
    _ = send("host", "host pub")
    since = checkpoint()
    send_sigterm()
    expect since.exit_codes() == [0]
    expect checkpoint().at - since.at < 1000
  })
}
