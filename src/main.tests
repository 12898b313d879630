// A scene runs the real main on a simulated network and clock, so a wait takes no time and a race
// can be repeated. Those in scenes/ are by topic, and these are about the server as a whole.
import server/scenarios { checkpoint, send_sigterm }
import ./scenes/helpers { send }

with scenarios

pub fn with_server(scenario: fn()) {
  scenarios.run(main, settings: ["--listen", "127.0.0.1:8090"], scenario)
}

test "a shutdown doesn't wait for an idle client" {
  with_server(() => {
    _ = send("host", "host pub")
    since = checkpoint()
    send_sigterm()
    expect since.exit_codes() == [0]
    expect checkpoint().at - since.at < 1000
  })
}
