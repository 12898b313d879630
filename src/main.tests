// A scene runs the real main on a simulated network and clock, so a wait takes no time and a race
// can be repeated. Those in scenes/ are by topic, and these are about the server as a whole.
import server/scenarios { checkpoint, send_sigterm }
import ./scenes/helpers { catch_up, send }

with scenarios

pub fn with_server(scenario: fn()) {
  scenarios.run(main, settings: ["--listen", "127.0.0.1:8090"], scenario)
}

// A line that starts with a name and ">" is sent. The others are part of the last sender's reply.
const short_game = """
  host> host pub
  ann> join pub ann
  bo> join pub bo
  host> question How many bones does an adult have? | 1 1000 | 206 | A newborn has about 270.
  host> next
  QUESTION 1 of 1: How many bones does an adult have?
  The answer is somewhere in 1 to 1000.
  ann> guess 150 240
  Sealed: 150 to 240, worth up to 369.
  bo> guess 230 300
  Sealed: 230 to 300, worth up to 429.
  host> next
  host> next
  HINT 1 of 1: A newborn has about 270.
  piece  owner  range                                 worth  price
      1  ann    150 to 240  ###############.........    369      -
      2  bo     230 to 300  ............############    429      -
  It's ann's turn.
  ann> cut 1 200
  ann cuts: piece 3 (150 to 200, worth 512) and piece 4 (201 to 240, worth 574).
  ann> offer 4 250
  bo> buy 4 250
  bo buys piece 4 (201 to 240, worth 574) from ann for 250.
  ann> done
  bo> cut 4 220
  bo cuts: piece 5 (201 to 220, worth 734) and piece 6 (221 to 240, worth 734).
  ann> bid 6 100
  ann bids 100 for 221 to 240 (worth 734) of bo's piece 6. To take it: `accept 1 100`.
  bo> accept 1 100
  bo> done
  host> next
  THE ANSWER IS 206.
  bo wins 734 for 201 to 220 (worth 734, no rival).
  Coins:
     1. bo                1,084
     2. ann                 650
  """

test "the short game in README.md runs as it's shown" {
  with_server(() => {
    var reply = ""
    for line in short_game.lines() {
      (sender, command) = line.cut_text("> ")
      if command is some(sent) {
        catch_up(["ann", "bo"])
        reply = send(sender, sent)
        expect not reply.contains("No: ")
      } else {
        expect reply.lines().has(line)
      }
    }
  })
}

test "a shutdown doesn't wait for an idle client" {
  with_server(() => {
    _ = send("host", "host pub")
    since = checkpoint()
    send_sigterm()
    expect since.exit_codes() == [0]
    expect checkpoint().at - since.at < 1000
  })
}
