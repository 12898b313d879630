// Runs the built server with 128 MB, and has a stranger fill far more rooms with questions than
// fit, and leave them. Just the oldest of those have to give way, and nobody else may notice.
import net
import ./support/harness { Client, connect, enter }

const abandoned = 600

fn load_questions(edit host: Client, count: Int) {
  for _ in 0..count {
    _ = host.ask("question Long? | 1 9 | 5 | Odd".pad_end(2000, '!'), "Loaded")
  }
}

// A wrong key tells whether a room is open, and leaves it as it was.
fn is_open(room: Str) -> Bool {
  var client = connect()
  client.ask("resume {room} 00", "No:") == "No: that key isn't for this room."
}

// `others` are two more players and a spectator. `resume` gets the host's place back.
unique type Game { host: Client, resume: Text, ann: Client, others: List<Client> }

// It's Ann's turn after the first hint.
fn start_game(room: Str) -> Game {
  var host = connect()
  resume = host.enter("host {room}")
  var ann = enter("join {room} ann"), bo = enter("join {room} bo")
  cy = enter("join {room} cy")
  di = enter("watch {room} di")
  _ = host.ask("question Bones? | 1 1000 | 206 | Even | Over 100\nnext", "QUESTION")
  _ = ann.ask("guess 150 240", "Sealed")
  _ = bo.ask("guess 190 230", "Sealed")
  _ = host.ask("skip\nnext", "It's ann's turn.")
  Game { host, resume, ann, others: [bo, cy, di] }
}

fn Game.pause(edit self) {
  @host.leave()
  @ann.leave()
  for edit other in @others { other.leave() }
}

// The news that waits for spectators who don't read takes memory too, though no question is loaded.
fn play_to_stalled_spectators() {
  var host = enter("host club"), ann = enter("join club ann"), spectators = List<net.Conn>()
  for _ in 0..4 {
    _ = host.ask("question One? | 1 9 | 5{" | Odd".repeat(8)}", "Loaded")
  }

  for seat in 0..80 {
    spectator = harness.open_socket()
    _ = Net.write(spectator, "watch club s{seat}\n" + "help\n".repeat(4000))
    _ = host.wait_for("s{seat} joins")
    spectators.push(spectator)
  }

  for _ in 0..4 {
    _ = host.ask("next", "QUESTION")
    _ = ann.ask("guess 5", "Sealed")
    _ = host.ask("next", "THE RANGES")
    for _ in 0..8 {
      _ = host.ask("next", "HINT")
      _ = ann.ask("offer 1 1\n".repeat(120) + "done", "ann is done.")
    }

    _ = host.ask("next", "THE ANSWER")
  }
}

fn main() {
  server = harness.start_server(memory: "128M")
  var live = start_game("pub"), paused = start_game("paused")
  paused.pause()
  for number in 0..abandoned {
    var stranger = enter("host r{number}")
    load_questions(edit stranger, 100)
    stranger.leave()
  }

  load_questions(edit live.host, 20)
  for line in ["watch pub ed", "host new"] { _ = enter(line) }

  // 300 of these rooms have 60 MB of questions, so there's no need to close the newest 300.
  are_open = List.filled_by(abandoned, number => is_open("r{number}"))
  if are_open[0] or not are_open.is_sorted() { panic("the oldest rooms didn't give way first") }
  if not are_open[abandoned - 300] { panic("too many rooms gave way") }

  play_to_stalled_spectators()
  var host = connect()
  _ = host.ask(paused.resume, "It's ann's turn.")
  _ = live.ann.ask("done", "ann is done.")
  _ = take server  // That kills it.
}
