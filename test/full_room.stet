// Fills a room of the built server over real sockets: 12 players, 200 spectators, and 100 questions
// with the longest lines, the widest bounds and the most hints. It then plays the first few, with a
// cut in every turn and as many bids as can stand at once, and removes everyone. In the last hint's
// turns, each player first uses all their undos.
import exec
import unix
import ./support/harness { Client, enter }

const questions_played = 3
const limit = 1_000_000_000_000_000

// Each player's range starts at the answer, which is 0. Each cut halves the piece that holds it.
fn play_question(edit host: Client, edit players: [Client], edit spectators: [Client]) {
  _ = host.ask("next", "QUESTION")
  for edit spectator in spectators { _ = spectator.ask("guess {-limit} {limit}", "Sealed") }

  for edit player in players { _ = player.ask("guess 0 {limit / 2}", "Sealed") }

  host.send("next")
  var pieces = List.filled_by(12, seat => seat + 1), next_piece = 13
  var owners = Map<Int, Int>()
  for hint in 1..=8 {
    host.send("next")
    for _ in 0..12 {
      turn = wait_for_turn(edit host)
      if hint == 8 {
        for _ in 0..20 {
          players[turn].send("cut {pieces[turn]} {limit >> 10}\nundo")
          pieces[turn] = next_piece + 2
          next_piece += 3
          _ = host.wait_for("p{turn} undoes the cut: piece {pieces[turn]} (0 to ")
        }
      }

      players[turn].send(
        "cut {pieces[turn]} {limit >> (hint + 1)}\noffer {next_piece + 1} {limit}\ndone"
      )
      pieces[turn] = next_piece
      owners[next_piece + 1] = turn
      next_piece += 2
    }

    while not host.wait_for("p").contains("Last call") {}
  }

  fill_bids(edit host, edit players, owners)
  host.send("next")
  for edit player in players { _ = player.wait_for("Spectators: 200 of 200 right.") }
  for edit spectator in spectators { _ = spectator.wait_for("Your guess") }
}

// Each player bids for 20 of the others' pieces. `owners` has the seat that holds each piece.
fn fill_bids(edit host: Client, edit players: [Client], owners: Map<Int, Int>) {
  for seat in 0..12 {
    for id in owners.keys().filter(id => owners[id] != seat).first_items(20) {
      players[seat].send("bid {id} 25")
      _ = host.wait_for("p{seat} bids 25")
    }
  }

  _ = players[0].ask("board", "bid  bidder")
  for number in 1..=240 {
    row = players[0].wait_for("")
    if not row.trim().starts_with("{number} ") { panic("bid {number} is missing: {row}") }
  }
}

// Returns the seat of the next player whose turn is announced.
fn wait_for_turn(edit host: Client) -> Int {
  loop {
    rest = copy host.wait_for("").cut_text("It's p").1 else continue
    return rest.cut('\'').0.to_int() else panic("a player's name has their seat")
  }
}

// Each member is still sending as they're removed, and has to get the farewell all the same.
fn remove_all(edit host: Client, edit members: [Client], prefix: Str) {
  for seat in 0..members.size {
    members[seat].send("# chatter\n".repeat(1000))
    host.send("remove {prefix}{seat}")
    members[seat].send("# chatter\n".repeat(1000))
    _ = host.wait_for("{prefix}{seat} has been removed.")
    _ = members[seat].wait_for("The host has removed you.")
    line = members[seat].read_line() catch :closed { continue }
    panic("a removed member heard: {line}")
  }
}

fn main() {
  server = harness.start_server()
  var host = enter("host pub"), players = List<Client>(), spectators = List<Client>()
  for seat in 0..12 { players.push(enter("join pub p{seat}")) }
  for seat in 0..200 { spectators.push(enter("watch pub s{seat}")) }
  for _ in 0..100 {
    _ = host.ask(
      "question Zero? | {-limit} {limit} | 0{" | hint".repeat(8)}".pad_end(2000, '!'),
      "Loaded",
    )
  }

  for _ in 0..questions_played { play_question(edit host, edit players, edit spectators) }

  // Each correct piece ends as 1/1024 of the bounds, so it's worth 981, and has 11 rivals.
  coins = (500 + questions_played * (981 / 12)).with_commas()
  _ = players[0].ask("scores", "Coins:")
  for _ in 0..12 {
    line = players[0].wait_for("")
    if not line.ends_with(" {coins}") { panic("wrong coins: {line}") }
  }

  host.send("lock")
  remove_all(edit host, edit players, "p")
  remove_all(edit host, edit spectators, "s")
  _ = host.ask("scores", "Coins: nobody yet.")

  // On Windows, :term is a kill.
  stopped = exec.stop(server, :term, 10s)
  if stopped is not :exited(0) and Process.system() is not :windows {
    panic("the server didn't stop cleanly")
  }
}
