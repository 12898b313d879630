// The host's commands for who has a seat.
import tasks
import server/scenarios { close }
import ../main { with_server }
import ../refusals { Refusal }
import ./helpers {
  ask_bones, bones, catch_up, enter, last_words, load_bones, receive, regulars, removed, send,
  standings,
}

with scenarios

// ## Locking

test "a locked room lets in no newcomer, but its members can resume" {
  with_server(() => {
    resumes = load_bones()
    for _ in 0..2 { expect send("host", "lock") == "The room is locked.\n" }
    _ = receive("eve")
    for line in ["join pub eve", "watch pub eve", "join pub ann"] {
      expect send("eve", line) == "No: the host has locked the room.\n"
    }

    for name in regulars { expect receive(name) == "" }
    close("ann")
    expect send("ann", resumes["ann"]).contains("ann is back.")

    catch_up()
    for _ in 0..2 { expect send("host", "unlock") == "The room is unlocked.\n" }
    for name in regulars { expect receive(name) == "" }
    expect send("eve", "watch pub eve").contains("Welcome, eve.")
  })
}

test "a lock lasts as the quiz moves on and the host comes and goes, and is one room's alone" {
  with_server(() => {
    resumes = load_bones()
    _ = send("host", "lock\nnext")
    close("host")
    _ = send("host", resumes["host"])
    expect send("eve", "{each("join", "watch")} pub eve")
      .ends_with("No: the host has locked the room.\n")

    _ = send("other", "host club")
    expect send("eve", "join club eve").contains("Welcome, eve.")
  })
}

// ## Removing

test "a removed player is disconnected, everyone is told, and the quiz goes on without them" {
  with_server(() => {
    _ = load_bones()
    expect send("host", "remove BO") == "bo has been removed.\n"
    expect last_words("bo") == removed
    for name in ["ann", "cy", "di"] { expect receive(name) == "bo has been removed.\n" }
    expect standings() == "Coins: 1. ann 500 1. cy 500 Spectators' points: 1. di 0"
    expect send("host", "next").ends_with("\nWaiting for ann, cy.\n")
  })
}

test "whoever takes a removed player's name is a newcomer, in the last seat" {
  with_server(() => {
    resumes = load_bones()
    _ = send("host", "remove bo")
    expect enter("new", "join pub bo") != resumes["bo"]
    expect send("thief", resumes["bo"]).contains("No: that key isn't for this room.\n")
    expect send("new", "scores").contains("1. bo                  500")

    _ = send("host", "next")
    players: List<Str> = ["ann", "cy", "new"]
    for player in players { _ = send(player, "guess 206") }
    _ = send("host", "next\nnext")
    for player in players { _ = send(player, "done") }
    expect receive("di").lines().filter_map(line => line.cut_text("It's ").1)
      == ["ann's turn.", "cy's turn.", "bo's turn."]
  })
}

test "removing someone who has hung up frees their seat" {
  with_server(() => {
    _ = load_bones()
    for ghost in 0..9 {
      _ = send("ghost", "join pub ghost-{ghost}")
      close("ghost")
    }

    expect send("eve", "join pub eve").ends_with("No: there's no seat left.\n")
    expect send("host", "remove ghost-4").ends_with("\nghost-4 has been removed.\n")
    expect send("eve", "join pub eve").contains("Welcome, eve.")
  })
}

test "the host can't remove themselves, a stranger, or a player during a question" {
  with_server(() => {
    _ = load_bones()
    expect send("host", "remove host") == "No: the host can't be removed.\n"
    expect send("host", "remove zed") == "No: nobody in the room has that name.\n"
    expect send("host", "remove") == "No: write it as: remove NAME\n"

    refusal = "No: a player can't be removed while a question is open.\n"
    _ = send("host", "next")
    expect send("host", "remove bo") == refusal
    expect send("host", "board").ends_with("\nWaiting for ann, bo, cy.\n")
    _ = send("bo", "guess 206")
    for step in ["skip", "next", "skip bo", "next", "skip bo"] {
      _ = send("host", step)
      expect send("host", "remove {each("ann", "bo")}") == refusal
    }

    expect send("bo", "scores").contains("Coins:")
  })
}

test "a spectator's guess goes with them, and only the host is told" {
  with_server(() => {
    _ = load_bones()
    _ = send("eve", "watch pub eve")
    _ = send("host", "next")
    _ = send("di", "guess 206")
    catch_up()
    _ = receive("eve")
    expect send("host", "remove di") == "di has been removed.\n"
    expect last_words("di") == removed
    for name in ["ann", "bo", "cy", "eve"] { expect receive(name) == "" }

    if each(true, false) { expect send("new", "watch pub di").contains("Welcome, di.") }
    news = send("host", "skip\nnext\nnext\nnext")
    expect news.contains("THE ANSWER IS 206.") and not news.contains("Spectators")
    _ = send("new", "watch pub di")
    expect standings().ends_with("Spectators' points: 1. eve 0 1. di 0")
  })
}

test "a player who is removed between questions leaves the others' coins, and the seats close up" {
  with_server(() => {
    _ = ask_bones()
    for (player, range) in [("ann", "201 210"), ("bo", "206"), ("cy", "1 100")] {
      _ = send(player, "guess {range}")
    }

    _ = send(
      "host",
      "next\nnext\nskip ann\nskip bo\nskip cy\nnext\nskip bo\nskip cy\nskip ann\nnext",
    )
    expect standings().starts_with("Coins: 1. bo 1,000 2. ann 926 3. cy 500 Spectators")
    expect send("host", "remove bo") == "bo has been removed.\n"
    expect standings().starts_with("Coins: 1. ann 926 2. cy 500 Spectators")
    expect send("new", "join pub bo")
      .ends_with("No: the quiz has started, so you can only `watch`.\n")

    _ = send("host", "{bones}\nnext")
    for player in ["ann", "cy"] { _ = send(player, "guess 206") }
    expect send("host", "next\nnext").ends_with("\nIt's cy's turn.\n")
  })
}

test "a room with no player left asks no question, and still shows its board" {
  (asked, board) = each(
    (0, "The host's `next` asks a question.\n"),
    (1, "The host's `next` asks a question.\n"),
    (2, "THE END, unless the host loads more.\n"),
  )
  with_server(() => {
    resumes = load_bones()
    _ = send("host", bones)
    _ = send("host", "next\nskip\nnext\nnext\nnext\n".repeat(asked))
    _ = send("host", "remove ann\nremove bo\nremove cy")
    expect send("host", "board") == board
    expect send("eve", "watch pub eve").ends_with(board)
    expect send("new", resumes["di"]).ends_with(board)
    expect standings().contains("Coins: nobody yet. Spectators")

    _ = send("host", bones)
    expect send("host", "next") == "No: {Refusal.no_players.explanation()}\n"
  })
}

test "a member who resumes just as they're removed is left with no connection" {
  with_server(() => {
    resumes = load_bones()
    lines: List<(Text, Text)> = [("host", "remove bo"), ("new", resumes["bo"]), ("bo", "scores")]
    _ = simulate(only: [], () => tasks.map(lines, ((client, line)) => send(client, line)))
    for client in ["bo", "new"] {
      _ = receive(client)
      expect send(client, "scores").ends_with("No: you aren't in a room yet.\n")
    }

    expect receive("ann").trim_prefix("bo is back.\n") == "bo has been removed.\n"
  })
}

test "of those who ask for a name just as the host frees it, one gets it" {
  with_server(() => {
    _ = load_bones()
    lines: List<(Text, Text)> = [
      ("host", "remove bo"),
      ("first", "join pub bo"),
      ("second", "watch pub bo"),
    ]
    replies = simulate(only: [], () => tasks.map(lines, ((client, line)) => send(client, line)))
    late_reply = send("late", "join pub bo")
    expect (replies + [late_reply]).count(reply => reply.contains("Welcome, bo.")) == 1
    expect standings().count(". bo ") == 1
    expect last_words("bo") == removed
  })
}
