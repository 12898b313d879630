// What `help` lists, and for whom.
import server/scenarios
import ../main { with_server }
import ./helpers { load_bones, open_pub, receive, regulars, send, start_trading }

with scenarios

test "help lists the commands for whoever asks" {
  with_server(() => {
    expect receive("stranger").starts_with("THE NARROWEST ANSWER\n  host ROOM")
    _ = open_pub(["ann"])
    for client, verb in Map.of_pairs([("stranger", "join"), ("host", "next"), ("ann", "cut")]) {
      help = send(client, "help")
      expect ["join", "next", "cut"].filter(word => help.contains("\n  {word} ")) == [verb]
    }
  })
}

test "only the host has the commands for seats, or sees them in `help`" {
  with_server(() => {
    _ = load_bones()
    (line, form) = each(("remove bo", "remove NAME"), ("lock", "lock"), ("unlock", "unlock"))
    expect send("host", "help").contains("\n  {form} ")
    for name in ["ann", "di"] {
      expect send(name, line) == "No: only the host can do that.\n"
    }

    expect send("eve", line).ends_with("No: you aren't in a room yet.\n")
    for name in regulars { expect receive(name) == "" }
    for name in ["ann", "di", "eve"] { expect not send(name, "help").contains("\n  {form} ") }
    expect send("eve", "join pub eve").contains("Welcome, eve.")
  })
}

test "only the players' `help` lists the commands for bids" {
  with_server(() => {
    _ = load_bones()
    form = each("bid PIECE PRICE", "unbid BID", "accept BID PRICE")
    for name in ["host", "ann", "di", "stranger"] {
      expect send(name, "help").contains("\n  {form} ") == (name == "ann")
    }
  })
}

test "only the players' `help` lists `undo`" {
  with_server(() => {
    _ = load_bones()
    for name in ["host", "ann", "di", "stranger"] {
      expect send(name, "help").contains("\n  undo ") == (name == "ann")
    }
  })
}

test "`help` ignores an extra word, but `quit` and `done` refuse one" {
  with_server(() => {
    _ = start_trading()
    expect send("ann", "help me") == send("ann", "help")
    for verb in ["quit", "done"] {
      expect send("ann", "{verb} now") == "No: write it as: {verb}\n"
    }

    expect send("ann", "board").ends_with("\nIt's ann's turn.\n")
  })
}
