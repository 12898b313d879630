// Opening and entering a room, and how long it stays open.
import tasks
import server/scenarios { close, wait }
import ../main { with_server }
import ../refusals { Refusal }
import ./helpers { enter, open_pub, send }

with scenarios

test "a refused entrance leaves the client outside" {
  with_server(() => {
    _ = open_pub(["ann"])
    expect send("cy", "join club cy").ends_with("No: there's no room with that name.\n")
    expect send("cy", "join pub {each("ANN", "host")}")
      == "No: {Refusal.name_taken.explanation()}\n"
    expect send("cy", "scores") == "No: you aren't in a room yet.\n"
    expect send("ann", "host club") == "No: you're already in a room.\n"
  })
}

test "of the hosts who open the same room at once, one gets it" {
  with_server(() => {
    replies = simulate(only: [], () => tasks.map_index(3, i => send("host-{i}", "host pub")))
    expect replies.count(reply => reply.contains("You're the host.")) == 1
    expect replies.count(reply => reply.contains("No: there's already a room")) == 2
  })
}

// ## Closing

test "a room stays open while any one member is connected" {
  with_server(() => {
    _ = open_pub(["ann", "di"])
    members: List<Str> = ["host", "ann", "di"]
    last = members[each(0..3)]
    for member in members {
      if member != last { close(member) }
    }

    wait(2h, jumps: 10)
    expect send(last, "scores").contains("Coins:")
  })
}

test "a room closes an hour after its last client leaves, and no sooner" {
  with_server(() => {
    resume = enter("host", "host pub")
    close("host")
    wait(55m, jumps: 10)
    expect send("host", resume).contains("host is back.")

    wait(2h, jumps: 10)
    expect send("host", "scores") == "Coins: nobody yet.\n"
    close("host")
    wait(70m, jumps: 10)
    expect send("host", resume).ends_with("No: there's no room with that name.\n")
  })
}

test "a refused entrance doesn't keep a deserted room open" {
  with_server(() => {
    _ = open_pub([])
    close("host")
    wait(55m, jumps: 10)
    expect send("cy", each("join pub host", "host pub", "resume pub 00")).contains("No: ")
    close("cy")
    wait(10m, jumps: 10)
    expect send("di", "watch pub di").ends_with("No: there's no room with that name.\n")
  })
}
