// Coming, going and coming back.
import tasks
import server/scenarios { close, wait }
import ../main { with_server }
import ./helpers { bones, enter, is_closed_by, last_words, open_pub, receive, replaced, send }

with scenarios

test "a room hears who comes and goes, and another room doesn't" {
  with_server(() => {
    _ = send("other", "host club")
    _ = open_pub(["ann", "bo"])
    close("bo")
    expect receive("ann") == "bo joins as a player.\nbo has left.\n"
    expect is_closed_by("ann", "quit")
    expect receive("host").ends_with("ann has left.\n")
    expect send("other", "scores") == "Coins: nobody yet.\n"
  })
}

test "a silent stranger is sent away after five minutes, and a silent member isn't" {
  with_server(() => {
    _ = open_pub(["ann"])
    _ = receive("stranger")
    wait(6m)
    expect receive("stranger") == "You didn't enter a room in time. Goodbye.\n"
    expect send("ann", "scores").starts_with("Coins:")
  })
}

test "a member who stops reading is dropped, while one who keeps up gets every line" {
  with_server(() => {
    _ = open_pub(["ann", "bo"])
    round = "question {"x".repeat(1900)} | 1 9 | 5 | Odd\nnext\nskip\nnext\nnext\n"

    // Bo reads nothing, and each of the others is sent over 400 KB.
    for _ in 0..20 {
      expect send("host", round.repeat(10)).count("THE ANSWER IS 5.") == 10
      expect receive("ann").count("THE ANSWER IS 5.") == 10
    }

    expect last_words("bo") is some(backlog) and backlog.ends_with("\nYou fell too far behind.\n")
    expect receive("ann") == "bo has left.\n"
  })
}

// ## Keys

test "a player who is cut off comes back to their pieces and their turn" {
  with_server(() => {
    resume = open_pub(["ann"])["ann"]
    _ = send("host", "{bones}\nnext")
    _ = send("ann", "guess 101 300")
    _ = send("host", "next\nnext")
    close("ann")

    expect is_closed_by("thief", "resume pub {"0".repeat(32)}")
    expect send("ann", resume).contains("Your turn, with 500 coins")
    expect send("ann", "cut 1 200").starts_with("ann cuts")
    expect not receive("host").contains(resume)
  })
}

test "a key gets back its own place and role, and the old connection loses them" {
  with_server(() => {
    places: List<(Str, Str, Str)> = [
      ("host", "host pub", "next"),
      ("ann", "join pub ann", "cut"),
      ("bo", "join pub bo", "cut"),
      ("di", "watch pub di", "guess"),
    ]
    resumes = places.map(((name, line, _)) => enter(name, line))
    at = each(0..4)
    (name, _, verb) = places[at]
    expect send("new", resumes[at]).contains("\n{name} is back.\n")
    help = send("new", "help")
    expect ["next", "cut", "guess"].first_where(word => help.contains("\n  {word} ")) == verb
    expect last_words(name) is some(words) and words.ends_with(replaced)
    expect send(name, "scores").ends_with("No: you aren't in a room yet.\n")
  })
}

test "a member can't use a key to take a second seat" {
  with_server(() => {
    resumes = [enter("host", "host pub"), enter("other", "host club"), enter("ann", "join pub ann")]
    expect send("ann", resumes[each(0..3)]) == "No: you're already in a room.\n"
    expect send("ann", bones) == "No: only the host can do that.\n"
    expect receive("host") == "ann joins as a player.\n" and receive("other") == ""
  })
}

test "a key is no good in part, in another room, or once its room has closed" {
  with_server(() => {
    stale = enter("host", "host pub")
    close("host")
    wait(70m, jumps: 10)
    resume = enter("host", "host pub")
    elsewhere = enter("other", "host club").replace("club", "pub")
    for line in [stale, elsewhere, resume.first_bytes(resume.size - 1), "{resume}0"] {
      expect send("thief", line)
        .ends_with("No: that key isn't for this room.\nGoodbye. Connect again to start over.\n")
      close("thief")
    }

    expect send("host", "scores") == "Coins: nobody yet.\n"
  })
}

test "of the connections that resume one place at once, only one stays" {
  with_server(() => {
    resume = enter("host-0", "host pub")
    _ = simulate(only: [], () => tasks.map_index(2, i => send("host-{i + 1}", resume)))
    loaded = List.filled_by(3, i => send("host-{i}", bones).contains("Loaded question 1"))
    expect not loaded[0] and loaded[1] != loaded[2]
  })
}
