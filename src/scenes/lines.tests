// How lines are read.
import server/scenarios { wait }
import ../main { with_server }
import ./helpers {
  is_closed_by, last_words, open_pub, receive, removed, replaced, send, send_part, start_trading,
}

with scenarios

test "nonsense closes a stranger's connection, but not a member's" {
  with_server(() => {
    _ = open_pub(["ann"])
    nonsense = each("dance", "x".repeat(3000), "help \u{1b}[2J")
    expect is_closed_by("stranger", nonsense)
    expect send("ann", nonsense).starts_with("No: ")
    expect send("ann", "scores").starts_with("Coins:")
  })
}

// ## Over-long lines

const too_long = "No: that line is too long.\n"

test "a line may have 2,000 bytes, and no part of a longer one is obeyed" {
  with_server(() => {
    _ = open_pub([])
    expect send("host", "scores".pad_start(2000)) == "Coins: nobody yet.\n"
    expect send("host", "scores".pad_start(each(2001, 2006, 9000)))
      == "No: that line is too long.\n"
  })
}

test "a line's CR and LF may arrive apart, and each over-long line of a batch is refused once" {
  with_server(() => {
    _ = open_pub([])
    expect send_part("host", "{" ".repeat(1994)}scores\r") == ""
    wait(1s)
    expect send_part("host", "\n") == "Coins: nobody yet.\n"
    expect send("host", "{"x".repeat(5000)}\n".repeat(2) + "scores")
      == "{too_long}{too_long}Coins: nobody yet.\n"
  })
}

test "a stranger's over-long line is refused at its newline, and nothing after it is obeyed" {
  with_server(() => {
    _ = receive("stranger")
    expect send_part("stranger", "x".repeat(2002)) == ""
    expect last_words("stranger", "\nhost club\n")
      == "{too_long}Goodbye. Connect again to start over.\n"
    expect send("di", "watch club di").ends_with("No: there's no room with that name.\n")
  })
}

// ## Unfinished lines

test "a member partway through an over-long line still hears the room, and can be disconnected" {
  size = each(2002, 100_000)
  with_server(() => {
    resumes = start_trading()
    for name in ["ann", "bo", "di"] { expect send_part(name, "x".repeat(size)) == "" }

    _ = send("host", "remove di")
    expect last_words("di") == removed
    _ = send("host", "skip ann")
    expect receive("bo").contains("It's bo's turn.\n")
    _ = send("new", resumes["ann"])
    expect last_words("ann") is some(words) and words.ends_with(replaced)

    expect send("bo", " done") == "ann is back.\n{too_long}"
    expect send("bo", "board").ends_with("It's bo's turn.\n")
    expect send("bo", "done").starts_with("bo is done.")
  })
}

// Each line is some spaces and then `scores`, so any tail of it would be obeyed if it were read.
table Padding | size: Int {
  one_space   | 1
  half        | 997
  just_fits   | 1994
  limit       | 2000
  over        | 2002
  huge        | 70_000
}

type Typing = pad(Padding) | finish(has_cr: Bool)

test "however a member's lines arrive, they hear all the news, and each line gets one reply" (
  steps: [Typing; 6],
  is_removed: Bool,
) {
  with_server(() => {
    resume = open_pub(["ann"])["ann"]
    var size = 0
    for at, step in steps {
      match step {
        :pad(padding) => {
          expect send_part("ann", " ".repeat(padding.size)) == ""
          size += padding.size
        }
        :finish(has_cr) => {
          reply = send("ann", if has_cr { "scores\r" } else { "scores" })
          expect reply == if size + 6 > 2000 { too_long } else { send("ann", "scores") }
          size = 0
        }
      }

      _ = send("s{at}", "watch pub s{at}")
      expect receive("ann") == "s{at} joins as a spectator.\n"
    }

    if is_removed {
      _ = send("host", "remove ann")
      expect last_words("ann") == removed
    } else {
      _ = send("new", resume)
      expect last_words("ann") is some(words) and words.ends_with(replaced)
    }
  })
}

test "an unfinished line neither keeps a silent stranger nor loses a silent member" {
  size = each(1500, 2002)
  with_server(() => {
    _ = open_pub(["ann"])
    for name in ["ann", "stranger"] { _ = send_part(name, "x".repeat(size)) }
    wait(6m)
    expect receive("stranger") == "You didn't enter a room in time. Goodbye.\n"
    expect send("ann", "\nscores").contains("Coins:")
  })
}

// ## Byte-order marks

const mark = "\u{feff}"

test "a quiz file may begin with a byte-order mark, which counts toward its line's size" {
  with_server(() => {
    _ = open_pub([])
    expect send("host", "{mark}question Bones? | 1 1000 | 206 | Even\r")
      == "Loaded question 1: Bones?\n"
    for line in ["# round two", ""] { expect send("host", "{mark}{line}") == "" }
    expect send("host", "{mark}nonsense") == "No: that isn't a command. `help` lists them.\n"

    question = "question Long? | 1 9 | 5 | Odd"
    ending = each("", "\r")
    expect send("host", "{mark}{question.pad_end(1997, '!')}{ending}")
      == "Loaded question 2: Long?\n"
    expect send("host", "{mark}{question.pad_end(1998, '!')}{ending}")
      == "No: that line is too long.\n"
  })
}

test "a connection's first bytes may be a byte-order mark" {
  with_server(() => {
    expect send("host", "{mark}host pub").contains("You're the host.")
    expect send("ann", "{mark}join pub ann").contains("Welcome, ann.")
    expect receive("host") == "ann joins as a player.\n"
  })
}
