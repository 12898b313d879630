// The course of a question, from loading it to paying for its answer.
import tasks
import server/scenarios
import ../main { with_server }
import ./helpers {
  ask_bones, bones, catch_up, expect_news, open_pub, receive, send, standings, start_trading,
}

with scenarios

// ## Loading and guessing

test "only the host loads questions, up to a hundred, and nobody else sees them" {
  with_server(() => {
    _ = open_pub(["ann"])
    replies = send("host", "# A file may have comments.\n\n" + "{bones}\n".repeat(101))
    expect replies.contains("Loaded question 100: Bones?\nNo: the room is full")
    expect send("ann", bones) == "No: only the host can do that.\n"
  })
}

const sample_quiz: [u8] = embed "../../quizzes/sample.txt"

test "the sample quiz loads" {
  with_server(() => {
    _ = open_pub([])
    replies = send("host", sample_quiz.utf8_lossy()).lines().map(line => line.starts_with("Loaded"))
    expect replies == List.filled(5, true)
  })
}

test "ranges are private until the host shows them together" {
  with_server(() => {
    _ = ask_bones(["ann", "bo"])
    expect send("ann", "guess 151 250") == """
      Sealed: 151 to 250, worth up to 347.
      ann has guessed. Waiting for bo.

      """
    expect receive("bo") == "ann has guessed. Waiting for bo.\n"
    expect not send("bo", "board").contains("151")
    expect send("bo", "next") == "No: only the host can do that.\n"
    expect send("host", "guess 206").ends_with("No: you know the answer.\n")

    _ = send("bo", "guess 201 to 210")
    _ = send("host", "next")
    expect receive("bo") == """

      THE RANGES
      piece  owner  range                                 worth  price
          1  ann    151 to 250  ########################    347      -
          2  bo     201 to 210  ............###.........    853      -
      The host's `next` gives a hint.

      """
  })
}

test "only its sender hears of a refusal" {
  with_server(() => {
    _ = ask_bones(["ann", "bo"])
    for line in [
      "guess 1 500", "guess 0 5", "guess 9 5", "gues 1 5", "cut 1 5", "buy 1 5", "next",
    ] {
      expect send("ann", line).starts_with("No: ")
    }

    expect receive("bo") == "" and receive("host") == ""
  })
}

// ## Turns and offers

test "nobody but the host can end another player's turn" {
  with_server(() => {
    _ = start_trading()
    expect send(each("bo", "di"), "skip ann").ends_with("No: only the host can do that.\n")
    expect send("bo", "done").ends_with("No: it isn't your turn.\n")
    expect send("ann", "cut 1 200").contains("ann cuts")
  })
}

test "a piece that isn't for sale may be withdrawn" {
  with_server(() => {
    _ = start_trading()
    expect_news("ann", "withdraw 1", "ann takes piece 1 off sale.")
  })
}

test "of the players who buy a piece at once, one gets it and only that one pays" {
  with_server(() => {
    buyers: List<Str> = ["bo", "cy", "ed"]
    _ = start_trading(["ann", "bo", "cy", "ed"])
    _ = send("ann", "offer 1 90")
    for buyer in buyers { _ = receive(buyer) }
    replies = simulate(only: [], () => tasks.map(buyers, buyer => send(buyer, "buy 1 90")))

    scores = send("host", "scores")
    expect replies.count(reply => reply.contains("No: that piece isn't for sale.")) == 2
    expect scores.contains("ann                 590")
    for at, buyer in buyers {
      coins = if replies[at].contains("{buyer} buys piece 1") { 410 } else { 500 }
      expect scores.contains("{buyer}                  {coins}")
    }
  })
}

// ## The answer

test "a piece is cut, sold and paid for" {
  with_server(() => {
    _ = ask_bones(["ann", "bo"])
    _ = send("ann", "guess 101 300")
    _ = send("host", "skip\nnext")
    _ = receive("bo")
    _ = send("ann", "cut 1 200\noffer 3 90\ndone")
    expect receive("bo") == """
      ann cuts: piece 2 (101 to 200, worth 347) and piece 3 (201 to 300, worth 347).
      ann offers piece 3 (201 to 300, worth 347). To take it: `buy 3 90`.
      ann is done. Last call to buy. The host's `next` gives a hint.

      """
    expect send("bo", "buy 3 90") == "bo buys piece 3 (201 to 300, worth 347) from ann for 90.\n"
    _ = send("host", "next")
    expect receive("bo").contains("It's bo's turn.\nYour turn, with 410 coins")
    _ = send("bo", "cut 3 210\ndone")
    _ = send("host", "skip ann")
    expect send("host", "next") == """

      THE ANSWER IS 206.
      bo wins 853 for 201 to 210 (worth 853, no rival).
      Coins:
         1. bo                1,263
         2. ann                 590
      THE END, unless the host loads more. First place: bo.

      """
  })
}

test "rivals are told the prizes that they're paid, and can share first place" {
  with_server(() => {
    _ = ask_bones(["ann", "bo", "cy"])
    _ = send("ann", "guess 197 206")
    _ = send("bo", "guess 206 215")
    _ = send("cy", "guess 101 300")
    _ = send("host", "next\nnext\nskip ann\nskip bo\nskip cy\nnext\nskip bo\nskip cy\nskip ann")
    expect send("host", "next") == """

      THE ANSWER IS 206.
      ann wins 284 for 197 to 206 (worth 853, 2 rivals).
      bo wins 284 for 206 to 215 (worth 853, 2 rivals).
      cy wins 69 for 101 to 300 (worth 209, 2 rivals).
      Coins:
         1. ann                 784
         1. bo                  784
         3. cy                  569
      THE END, unless the host loads more. First place: ann, bo.

      """
  })
}

test "numbers below zero are guessed, cut and paid for like any others" {
  with_server(() => {
    _ = open_pub(["ann", "bo"])
    _ = send("host", "question Debt? | -20,000 19,999 | -10,000 | Round\nnext")
    expect send("host", "skip bo") == "No: write it as: skip\n"
    _ = receive("ann")
    expect send("ann", "guess -12,000 to -2000")
      == "No: your range can cover at most 10,000 of the numbers.\n"
    expect send("ann", "guess -12,000 to -2001")
      .starts_with("Sealed: -12,000 to -2001, worth up to 173.\n")
    _ = send("host", "skip\nnext")
    _ = send("bo", "bid 1 100 -12,000 -10,000")
    catch_up()

    news = """
      ann cuts: piece 2 (-12,000 to -10,000, worth 512) and piece 3 (-9999 to -2001, worth 208).
      bo buys piece 2 (-12,000 to -10,000, worth 512) from ann for 100.

      """
    expect send("ann", "accept 1 100") == news
    for name in ["host", "bo"] { expect receive(name) == news }
    for name in ["ann", "bo"] { _ = send(name, "done") }
    _ = send("host", "next")
    expect standings() == "Coins: 1. bo 912 2. ann 600"
  })
}

// ## Spectators

test "a latecomer watches, and guesses for points but can't trade" {
  with_server(() => {
    _ = ask_bones(["ann"])
    _ = send("ann", "guess 101 300")
    _ = send("host", "skip\nnext")
    _ = send("ann", "offer 1 0")
    expect send("cy", "join pub cy").ends_with("so you can only `watch`.\n")
    expect send("cy", "watch pub cy").contains("HINT 1 of 2: Even")
    expect send("cy", "buy 1 0") == "No: only a player can do that.\n"
    expect send("cy", "guess 0 5") == "No: that has to be within 1 to 1000.\n"
    expect send("cy", "guess 206") == "Sealed: 206, for 500 points.\n"
    expect receive("ann") == "cy joins as a spectator.\n"

    news = send("host", "skip ann\nnext\nskip ann\nnext")
    expect news.contains("ann wins 209 for 101 to 300 (worth 209, no rival).")
    expect news.contains("Spectators: 1 of 1 right. cy scores 500 for 206.")
    expect not news.contains("Your guess")
    expect receive("cy").contains("Your guess of 206 scores 500. Your total is 500.")
    expect send("cy", "scores").ends_with("Spectators' points:\n   1. cy                  500\n")
    expect send("cy", "guess 206") == "No: no question is open.\n"
  })
}

test "the best three spectators are named, even if no player guessed" {
  with_server(() => {
    _ = open_pub(["ann"])
    _ = send("host", "question Bones? | 1 1000 | 206 | Even\nnext")
    for (name, range) in [
      ("di", "1 to 1000"),
      ("ed", "201 to 210"),
      ("flo", "206"),
      ("gus", "101 to 300"),
      ("hal", "207"),
    ] {
      _ = send(name, "watch pub {name}\nguess {range}")
    }

    expect send("host", "skip").contains("\nNobody holds a piece.\n")
    answer = send("host", "next\nnext").lines().map(line => "{line}")
    expect answer.has("No piece held it.")
    expect answer.has(
      "Spectators: 4 of 5 right. flo scores 1000 for 206. ed scores 853 for 201 to 210. "
        + "gus scores 209 for 101 to 300."
    )
    expect standings().ends_with(" 4. di 50 5. hal 0")
  })
}
