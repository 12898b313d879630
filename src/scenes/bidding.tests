// Bids, and the coins that they hold.
import server/scenarios { close }
import ../main { with_server }
import ../ranges { Range }
import ./helpers {
  bid_number, bones, catch_up, expect_news, expect_refusal, race, receive, regulars, send,
  show_ranges, standings, start_trading,
}

with scenarios

// ## Making a bid

test "a player bids for another's piece, from the first hint until the answer" {
  with_server(() => {
    _ = show_ranges()
    expect_refusal("cy", "bid 1 50", :no_hint_yet)
    _ = send("host", "next")
    expect_refusal("cy", "bid 9 50", :no_such_piece)
    expect_refusal("cy", "bid 1 -1", :negative_price)
    expect_refusal("cy", "bid 1 501", :too_few_coins)
    expect_refusal("ann", "bid 1 50", :already_yours)
    for name in ["di", "host"] { expect_refusal(name, "bid 1 50", :players_only) }
    expect_news(
      "cy",
      "bid 2 300",
      "cy bids 300 for 190 to 230 (worth 568) of bo's piece 2. To take it: `accept 1 300`.",
    )
    expect standings().starts_with("Coins: 1. ann 500 1. bo 500 1. cy 500 ")

    _ = send("host", "skip ann\nskip bo\nnext\nskip bo\nskip ann")
    expect bid_number("cy", "bid 1 500") == 2
    _ = send("host", "next")
    expect_refusal("cy", "bid 1 50", :no_question)
    expect_refusal("ann", "accept 2 500", :no_such_bid)

    // The next question's bids are numbered afresh, and no coins are still held.
    _ = send("host", "{bones}\nnext")
    _ = send("ann", "guess 206")
    _ = send("bo", "guess 206")
    _ = send("host", "skip\nnext")
    expect bid_number("cy", "bid 2 500") == 1
  })
}

test "a bid is replaced or taken back, by its bidder alone" {
  with_server(() => {
    _ = start_trading()
    expect bid_number("cy", "bid 2 300") == 1
    expect_news(
      "cy",
      "bid 2 450",
      "cy bids 450 for 190 to 230 (worth 568) of bo's piece 2. To take it: `accept 2 450`.",
    )
    expect_refusal("cy", "bid 2 501", :too_few_coins)
    expect_refusal("cy", "unbid 1", :no_such_bid)
    expect_refusal("bo", "accept 1 300", :no_such_bid)
    expect_refusal("bo", "accept 2 300", :wrong_bid_price(450))
    for name in ["ann", "cy"] { expect_refusal(name, "accept 2 450", :not_your_piece) }
    for name in ["ann", "bo"] { expect_refusal(name, "unbid 2", :not_your_bid) }
    expect_news("cy", "unbid 2", "cy takes back bid 2.")
    expect_refusal("bo", "accept 2 450", :no_such_bid)
    expect bid_number("cy", "bid 1 500") == 3
  })
}

test "held coins can only be used for the piece that they're held for" {
  with_server(() => {
    _ = start_trading()
    expect bid_number("cy", "bid 1 300") == 1
    expect_refusal("cy", "bid 2 201", :coins_are_held(300))
    expect bid_number("cy", "bid 2 200") == 2
    _ = send("ann", "offer 1 301")
    expect_refusal("cy", "buy 1 301", :coins_are_held(200))
    expect_news(
      "ann",
      "offer 1 300",
      "ann offers piece 1 (150 to 240, worth 369). To take it: `buy 1 300`.",
    )
    expect send("cy", "buy 1 300")
      == "cy buys piece 1 (150 to 240, worth 369) from ann for 300.\nYour bid 1 has ended.\n"
    expect_refusal("cy", "unbid 1", :no_such_bid)

    // A bid stands though its bidder has hung up.
    close("cy")
    expect send("bo", "accept 2 200").contains("cy buys piece 2 ")
    _ = receive("host")
    expect standings().starts_with("Coins: 1. ann 800 2. bo 700 3. cy 0 ")
    expect send("host", "board").count("  cy  ") == 2
  })
}

test "a player has 20 bids after each hint, and can still take one back" {
  with_server(() => {
    _ = start_trading()
    expect_refusal("cy", "bid 1 501", :too_few_coins)
    for number in 1..=20 { expect bid_number("cy", "bid 1 10") == number }
    expect_refusal("cy", "bid 1 10", :too_many_bids(20))
    expect_news("cy", "unbid 20", "cy takes back bid 20.")
    expect_refusal("cy", "bid 1 10", :too_many_bids(20))
    expect bid_number("bo", "bid 1 10") == 21

    _ = send("host", "skip ann\nskip bo")
    expect_refusal("cy", "bid 1 10", :too_many_bids(20))
    _ = send("host", "next")
    expect bid_number("cy", "bid 1 10") == 22
  })
}

// ## Accepting a bid

test "a bid for a whole piece is accepted in anyone's turn, and only once" {
  with_server(() => {
    _ = start_trading()
    expect bid_number("cy", "bid 2 300") == 1
    expect_news("bo", "accept 1 300", "cy buys piece 2 (190 to 230, worth 568) from bo for 300.")
    expect standings().starts_with("Coins: 1. bo 800 2. ann 500 3. cy 200 ")
    expect_refusal("bo", "accept 1 300", :no_such_bid)
    expect send("ann", "done") == "ann is done. It's cy's turn.\n"
  })
}

test "an owner may accept a lower bid, which ends their offer and the other bids" {
  with_server(() => {
    _ = start_trading()
    _ = send("ann", "offer 1 50")
    expect bid_number("cy", "bid 1 300") == 1 and bid_number("bo", "bid 1 0") == 2
    news = "bo buys piece 1 (150 to 240, worth 369) from ann for 0.\n"
    expect send("ann", "accept 2 0") == news and receive("bo") == news
    expect receive("cy") == "{news}Your bid 1 has ended.\n"
    expect_refusal("cy", "buy 1 50", :not_for_sale)
    expect_refusal("bo", "accept 1 300", :no_such_bid)
  })
}

test "a player who had no piece at the hint gets a turn by buying one, with the coins that are left" {
  with_server(() => {
    _ = start_trading()
    expect bid_number("cy", "bid 1 499") == 1
    expect send("cy", "board").contains("\nYou have 1 coin free.\n")
    _ = send("ann", "accept 1 499\ndone")
    _ = send("bo", "done")
    expect receive("cy").contains("It's cy's turn.\nYour turn, with 1 coin:")
  })
}

// ## Parts and cuts

test "a part includes one end of its piece, and all of the piece is no part" {
  with_server(() => {
    _ = start_trading()
    for range in ["160 170", "140 200", "150 241", "149 240", "241"] {
      expect_refusal("cy", "bid 1 50 {range}", :bad_part(Range { low: 150, high: 240 }))
    }

    expect bid_number("cy", "bid 2 50 190 230") == 1
    expect_news("bo", "accept 1 50", "cy buys piece 2 (190 to 230, worth 568) from bo for 50.")
  })
}

test "accepting a bid for a part cuts the piece and sells the part, and uses the turn's cut" {
  with_server(() => {
    _ = start_trading()
    expect_news(
      "cy",
      "bid 1 150 201 240",
      "cy bids 150 for 201 to 240 (worth 574) of ann's piece 1. To take it: `accept 1 150`.",
    )
    expect bid_number("bo", "bid 1 200") == 2
    news = """
      ann cuts: piece 3 (150 to 200, worth 512) and piece 4 (201 to 240, worth 574).
      cy buys piece 4 (201 to 240, worth 574) from ann for 150.

      """
    expect send("ann", "accept 1 150") == news
    for name in ["host", "cy", "di"] { expect receive(name) == news }
    expect receive("bo") == "{news}Your bid 2 has ended.\n"
    expect_refusal("ann", "cut 3 170", :already_cut)
    expect_refusal("bo", "bid 3 10 150 160", :no_cut_left("ann"))

    _ = send("host", "skip ann\nskip bo\nskip cy\nnext\nskip bo\nskip cy\nskip ann\nnext")
    expect standings().starts_with("Coins: 1. bo 784 2. ann 650 3. cy 637 ")
  })
}

test "a bid for a part waits for the owner's turn, and ends with it" {
  with_server(() => {
    _ = start_trading()
    expect bid_number("cy", "bid 2 100 190 to 210") == 1
    expect_refusal("bo", "accept 1 100", :part_needs_turn)
    _ = send("ann", "done")
    expect receive("bo")
      .ends_with("190 to 210 (worth 724) of bo's piece 2. To take it: `accept 1 100`.\n")

    catch_up()
    (sender, line) = each(("host", "skip bo"), ("bo", "done"))
    news = send(sender, line)
    for name in regulars {
      heard = if name == sender { news } else { receive(name) }
      expect heard == if name == "cy" { "{news}Your bid 1 has ended.\n" } else { news }
    }

    expect_refusal("cy", "bid 2 100 190 to 210", :no_cut_left("bo"))
    expect bid_number("cy", "bid 2 100") == 2
    _ = send("host", "next")
    board = send("cy", "board")
    expect board.contains("HINT 2 of 2") and not board.contains("bid")
    expect_refusal("bo", "accept 2 100", :no_such_bid)
    expect bid_number("cy", "bid 2 500 230") == 3
    expect send("bo", "accept 3 500")
      .ends_with("cy buys piece 4 (230, worth 1000) from bo for 500.\n")
  })
}

test "a cut ends the bids for its piece, and each bidder alone is told" {
  with_server(() => {
    _ = start_trading()
    expect bid_number("cy", "bid 1 10") == 1 and bid_number("bo", "bid 1 20") == 2
    expect bid_number("cy", "bid 2 30") == 3
    news = "ann cuts: piece 3 (150 to 200, worth 512) and piece 4 (201 to 240, worth 574).\n"
    expect send("ann", "cut 1 200") == news
    for name in ["host", "di"] { expect receive(name) == news }
    expect receive("cy") == "{news}Your bid 1 has ended.\n"
    expect receive("bo") == "{news}Your bid 2 has ended.\n"
    expect send("cy", "board").contains("You have 470 coins free.")
  })
}

test "a cut also ends the bids for parts of the owner's other pieces" {
  with_server(() => {
    _ = start_trading()
    expect bid_number("bo", "bid 1 0") == 1
    _ = send("ann", "accept 1 0\ndone")
    expect bid_number("cy", "bid 1 40 150 160") == 2 and bid_number("cy", "bid 2 60") == 3
    expect bid_number("ann", "bid 1 5") == 4
    news = send("bo", "cut 2 200")
    expect receive("cy") == "{news}Your bid 2 has ended.\nYour bid 3 has ended.\n"
    expect send("cy", "board").contains("You have 500 coins free.")
    expect receive("ann") == news
    expect send("bo", "accept 4 5").starts_with("ann buys piece 1 ")
  })
}

// ## What players are shown

test "the board lists the standing bids, and tells a player how many coins are free" {
  with_server(() => {
    _ = start_trading()
    expect bid_number("cy", "bid 2 300") == 1 and bid_number("bo", "bid 1 0") == 2
    expect send("cy", "board").ends_with("""
      bid  bidder  piece  range       worth  price
        1  cy          2  190 to 230    568    300
        2  bo          1  150 to 240    369      0
      You have 200 coins free.
      It's ann's turn.

      """)
    for name in ["host", "di"] {
      expect send(name, "board").ends_with(" 369      0\nIt's ann's turn.\n")
    }

    _ = send("host", "skip ann\nskip bo\nnext")
    board = send("cy", "board")
    expect not board.contains("bid") and board.contains("\nYou have 500 coins free.\n")
    expect_refusal("bo", "accept 1 300", :no_such_bid)
  })
}

test "a player is shown the bids for their pieces when their turn starts, or they resume in it" {
  with_server(() => {
    resumes = start_trading()
    expect bid_number("bo", "bid 1 70") == 1 and bid_number("cy", "bid 2 100") == 2
    _ = send("ann", "done")
    call = """
      Your turn, with 500 coins: `cut PIECE NUMBER` once, `offer PIECE PRICE`, then `done`.
      cy bids 100 for 190 to 230 (worth 568) of bo's piece 2. To take it: `accept 2 100`.

      """
    expect receive("bo") == "ann is done. It's bo's turn.\n{call}"
    expect receive("cy") == "ann is done. It's bo's turn.\n"
    close("bo")
    expect send("bo", resumes["bo"]).ends_with("You have 430 coins free.\nIt's bo's turn.\n{call}")
  })
}

// ## Races

test "a bid that's accepted as it's taken back or replaced is sold whole or not at all" {
  with_server(() => {
    _ = start_trading()
    expect bid_number("cy", "bid 1 150 201 240") == 1
    outcome = race([("ann", "accept 1 150"), ("cy", each("unbid 1", "bid 1 150 240"))])
    expect outcome[0] != outcome[1]
    board = send("host", "board")
    if outcome[0] {
      expect standings().starts_with("Coins: 1. ann 650 2. bo 500 3. cy 350 ")
      expect board.contains("3  ann    150 to 200") and board.contains("4  cy     201 to 240")
    } else {
      expect standings().starts_with("Coins: 1. ann 500 1. bo 500 1. cy 500 ")
      expect board.contains("1  ann    150 to 240")
    }
  })
}

test "a piece that's bought just as a bid for it is accepted is sold once" {
  with_server(() => {
    _ = start_trading()
    _ = send("ann", "offer 1 90")
    expect bid_number("cy", each("bid 1 150", "bid 1 150 201 240")) == 1
    outcome = race([("ann", "accept 1 150"), ("bo", "buy 1 90")])
    expect outcome[0] != outcome[1]
    expect standings().starts_with(
      if outcome[0] {
        "Coins: 1. ann 650 2. bo 500 3. cy 350 "
      } else {
        "Coins: 1. ann 590 2. cy 500 3. bo 410 "
      }
    )
  })
}

test "two owners who accept one player's bids at once are both paid" {
  with_server(() => {
    _ = start_trading()
    expect bid_number("cy", "bid 1 300 150 200") == 1 and bid_number("cy", "bid 2 200") == 2
    expect race([("ann", "accept 1 300"), ("bo", "accept 2 200")]) == [true, true]
    expect standings().starts_with("Coins: 1. ann 800 2. bo 700 3. cy 0 ")
  })
}
