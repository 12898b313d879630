// Undoing a cut.
import server/scenarios { close }
import ../main { with_server }
import ./helpers {
  bid_number, catch_up, expect_news, expect_refusal, race, receive, send, show_ranges, standings,
  start_trading,
}

with scenarios

const first_undo = "ann undoes the cut: piece 5 (150 to 240, worth 369)."

// The number, owner and range of each piece on the board.
fn pieces_shown() -> List<Text> {
  catch_up()
  send("host", "board")
    .lines()
    .filter(line => line.contains("#"))
    .map(line => line.words().list()[..5].join(" "))
}

// Ann is done, and nobody does anything more until the answer.
fn play_out() {
  _ = send("ann", "done")
  _ = send("host", "skip bo\nnext\nskip bo\nskip ann\nnext")
}

test "a player undoes a slip, and cuts again" {
  with_server(() => {
    _ = start_trading()
    _ = send("ann", "cut 1 210")
    catch_up()
    expect_news("ann", "undo", first_undo)
    expect pieces_shown() == ["5 ann 150 to 240", "2 bo 190 to 230"]
    expect_news(
      "ann",
      "cut 5 201",
      "ann cuts: piece 6 (150 to 201, worth 507) and piece 7 (202 to 240, worth 580).",
    )
    expect_refusal("ann", "cut 7 220", :already_cut)
    play_out()
    expect standings().starts_with("Coins: 1. ann 790 2. bo 784 3. cy 500 ")
  })
}

test "an undo brings back no old number and no offer" {
  with_server(() => {
    _ = start_trading()
    _ = send("ann", "offer 1 90\ncut 1 200\nundo")
    for line in ["cut 1 200", "cut 3 170"] { expect_refusal("ann", line, :no_such_piece) }
    expect_refusal("cy", "buy 1 90", :no_such_piece)
    expect_refusal("cy", "buy 5 90", :not_for_sale)
    play_out()
    expect standings().starts_with("Coins: 1. bo 784 2. ann 684 3. cy 500 ")
  })
}

test "an undo ends the offers and the bids for the two parts, and no others" {
  with_server(() => {
    _ = start_trading()
    _ = send("ann", "cut 1 200\noffer 4 100")
    expect bid_number("cy", "bid {each(3, 4)} 120") == 1 and bid_number("cy", "bid 2 50") == 2
    expect send("ann", "undo") == "{first_undo}\n"
    for name in ["host", "bo", "di"] { expect receive(name) == "{first_undo}\n" }
    expect receive("cy") == "{first_undo}\nYour bid 1 has ended.\n"
    expect send("cy", "board").ends_with("""
      bid  bidder  piece  range       worth  price
        2  cy          2  190 to 230    568     50
      You have 450 coins free.
      It's ann's turn.

      """)
    expect_refusal("cy", "buy 4 100", :no_such_piece)
    expect_refusal("ann", "accept 1 120", :no_such_bid)
  })
}

test "after an undo, a bid that the cut ended stays ended, and a new one may be for a part" {
  with_server(() => {
    _ = start_trading()
    expect bid_number("cy", "bid 1 150 201 240") == 1
    _ = send("ann", "cut 1 170\nundo")
    expect not send("host", "board").contains("bid")
    expect_refusal("ann", "accept 1 150", :no_such_bid)
    expect bid_number("cy", "bid 5 150 201 240") == 2
    _ = send("ann", "accept 2 150")
    expect pieces_shown() == ["6 ann 150 to 200", "2 bo 190 to 230", "7 cy 201 to 240"]
    expect standings().starts_with("Coins: 1. ann 650 2. bo 500 3. cy 350 ")
  })
}

// ## Who may undo, and when

test "only its maker undoes a cut, once, even after resuming" {
  with_server(() => {
    resumes = show_ranges()
    expect_refusal("ann", "undo", :not_your_turn)
    _ = send("host", "next")
    expect_refusal("ann", "undo", :no_cut_to_undo)
    _ = send("ann", "cut 1 200")
    expect_refusal("bo", "undo", :not_your_turn)
    for name in ["di", "host"] { expect_refusal(name, "undo", :players_only) }

    close("ann")
    _ = send("ann", resumes["ann"])
    catch_up()
    expect_news("ann", "undo", first_undo)
    expect_refusal("ann", "undo", :no_cut_to_undo)
  })
}

test "a cut from an earlier turn stays" {
  with_server(() => {
    _ = start_trading()
    _ = send("ann", "cut 1 200")
    _ = if each(true, false) { send("ann", "done") } else { send("host", "skip ann") }
    expect_refusal("ann", "undo", :not_your_turn)
    expect_refusal("bo", "undo", :no_cut_to_undo)
    for (name, line) in [("bo", "done"), ("host", "next"), ("bo", "done")] { _ = send(name, line) }
    expect_refusal("ann", "undo", :no_cut_to_undo)

    _ = send("ann", "cut 4 220")
    catch_up()
    expect_news("ann", "undo", "ann undoes the cut: piece 7 (201 to 240, worth 574).")
    expect_refusal("ann", "undo", :no_cut_to_undo)
    expect pieces_shown() == ["3 ann 150 to 200", "7 ann 201 to 240", "2 bo 190 to 230"]
    _ = send("ann", "cut 3 170")
    expect pieces_shown()[..2] == ["8 ann 150 to 170", "9 ann 171 to 200"]
  })
}

test "a cut can't be undone while another player holds a part, but can once it's bought back" {
  sales: List<(List<(Str, Str)>, Int)> = [
    ([("ann", "cut 1 200\noffer 3 90"), ("cy", "buy 3 90")], 3),
    ([("ann", "cut 1 200"), ("cy", "bid 4 90"), ("ann", "accept 1 90")], 4),
    ([("cy", "bid 1 90 201 240"), ("ann", "accept 1 90")], 4),
  ]
  (lines, sold) = sales[each(0..3)]
  with_server(() => {
    _ = start_trading()
    for (name, line) in lines { _ = send(name, line) }
    before = pieces_shown()
    expect_refusal("ann", "undo", :part_is_sold)
    expect_refusal("cy", "undo", :not_your_turn)
    expect_refusal("ann", "cut {7 - sold} {if sold == 3 { 220 } else { 170 }}", :already_cut)
    expect pieces_shown() == before

    number = bid_number("ann", "bid {sold} 100") else panic("it was refused")
    _ = send("cy", "accept {number} 100")
    catch_up()
    expect_news("ann", "undo", first_undo)
    expect standings().starts_with("Coins: 1. cy 510 2. bo 500 3. ann 490 ")
  })
}

test "a cut can't be undone once one buyer holds both parts" {
  with_server(() => {
    _ = start_trading()
    _ = send("ann", "cut 1 200\noffer 3 10\noffer 4 10")
    _ = send("cy", "buy 3 10\nbuy 4 10")
    expect_refusal("ann", "undo", :part_is_sold)
    expect_refusal("cy", "undo", :not_your_turn)
  })
}

test "a player who gives both parts away can't undo the cut, and has no more turns" {
  with_server(() => {
    _ = start_trading()
    _ = send("ann", "cut 1 205\noffer 3 0\noffer 4 0")
    _ = send("cy", "buy 3 0")
    _ = send("bo", "buy 4 0")
    catch_up()
    expect send("ann", "undo")
      == "No: you can't undo a cut while another player holds one of its parts.\n"
    for name in ["ann", "bo", "cy"] { expect send(name, "done").contains("{name} is done.") }

    expect send("host", "next").ends_with("\nIt's bo's turn.\n")
    expect send("bo", "done").ends_with("bo is done. It's cy's turn.\n")
    expect send("cy", "done").ends_with("cy is done. The host's `next` shows the answer.\n")
    expect send("host", "next").contains("""
      bo wins 607 for 206 to 240 (worth 607, no rival).
      bo wins 568 for 190 to 230 (worth 568, no rival).
      """)
    expect standings().starts_with("Coins: 1. bo 1,675 2. ann 500 2. cy 500 ")
  })
}

// ## Races

test "a part that's bought just as its cut is undone is either paid for or rejoined" {
  with_server(() => {
    _ = start_trading()
    _ = send("ann", "cut 1 200\noffer 4 90")
    outcome = race([("ann", "undo"), ("cy", "buy 4 90")])
    expect outcome[0] != outcome[1]
    if outcome[0] {
      expect pieces_shown() == ["5 ann 150 to 240", "2 bo 190 to 230"]
      expect standings().starts_with("Coins: 1. ann 500 1. bo 500 1. cy 500 ")
    } else {
      expect pieces_shown() == ["3 ann 150 to 200", "2 bo 190 to 230", "4 cy 201 to 240"]
      expect standings().starts_with("Coins: 1. ann 590 2. bo 500 3. cy 410 ")
    }
  })
}

test "an undo that crosses with a bid and a skip holds no coins, and leaves the next player's cut" {
  with_server(() => {
    _ = start_trading()
    _ = send("ann", "cut 1 200")
    outcome = race([("ann", "undo"), ("cy", "bid 4 90"), ("host", "skip ann")])
    expect outcome[2] and pieces_shown().size == if outcome[0] { 2 } else { 3 }
    expect send("cy", "board").contains("You have {if outcome[0] { 500 } else { 410 }} coins free.")
    expect_refusal("bo", "undo", :no_cut_to_undo)
    expect send("bo", "cut 2 200").starts_with("bo cuts")
  })
}
