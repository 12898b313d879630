// Ann holds piece 1, and Bo holds piece 2.
fn two_players() -> Market {
  var market = Market()
  for (player, low, high) in [("ann", 100, 199), ("bo", 150, 169)] {
    market.add_player(player)
    _ = market.deal(player, Range { low, high })
  }

  market
}

test "a cut replaces a piece with its two parts" {
  var market = two_players()
  expect market.cut("ann", 1, 120) == Cut { left: 3, right: 4 }
  expect not market.pieces.has(1)
  expect market.pieces[3] == Piece { owner: "ann", range: Range { low: 100, high: 120 } }
  expect market.pieces[4] == Piece { owner: "ann", range: Range { low: 121, high: 199 } }
}

test "a cut has to be inside a piece of your own" {
  var market = two_players()
  expect market.cut("ann", 2, 160) fails :not_your_piece
  expect market.cut("ann", 9, 160) fails :no_such_piece
  expect market.cut("ann", 1, each(99, 199)) fails :bad_cut
  expect market == two_players()
}

test "there are twelve seats" {
  var market = Market()
  for seat in 0..12 { market.add_player("player-{seat}") }
  expect market.add_player("late") fails :no_seat
}

test "a sale moves the piece and the coins, and ends the offer" {
  var market = two_players()
  market.set_price("ann", 1, 500)
  expect market.buy("bo", 1, 500) == "ann"
  expect market.pieces[1] == Piece { owner: "bo", range: Range { low: 100, high: 199 } }
  expect market.coins["ann"] == 1000 and market.coins["bo"] == 0
  expect market.buy("ann", 1, 500) fails :not_for_sale
}

test "a sale that's refused moves nothing" {
  var market = two_players()
  market.set_price("ann", 1, 501)
  before = market
  expect market.buy("bo", 1, 501) fails :too_few_coins
  expect market.buy("bo", 1, 40) fails :wrong_price(501)
  expect market.buy("ann", 1, 501) fails :already_yours
  expect market.buy("bo", 9, 501) fails :no_such_piece
  expect market.set_price("bo", 1, 0) fails :not_your_piece
  expect market == before
}

test "an offer ends when it's withdrawn, or its piece is cut" {
  var market = two_players()
  market.set_price("ann", 1, 40)
  match each(0..3) {
    0 => market.set_price("ann", 1, none)
    1 => market.withdraw_offers()
    else => _ = market.cut("ann", 1, 150)
  }

  for id in market.pieces.keys() { expect market.pieces[id].price is none }
}

const thousand = Range { low: 1, high: 1000 }

test "only correct pieces are paid, and a wrong one is no rival" {
  var market = two_players()
  expect market.settle(199, thousand).map(payout => payout.prize) == [347]
  expect market.coins["ann"] == 847 and market.coins["bo"] == 500
  expect market.settle(199, thousand) == []
}

test "a rival halves the prize" {
  var market = two_players()
  _ = market.settle(150, thousand)
  expect market.coins["ann"] == 500 + 347 / 2 and market.coins["bo"] == 500 + 734 / 2
}

test "a player who buys the rival's piece is paid for both in full" {
  var market = two_players()
  market.set_price("ann", 1, 100)
  _ = market.buy("bo", 1, 100)
  _ = market.settle(150, thousand)
  expect market.coins["ann"] == 600 and market.coins["bo"] == 400 + 347 + 734
}
