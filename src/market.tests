// Ann holds piece 1, and Bo holds piece 2.
fn two_players() -> Market {
  var market = Market()
  for (player, low, high) in [("ann", 100, 199), ("bo", 150, 169)] {
    market.add_player(player)
    _ = market.deal(player, Range { low, high })
  }

  market
}

test "a cut replaces a piece with its two parts" {
  var market = two_players()
  expect market.cut("ann", 1, 120) == (3, 4)
  expect not market.pieces.has(1)
  expect market.pieces[3] == Piece { owner: "ann", range: Range { low: 100, high: 120 } }
  expect market.pieces[4] == Piece { owner: "ann", range: Range { low: 121, high: 199 } }
}

test "a cut has to be inside a piece of your own" {
  var market = two_players()
  expect market.cut("ann", 2, 160) fails :not_your_piece
  expect market.cut("ann", 9, 160) fails :no_such_piece
  expect market.cut("ann", 1, each(99, 199)) fails :bad_cut
  expect market == two_players()
}

test "there are twelve seats" {
  var market = Market()
  for seat in 0..12 { market.add_player("player-{seat}") }
  expect market.add_player("late") fails :no_seat
}
