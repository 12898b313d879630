fn range(low: Number, high: Number) -> Range { Range { low, high } }

// Ann and Bo have been asked a question with two hints, whose answer is 206.
fn asked_game() -> Game {
  var game = Game()
  game.add_player("ann")
  game.add_player("bo")
  hints: List<Text> = ["Under 300", "Even"]
  _ = game.load(Question { text: "Bones?", bounds: range(1, 1000), answer: 206, hints })
  expect game.next() == :question_asked
  game
}

test "a quiz needs a question and a player, and then takes no more players" {
  var game = Game()
  expect game.next() fails :no_more_questions
  _ = game.load(Question { text: "One?", bounds: range(1, 1), answer: 1, hints: ["Yes"] })
  expect game.next() fails :no_players
  game.add_player("ann")
  expect game.guess("ann", range(1, 1)) fails :no_question
  _ = game.next()
  expect game.add_player("bo") fails :already_started
  expect game.guess("ann", range(1, 1))
}

test "a range stays inside the bounds, and covers at most a quarter of them" {
  var game = asked_game()
  expect game.guess("ann", range(0, 9)) fails :outside_bounds(_)
  expect game.guess("ann", range(1, 251)) fails :too_wide(250)
  expect game.guess("ann", range(751, 1000))
}

test "the ranges are shown together, and a player's last one counts" {
  var game = asked_game()
  expect game.guess("bo", range(1, 2))
  expect not game.guess("bo", range(200, 249))
  expect game.next() fails :waiting_for(["ann"])
  _ = game.guess("ann", range(300, 399))
  expect game.market.pieces.is_empty()

  expect game.next() == :ranges_shown
  expect game.market.pieces.map((_, piece) => piece.range) == [range(300, 399), range(200, 249)]
  expect game.guess("ann", range(200, 249)) fails :ranges_are_shown
}

test "nobody can join between questions" {
  var game = asked_game()
  _ = game.skip()
  while game.view() is not none { _ = game.next() }
  expect game.add_player("cy") fails :already_started
}

test "the hints come one at a time, and then the answer, even if nobody guessed" {
  var game = asked_game()
  expect game.skip() == :ranges_shown
  expect game.skip() fails :nobody_to_skip
  expect game.next() == :hint_shown
  expect game.view() is some(view) and view.hints == ["Under 300"]
  expect game.next() == :hint_shown
  expect game.next() is :answer_shown(verdict) and verdict.answer == 206
  expect game.view() is none
}

// Ann holds piece 1 and Bo holds piece 2. The first hint is out, and it's Ann's turn.
fn trading_game() -> Game {
  var game = asked_game()
  _ = game.guess("ann", range(101, 300))
  _ = game.guess("bo", range(301, 400))
  expect game.next() == :ranges_shown
  expect game.play("ann", :cut(1, 200)) fails :not_your_turn
  expect game.next() == :hint_shown
  game
}

test "a player cuts once and offers in their turn, and buys at any time" {
  var game = trading_game()
  expect game.play("bo", each(:cut(2, 350), :offer(2, 5), :withdraw(2), :done)) fails :not_your_turn
  expect game.play("ann", :cut(1, 999)) fails :bad_cut
  expect game.play("ann", :cut(1, 200)) == :was_cut(Cut { left: 3, right: 4 })
  expect game.play("ann", :cut(3, 150)) fails :already_cut
  _ = game.play("ann", :offer(4, 60))
  expect game.play("bo", :buy(4, 60)) == :bought(4, 60, "ann")
  _ = game.play("ann", :done)
  expect game.play("bo", :cut(4, 250)) == :was_cut(Cut { left: 5, right: 6 })
}

test "a turn has 120 offers and withdrawals, and using them up costs nothing else" {
  var game = trading_game()
  expect game.play("ann", :offer(2, 5)) fails :not_your_piece
  for price in 1..=60 {
    _ = game.play("ann", :withdraw(1))
    _ = game.play("ann", :offer(1, price))
  }

  expect game.play("ann", each(:offer(1, 5), :withdraw(1))) fails :too_many_pricings(120)
  expect game.market.pieces[1].price == 60
  expect game.play("ann", :cut(1, 200)) == :was_cut(Cut { left: 3, right: 4 })
  if each(true, false) { _ = game.play("ann", :done) } else { _ = game.skip("ann") }
  for price in 1..=120 { _ = game.play("bo", :offer(2, price)) }
  expect game.play("ann", :buy(2, 120)) == :bought(2, 120, "bo")
}

test "a cut ends the offer of that piece alone" {
  var game = trading_game()
  _ = game.play("ann", :offer(1, 60))
  _ = game.play("ann", :done)
  _ = game.play("bo", :offer(2, 70))
  _ = game.play("bo", :cut(2, 350))
  expect game.market.pieces.map((id, piece) => (id, piece.price)) == [(1, 60), (3, none), (4, none)]
}

test "the next hint waits for every turn, ends the offers, and has another player go first" {
  var game = trading_game()
  _ = game.play("ann", :offer(1, 60))
  _ = game.play("ann", :done)
  expect game.next() fails :turn_is_open("bo")
  expect game.skip(each(none, "ann")) fails :turn_is_open("bo")
  expect game.skip("bo") == :turn_skipped("bo")

  expect game.next() == :hint_shown
  expect game.turn() == "bo"
  expect game.play("bo", :buy(1, 60)) fails :not_for_sale
}

test "a player who is skipped doesn't use up the next one's cut" {
  var game = trading_game()
  _ = game.play("ann", :cut(1, 200))
  _ = game.skip("ann")
  expect game.play("bo", :cut(2, 350)) == :was_cut(Cut { left: 5, right: 6 })
}

test "a player with no piece is passed over" {
  var game = trading_game()
  _ = game.play("ann", :offer(1, 0))
  _ = game.play("ann", :done)
  _ = game.play("bo", :buy(1, 0))
  _ = game.play("bo", :done)
  _ = game.next()
  _ = game.play("bo", :done)
  expect game.next() is :answer_shown(_)
  expect game.market.coins["bo"] == 500 + 209
}

test "the first turn moves on by one seat with each hint and each question" {
  var game = Game(), order = ""
  for player in ["a", "b", "c"] { game.add_player(player) }
  for answer in 1..=3 {
    _ = game.load(Question { text: "?", bounds: range(1, 9), answer, hints: ["One", "Two"] })
  }

  for answer in 1..=3 {
    expect game.next() == :question_asked
    for player in ["c", "b", "a"] { _ = game.guess(player, range(1, 2)) }
    expect game.next() == :ranges_shown
    for _ in 0..2 {
      expect game.next() == :hint_shown
      while game.turn() is some(player) {
        order.add(player)
        if player == "b" { _ = game.skip(player) } else { _ = game.play(player, :done) }
      }

      order.add(" ")
    }

    // The questions come in the order that they were loaded.
    expect game.next() is :answer_shown(verdict) and verdict.answer == answer
  }

  expect order == "abc bca bca cab cab abc "
}

test "a question that's loaded in the middle of a quiz goes last, and takes an asked one's room" {
  var game = asked_game()
  for answer in 1..=100 {
    question = Question { text: "?", bounds: range(1, 100), answer, hints: ["One"] }
    expect game.load(question) == answer + 1
  }

  while game.view() is not none {
    _ = game.skip() catch _ { game.next() }
  }

  for answer in 1..=100 {
    expect [game.next(), game.skip(), game.next()] == [:question_asked, :ranges_shown, :hint_shown]
    expect game.next() is :answer_shown(verdict) and verdict.answer == answer
  }
}

test "a turn has 20 undos, and the cut after the last of them stands" {
  var game = trading_game(), piece = 1
  expect game.play("ann", :undo) fails :no_cut_to_undo
  for _ in 0..20 {
    :was_cut(cut) = game.play("ann", :cut(piece, 200)) else panic("it's a cut")
    piece = cut.right + 1
    expect game.play("ann", :undo) == :cut_undone(piece)
  }

  expect game.play("ann", :cut(piece, 200)) == :was_cut(Cut { left: 63, right: 64 })
  expect game.play("ann", :undo) fails :too_many_undos(20)
  for price in 1..=120 { _ = game.play("ann", :offer(63, price)) }

  if each(true, false) { _ = game.play("ann", :done) } else { _ = game.skip("ann") }
  _ = game.play("bo", :cut(2, 350))
  expect game.play("bo", :undo) == :cut_undone(67)
  _ = game.play("bo", :done)
  _ = game.next()
  _ = game.play("bo", :done)
  _ = game.play("ann", :cut(63, 150))
  expect game.play("ann", :undo) == :cut_undone(70)
}

test "an undo gives back none of the turn's offers and withdrawals" {
  var game = trading_game()
  _ = game.play("ann", :cut(1, 200))
  for price in 1..=120 { _ = game.play("ann", :offer(3, price)) }
  expect game.play("ann", :undo) == :cut_undone(5)
  expect game.play("ann", :offer(5, 1)) fails :too_many_pricings(120)
}
