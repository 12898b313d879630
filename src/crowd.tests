const thousand = Range { low: 1, high: 1000 }

test "a correct guess scores once, and less for each hint that came before it" {
  var crowd = Crowd()
  for (name, low, hints_seen) in [("late", 201, 2), ("wrong", 207, 0), ("early", 201, 0)] {
    crowd.add_spectator(name)
    crowd.guess(name, Guess { range: Range { low, high: low + 9 }, hints_seen }, thousand)
  }

  expect crowd.settle(206, thousand).map(score => score.name) == ["early", "late", "wrong"]
  expect crowd.settle(206, thousand) == []
  expect crowd.points.values() == [853 / 3, 0, 853]
}

test "there's room for 200 spectators" {
  var crowd = Crowd()
  for seat in 0..200 { crowd.add_spectator("fan-{seat}") }
  expect crowd.add_spectator("late") fails :no_seat
}
