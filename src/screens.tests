const hundred = Range { low: -50, high: 49 }

expect bar(hundred, hundred) == "########################"
expect bar(Range { low: 0, high: 24 }, hundred) == "............######......"
expect bar(Range { low: 49, high: 49 }, hundred) == ".......................#"

test "every range gets a mark, on a bar of the same size" (range: Range, other: Range) {
  drawn = bar(range, Range { low: min(range.low, other.low), high: max(range.high, other.high) })
  expect drawn.size == bar_size and drawn.has('#')
}

test "those who are level share a place" {
  expect ranking("Coins", Map.of_pairs([("ann", 5), ("bo", 1200), ("cy", 1200)])) == """
    Coins:
       1. bo                1,200
       1. cy                1,200
       3. ann                   5
    """
}
