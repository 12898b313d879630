// Ranges of whole numbers, and how one is cut in two.
must not panic

// The limit leaves room to multiply a width by the top prize.
pub type Number = Int where -1_000_000_000_000_000 <= it <= 1_000_000_000_000_000

// Both ends are included, so a range is never empty.
pub data Range { low: Number, high: Number } where low <= high

pub fn Range.has(self, number: Int) -> Bool { @low <= number <= @high }

pub fn Range.is_within(self, outer: Range) -> Bool { outer.low <= @low and @high <= outer.high }

// How many numbers it holds.
pub fn Range.width(self) -> Int { @high - @low + 1 }

// Returns the part up to and including `last`, and the part after it, or none if either would be
// empty.
pub fn Range.cut_after(self, last: Number) -> (Range, Range)? {
  claim (result is not none) == (@low <= last < @high)
  claim if result is some((left, right)) {
    left.high == last and every number: Int {
      Int(left.has(number)) + Int(right.has(number)) == Int(@has(number))
    }
  }

  if not @low <= last < @high { return none }
  (Range { low: @low, high: last }, Range { low: last + 1, high: @high })
}

// Four digits get no comma, since they're often a year.
pub fn number_text(number: Int) -> Text {
  if -10_000 < number < 10_000 { "{number}" } else { number.with_commas() }
}

pub fn Range.text(self) -> Text {
  if @low == @high { number_text(@low) } else { "{number_text(@low)} to {number_text(@high)}" }
}
