// What a correct piece pays. `bounds` is the range that the question says its answer is in, so a
// question about billions pays no more than one about dozens.
must not panic

import ./ranges { Range }

pub const top_prize = 1000
pub const max_players = 12

// How many other players hold a correct piece.
pub type Rivals = Int where 0 <= it < max_players

// The formula in README.md.
pub spec fn stated_worth(piece: Range, bounds: Range) -> Int {
  allowed = bounds.high - bounds.low + 1
  1000 * allowed / (allowed + 19 * (piece.high - piece.low))
}

// What a correct piece pays if it has no rival. A single number pays the top prize, a twentieth of
// the bounds pays about half of that, and a quarter of them about a sixth.
pub fn worth(piece: Range, bounds: Range) -> Int {
  claim result == stated_worth(piece, bounds)
  claim 0 <= result <= top_prize
  claim if piece.low == piece.high { result == top_prize }
  claim if piece.is_within(bounds) { result >= 50 }

  top_prize * bounds.width() / (bounds.width() + 19 * (piece.width() - 1))
}

pub fn prize(piece: Range, bounds: Range, rivals: Rivals) -> Int {
  claim result == stated_worth(piece, bounds) / (rivals + 1)
  claim 0 <= result <= top_prize

  // A correct piece always pays something.
  claim if piece.is_within(bounds) { result > 0 }

  worth(piece, bounds) / (rivals + 1)
}

pub proof fn narrower_never_pays_less(narrow: Range, wide: Range, bounds: Range, rivals: Rivals) {
  claim if narrow.high - narrow.low <= wide.high - wide.low {
    prize(narrow, bounds, rivals) >= prize(wide, bounds, rivals)
  }
}

pub proof fn fewer_rivals_never_pay_less(piece: Range, bounds: Range, few: Rivals, many: Rivals) {
  require few <= many

  claim prize(piece, bounds, few) >= prize(piece, bounds, many)
}
