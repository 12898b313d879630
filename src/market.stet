// Who holds which pieces and how many coins. Only this module can change either.
part bids

import ./prizes { Rivals, max_players }
import ./ranges { Number, Range }
import ./refusals { Refusal }

pub const starting_coins = 500

pub type Price = Int where 0 <= it

// A piece has a price while it's for sale.
pub data Piece { owner: Text, range: Range, price: Price? = none }

// The ids of the two parts that a cut made.
pub data Cut { left: Int, right: Int }

// Who can still cut before the next hint or the answer: the player whose turn it is, unless they've
// used its cut, and those whose turns are to come.
pub data Cutters { now: Str? = none, later: [Text] = [] }

pub fn Cutters.has(self, player: Str) -> Bool { @now == player or @later.has(player) }

pub type Market {
  pub readonly coins: Map<Text, Int> = Map(),  // by player, in the order that they joined
  pub readonly pieces: Map<Int, Piece> = Map(),
  pub readonly bids: Map<Int, Bid> = Map(),  // those that stand, by number, oldest first
  next_id: Int = 1,
  pub readonly next_bid: Int = 1,
}
  claim @coins.size <= max_players
  claim every _, coins in @coins { coins >= 0 }
  claim every id, piece in @pieces { id < @next_id and @coins.has(piece.owner) }
  claim every number, bid in @bids {
    number < @next_bid and @coins.has(bid.bidder) and bid.fits(@pieces)
  }
  // A player's standing bids never add up to more than their coins.
  claim every player, coins in @coins { total_bids(@bids, player) <= coins }

pub fn Market.new() -> Market { Market {} }

// How many of a player's pieces have this number in them.
spec fn copies(pieces: Map<Int, Piece>, player: Text, number: Int) -> Int {
  pieces.values()
    .count(piece => piece.owner == player and piece.range.low <= number <= piece.range.high)
}

// The newcomer has 500 coins. No other purse has changed, and no piece.
pub spec fn Market.follows_joining(self, before: Market, player: Str) -> Bool {
  @coins.get(player) == 500
    and identical(@pieces, before.pieces)
    and (every other: Text {
      other == player or @coins.get(other) == before.coins.get(other)
    })
}

pub fn Market.add_player(edit self, player: Str) {
  require not @coins.has(player)

  claim succeeds == ((old @coins).size < max_players)
  claim if succeeds { @follows_joining(old self, player) } else { identical(self, old self) }

  if @coins.size >= max_players { fail Refusal.no_seat }
  @coins[player] = starting_coins
}

// The player's purse has gone. The others have their coins and their order, and no piece has
// changed.
pub spec fn Market.follows_removal(self, before: Market, player: Str) -> Bool {
  not @coins.has(player)
    and @coins.keys() == before.coins.keys().filter(other => other != player)
    and identical(@pieces, before.pieces)
    and (every other: Text {
      other == player or @coins.get(other) == before.coins.get(other)
    })
}

pub fn Market.remove_player(edit self, player: Str) {
  proved require @pieces.is_empty()
  claim @follows_removal(old self, player)

  @coins.retain((other, _) => other != player)
}

// Gives a player a new piece, and returns its id.
fn Market.deal(edit self, player: Str, range: Range) -> Int {
  require @coins.has(player)

  id = @next_id
  @pieces[id] = Piece { owner: player, range }
  @next_id += 1
  id
}

// Each player who sealed a range holds it as one piece, which isn't for sale, and nothing else.
pub spec fn Market.follows_dealing(self, before: Market, ranges: Map<Text, Range>) -> Bool {
  identical(@coins, before.coins)
    and @bids.is_empty()
    and (every _, piece in @pieces {
      ranges.get(piece.owner) == piece.range and piece.price is none
    })
    and (every player, _ in @coins { @count_pieces(player) == Int(ranges.has(player)) })
}

spec fn Market.count_pieces(self, player: Text) -> Int {
  @pieces.values().count(piece => piece.owner == player)
}

// Gives each player their range as a piece, in the order that they joined.
pub fn Market.deal_all(edit self, ranges: Map<Text, Range>) {
  proved require @pieces.is_empty()
  claim @follows_dealing(old self, ranges)

  players = @coins.keys()
  for at, player in players {
    invariant identical(@coins, old @coins) and @bids.is_empty()
    invariant every _, piece in @pieces {
      ranges.get(piece.owner) == piece.range and piece.price is none
    }

    invariant every seat in 0..players.size {
      @count_pieces(players[seat]) == Int(seat < at and ranges.has(players[seat]))
    }

    if ranges.get(player) is some(range) { _ = @deal(player, range) }
  }
}

fn Market.own_piece(self, player: Str, id: Int) -> Piece {
  piece = @pieces.get(id) else fail Refusal.no_such_piece
  if piece.owner != player { fail Refusal.not_your_piece }
  piece
}

pub spec fn Market.may_cut(self, player: Str, id: Int, last: Int) -> Bool {
  @pieces.get(id) is some(piece)
    and piece.owner == player
    and piece.range.low <= last < piece.range.high
}

// Nobody has lost a number, or gained one, or holds one more often than before.
spec fn Market.has_numbers_of(self, before: Market) -> Bool {
  every anyone: Text {
    every number: Int {
      copies(@pieces, anyone, number) == copies(before.pieces, anyone, number)
    }
  }
}

spec fn is_part(part: Piece, whole: Piece, last: Int) -> Bool {
  part.owner == whole.owner
    and part.price is none
    and ((part.range.low == whole.range.low and part.range.high == last)
      or (part.range.low == last + 1 and part.range.high == whole.range.high))
}

// The piece has given way to its two parts. No other piece, offer or purse has changed.
pub spec fn Market.follows_cut(self, before: Market, id: Int, last: Int) -> Bool {
  before.pieces.get(id) is some(whole)
    and not @pieces.has(id)
    and @has_numbers_of(before)
    and identical(@coins, before.coins)
    and (every other, piece in before.pieces { other == id or @pieces.get(other) == piece })
    and (every other, piece in @pieces { before.pieces.has(other) or is_part(piece, whole, last) })
}

// There's one more piece, and the cut's parts are new ones that make up the piece that was cut.
pub spec fn Market.follows_split(self, before: Market, id: Int, cut: Cut) -> Bool {
  before.pieces.get(id) is some(whole)
    and @range_before(cut) == whole.range
    and not before.pieces.has(cut.left)
    and not before.pieces.has(cut.right)
    and @pieces.size == before.pieces.size + 1
}

// Replaces a piece with its two parts. Neither is for sale, and the old id is retired, so a buyer
// who asked for the whole piece can't end up with a part of it.
pub fn Market.cut(edit self, player: Str, id: Int, last: Number) -> Cut {
  claim succeeds == (old self).may_cut(player, id, last)
  claim if succeeds {
    @follows_cut(old self, id, last) and @follows_end_of_bids(old self, id)
  }

  claim if succeeds { @follows_split(old self, id, result) }
  claim if fails { identical(self, old self) }

  (left, right) = @own_piece(player, id).range.cut_after(last) else fail Refusal.bad_cut
  @end_bids_for(id)
  @pieces.swap_remove(id)
  Cut { left: @deal(player, left), right: @deal(player, right) }
}

// The range that a cut's two parts make up. It's none unless both exist and they meet.
pub spec fn Market.range_before(self, cut: Cut) -> Range? {
  left = try @pieces.get(cut.left)
  right = try @pieces.get(cut.right)
  if left.range.high + 1 != right.range.low { return none }
  Range { low: left.range.low, high: right.range.high }
}

pub spec fn Market.may_undo(self, player: Str, cut: Cut) -> Bool {
  @pieces.get(cut.left) is some(left)
    and @pieces.get(cut.right) is some(right)
    and left.owner == player
    and right.owner == player
}

// The two parts have given way to one piece, which has the next id and isn't for sale. No other
// piece, offer or purse has changed.
pub spec fn Market.follows_undo(self, before: Market, player: Str, cut: Cut) -> Bool {
  opaque
  before.range_before(cut) is some(range)
    and @pieces.get(before.next_id) == Piece { owner: player, range }
    and @next_id == before.next_id + 1
    and not @pieces.has(cut.left)
    and not @pieces.has(cut.right)
    and @has_numbers_of(before)
    and identical(@coins, before.coins)
    and (every other: Int {
      other == cut.left
        or other == cut.right
        or other == before.next_id
        or @pieces.get(other) == before.pieces.get(other)
    })
}

// Replaces a cut's two parts with one piece, and returns its id, which is new. A part that has been
// sold is its buyer's to keep, so the player has to hold both.
pub fn Market.rejoin(edit self, player: Str, cut: Cut) -> Int {
  proved require @range_before(cut) is not none
  claim succeeds == (old self).may_undo(player, cut)
  claim if succeeds { @follows_undo(old self, player, cut) }
  claim if succeeds { @pieces.size == (old @pieces).size - 1 }
  claim if succeeds { @follows_end_of_bids_after(old self, cut) }
  claim if fails { identical(self, old self) }

  left = @pieces[cut.left]
  right = @pieces[cut.right]
  if left.owner != player or right.owner != player { fail Refusal.part_is_sold }

  whole = Range { low: left.range.low, high: right.range.high }
  @bids.retain((_, bid) => bid.piece != cut.left and bid.piece != cut.right)
  @pieces.swap_remove(cut.left)
  @pieces.swap_remove(cut.right)
  @deal(player, whole)
}

pub spec fn Market.may_price(self, player: Str, id: Int) -> Bool {
  @pieces.get(id) is some(piece) and piece.owner == player
}

// The piece has this price. No other piece, offer or purse has changed.
pub spec fn Market.follows_pricing(self, before: Market, id: Int, price: Price?) -> Bool {
  before.pieces.get(id) is some(piece)
    and @pieces.get(id) == Piece { ..piece, price }
    and identical(@coins, before.coins)
    and (every other: Int {
      other == id or @pieces.get(other) == before.pieces.get(other)
    })
}

// Puts a piece up for sale, or with no price, takes it off sale.
pub fn Market.set_price(edit self, player: Str, id: Int, price: Price?) {
  claim succeeds == (old self).may_price(player, id)
  claim if succeeds { @follows_pricing(old self, id, price) }
  claim if fails { identical(self, old self) }

  @pieces[id] = Piece { ..@own_piece(player, id), price }
}

// Nothing is for sale, and that's all that has changed about the pieces and the coins.
pub spec fn Market.follows_withdrawal(self, before: Market) -> Bool {
  identical(@coins, before.coins)
    and (every id: Int {
      @pieces.get(id) == before.pieces.get(id).map(piece => Piece { ..piece, price: none })
    })
}

pub fn Market.withdraw_offers(edit self) {
  claim @follows_withdrawal(old self)

  for id in @pieces.keys() { @pieces[id].price = none }
}

pub spec fn Market.may_buy(self, buyer: Str, id: Int, price: Price) -> Bool {
  @pieces.get(id) is some(piece)
    and piece.owner != buyer
    and piece.price == price
    and @can_pay(buyer, id, price)
}

// The piece and the payment have moved together. No coins were made or destroyed, and no other
// piece, offer or purse has changed.
pub spec fn Market.follows_sale(self, before: Market, buyer: Str, id: Int, price: Price) -> Bool {
  before.pieces.get(id) is some(piece)
    and @pieces.get(id) == Piece { owner: buyer, range: piece.range }
    and @follows_payment(before, buyer, piece.owner, price)
    and (every other: Int {
      other == id or @pieces.get(other) == before.pieces.get(other)
    })
}

spec fn Market.follows_payment(
  self,
  before: Market,
  buyer: Str,
  seller: Str,
  price: Price,
) -> Bool {
  @gain(before, buyer) == -price
    and @gain(before, seller) == price
    and @coins.values().sum() == before.coins.values().sum()
    and (every other: Text {
      other == buyer or other == seller or @coins.get(other) == before.coins.get(other)
    })
}

// The buyer has gained each number in the range, the seller has lost it, and nobody's other numbers
// have changed.
spec fn Market.has_moved_numbers(
  self,
  before: Market,
  buyer: Str,
  seller: Str,
  range: Range,
) -> Bool {
  every anyone: Text {
    every number: Int {
      moved = if range.low <= number <= range.high {
        Int(anyone == buyer) - Int(anyone == seller)
      } else {
        0
      }

      copies(@pieces, anyone, number) == copies(before.pieces, anyone, number) + moved
    }
  }
}

// It's none unless they're a player in both.
spec fn Market.gain(self, before: Market, player: Str) -> Int? {
  (try @coins.get(player)) - (try before.coins.get(player))
}

// Returns the seller. The buyer names the price, so that a seller can't raise it just before the
// sale.
pub fn Market.buy(edit self, buyer: Str, id: Int, price: Price) -> Text {
  require @coins.has(buyer)

  claim succeeds == (old self).may_buy(buyer, id, price)
  claim if succeeds {
    @follows_sale(old self, buyer, id, price)
      and result == (old @pieces)[id].owner
      and @follows_end_of_bids(old self, id)
  }

  claim if fails { identical(self, old self) }

  piece = @pieces.get(id) else fail Refusal.no_such_piece
  if piece.owner == buyer { fail Refusal.already_yours }
  asked = piece.price else fail Refusal.not_for_sale
  if price != asked { fail Refusal.wrong_price(asked) }
  @check_coins(buyer, id, price)

  @sell(id, buyer, price)
  piece.owner
}

fn Market.sell(edit self, id: Int, buyer: Str, price: Price) {
  proved require @pieces.get(id) is some(sold)
    and sold.owner != buyer
    and @can_pay(buyer, id, price)
  claim @follows_sale(old self, buyer, id, price) and @follows_end_of_bids(old self, id)
  claim @has_moved_numbers(old self, buyer, (old @pieces)[id].owner, (old @pieces)[id].range)

  piece = @pieces[id]
  @end_bids_for(id)
  @coins[buyer] -= price
  @coins[piece.owner] += price
  @pieces[id] = Piece { owner: buyer, range: piece.range }
}

pub data Payout { piece: Piece, rivals: Rivals, prize: Int }

// How many other players hold the answer. A rival with two correct pieces counts once.
fn Market.rivals(self, player: Str, answer: Number) -> Rivals {
  require @coins.has(player)

  claim result
    == @coins.keys().count(other => other != player and copies(@pieces, other, answer) > 0)

  Rivals(@coins.keys().count(other => other != player and @holds(other, answer)))
}

fn Market.holds(self, player: Str, number: Int) -> Bool {
  claim result == (copies(@pieces, player, number) > 0)

  @pieces.values().any(piece => piece.owner == player and piece.range.has(number))
}

fn Market.payouts(self, answer: Number, bounds: Range) -> List<Payout> {
  // Each correct piece is paid once, and no other piece is.
  claim result.map(payout => payout.piece)
    == @pieces.values().filter(piece => piece.range.low <= answer <= piece.range.high)
  claim every payout in result {
    payout.rivals == @rivals(payout.piece.owner, answer)
      and payout.prize == prizes.prize(payout.piece.range, bounds, payout.rivals)
  }

  @pieces.values().filter(piece => piece.range.has(answer)).map(piece => {
    rivals = @rivals(piece.owner, answer)
    Payout { piece, rivals, prize: prizes.prize(piece.range, bounds, rivals) }
  })
}

// Each player has gained the prizes of their own correct pieces, and the pieces and the bids are
// gone.
pub spec fn Market.follows_settling(self, before: Market, answer: Number, bounds: Range) -> Bool {
  payouts = before.payouts(answer, bounds)
  @pieces.is_empty()
    and @bids.is_empty()
    and @next_bid == 1
    and (every player, _ in before.coins {
      @gain(before, player)
        == payouts.sum(payout => if payout.piece.owner == player { payout.prize } else { 0 })
    })
}

// Pays for the pieces that hold the answer, and clears the market for the next question.
pub fn Market.settle(edit self, answer: Number, bounds: Range) -> List<Payout> {
  claim result == (old self).payouts(answer, bounds)
  claim @follows_settling(old self, answer, bounds)

  // Of two equally contested pieces, the narrower one is never paid less.
  claim every a in result {
    every b in result {
      if a.rivals == b.rivals and a.piece.range.width() <= b.piece.range.width() {
        a.prize >= b.prize
      }
    }
  } by {
    prizes.narrower_never_pays_less(a.piece.range, b.piece.range, bounds, a.rivals)
  }

  payouts = @payouts(answer, bounds)
  for payout in payouts { @coins[payout.piece.owner] += payout.prize }
  @bids.clear()
  @pieces.clear()
  @next_id = 1
  @next_bid = 1
  payouts
}
