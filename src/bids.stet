// Bids, and the coins that they hold.
part of market

// The range is all of the owner's piece, or a part of it that one cut frees.
pub data Bid { bidder: Text, owner: Text, piece: Int, range: Range, is_part: Bool, price: Price }

// The range is within the piece, and includes one of its ends.
spec fn is_end_of(range: Range, piece: Range) -> Bool {
  (range.low == piece.low and range.high <= piece.high)
    or (range.high == piece.high and range.low >= piece.low)
}

// The bid is for another player's piece as it is now, or for one end of it.
spec fn Bid.fits(self, pieces: Map<Int, Piece>) -> Bool {
  opaque
  pieces.get(@piece) is some(piece)
    and @owner == piece.owner
    and @bidder != piece.owner
    and is_end_of(@range, piece.range)
    and @is_part == (@range != piece.range)
}

// ## Held coins

spec fn total_bids(bids: Map<Int, Bid>, player: Text) -> Int {
  bids.values().sum(bid => if bid.bidder == player { bid.price } else { 0 })
}

// The coins that none of a player's bids holds.
pub fn Market.free_coins(self, player: Str) -> Int {
  claim result == @coins[player] - total_bids(@bids, player)

  @coins[player] - @bids.values().sum(bid => if bid.bidder == player { bid.price } else { 0 })
}

// The price is within the player's coins, once their bids for other pieces are set aside.
spec fn Market.can_pay(self, player: Str, id: Int, price: Price) -> Bool {
  held =
    @bids.values().sum(bid => if bid.bidder == player and bid.piece != id { bid.price } else { 0 })
  @coins.get(player) is some(coins) and price + held <= coins
}

// A player's bid for the same piece is about to end, so they can use the coins that it holds.
fn Market.check_coins(self, player: Str, id: Int, price: Price) {
  if price > @coins[player] { fail Refusal.too_few_coins }
  held =
    @bids.values().sum(bid => if bid.bidder == player and bid.piece != id { bid.price } else { 0 })
  if price > @coins[player] - held { fail Refusal.coins_are_held(held) }
}

// ## Making and ending bids

pub spec fn Market.may_bid(self, bidder: Str, id: Int, price: Price, wanted: Range?) -> Bool {
  @pieces.get(id) is some(piece)
    and piece.owner != bidder
    and is_end_of(wanted else piece.range, piece.range)
    and @can_pay(bidder, id, price)
}

// No piece, offer or purse has changed.
pub spec fn Market.has_holdings_of(self, before: Market) -> Bool {
  identical(@pieces, before.pieces) and identical(@coins, before.coins)
}

// The newest bid is the one that was sent, and has a number of its own.
pub spec fn Market.follows_bid(
  self,
  before: Market,
  bidder: Str,
  id: Int,
  price: Price,
  wanted: Range?,
) -> Bool {
  @has_holdings_of(before)
    and before.pieces.get(id) is some(piece)
    and not before.bids.has(before.next_bid)
    and @bids.get(before.next_bid) is some(bid)
    and (bid.bidder, bid.piece, bid.price) == (bidder, id, price)
    and bid.range == (wanted else piece.range)
}

// Returns the bid's number. A bid that it replaces takes its number with it, so an owner who asked
// for that one can't get this one.
pub fn Market.bid(
  edit self,
  bidder: Str,
  id: Int,
  price: Price,
  wanted: Range?,
  cutters: Cutters,
) -> Int {
  require @coins.has(bidder)

  piece = @pieces.get(id) else fail Refusal.no_such_piece
  if piece.owner == bidder { fail Refusal.already_yours }
  range = wanted else piece.range
  is_at_end = range.low == piece.range.low or range.high == piece.range.high
  if not (range.is_within(piece.range) and is_at_end) { fail Refusal.bad_part(piece.range) }
  is_part = range != piece.range
  if is_part and not cutters.has(piece.owner) { fail Refusal.no_cut_left(piece.owner) }
  @check_coins(bidder, id, price)

  number = @next_bid
  @bids.retain((_, bid) => bid.bidder != bidder or bid.piece != id)
  @bids[number] = Bid { bidder, owner: piece.owner, piece: id, range, is_part, price }
  @next_bid += 1
  number
}

pub fn Market.unbid(edit self, bidder: Str, number: Int) {
  bid = @bids.get(number) else fail Refusal.no_such_bid
  if bid.bidder != bidder { fail Refusal.not_your_bid }
  @bids.retain((other, _) => other != number)
}

// The bids for this piece have ended, and no others.
spec fn Market.follows_end_of_bids(self, before: Market, id: Int) -> Bool {
  @next_bid == before.next_bid and every number: Int {
    @bids.get(number)
      == if before.bids.get(number)?.piece == id { none } else { before.bids.get(number) }
  }
}

// The bids for the cut's two parts have ended, and no others.
spec fn Market.follows_end_of_bids_after(self, before: Market, cut: Cut) -> Bool {
  @next_bid == before.next_bid and every number: Int {
    piece = before.bids.get(number)?.piece
    @bids.get(number)
      == if piece == cut.left or piece == cut.right { none } else { before.bids.get(number) }
  }
}

fn Market.end_bids_for(edit self, id: Int) { @bids.retain((_, bid) => bid.piece != id) }

pub fn Market.end_bids_for_parts(edit self, owner: Str) {
  @bids.retain((_, bid) => not (bid.is_part and bid.owner == owner))
}

pub fn Market.end_all_bids(edit self) { @bids.clear() }

// The number and the bidder of each of these bids that no longer stands.
pub fn Market.ended_bids(self, earlier: Map<Int, Bid>) -> List<(Int, Text)> {
  earlier.filter_map((number, bid) => if @bids.has(number) { none } else { (number, bid.bidder) })
}

// ## Accepting

// The piece that the bidder has bought, and the cut that freed it if their bid was for a part.
pub data Sale { piece: Int, cut: Cut? = none }

pub spec fn Market.may_accept(self, seller: Str, number: Int, price: Price) -> Bool {
  @bids.get(number) is some(bid)
    and @pieces.get(bid.piece) is some(piece)
    and piece.owner == seller
    and bid.price == price
}

// The piece has given way to the bidder's part and the rest, and the part has been paid for. No
// other piece, offer or purse has changed.
spec fn Market.follows_sale_of_part(self, before: Market, bid: Bid) -> Bool {
  not @pieces.has(bid.piece)
    and (any _, piece in @pieces { piece == Piece { owner: bid.bidder, range: bid.range } })
    and @follows_payment(before, bid.bidder, bid.owner, bid.price)
    and (every other, piece in before.pieces { other == bid.piece or @pieces.get(other) == piece })
    and (every other, piece in @pieces { before.pieces.has(other) or piece.price is none })
}

// The bidder has just what they bid for, at their price, and the bid is gone.
pub spec fn Market.follows_acceptance(self, before: Market, number: Int) -> Bool {
  opaque
  before.bids.get(number) is some(bid)
    and not @bids.has(number)
    and @has_moved_numbers(before, bid.bidder, bid.owner, bid.range)
    and if bid.is_part {
      @follows_sale_of_part(before, bid)
    } else {
      @follows_sale(before, bid.bidder, bid.piece, bid.price)
    }
}

// The seller names the price, so that a slip in the bid's number can't sell the piece for less.
pub fn Market.accept(edit self, seller: Str, number: Int, price: Price, can_cut: Bool) -> Sale {
  claim succeeds
    == ((old self).may_accept(seller, number, price)
      and (can_cut or (old @bids).get(number)?.is_part == false))
  claim if succeeds {
    (old @bids).get(number) is some(accepted)
      and @follows_acceptance(old self, number)
      and @follows_end_of_bids(old self, accepted.piece)
      and (result.cut is not none) == accepted.is_part
  }

  claim if succeeds and (old @bids).get(number) is some(accepted) {
    if result.cut is some(cut) {
      @follows_split(old self, accepted.piece, cut)
    } else {
      @pieces.size == (old @pieces).size
    }
  }

  claim if fails { identical(self, old self) }

  bid = @bids.get(number) else fail Refusal.no_such_bid
  if bid.owner != seller { fail Refusal.not_your_piece }
  if price != bid.price { fail Refusal.wrong_bid_price(bid.price) }
  if not bid.is_part {
    @sell(bid.piece, bid.bidder, price)
    return Sale { piece: bid.piece }
  }

  if not can_cut { fail Refusal.part_needs_turn }
  @sell_part(bid)
}

fn Market.sell_part(edit self, bid: Bid) -> Sale {
  proved require bid.is_part and bid.fits(@pieces) and @can_pay(bid.bidder, bid.piece, bid.price)
  claim succeeds
  claim if succeeds { @follows_sale_of_part(old self, bid) }
  claim if succeeds {
    @has_moved_numbers(old self, bid.bidder, bid.owner, bid.range)
  }

  claim if succeeds { @follows_end_of_bids(old self, bid.piece) }
  claim if succeeds {
    result.cut is some(cut) and @follows_split(old self, bid.piece, cut)
  }

  is_left = bid.range.low == @pieces[bid.piece].range.low
  cut = @cut(bid.owner, bid.piece, if is_left { bid.range.high } else { bid.range.low - 1 })
  sold = if is_left { cut.left } else { cut.right }
  prove @pieces.get(sold) == Piece { owner: bid.owner, range: bid.range }
  @sell(sold, bid.bidder, bid.price)
  Sale { piece: sold, cut }
}
