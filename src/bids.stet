// Bids, and the coins that they hold.
part of market

pub data Bid { bidder: Text, piece: Int, range: Range, price: Price }

// ## Held coins

// The coins that none of a player's bids holds.
pub fn Market.free_coins(self, player: Str) -> Int {
  @coins[player] - @bids.values().sum(bid => if bid.bidder == player { bid.price } else { 0 })
}

// The price is within the player's coins, once their bids for other pieces are set aside.
spec fn Market.can_pay(self, player: Str, id: Int, price: Price) -> Bool {
  held =
    @bids.values().sum(bid => if bid.bidder == player and bid.piece != id { bid.price } else { 0 })
  @coins.get(player) is some(coins) and price + held <= coins
}

// A player's bid for the same piece is about to end, so they can use the coins that it holds.
fn Market.check_coins(self, player: Str, id: Int, price: Price) {
  if price > @coins[player] { fail Refusal.too_few_coins }
  held =
    @bids.values().sum(bid => if bid.bidder == player and bid.piece != id { bid.price } else { 0 })
  if price > @coins[player] - held { fail Refusal.coins_are_held(held) }
}

// ## Making and ending bids

pub spec fn Market.may_bid(self, bidder: Str, id: Int, price: Price) -> Bool {
  @pieces.get(id) is some(piece) and piece.owner != bidder and @can_pay(bidder, id, price)
}

// No piece, offer or purse has changed.
pub spec fn Market.has_holdings_of(self, before: Market) -> Bool {
  identical(@pieces, before.pieces) and identical(@coins, before.coins)
}

// Returns the bid's number. A bid that it replaces takes its number with it, so an owner who asked
// for that one can't get this one.
pub fn Market.bid(edit self, bidder: Str, id: Int, price: Price) -> Int {
  require @coins.has(bidder)

  piece = @pieces.get(id) else fail Refusal.no_such_piece
  if piece.owner == bidder { fail Refusal.already_yours }
  @check_coins(bidder, id, price)

  number = @next_bid
  @bids.retain((_, bid) => bid.bidder != bidder or bid.piece != id)
  @bids[number] = Bid { bidder, piece: id, range: piece.range, price }
  @next_bid += 1
  number
}

pub fn Market.unbid(edit self, bidder: Str, number: Int) {
  bid = @bids.get(number) else fail Refusal.no_such_bid
  if bid.bidder != bidder { fail Refusal.not_your_bid }
  @bids.retain((other, _) => other != number)
}

fn Market.end_bids_for(edit self, id: Int) { @bids.retain((_, bid) => bid.piece != id) }

pub fn Market.end_all_bids(edit self) { @bids.clear() }

// ## Accepting

pub spec fn Market.may_accept(self, seller: Str, number: Int, price: Price) -> Bool {
  @bids.get(number) is some(bid)
    and @pieces.get(bid.piece) is some(piece)
    and piece.owner == seller
    and bid.price == price
}

pub spec fn Market.follows_acceptance(self, before: Market, number: Int) -> Bool {
  before.bids.get(number) is some(bid) and @follows_sale(before, bid.bidder, bid.piece, bid.price)
}

// Returns the piece that's sold. The seller names the price, so that a slip in the bid's number
// can't sell it for less.
pub fn Market.accept(edit self, seller: Str, number: Int, price: Price) -> Int {
  bid = @bids.get(number) else fail Refusal.no_such_bid
  _ = @own_piece(seller, bid.piece)
  if price != bid.price { fail Refusal.wrong_bid_price(bid.price) }

  @sell(bid.piece, bid.bidder, price)
  bid.piece
}
