// Whole games of generated commands, sent as text to a room with a host, three players and a
// spectator.
import ./commands
import ./market { Piece }

type Who = host | ann | bo | cy | fan
type Digit = Int where 0 <= it <= 9
type Start = Int where 1 <= it <= 31

// A pick is turned into one of the pieces that exist, and a few steps follow whoever has the turn,
// so that most of a generated game is accepted.
type Input =
  | guess(Who, Start, Digit)
  | guess_too_widely(Who, Start, Digit)
  | move_on
  | next(Who)
  | cut(Who?, pick: Digit, offset: Digit)
  | undo(Who?)
  | offer(Who?, pick: Digit, hundreds: Digit)
  | withdraw(Who?, pick: Digit)
  | done(Who?)
  | buy(Who, pick: Digit, is_price_right: Bool)
  | board(Who)
  | scores(Who)

const players: List<Who> = [:ann, :bo, :cy]

fn Room.hear(edit self, who: Who, line: Str) -> Heard {
  command = commands.parse(line) catch refusal { return :refused(refusal) }
  some(:act(action)) = command else panic("it isn't an action")
  before = self
  heard = @hear_action(who.name, action)
  if heard is :refused(_) { expect self == before }
  heard
}

// Two questions whose bounds are 1 to 40, of which the first has been asked.
fn asked_room(answer: Int, hint: Str) -> Room {
  var room = Room()
  for who in Who.all {
    role: Role = match who {
      :host => :host
      :fan => :spectator
      else => :player
    }

    _ = room.enter(Name(who.name), role, "key", ClientId(Int(who)))
  }

  for _ in 0..2 {
    _ = room.hear(:host, "question How many? | 1 40 | {answer} | First | {hint}")
  }

  _ = room.hear(:host, "next")
  room
}

fn Room.actor(self, chosen: Who?) -> Who {
  chosen else Who.from_name(@game.turn() else "") else :ann
}

// The last two picks choose among all the pieces, and the rest among the suitable ones.
fn Room.pick(self, pick: Digit, is_suitable: fn(Piece) -> Bool) -> Int {
  ids = @game.market.pieces.filter_map((id, piece) => if pick >= 8 or is_suitable(piece) {
    id
  } else {
    none
  })

  if ids.is_empty() { 1 } else { ids[pick % ids.size] }
}

fn Room.pick_own(self, who: Who?, pick: Digit) -> Int {
  @pick(pick, piece => piece.owner == @actor(who).name)
}

fn Room.pick_offered(self, pick: Digit) -> Int { @pick(pick, piece => piece.price is not none) }

fn Room.line_for(self, input: Input) -> (Who, Text) {
  match input {
    :guess(who, low, more) => (who, "guess {low} {low + more}")
    :guess_too_widely(who, high, more) => (who, "guess {max(high - more - 10, 1)} {max(high, 11)}")
    :move_on => (
      :host,
      match @game.view()?.stage {
        some(:guessing(_)) => "skip"
        some(:turn(player)) => "skip {player}"
        else => "next"
      },
    )
    :next(who) => (who, "next")
    :cut(who, pick, offset) => {
      low = @game.market.pieces.get(@pick_own(who, pick))?.range.low else 1
      (@actor(who), "cut {@pick_own(who, pick)} {low + offset}")
    }
    :undo(who) => (@actor(who), "undo")
    :offer(who, pick, hundreds) => (@actor(who), "offer {@pick_own(who, pick)} {hundreds * 100}")
    :withdraw(who, pick) => (@actor(who), "withdraw {@pick_own(who, pick)}")
    :done(who) => (@actor(who), "done")
    :buy(who, pick, is_price_right) => {
      price = @game.market.pieces.get(@pick_offered(pick))?.price else 0
      (who, "buy {@pick_offered(pick)} {if is_price_right { price } else { price + 1 }}")
    }
    :board(who) => (who, "board")
    :scores(who) => (who, "scores")
  }
}

// Every number in every piece, in order, with repeats.
fn Room.numbers(self, owner: Who? = none) -> List<Int> {
  var numbers = List<Int>()
  for _, piece in @game.market.pieces {
    if owner is some(who) and who.name != piece.owner { continue }
    for number in piece.range.low..=piece.range.high { numbers.push(number) }
  }

  numbers.sorted()
}

// What README.md says a player wins, for bounds that hold 40 numbers.
fn Room.winnings(self, player: Who, answer: Int) -> Int {
  holders = players.count(who => @numbers(who).has(answer))
  var total = 0
  for _, piece in @game.market.pieces {
    if piece.owner != player.name or not piece.range.low <= answer <= piece.range.high { continue }
    total += 1000 * 40 / (40 + 19 * (piece.range.high - piece.range.low)) / holders
  }

  total
}

fn named_piece(move: Move) -> Int? {
  match move {
    :cut(id, _) | :offer(id, _) | :withdraw(id) | :buy(id, _) => id
    :undo | :bid(_, _, _) | :unbid(_) | :accept(_, _) | :done => none
  }
}

// Inputs in a random order seldom add up to a sale, so a game is generated a turn at a time.
data Turn { pick: Digit, offset: Digit, hundreds: Digit, buyer: Who, others: List<Input> }

fn Turn.inputs(self) -> List<Input> {
  trade: List<Input> = [
    :cut(none, @pick, @offset),
    :offer(none, @pick, @hundreds),
    :buy(@buyer, 0, true),
  ]
  trade + @others + [:move_on]
}

// Everyone guesses, the turns are played, and then the host moves on past the answer.
fn whole_game(lows: [Start; 3], turns: [Turn]) -> List<Input> {
  opening = players.map(who => Input.guess(who, lows[Int(who) - 1], 9)) + [:move_on, :move_on]
  opening + turns.flat_map(turn => turn.inputs()) + List.filled(9, Input.move_on)
}

test "numbers and coins are accounted for, all through a game" (
  lows: [Start; 3],
  answer: Start,
  turns: List<Turn>,
) {
  var room = asked_room(answer, "Second"), sealed = Map<Who, (Int, Int)>()
  for input in whole_game(lows, turns) {
    before = room
    (who, line) = room.line_for(input)
    if room.hear(who, line) is :refused(_) { continue }

    if who is :fan { expect room.game == before.game }
    if input is :next(_) { expect who is :host }
    if input is :cut(_, _, _) | :undo(_) | :offer(_, _, _) | :withdraw(_, _) | :done(_) {
      expect before.game.turn() == who.name
    }

    // A move leaves alone every piece but the one that it names, and their offers. An undo names
    // none, and takes only the two newest, which have to be its sender's.
    if input is :undo(_) {
      ids = before.game.market.pieces.keys().sorted()
      for id in ids.last_items(2) { expect before.game.market.pieces[id].owner == who.name }
      for id in ids[..ids.size - 2] {
        expect room.game.market.pieces.get(id) == before.game.market.pieces[id]
      }

      expect room.game.market.pieces.size == ids.size - 1
    } else if commands.parse(line) is some(:act(:play(move))) {
      for id, piece in before.game.market.pieces {
        expect named_piece(move) == id or room.game.market.pieces.get(id) == piece
      }
    }

    if input is :guess(_, low, more) and who is not :fan { sealed[who] = (low, low + more) }
    is_answered = room.game.view() is none and before.game.view() is not none
    if is_answered { sealed.clear() }

    // The pieces on show are exactly the numbers that were submitted.
    var submitted = List<Int>()
    if room.game.view()?.stage is not some(:guessing(_)) {
      for _, (low, high) in sealed {
        for number in low..=high { submitted.push(number) }
      }
    }

    expect room.numbers() == submitted.sorted()

    for player in players {
      var due = if is_answered { before.winnings(player, answer) } else { 0 }
      if input is :buy(_, pick, is_price_right) {
        sold = before.game.market.pieces[before.pick_offered(pick)]
        price = sold.price else panic("it was for sale")
        expect is_price_right
          and room.game.market.pieces[before.pick_offered(pick)].owner == who.name
        if player == who { due -= price }
        if player.name == sold.owner { due += price }
      }

      coins = room.game.market.coins[player.name]
      expect coins == before.game.market.coins[player.name] + due and coins >= 0
    }
  }
}

// Leaves out the messages that only `who` is sent.
fn told_to_others(heard: Heard, who: Who) -> Heard {
  :told(messages) = heard else return heard
  :told(messages.filter(message => message.to != [ClientId(Int(who))]))
}

test "until the ranges are shown, the others hear the same whatever Ann guesses" (
  other_low: Start,
  inputs: List<Input>,
) {
  var room = asked_room(7, "Second"), twin = asked_room(7, "Second")
  for input in inputs {
    (who, line) = room.line_for(input)
    told = room.hear(who, line)
    if room.game.view()?.stage is not some(:guessing(_)) { return }
    twin_line = if input is :guess(:ann, _, _) { "guess {other_low}" } else { line }
    expect told_to_others(told, :ann) == told_to_others(twin.hear(who, twin_line), :ann)
  }
}

test "until a hint or the answer is shown, everyone hears the same whatever it is" (
  other_answer: Start,
  inputs: List<Input>,
) {
  (other_hint, hints_alike) = each(("Second", 2), ("Another", 1))
  var room = asked_room(7, "Second"), twin = asked_room(other_answer, other_hint)
  for input in inputs + List.filled(9, Input.move_on) {
    (who, line) = room.line_for(input)
    told = room.hear(who, line)
    view = room.game.view() else return
    if view.hints.size > hints_alike { return }
    expect told == twin.hear(who, line)
  }
}

// Nobody can find a key whose hash is nearly right, so this spoils the stored hash instead.
test "a key opens no place whose hash differs from its own, even by one bit" {
  var room = Room()
  _ = room.enter("host", :host, "key", ClientId(1))
  expect room.owner_of_key("key") == "host"
  room.members["host"].key_hash[each(0..32)] ^= each(1, 128)
  expect room.owner_of_key("key") is none
}

test "only a spectator hears of what they do, at any point in a game" (
  turns: List<Turn>,
  low: Start,
) {
  var room = asked_room(7, "Second")
  for input in whole_game([1, 5, 9], turns) {
    for line in ["guess {low}", "board", "scores"] {
      told = room.hear(:fan, line)
      expect (told is :refused(_)) == (line.starts_with("guess") and room.game.view() is none)
      if told is :told(messages) {
        expect messages.map(message => message.to) == [[ClientId(Int(Who.fan))]]
      }
    }

    (who, line) = room.line_for(input)
    _ = room.hear(who, line)
  }
}

// What README.md says a spectator's guess scores, for bounds that hold 40 numbers.
fn points_for(guess: Guess, answer: Int) -> Int {
  Range { low, high } = guess.range
  if low <= answer <= high {
    1000 * 40 / (40 + 19 * (high - low)) / (guess.hints_seen + 1)
  } else {
    0
  }
}

// Each question is open for four steps, and at each the spectator may guess around the answer.
test "a spectator's points add up from their last guess at each question, as of when they made it" (
  guesses: [(Digit, Digit)?; 8],
) {
  var room = asked_room(7, "Second"), total = 0
  for question in 0..2 {
    var points = 0
    for step in 0..4 {
      if guesses[question * 4 + step] is some((start, more)) {
        range = Range { low: start + 1, high: start + 1 + more * 3 }
        _ = room.hear(:fan, "guess {range.text()}")
        points = points_for(Guess { range, hints_seen: max(step - 1, 0) }, 7)
      }

      expect room.crowd.points["fan"] == total
      _ = room.hear(:host, room.line_for(:move_on).1)
    }

    total += points
    expect room.crowd.points["fan"] == total
    _ = room.hear(:host, "next")
  }
}

// ## What people are shown

// What one member is sent.
fn Heard.lines_for(self, who: Who) -> List<Text> {
  :told(messages) = self else panic("it was refused")
  messages
    .filter(message => message.to.has(ClientId(Int(who))))
    .flat_map(message => message.text.lines().map(line => "{line}"))
}

// The rows of any table of pieces, without their bars or padding.
fn rows_shown(lines: [Text]) -> List<Text> {
  lines
    .filter(line => line.contains("#"))
    .map(line => line.words().filter(word => not word.contains("#")).join(" "))
    .sorted()
}

// What those rows should say, for bounds that hold 40 numbers.
fn Room.rows_due(self) -> List<Text> {
  rows = @game.market.pieces.map((id, piece) => {
    Range { low, high } = piece.range
    range = if low == high { "{low}" } else { "{low} to {high}" }
    price = piece.price.map(price => "{price}") else "-"
    "{id} {piece.owner} {range} {1000 * 40 / (40 + 19 * (high - low))} {price}"
  })

  rows.sorted()
}

test "the board shows every piece as it is, all through a game" (
  lows: [Start; 3],
  turns: List<Turn>,
  reader: Who,
) {
  var room = asked_room(7, "Second")
  for input in whole_game(lows, turns) {
    (who, line) = room.line_for(input)
    _ = room.hear(who, line)
    expect rows_shown(room.hear(reader, "board").lines_for(reader)) == room.rows_due()
  }
}

// How the news of a move starts, and how it ends.
fn announcement(who: Who, move: Move) -> (Text, Text) {
  match move {
    :cut(_, _) => ("{who.name} cuts: ", ").")
    :undo => ("{who.name} undoes the cut: ", ").")
    :offer(id, price) => ("{who.name} offers piece {id} ", "`buy {id} {price}`.")
    :withdraw(id) => ("{who.name} takes piece {id} ", "off sale.")
    :buy(id, price) => ("{who.name} buys piece {id} ", " for {price}.")
    :bid(_, price, _) => ("{who.name} bids {price} for ", " {price}`.")
    :unbid(number) => ("{who.name} takes back ", "bid {number}.")
    :accept(_, price) => ("", " from {who.name} for {price}.")
    :done => ("{who.name} is done.", ".")
  }
}

test "everyone hears of each move, and a player is told when their turn comes" (turns: List<Turn>) {
  var room = asked_room(7, "Second")
  for input in whole_game([1, 5, 9], turns) {
    earlier_turn = room.game.turn()
    (who, line) = room.line_for(input)
    heard = room.hear(who, line)
    if heard is :refused(_) { continue }

    for listener in Who.all {
      lines = heard.lines_for(listener)
      if commands.parse(line) is some(:act(:play(move))) {
        (start, end) = announcement(who, move)
        expect lines.first() is some(news) and news.starts_with(start) and news.ends_with(end)
      }

      is_called = room.game.turn() == listener.name and earlier_turn != listener.name
      expect lines.count(text => text.starts_with("Your turn")) == Int(is_called)
    }
  }
}

test "the room hears a player leave and come back ten times in each step, and a spectator never" {
  (who, times) = each((Who.host, 10), (Who.ann, 10), (Who.fan, 0))
  var room = asked_room(7, "Second")
  for _ in 0..2 {
    for time in 0..12 {
      left = Heard.told(room.disconnect(who.name))
      back = Heard.told(room.reconnect(who.name, ClientId(Int(who))))
      news: List<Text> = if time < times {
        ["{who.name} has left.", "{who.name} is back."]
      } else {
        []
      }

      expect left.lines_for(:bo) + back.lines_for(:bo) == news
      expect back.lines_for(who)[0] == "{who.name} is back."
    }

    // Nobody can use up another member's notices.
    expect Heard.told(room.disconnect("cy")).lines_for(:bo) == ["cy has left."]
    _ = room.hear(:host, room.line_for(:move_on).1)
  }
}

test "a newcomer doesn't inherit the notices that a removed member used up" {
  var room = Room()
  _ = room.enter("host", :host, "key", ClientId(Int(Who.host)))
  for _ in 0..2 {
    _ = room.enter("ann", :player, "key", ClientId(Int(Who.ann)))
    expect Heard.told(room.disconnect("ann")).lines_for(:host) == ["ann has left."]
    for _ in 0..20 { _ = room.reconnect("ann", ClientId(Int(Who.ann))) }
    _ = room.hear(:host, "remove ann")
  }
}

test "removing a spectator at any point leaves the room as if they'd never come" (
  turns: List<Turn>,
) {
  var room = asked_room(7, "Second")
  for input in whole_game([1, 5, 9], turns) {
    var twin = copy room
    _ = twin.enter("pest", :spectator, "other key", ClientId(99))
    _ = twin.act("pest", :guess(Range { low: 7, high: 7 })) catch _ { [] }
    expect twin.hear(:host, "remove pest").lines_for(:ann) == []
    expect twin == room

    (who, line) = room.line_for(input)
    _ = room.hear(who, line)
  }
}

test "everyone is shown each of eight hints with all the pieces, and the board keeps them" {
  var room = asked_room(7, "Second"), shown = List<Text>()
  hints = List.filled_by(8, at => "Clue {at + 1}")
  _ = room.hear(:host, "question Long? | 1 40 | 7 | {hints.join(" | ")}")
  while room.game.asked < 3 { _ = room.hear(:host, room.line_for(:move_on).1) }
  for player in players { _ = room.hear(player, "guess {Int(player)} 10") }

  reader = each(Who.all)
  expect rows_shown(room.hear(:host, "next").lines_for(reader))
    == ["1 ann 1 to 10 189 -", "2 bo 2 to 10 208 -", "3 cy 3 to 10 231 -"]
  for at, hint in hints {
    shown.push("HINT {at + 1} of 8: {hint}")
    news = room.hear(:host, "next").lines_for(reader)
    expect news.filter(line => line.starts_with("HINT")) == shown[at..]
    expect rows_shown(news) == room.rows_due() and room.rows_due().size == 3 + 3 * at

    board = room.hear(reader, "board").lines_for(reader)
    expect board.filter(line => line.starts_with("HINT")) == shown
    while room.game.turn() is not none {
      who = room.actor(none)
      id = room.pick(0, piece => piece.owner == who.name and piece.range.high == 10)
      _ = room.hear(who, "cut {id} {Int(who) + at}")
      _ = room.hear(who, "done")
    }
  }

  expect room.hear(:host, "next").lines_for(reader).has("THE ANSWER IS 7.")
}

test "at a table of any size, each player gets one turn after a hint, and is told their prize" {
  seats = each(1..=12)
  var room = Room()
  _ = room.enter("host", :host, "key", ClientId(Int(Who.host)))
  for seat in 0..seats {
    _ = room.enter(Name("p{seat}"), :player, "key", ClientId(seat + 1))
  }

  _ = room.hear(:host, "question How many? | 1 40 | 7 | First | Second")
  _ = room.hear(:host, "next")
  for seat in 0..seats { _ = room.act("p{seat}", :guess(Range { low: 7, high: 7 })) }
  _ = room.hear(:host, "next")

  for hint in 0..2 {
    _ = room.hear(:host, "next")
    for turn in 0..seats {
      expect room.hear(:host, "next") is :refused(_)
      _ = room.act("p{(hint + turn) % seats}", :play(:done))
    }

    expect room.game.turn() is none
  }

  wins = room.hear(:host, "next").lines_for(:host).filter(line => line.contains(" wins "))
  expect wins.map(line => "{line.cut_text(" for ").0}")
    == List.filled_by(seats, seat => "p{seat} wins {1000 / seats}")
  expect room.game.market.coins.values() == List.filled(seats, 500 + 1000 / seats)
}

// ## Bids

data ModelPiece { owner: Text, low: Int, high: Int, offer: Int? = none }
data ModelBid { number: Int, bidder: Text, piece: Int, low: Int, high: Int, price: Int }

// A plain model of one question's trading, written from the rules. Its moves return false, and
// change nothing, if they're to be refused.
data Trading {
  pieces: Map<Int, ModelPiece>,
  coins: Map<Text, Int> = Map.of_pairs([("ann", 500), ("bo", 500), ("cy", 500)]),
  line: List<Text> = ["ann", "bo", "cy"],
  has_cut: Bool = false,
  uncut: ModelPiece? = none,  // the piece that was last cut, as it was
  undos: Int = 0,
  hints: Int = 1,
  last_piece: Int = 2,
  bids: List<ModelBid> = [],
  bidders: List<Text> = [],  // once for each bid since the hint
  last_bid: Int = 0,
  ended: List<ModelBid> = [],  // those whose bidders have yet to be told
}

fn Trading.free_coins(self, player: Str, for_piece: Int = 0) -> Int {
  @coins[player]
    - @bids.filter(bid => bid.bidder == player and bid.piece != for_piece).sum(bid => bid.price)
}

fn Trading.is_part(self, bid: ModelBid) -> Bool {
  (bid.low, bid.high) != (@pieces[bid.piece].low, @pieces[bid.piece].high)
}

fn Trading.end_bids(edit self, ending: [ModelBid]) {
  @ended.extend(ending)
  @bids.retain(bid => not ending.has(bid))
}

fn Trading.end_bids_for_parts(edit self) {
  @end_bids(@bids.filter(bid => @is_part(bid) and @pieces[bid.piece].owner == @line[0]))
}

fn Trading.sell(edit self, id: Int, buyer: Str, price: Int) {
  @end_bids(@bids.filter(bid => bid.piece == id))
  piece = @pieces[id]
  @coins[buyer] -= price
  @coins[piece.owner] += price
  @pieces[id] = ModelPiece { ..piece, owner: buyer, offer: none }
}

fn Trading.may_handle(self, player: Str, id: Int) -> Bool {
  @line.first() == player and @pieces.get(id)?.owner == player
}

fn Trading.cut(edit self, player: Str, id: Int, last: Int) -> Bool {
  if not @may_handle(player, id) or @has_cut { return false }
  ModelPiece { low, high, .. } = @pieces[id]
  if not low <= last < high { return false }

  @end_bids(@bids.filter(bid => bid.piece == id))
  @end_bids_for_parts()
  @uncut = @pieces.swap_remove(id)
  @pieces[@last_piece + 1] = ModelPiece { owner: player, low, high: last }
  @pieces[@last_piece + 2] = ModelPiece { owner: player, low: last + 1, high }
  @last_piece += 2
  @has_cut = true
  true
}

// Only cuts and undos make pieces, so this turn's parts are the newest two.
fn Trading.undo(edit self, player: Str) -> Bool {
  parts = [@last_piece - 1, @last_piece]
  if not @has_cut or not parts.all(id => @may_handle(player, id)) or @undos == 20 { return false }

  @end_bids(@bids.filter(bid => parts.has(bid.piece)))
  @pieces.retain((id, _) => not parts.has(id))
  @last_piece += 1
  @pieces[@last_piece] = ModelPiece { ..(@uncut else panic("there was a cut")), offer: none }
  @has_cut = false
  @undos += 1
  true
}

fn Trading.bid(edit self, bid: ModelBid) -> Bool {
  piece = @pieces.get(bid.piece) else return false
  inside = piece.low <= bid.low and bid.high <= piece.high
  cuts_needed = Int(bid.low > piece.low) + Int(bid.high < piece.high)
  cuts_left = Int(@line.has(piece.owner)) - Int(@line.first() == piece.owner and @has_cut)
  if piece.owner == bid.bidder or not inside or cuts_needed > cuts_left { return false }
  if bid.price > @free_coins(bid.bidder, bid.piece) { return false }
  if @bidders.count(bidder => bidder == bid.bidder) == 20 { return false }

  @bids.retain(other => (other.bidder, other.piece) != (bid.bidder, bid.piece))
  @bids.push(bid)
  @bidders.push(bid.bidder)
  @last_bid = bid.number
  true
}

fn Trading.accept(edit self, player: Str, number: Int, price: Int) -> Bool {
  bid = @bids.first_where(bid => bid.number == number) else return false
  piece = @pieces[bid.piece]
  if piece.owner != player or bid.price != price { return false }
  if not @is_part(bid) {
    @sell(bid.piece, bid.bidder, price)
  } else if bid.high < piece.high and @cut(player, bid.piece, bid.high) {
    @sell(@last_piece - 1, bid.bidder, price)
  } else if bid.low > piece.low and @cut(player, bid.piece, bid.low - 1) {
    @sell(@last_piece, bid.bidder, price)
  } else {
    return false
  }

  @ended.retain(other => other != bid)
  true
}

fn Trading.start_turn(edit self, line: [Text]) {
  first = line.find_where(player => @pieces.any((_, piece) => piece.owner == player))
  @line = line[(first else line.size)..]
  @has_cut = false
  @undos = 0
}

fn Trading.play(edit self, player: Str, move: Move) -> Bool {
  match move {
    :cut(id, last) => return @cut(player, id, last)
    :undo => return @undo(player)
    :accept(number, price) => return @accept(player, number, price)
    :bid(id, price, range) => {
      piece = @pieces.get(id) else return false
      (low, high) = (range?.low else piece.low, range?.high else piece.high)
      return @bid(ModelBid { number: @last_bid + 1, bidder: player, piece: id, low, high, price })
    }
    :unbid(number) if @bids.any(bid => bid.number == number and bid.bidder == player) =>
      @bids.retain(bid => bid.number != number)
    :offer(id, price) if @may_handle(player, id) => @pieces[id].offer = price
    :withdraw(id) if @may_handle(player, id) => @pieces[id].offer = none
    :buy(id, price)
      if @pieces.get(id) is some(piece)
        and piece.owner != player
        and piece.offer == price
        and price <= @free_coins(player, id) => @sell(id, player, price)
    :done if @line.first() == player => {
      @end_bids_for_parts()
      @start_turn(copy @line[1..])
    }
    else => return false
  }

  true
}

fn Trading.show_hint(edit self) {
  for id in @pieces.keys() { @pieces[id].offer = none }
  @bids.clear()
  @bidders.clear()
  @start_turn(List.filled_by(3, turn => "{players[(@hints + turn) % 3].name}"))
  @hints += 1
}

type Player = ann | bo | cy
type Wanted = whole | low_end | high_end | middle | beyond
type Hundreds = Int where 0 <= it <= 4

// A pick chooses among the pieces or bids that exist. With no player, a move is sent by one who has
// the right to, so that most are accepted.
type Deal =
  | bid(Player, pick: Digit, Wanted, Hundreds)
  | unbid(Player?, pick: Digit)
  | accept(Player?, pick: Digit)
  | accept_for_less(pick: Digit)
  | cut(pick: Digit)
  | undo(Player?)
  | offer(pick: Digit, Hundreds)
  | withdraw(pick: Digit)
  | buy(Player, pick: Digit)
  | done(is_skipped: Bool)

fn Trading.piece_at(self, pick: Digit) -> (Int, ModelPiece) {
  id = @pieces.keys()[pick % @pieces.size]
  (id, @pieces[id])
}

fn Trading.bid_at(self, pick: Digit) -> ModelBid? {
  if @bids.is_empty() { none } else { @bids[pick % @bids.size] }
}

// Returns the sender and their move, or none if there's no bid or turn for it.
fn Trading.move_for(self, deal: Deal) -> (Text, Move)? {
  match deal {
    :bid(player, pick, wanted, hundreds) => {
      (id, ModelPiece { low, high, .. }) = @piece_at(pick)
      middle = (low + high) / 2
      range: Range? = match wanted {
        :whole => none
        :low_end => Range { low, high: middle }
        :high_end => Range { low: middle, high }
        :middle => Range { low: middle, high: middle }
        :beyond => Range { low, high: high + 1 }
      }

      (player.name, :bid(id, hundreds * 100, range))
    }
    :unbid(player, pick) => {
      bid = try @bid_at(pick)
      (player?.name else bid.bidder, :unbid(bid.number))
    }
    :accept(player, pick) => {
      bid = try @bid_at(pick)
      (player?.name else @pieces[bid.piece].owner, :accept(bid.number, bid.price))
    }
    :accept_for_less(pick) => {
      bid = try @bid_at(pick)
      (@pieces[bid.piece].owner, :accept(bid.number, bid.price / 2))
    }
    :cut(pick) => (@piece_at(pick).1.owner, :cut(@piece_at(pick).0, @piece_at(pick).1.low + 1))
    :undo(player) => (player?.name else try @line.first(), :undo)
    :offer(pick, hundreds) => (@piece_at(pick).1.owner, :offer(@piece_at(pick).0, hundreds * 100))
    :withdraw(pick) => (@piece_at(pick).1.owner, :withdraw(@piece_at(pick).0))
    :buy(player, pick) => (player.name, :buy(@piece_at(pick).0, @piece_at(pick).1.offer else 0))
    :done(_) => (try @line.first(), :done)
  }
}

// The pieces, purses and turn are the model's, and each player's board has its bids and free coins.
fn Room.expect_to_match(edit self, model: Trading) {
  pieces = Map.of(@game.market.pieces.entry_list(), entry => {
    Piece { owner, range, price } = entry.value
    (entry.key, ModelPiece { owner, low: range.low, high: range.high, offer: price })
  })

  expect pieces == model.pieces and @game.market.coins == model.coins
  expect @game.turn() == model.line.first()
  rows = model.bids.map(bid => {
    range = if bid.low == bid.high { "{bid.low}" } else { "{bid.low} to {bid.high}" }
    worth = 1000 * 40 / (40 + 19 * (bid.high - bid.low))
    "{bid.number} {bid.bidder} {bid.piece} {range} {worth} {bid.price}"
  })

  for player in players {
    free = model.free_coins(player.name)
    lines = @hear(player, "board").lines_for(player).map(line => line.words().list().join(" "))
    expect free >= 0 and lines[lines.size - 2] == "You have {free.with_commas()} coins free."
    heading = lines.find("bid bidder piece range worth price")
    expect lines[(heading.map(at => at + 1) else lines.size - 2)..lines.size - 2] == rows
  }
}

// Bids are made first and an offer may have a buyer, since random moves would seldom find either.
// Nor would they often put a deal between a cut and its undo, so `undone_cut` picks a piece for
// that.
data Haggle {
  bids: [(Player, Digit, Wanted, Hundreds); 2],
  deal: Deal,
  buyer: Player?,
  undone_cut: Digit?,
}

fn Haggle.deals(self) -> List<Deal> {
  deals = @bids.map(((player, pick, wanted, hundreds)) => Deal.bid(player, pick, wanted, hundreds))
    + [@deal]
    + if @deal is :offer(pick, _) and @buyer is some(buyer) { [Deal.buy(buyer, pick)] } else { [] }
  if @undone_cut is some(pick) { [Deal.cut(pick)] + deals + [Deal.undo(none)] } else { deals }
}

test "bids, trades and who is told of them match a plain model" (haggles: List<Haggle>) {
  var room = asked_room(7, "Second | Third | Fourth")
  _ = room.hear(:ann, "guess 1 10")
  _ = room.hear(:bo, "guess 6 15")
  for line in ["skip", "next"] { _ = room.hear(:host, line) }
  var model = Trading {
    pieces: Map.of_pairs([
      (1, ModelPiece { owner: "ann", low: 1, high: 10 }),
      (2, ModelPiece { owner: "bo", low: 6, high: 15 }),
    ]),
  }

  for deal in haggles.flat_map(haggle => haggle.deals()) {
    if deal is :done(_) and model.line.is_empty() and model.hints < 4 {
      expect room.hear(:host, "next").lines_for(:cy).all(line => not line.starts_with("Your bid"))
      model.show_hint()
    } else if model.move_for(deal) is some((player, move)) {
      heard = if deal is :done(true) {
        room.hear(:host, "skip {player}")
      } else {
        room.hear_action(player, :play(move))
      }

      expect (heard is :told(_)) == model.play(player, move)
      if heard is :told(_) { expect_notices(heard, model, is_new_turn: move is :done) }
      model.ended.clear()
    }

    room.expect_to_match(model)
  }
}

// Each bidder alone is told of their bids that ended, and the next player of those for their
// pieces.
fn expect_notices(heard: Heard, model: Trading, is_new_turn: Bool) {
  for who in Who.all {
    lines = heard.lines_for(who)
    ended = model.ended.filter(bid => bid.bidder == who.name).sorted_by(bid => bid.number)
    expect lines.filter(line => line.starts_with("Your bid"))
      == ended.map(bid => "Your bid {bid.number} has ended.")
    if not is_new_turn { continue }

    shown = model.bids.filter(bid => model.may_handle(who.name, bid.piece))
    expect lines.filter_map(line => line.cut_text("To take it: ").1.map(rest => "{rest}"))
      == shown.map(bid => "`accept {bid.number} {bid.price}`.")
  }
}
