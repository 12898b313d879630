// The course of a quiz. What's still secret is in private fields, and other modules see a question
// only through `view`, until its answer is shown.
part game_secrets

import ./market { Bid, Cut, Cutters, Market, Payout, Price }
import ./questions { Question }
import ./ranges { Number, Range }
import ./refusals { Refusal }

const max_upcoming = 100

// Everyone hears of each offer and withdrawal, so without a limit a player could flood the room.
// This is enough to offer every piece that a question can have.
const max_pricings = 120

// How many bids a player may make after each hint. Everyone hears of those too.
const max_bids = 20

// An undo gives the cut back, so without a limit the two could flood the room between them.
const max_undos = 20

// What a player has used so far in one turn.
type Turn {
  cut: Cut? = none,    // the cut that they've made, unless they've undone it
  pricings: Size = 0,  // their offers and withdrawals
  undos: Size = 0,
}

spec fn Turn.is_fresh(self) -> Bool { @cut is none and @pricings == 0 and @undos == 0 }

type Round {
  question: Frozen<Question>,
  sealed: Map<Text, Range>?,  // the players' ranges until they're all shown, and then none
  hints_shown: Size = 0,
  turns: List<Text> = [],             // who has yet to finish a turn before the next hint, in order
  this_turn: Turn = Turn {},          // the turn of the first of those
  bids_made: Map<Text, Int> = Map(),  // by player, since the last hint
}
  claim @hints_shown <= @question.hints.size
  // Trading starts at the first hint.
  claim @hints_shown > 0 or @turns.is_empty()
  claim @this_turn.cut is none or not @turns.is_empty()

fn Round.cutters(self) -> Cutters {
  player = @turns.first() else return Cutters {}
  Cutters { now: if @this_turn.cut is none { player } else { none }, later: @turns[1..] }
}

pub type Game {
  upcoming: List<Frozen<Question>> = [],  // Frozen, since every change copies its room.
  pub readonly asked: Int = 0,
  round: Round? = none,
  pub readonly market: Market = Market(),
}
  claim @asked >= 0
  // There are pieces only from when the ranges are shown until the answer is.
  claim (@round is some(round) and round.sealed is none) or @market.pieces.is_empty()
  // A bid for a part only stands while its owner can still cut.
  claim every _, bid in @market.bids { not bid.is_part or can_still_cut(@round, bid.owner) }
  // The two parts of this turn's cut still exist, and meet.
  claim if @round?.this_turn.cut is some(cut) { @market.range_before(cut) is not none }

pub fn Game.new() -> Game { Game {} }

fn Game.open_round(self) -> edit Round { @round else panic("a question is open") }

fn Game.this_turn(self) -> edit Turn { @open_round().this_turn }

pub fn Game.total_questions(self) -> Int { @asked + @upcoming.size }

// The questions asked and still to come, the hints shown, and whether the ranges are sealed.
pub spec fn Game.progress(self) -> (Int, Int, Int?, Bool) {
  (@asked, @upcoming.size, @round?.hints_shown, @round is some(round) and round.sealed is not none)
}

// The open question and those still to come, with their answers and hints.
pub spec fn Game.has_questions_of(self, before: Game) -> Bool {
  @upcoming == before.upcoming and @round?.question == before.round?.question
}

// The open question, and how many of its hints have been shown.
pub spec fn Game.open_question(self) -> (Frozen<Question>, Size)? {
  round = try @round
  (round.question, round.hints_shown)
}

// ## What everyone may see

// The market stays open after the last turn, so that the last player's offers can be bought too.
pub type Stage = guessing(awaited: List<Text>) | turn(player: Text) | after_turns

pub data View { text: Text, bounds: Range, hints: List<Text>, total_hints: Int, stage: Stage }

// Whose turn it is.
pub fn Game.turn(self) -> Text? { (try @round).turns.first() }

// Returns none between questions.
pub fn Game.view(self) -> View? {
  round = try @round
  View {
    text: round.question.text,
    bounds: round.question.bounds,
    hints: round.question.hints[..round.hints_shown],
    total_hints: round.question.hints.size,
    stage: match round.sealed {
      some(sealed) => :guessing(@market.coins.keys().filter(player => not sealed.has(player)))
      none => if @turn() is some(player) { :turn(player) } else { :after_turns }
    },
  }
}

// ## Setting up

// The market has a new player, and that's all that has changed.
pub spec fn Game.follows_joining(self, before: Game, name: Str) -> Bool {
  @market.follows_joining(before.market, name)
    and identical(self, Game { ..before, market: @market })
}

// A newcomer in the middle of a quiz could be an accomplice, who hands over their starting coins.
pub fn Game.add_player(edit self, name: Str) {
  if @asked > 0 { fail Refusal.already_started }
  @market.add_player(name)
}

// The market has lost this player, and that's all that has changed.
pub spec fn Game.follows_removal(self, before: Game, name: Str) -> Bool {
  @market.follows_removal(before.market, name)
    and identical(self, Game { ..before, market: @market })
}

// During a question, the others' turns, trades and prizes depend on who is playing.
pub fn Game.remove_player(edit self, name: Str) {
  claim succeeds == ((old self).open_question() is none)
  claim if succeeds { @follows_removal(old self, name) } else { identical(self, old self) }

  if @round is not none { fail Refusal.question_is_open }
  @market.remove_player(name)
}

// The question has gone to the back of the queue, and that's all that has changed.
pub spec fn Game.follows_loading(self, before: Game, question: Question) -> Bool {
  @upcoming == before.upcoming + [Frozen.of(question)]
    and identical(self, Game { ..before, upcoming: @upcoming })
}

// Returns the question's number.
pub fn Game.load(edit self, take question: Question) -> Int {
  claim succeeds == ((old @upcoming).size < 100)
  claim if succeeds { @follows_loading(old self, old question) } else { identical(self, old self) }

  if @upcoming.size >= max_upcoming { fail Refusal.too_many_questions }
  @upcoming.push(Frozen.of(question))
  @total_questions()
}

// ## Guessing

// A player's first range can't cover everything, or they'd never need to buy.
pub fn max_guess_width(bounds: Range) -> Int { bounds.width().ceil_div(4) }

pub spec fn Game.sealed_range(self, player: Str) -> Range? { (try (try @round).sealed).get(player) }

// The ranges are still sealed, and this one is in bounds and covers at most a quarter, rounded up.
pub spec fn Game.allows_guess(self, range: Range) -> Bool {
  round = @round else return false
  bounds = round.question.bounds
  round.sealed is not none
    and bounds.low <= range.low
    and range.high <= bounds.high
    and 4 * (range.high - range.low) <= bounds.high - bounds.low
}

// A later guess replaces an earlier one. Returns true for the first.
pub fn Game.guess(edit self, player: Str, range: Range) -> Bool {
  claim succeeds == (old self).allows_guess(range)
  claim if succeeds { @sealed_range(player) == range }

  // The market is what everyone sees.
  claim identical(@market, old @market)

  edit round = @round else fail Refusal.no_question
  bounds = round.question.bounds
  edit sealed = round.sealed else fail Refusal.ranges_are_shown
  if not range.is_within(bounds) { fail Refusal.outside_bounds(bounds) }
  if range.width() > max_guess_width(bounds) { fail Refusal.too_wide(max_guess_width(bounds)) }

  is_first = not sealed.has(player)
  sealed[player] = range
  is_first
}

// ## Trading

pub type Move =
  | cut(piece: Int, last: Number)
  | undo
  | offer(piece: Int, price: Price)
  | withdraw(piece: Int)
  | buy(piece: Int, price: Price)
  | bid(piece: Int, price: Price, range: Range?)
  | unbid(bid: Int)
  | accept(bid: Int, price: Price)
  | done

pub type Trade =
  | was_cut(Cut)
  | cut_undone(piece: Int)
  | offered(piece: Int, price: Price)
  | withdrawn(piece: Int)
  | bought(piece: Int, price: Price, seller: Text)
  | cut_and_bought(cut: Cut, piece: Int, price: Price)
  | bid_made(bid: Int)
  | bid_taken_back(bid: Int)
  | turn_ended

spec fn Game.bids_made(self, player: Str) -> Int { @round?.bids_made.get(player) else 0 }

// It's the player's turn and they have yet to cut in it, or they're in line for a later one.
spec fn can_still_cut(open: Round?, player: Text) -> Bool {
  opaque
  round = open else return false
  any at, name in round.turns { name == player and (at > 0 or round.this_turn.cut is none) }
}

// A cut, or accepting a bid for a part.
spec fn Game.takes_cut(self, move: Move) -> Bool {
  move is :cut(_, _) or (move is :accept(number, _) and @market.bids.get(number)?.is_part == true)
}

// Anyone may buy, bid or accept a bid for a whole piece at any time, and the other moves have to
// wait for the player's turn.
pub spec fn Game.allows(self, player: Str, move: Move) -> Bool {
  is_turn = @round?.turns.first() is some(first) and first == player
  match move {
    :cut(piece, last) =>
      is_turn and @round?.this_turn.cut is none and @market.may_cut(player, piece, last)
    :undo => is_turn
      and @round is some(round)
      and round.this_turn.undos < 20
      and round.this_turn.cut is some(cut)
      and @market.may_undo(player, cut)
    :offer(piece, _) | :withdraw(piece) => is_turn
      and @round is some(round)
      and round.this_turn.pricings < 120
      and @market.may_price(player, piece)
    :buy(piece, price) => @market.may_buy(player, piece, price)
    :bid(id, price, range) => @round is some(round)
      and round.hints_shown > 0
      and @bids_made(player) < 20
      and @market.may_bid(player, id, price, range)
      and @market.pieces.get(id) is some(piece)
      and (range is none or range == piece.range or can_still_cut(@round, piece.owner))
    :unbid(number) => @market.bids.get(number) is some(bid) and bid.bidder == player
    :accept(number, price) => @market.may_accept(player, number, price)
      and (not @takes_cut(move) or (is_turn and @round?.this_turn.cut is none))
    :done => is_turn
  }
}

// The move has done all that it should to the pieces and the coins, and nothing else.
pub spec fn Game.follows_move(self, before: Game, player: Str, move: Move) -> Bool {
  match move {
    :cut(piece, last) => @market.follows_cut(before.market, piece, last)
    :undo =>
      before.round?.this_turn.cut is some(cut) and @market.follows_undo(before.market, player, cut)
    :offer(piece, price) => @market.follows_pricing(before.market, piece, price)
    :withdraw(piece) => @market.follows_pricing(before.market, piece, none)
    :buy(piece, price) => @market.follows_sale(before.market, player, piece, price)
    :bid(piece, price, range) => @market.follows_bid(before.market, player, piece, price, range)
    :unbid(_) | :done => @market.has_holdings_of(before.market)
    :accept(number, _) => @market.follows_acceptance(before.market, number)
  }
}

// Whether this player's move ends a standing bid.
spec fn Game.ends_bid(self, player: Str, move: Move, number: Int, bid: Bid) -> Bool {
  needs_their_cut = bid.is_part and bid.owner == player
  match move {
    :cut(piece, _) => bid.piece == piece or needs_their_cut
    :undo => @is_part_of_cut(bid.piece)
    :buy(piece, _) => bid.piece == piece
    :accept(accepted, _) =>
      @market.bids.get(accepted)?.piece == bid.piece or (@takes_cut(move) and needs_their_cut)
    :bid(piece, _, _) => bid.piece == piece and bid.bidder == player
    :unbid(taken_back) => number == taken_back
    :done => needs_their_cut
    :offer(_, _) | :withdraw(_) => false
  }
}

// The move has ended just the bids that it should, and the rest are as they were. Only `bid` makes
// one, which uses up a number, and one of its sender's 20.
pub spec fn Game.keeps_bids(self, before: Game, player: Str, move: Move) -> Bool {
  opaque
  made = Int(move is :bid(_, _, _))
  @market.next_bid == before.market.next_bid + made
    and (every anyone: Text {
      @bids_made(anyone) == before.bids_made(anyone) + if anyone == player { made } else { 0 }
    })
    and (every number: Int {
      if before.market.bids.get(number) is some(bid) {
        @market.bids.get(number)
          == if before.ends_bid(player, move, number, bid) { none } else { bid }
      } else {
        @market.bids.has(number) == (made == 1 and number == before.market.next_bid)
      }
    })
}

// Only `done` ends a turn, only a cut uses up the turn's cut, and only `undo` gives it back. Each
// offer, withdrawal or undo counts.
pub spec fn Game.keeps_turns(self, before: Game, move: Move) -> Bool {
  opaque
  if move is :done { return @follows_turn(before) }
  round = @round else return before.round is none
  earlier = before.round else return false
  (now, then) = (round.this_turn, earlier.this_turn)
  round.turns == earlier.turns
    and (now.cut is not none)
      == (move is not :undo and (then.cut is not none or before.takes_cut(move)))
    and now.pricings == then.pricings + Int(move is :offer(_, _) | :withdraw(_))
    and now.undos == then.undos + Int(move is :undo)
}

// What `undo` would join is the two parts of the cut that was made in this turn, and they make up
// the piece that was cut.
pub spec fn Game.remembers_cut(self, before: Game, move: Move) -> Bool {
  opaque
  cut = @round?.this_turn.cut else return true
  if not before.takes_cut(move) {
    return before.round?.this_turn.cut == cut
      and @market.range_before(cut) == before.market.range_before(cut)
  }

  match move {
    :cut(piece, _) => @market.follows_split(before.market, piece, cut)
    :accept(number, _) => before.market.bids.get(number) is some(bid)
      and @market.follows_split(before.market, bid.piece, cut)
    else => false
  }
}

pub spec fn Game.is_part_of_cut(self, piece: Int) -> Bool {
  @round?.this_turn.cut is some(cut) and (piece == cut.left or piece == cut.right)
}

// How many pieces there were when this turn began, if no more than its one cut stands.
pub spec fn Game.pieces_before_turn(self) -> Int {
  @market.pieces.size - Int(@round?.this_turn.cut is not none)
}

// The turn has gone to the next in line who holds a piece, and they have yet to cut or offer.
spec fn Game.follows_turn(self, before: Game) -> Bool {
  round = @round else return false
  line = before.round?.turns else return false
  passed = line.size - round.turns.size
  passed >= 1
    and round.turns == line[passed..]
    and round.this_turn.is_fresh()
    and (every at in 1..passed { not @has_piece(line[at]) })
    and (round.turns.is_empty() or @has_piece(round.turns[0]))
}

spec fn Game.has_piece(self, player: Text) -> Bool {
  any _, piece in @market.pieces { piece.owner == player }
}

pub fn Game.play(edit self, player: Str, move: Move) -> Trade {
  claim succeeds == (old self).allows(player, move)
  claim if succeeds {
    @follows_move(old self, player, move) and @keeps_turns(old self, move)
  }

  claim if succeeds { @keeps_bids(old self, player, move) }
  claim if succeeds { @remembers_cut(old self, move) }
  claim if move is not :done { @pieces_before_turn() == (old self).pieces_before_turn() }
  claim @progress() == (old self).progress() and @has_questions_of(old self)

  claim if fails { identical(self, old self) }

  if move is not :buy(_, _) | :bid(_, _, _) | :unbid(_) | :accept(_, _) { @check_turn(player) }
  match move {
    :cut(piece, last) => {
      if not @can_cut_now(player) { fail Refusal.already_cut }
      cut = @market.cut(player, piece, last)
      @use_cut(player, cut)
      :was_cut(cut)
    }
    :undo => :cut_undone(@undo_cut(player))
    :offer(piece, price) => {
      @set_price(player, piece, price)
      :offered(piece, price)
    }
    :withdraw(piece) => {
      @set_price(player, piece, none)
      :withdrawn(piece)
    }
    :buy(piece, price) => :bought(piece, price, @market.buy(player, piece, price))
    :bid(piece, price, range) => :bid_made(@bid(player, piece, price, range))
    :unbid(number) => {
      @market.unbid(player, number)
      :bid_taken_back(number)
    }
    :accept(number, price) => @accept(player, number, price)
    :done => {
      @end_turn()
      :turn_ended
    }
  }
}

fn Game.check_turn(self, player: Str) {
  if not (@turn() is some(turn) and turn == player) { fail Refusal.not_your_turn }
}

fn Game.can_cut_now(self, player: Str) -> Bool {
  @round is some(round) and round.cutters().now == player
}

fn Game.use_cut(edit self, player: Str, cut: Cut) {
  proved require @turn() == player
  proved require @market.range_before(cut) is not none

  @market.end_bids_for_parts(player)
  @this_turn().cut = cut
}

// Returns the piece that the two parts have become.
fn Game.undo_cut(edit self, player: Str) -> Int {
  proved require @turn() == player

  cut = @this_turn().cut else fail Refusal.no_cut_to_undo
  if @this_turn().undos >= max_undos { fail Refusal.too_many_undos(max_undos) }
  piece = @market.rejoin(player, cut)
  @this_turn().cut = none
  @this_turn().undos += 1
  piece
}

fn Game.set_price(edit self, player: Str, piece: Int, price: Price?) {
  if @this_turn().pricings >= max_pricings { fail Refusal.too_many_pricings(max_pricings) }
  @market.set_price(player, piece, price)
  @this_turn().pricings += 1
}

// Returns the bid's number.
fn Game.bid(edit self, player: Str, piece: Int, price: Price, range: Range?) -> Int {
  round = @round else fail Refusal.no_question
  if round.hints_shown == 0 { fail Refusal.no_hint_yet }
  made = round.bids_made.get(player) else 0
  if made >= max_bids { fail Refusal.too_many_bids(max_bids) }

  number = @market.bid(player, piece, price, range, round.cutters())
  @open_round().bids_made[player] = made + 1
  number
}

fn Game.accept(edit self, player: Str, number: Int, price: Price) -> Trade {
  sale = @market.accept(player, number, price, @can_cut_now(player))
  cut = sale.cut else return :bought(sale.piece, price, player)
  @use_cut(player, cut)
  :cut_and_bought(cut, sale.piece, price)
}

// Going first and going last both have their uses, so each hint and each question moves the start
// on by one seat.
fn Game.start_turns(edit self) {
  proved require @round is some(round) and round.hints_shown > 0
  proved require @market.bids.is_empty()

  players = @market.coins.keys()
  first = (@asked - 1 + @open_round().hints_shown - 1) % players.size
  @give_turns(starting_from(players, first))
}

fn starting_from(players: [Text], first: Int) -> List<Text> {
  claim every player in players { result.has(player) }

  players[first..] + players[..first]
}

fn Game.end_turn(edit self) {
  proved require @turn() is not none

  @market.end_bids_for_parts(@open_round().turns[0])
  @give_turns(copy @open_round().turns[1..])
}

// A player who holds no piece when their turn comes has nothing to do in it, and is passed over.
fn Game.give_turns(edit self, players: [Text]) {
  proved require @round is some(round) and round.hints_shown > 0
  proved require every _, bid in @market.bids { not bid.is_part or players.has(bid.owner) }

  first = players.find_where(player => @market.pieces.any((_, piece) => piece.owner == player))
  edit round = @open_round()
  round.turns = players[(first else players.size)..]
  round.this_turn = Turn {}
}

// ## The host's steps

pub data Verdict { answer: Number, bounds: Range, payouts: List<Payout> }

pub type Step =
  | question_asked
  | ranges_shown
  | hint_shown
  | turn_skipped(Text)
  | answer_shown(Verdict)

// A host's step has done all that it should to the pieces, the coins and the bids, and nothing
// else. Skipping a player is just like their `done`.
pub spec fn Game.follows_step(self, before: Game) -> Bool {
  opaque
  round = before.round else return identical(@market, before.market)
  if round.sealed is some(sealed) { return @market.follows_dealing(before.market, sealed) }
  if not round.turns.is_empty() {
    return @market.has_holdings_of(before.market)
      and @follows_turn(before)
      and @keeps_bids(before, round.turns[0], :done)
  }

  if round.hints_shown < round.question.hints.size {
    return @market.follows_withdrawal(before.market)
      and @market.bids.is_empty()
      and @market.next_bid == before.market.next_bid
      and (every player: Text { @bids_made(player) == 0 })
  }

  @market.follows_settling(before.market, round.question.answer, round.question.bounds)
}

// There's a question to ask and someone to ask it of, or nobody is being waited for.
pub spec fn Game.allows_next(self) -> Bool {
  opaque
  round = @round else return not @upcoming.is_empty() and not @market.coins.is_empty()
  sealed = round.sealed else return round.turns.is_empty()
  every player, _ in @market.coins { sealed.has(player) }
}

// A skip names the player whose turn it is, or nobody if it's to end the guessing.
pub spec fn Game.allows_skip(self, named: Text?) -> Bool {
  opaque
  round = @round else return false
  if round.sealed is not none { named is none } else { named is not none and named == @turn() }
}

// The quiz has gone on by one step. The questions are asked in order, each with no ranges sealed,
// and each shows its ranges, then every hint in order, and then its answer. After a hint, everyone
// who holds a piece is in line for a turn, and the first of them has yet to cut or offer.
pub spec fn Game.follows_course(self, before: Game) -> Bool {
  opaque
  if @asked != before.asked + Int(before.round is none) { return false }
  earlier = before.round
    else return @round is some(first)
      and [first.question] + @upcoming == before.upcoming
      and first.sealed is some(sealed)
      and sealed.is_empty()
      and first.hints_shown == 0
      and first.turns.is_empty()

  if @upcoming != before.upcoming { return false }
  is_hint_due = earlier.sealed is none and earlier.turns.is_empty()
  if is_hint_due and earlier.hints_shown == earlier.question.hints.size { return @round is none }
  @round is some(round)
    and round.question == earlier.question
    and round.sealed is none
    and round.hints_shown == earlier.hints_shown + Int(is_hint_due)
    and (not is_hint_due or every _, piece in @market.pieces { round.turns.has(piece.owner) })
    and (not is_hint_due or round.this_turn.is_fresh())
}

// Moves the quiz on, unless somebody has yet to act.
pub fn Game.next(edit self) -> Step {
  claim succeeds == (old self).allows_next()
  claim if succeeds { @follows_step(old self) and @follows_course(old self) }

  view = @view() else return @ask()
  match view.stage {
    :guessing([]) => @show_ranges()
    :guessing(awaited) => fail Refusal.waiting_for(awaited)
    :turn(player) => fail Refusal.turn_is_open(player)
    :after_turns => if view.hints.size < view.total_hints { @show_hint() } else { @show_answer() }
  }
}

// Goes on without whoever has yet to act. To end a turn the host has to name its player, or a skip
// that crossed with that player's `done` would cost the next one their turn.
pub fn Game.skip(edit self, named: Text? = none) -> Step {
  claim succeeds == (old self).allows_skip(named)
  claim if succeeds { @follows_step(old self) and @follows_course(old self) }

  match @view()?.stage {
    some(:guessing(_)) if named is none => @show_ranges()
    some(:guessing(_)) => fail Refusal.usage("skip")
    some(:turn(player)) => {
      if named != player { fail Refusal.turn_is_open(player) }
      @end_turn()
      :turn_skipped(player)
    }
    some(:after_turns) | none => fail Refusal.nobody_to_skip
  }
}

fn Game.ask(edit self) -> Step {
  proved require @round is none

  if @upcoming.is_empty() { fail Refusal.no_more_questions }
  if @market.coins.is_empty() { fail Refusal.no_players }
  @round = Round { question: @upcoming.remove(0), sealed: Map() }
  @asked += 1
  :question_asked
}

fn Game.show_ranges(edit self) -> Step {
  sealed = @open_round().sealed.take() else panic("the ranges are sealed")
  @market.deal_all(sealed)
  :ranges_shown
}

// The offers and the bids end, so that nobody is held to a price that they set before they knew the
// hint.
fn Game.show_hint(edit self) -> Step {
  proved require @round is some(round) and round.hints_shown < round.question.hints.size

  @open_round().hints_shown += 1
  @open_round().bids_made.clear()
  @market.withdraw_offers()
  @market.end_all_bids()
  @start_turns()
  :hint_shown
}

fn Game.show_answer(edit self) -> Step {
  question = @open_round().question
  payouts = @market.settle(question.answer, question.bounds)
  @round = none
  :answer_shown(Verdict { answer: question.answer, bounds: question.bounds, payouts })
}
