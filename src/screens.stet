// The text that people read.
import unicode
import ./commands { Role, Verb }
import ./crowd { Crowd, Score }
import ./game { Game, Step, Trade, Verdict, View, max_guess_width }
import ./market { Bid, Cut, Market, starting_coins }
import ./prizes
import ./ranges { Range, number_text }

const bar_size = 24

const rules = """
  Each player seals a range, and then all the ranges are shown as pieces. After
  each hint, take turns to cut a piece and to offer pieces for sale. A piece that
  holds the answer pays its worth, divided by the number of players who hold such
  a piece. Narrower pieces are worth more, and whoever ends with most coins wins.
  """

fn command_list(verbs: [Verb]) -> Text {
  unicode.format_table(verbs.map(verb => ["  {verb.form}", "{verb.purpose}"]), []).trim_end()
}

pub fn greeting() -> Text {
  "THE NARROWEST ANSWER\n{command_list([:host, :join, :watch, :resume, :help])}"
}

// Someone who isn't in a room has no role.
pub fn help(role: Role?) -> Text {
  verbs: List<Verb> = match role {
    none => [:host, :join, :watch, :resume]
    some(:host) => [:question, :next, :skip, :remove, :lock, :unlock, :board, :scores]
    some(:player) => [
      :guess,
      :cut,
      :undo,
      :offer,
      :withdraw,
      :done,
      :buy,
      :bid,
      :unbid,
      :accept,
      :board,
      :scores,
    ]
    some(:spectator) => [:guess, :board, :scores]
  }

  "{rules}\n{command_list(verbs + [:quit])}"
}

pub fn welcome(name: Str, role: Role) -> Text {
  match role {
    :host => "You're the host. `help` lists your commands."
    :player => "Welcome, {name}. You have {starting_coins} coins. `help` has the rules."
    :spectator => "Welcome, {name}. You can `guess` until the answer, but sooner scores more."
  }
}

// Best first. Those who are level share a place.
fn ranking(title: Str, scores: Map<Text, Int>) -> Text {
  var text = "{title}:"
  if scores.is_empty() { text.add(" nobody yet.") }
  for entry in scores.entry_list().sorted_by(entry => -entry.value) {
    place = 1 + scores.count((_, score) => score > entry.value)
    text.add(
      "\n{"{place}".pad_start(4)}. {entry.key.pad_end(16)} {entry.value.with_commas().pad_start(6)}"
    )
  }

  text
}

pub fn scores(game: Game, crowd: Crowd) -> Text {
  players = ranking("Coins", game.market.coins)
  if crowd.points.is_empty() {
    players
  } else {
    "{players}\n{ranking("Spectators' points", crowd.points)}"
  }
}

// `best_first` may have hundreds of guesses, so only a few are named.
pub fn crowd_result(best_first: [Score]) -> Text {
  correct = best_first.filter(score => score.points > 0)
  best = correct.first_items(3)
    .map(score => " {score.name} scores {score.points} for {score.range.text()}.")
  "Spectators: {correct.size} of {best_first.size} right.{best.join("")}"
}

pub fn own_score(crowd: Crowd, score: Score) -> Text {
  "Your guess of {score.range.text()} scores {score.points}. Your total is {crowd.points[score.name]}."
}

// ## A question

fn open_view(game: Game) -> View { game.view() else panic("a question is open") }

fn question(game: Game, view: View) -> Text {
  "\nQUESTION {game.asked} of {game.total_questions()}: {view.text}\n"
    + "The answer is somewhere in {view.bounds.text()}."
}

fn hint(view: View, index: Int) -> Text {
  "HINT {index + 1} of {view.total_hints}: {view.hints[index]}"
}

// Says who has to do what now.
pub fn prompt(game: Game) -> Text {
  view = game.view() else {
    if game.asked < game.total_questions() { return "The host's `next` asks a question." }
    return if game.asked == 0 { "The host has yet to load a question." } else { winners(game) }
  }

  match view.stage {
    :guessing([]) => "The host's `next` shows the ranges."
    :guessing(awaited) => "Waiting for {awaited.join(", ")}."
    :turn(player) => "It's {player}'s turn."
    :after_turns => {
      coming = if view.hints.size < view.total_hints { "gives a hint" } else { "shows the answer" }
      has_offers = game.market.pieces.any((_, piece) => piece.price is not none)
      "{if has_offers { "Last call to buy. " } else { "" }}The host's `next` {coming}."
    }
  }
}

fn winners(game: Game) -> Text {
  ending = "THE END, unless the host loads more."
  most = game.market.coins.values().max() else return ending  // The host has removed them all.
  names = game.market.coins.keys().filter(player => game.market.coins[player] == most)
  "{ending} First place: {names.join(", ")}."
}

fn guess_instructions(view: View) -> Text {
  limit = number_text(max_guess_width(view.bounds))
  "Send `guess LOW HIGH`. A player may cover up to {limit} numbers. Fewer pay more."
}

pub fn sealed_range(game: Game, range: Range) -> Text {
  "Sealed: {range.text()}, worth up to {prizes.worth(range, open_view(game).bounds)}."
}

// ## The pieces

// Draws where `range` lies in `extent`. Even the narrowest range gets a mark.
fn bar(range: Range, extent: Range) -> Text {
  first = (range.low - extent.low) * bar_size / extent.width()
  end = ((range.high + 1 - extent.low) * bar_size).ceil_div(extent.width())
  ".".repeat(first) + "#".repeat(end - first) + ".".repeat(bar_size - end)
}

fn pieces(market: Market, bounds: Range) -> Text {
  entries =
    market.pieces.entry_list().sorted_by(entry => (entry.value.owner[..], entry.value.range.low))
  low = entries.map(entry => entry.value.range.low).min() else return "Nobody holds a piece."
  high = entries.map(entry => entry.value.range.high).max() else panic("there's a piece")

  var rows: List<List<Text>> = [["piece", "owner", "range", "", "worth", "price"]]
  for entry in entries {
    piece = entry.value
    rows.push([
      "{entry.key}",
      piece.owner,
      piece.range.text(),
      bar(piece.range, Range { low, high }),
      "{prizes.worth(piece.range, bounds)}",
      piece.price.map(price => price.with_commas()) else "-",
    ])
  }

  unicode.format_table(rows, [:right, :left, :left, :left, :right, :right]).trim_end()
}

fn bids(market: Market, bounds: Range) -> Text {
  var rows: List<List<Text>> = [["bid", "bidder", "piece", "range", "worth", "price"]]
  for number, bid in market.bids {
    rows.push([
      "{number}",
      bid.bidder,
      "{bid.piece}",
      bid.range.text(),
      "{prizes.worth(bid.range, bounds)}",
      bid.price.with_commas(),
    ])
  }

  unicode.format_table(rows, [:right, :left, :right, :left, :right, :right]).trim_end()
}

fn piece_label(game: Game, id: Int) -> Text {
  range = game.market.pieces[id].range
  "piece {id} ({range.text()}, worth {prizes.worth(range, open_view(game).bounds)})"
}

fn cut_line(game: Game, player: Str, cut: Cut) -> Text {
  "{player} cuts: {piece_label(game, cut.left)} and {piece_label(game, cut.right)}."
}

fn sale_line(game: Game, id: Int, price: Int, seller: Str) -> Text {
  "{game.market.pieces[id].owner} buys {piece_label(game, id)} from {seller} for {price}."
}

fn bid_line(number: Int, bid: Bid, bounds: Range) -> Text {
  "{bid.bidder} bids {bid.price} for {bid.range.text()} (worth {prizes.worth(bid.range, bounds)}) "
    + "of {bid.owner}'s piece {bid.piece}. To take it: `accept {number} {bid.price}`."
}

fn bids_for(owner: Str, market: Market, bounds: Range) -> List<Text> {
  market.bids
    .filter((_, bid) => bid.owner == owner)
    .map((number, bid) => bid_line(number, bid, bounds))
}

pub fn your_turn(game: Game, player: Str) -> Text {
  call = "Your turn, with {game.market.coins[player].with_noun("coin", "coins")}: "
    + "`cut PIECE NUMBER` once, `offer PIECE PRICE`, then `done`."
  ([call] + bids_for(player, game.market, open_view(game).bounds)).join("\n")
}

// What a player has just done, for a game in which they've done it.
pub fn trade(game: Game, player: Str, made: Trade) -> Text {
  match made {
    :was_cut(cut) => cut_line(game, player, cut)
    :cut_undone(id) => "{player} undoes the cut: {piece_label(game, id)}."
    :offered(id, price) =>
      "{player} offers {piece_label(game, id)}. To take it: `buy {id} {price}`."
    :withdrawn(id) => "{player} takes piece {id} off sale."
    :bought(id, price, seller) => sale_line(game, id, price, seller)
    :cut_and_bought(cut, id, price) =>
      "{cut_line(game, player, cut)}\n{sale_line(game, id, price, player)}"
    :bid_made(number) => bid_line(number, game.market.bids[number], open_view(game).bounds)
    :bid_taken_back(number) => "{player} takes back bid {number}."
    :turn_ended => "{player} is done. {prompt(game)}"
  }
}

fn verdict(result: Verdict) -> Text {
  var text = "\nTHE ANSWER IS {number_text(result.answer)}."
  if result.payouts.is_empty() { text.add("\nNo piece held it.") }
  for payout in result.payouts.sorted_by(payout => -payout.prize) {
    piece = payout.piece
    rivals = if payout.rivals == 0 {
      "no rival"
    } else {
      payout.rivals.with_noun("rival", "rivals")
    }

    text.add("\n{piece.owner} wins {payout.prize} for {piece.range.text()}")
    text.add(" (worth {prizes.worth(piece.range, result.bounds)}, {rivals}).")
  }

  text
}

// ## Whole screens

// What has just happened, for a game that has taken this step.
pub fn step(game: Game, taken: Step) -> Text {
  match taken {
    :question_asked => {
      view = open_view(game)
      "{question(game, view)}\n{guess_instructions(view)}"
    }
    :ranges_shown => "\nTHE RANGES\n{pieces(game.market, open_view(game).bounds)}"
    :hint_shown => {
      view = open_view(game)
      "\n{hint(view, view.hints.size - 1)}\n{pieces(game.market, view.bounds)}"
    }
    :turn_skipped(player) => "The host skips {player}."
    :answer_shown(result) => "{verdict(result)}\n{ranking("Coins", game.market.coins)}"
  }
}

// All that's public about the open question.
fn question_so_far(game: Game) -> List<Text> {
  view = game.view() else return []
  var lines: List<Text> = [question(game, view)]
  for index in 0..view.hints.size { lines.push(hint(view, index)) }
  lines.push(
    if view.stage is :guessing(_) {
      guess_instructions(view)
    } else {
      pieces(game.market, view.bounds)
    }
  )
  if not game.market.bids.is_empty() { lines.push(bids(game.market, view.bounds)) }
  lines
}

// A reader who is a player is also told how many of their coins are free.
pub fn board(game: Game, reader: Text? = none) -> Text {
  var lines = question_so_far(game)
  if reader is some(name) and game.market.coins.has(name) {
    lines.push("You have {game.market.free_coins(name).with_noun("coin", "coins")} free.")
  }

  lines.push(prompt(game))
  lines.join("\n")
}
