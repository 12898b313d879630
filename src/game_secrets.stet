// What a game keeps secret, and when each secret's time comes. It's all for the proofs in
// secrecy.stet.
part of game

// The two games differ only in their secrets: the sealed ranges, the hints that haven't been shown,
// the answer, and the questions that haven't been asked.
pub spec fn Game.looks_like(self, twin: Game) -> Bool {
  @asked == twin.asked
    and @upcoming.size == twin.upcoming.size
    and identical(@market, twin.market)
    and match (@round, twin.round) {
      (some(round), some(twin_round)) => round.looks_like(twin_round)
      (none, none) => true
      else => false
    }
}

spec fn Round.looks_like(self, twin: Round) -> Bool {
  is_posed_alike(@question, twin.question)
    and @hints_shown == twin.hints_shown
    and @question.hints[..@hints_shown] == twin.question.hints[..@hints_shown]
    and @turns == twin.turns
    and @this_turn == twin.this_turn
    and identical(@bids_made, twin.bids_made)
    and match (@sealed, twin.sealed) {
      (some(sealed), some(twin_sealed)) => every player: Text {
        sealed.has(player) == twin_sealed.has(player)
      }
      (none, none) => true
      else => false
    }
}

spec fn is_posed_alike(question: Question, twin: Question) -> Bool {
  question.text == twin.text
    and question.bounds == twin.bounds
    and question.hints.size == twin.hints.size
}

pub proof fn same_view(game: Game, twin: Game) {
  require game.looks_like(twin)
  claim identical(game.view(), twin.view())

  if game.round?.sealed is some(sealed) and twin.round?.sealed is some(twin_sealed) {
    filter_same(
      game.market.coins.keys(),
      player => not sealed.has(player),
      player => not twin_sealed.has(player),
    )
  }
}

pub type Outcome = made(Trade) | refused(Refusal)

pub data Played { game: Game, outcome: Outcome }

// Plays the move on a copy, since a lemma can't make a call that edits.
pub fn Game.after_move(self, player: Str, move: Move) -> Played {
  var game = copy self
  trade = game.play(player, move) catch refusal {
    return Played { game, outcome: :refused(refusal) }
  }

  Played { game, outcome: :made(trade) }
}

// A move has the same outcome in both games, and they still differ only in their secrets.
pub proof fn same_move(game: Game, twin: Game, player: Str, move: Move) {
  require game.looks_like(twin)

  claim if game.after_move(player, move) returns one
      and twin.after_move(player, move) returns other {
    one.outcome == other.outcome and one.game.looks_like(other.game)
  }

  if game.after_move(player, move) returns one and twin.after_move(player, move) returns other {
    // A move that may cut changes the pieces, the bids and the turn, which is too much for one
    // step.
    if move is :cut(_, _) | :accept(_, _) {
      prove one.outcome == other.outcome
      prove identical(one.game.market, other.game.market)
      prove one.game.round?.this_turn == other.game.round?.this_turn
    } else {
      cases move
    }
  }
}

pub type Secret = next_question | ranges | next_hint | answer

// What the host's `next` may show. It's none while someone has yet to guess or finish their turn.
pub fn Game.due_at_next(self) -> Secret? {
  round = @round else return :next_question
  if round.sealed is some(sealed) {
    return if every player, _ in @market.coins { sealed.has(player) } { :ranges } else { none }
  }

  if not round.turns.is_empty() { return none }
  if round.hints_shown < round.question.hints.size { :next_hint } else { :answer }
}

// What the host's `skip` may show, if it names nobody.
pub fn Game.due_at_skip(self) -> Secret? {
  if @round?.sealed is not none { :ranges } else { none }
}

// Of the next question, only the text, the bounds and the number of hints have to be the same.
pub spec fn Game.shares(self, twin: Game, secret: Secret) -> Bool {
  if secret is :next_question {
    return if @upcoming.first() is some(question) and twin.upcoming.first() is some(twin_question) {
      is_posed_alike(question, twin_question)
    } else {
      true
    }
  }

  round = @round else return false
  twin_round = twin.round else return false
  match secret {
    :ranges => identical(round.sealed, twin_round.sealed)
    :next_hint => round.question.hints.get(round.hints_shown)
      == twin_round.question.hints.get(round.hints_shown)
    :answer | :next_question => round.question.answer == twin_round.question.answer
  }
}
