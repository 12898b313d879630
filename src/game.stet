// The course of a quiz. What's still secret is in private fields, and other modules see a question
// only through `view`, until its answer is shown.
import ./market { Market, Payout }
import ./questions { Question }
import ./ranges { Number, Range }
import ./refusals { Refusal }

const max_upcoming = 100

// `sealed` has the players' ranges until they're all shown, and is none after that.
type Round { question: Frozen<Question>, sealed: Map<Text, Range>?, hints_shown: Size = 0 }

pub type Game {
  upcoming: List<Frozen<Question>> = [],  // Frozen, since every change copies its room.
  pub readonly asked: Int = 0,
  round: Round? = none,
  pub readonly market: Market = Market(),
}

pub fn Game.new() -> Game { Game {} }

pub fn Game.total_questions(self) -> Int { @asked + @upcoming.size }

// ## What everyone may see

pub type Stage = guessing(awaited: List<Text>) | trading

pub data View { text: Text, bounds: Range, hints: List<Text>, total_hints: Int, stage: Stage }

// Returns none between questions.
pub fn Game.view(self) -> View? {
  round = try @round
  View {
    text: round.question.text,
    bounds: round.question.bounds,
    hints: round.question.hints[..round.hints_shown],
    total_hints: round.question.hints.size,
    stage: match round.sealed {
      some(sealed) => :guessing(@market.coins.keys().filter(player => not sealed.has(player)))
      none => :trading
    },
  }
}

// ## Setting up

// A newcomer in the middle of a quiz could be an accomplice, who hands over their starting coins.
pub fn Game.add_player(edit self, name: Str) {
  if @asked > 0 { fail Refusal.already_started }
  @market.add_player(name)
}

// Returns the question's number.
pub fn Game.load(edit self, take question: Question) -> Int {
  if @upcoming.size >= max_upcoming { fail Refusal.too_many_questions }
  @upcoming.push(Frozen.of(question))
  @total_questions()
}

// ## Guessing

// A player's first range can't cover everything, or they'd never need to buy.
pub fn max_guess_width(bounds: Range) -> Int { bounds.width().ceil_div(4) }

// A later guess replaces an earlier one. Returns true for the first.
pub fn Game.guess(edit self, player: Str, range: Range) -> Bool {
  // The market is what everyone sees.
  claim identical(@market, old @market)

  edit round = @round else fail Refusal.no_question
  bounds = round.question.bounds
  edit sealed = round.sealed else fail Refusal.ranges_are_shown
  if not range.is_within(bounds) { fail Refusal.outside_bounds(bounds) }
  if range.width() > max_guess_width(bounds) { fail Refusal.too_wide(max_guess_width(bounds)) }

  is_first = not sealed.has(player)
  sealed[player] = range
  is_first
}

// ## The host's steps

pub data Verdict { answer: Number, bounds: Range, payouts: List<Payout> }
pub type Step = question_asked | ranges_shown | hint_shown | answer_shown(Verdict)

// Moves the quiz on, unless somebody has yet to act.
pub fn Game.next(edit self) -> Step {
  view = @view() else return @ask()
  match view.stage {
    :guessing([]) => @show_ranges()
    :guessing(awaited) => fail Refusal.waiting_for(awaited)
    :trading => if view.hints.size < view.total_hints { @show_hint() } else { @show_answer() }
  }
}

// Goes on without whoever has yet to act.
pub fn Game.skip(edit self) -> Step {
  match @view()?.stage {
    some(:guessing(_)) => @show_ranges()
    some(:trading) | none => fail Refusal.nobody_to_skip
  }
}

fn Game.open_round(self) -> edit Round { @round else panic("a question is open") }

fn Game.ask(edit self) -> Step {
  if @upcoming.is_empty() { fail Refusal.no_more_questions }
  if @market.coins.is_empty() { fail Refusal.no_players }
  @round = Round { question: @upcoming.remove(0), sealed: Map() }
  @asked += 1
  :question_asked
}

fn Game.show_ranges(edit self) -> Step {
  sealed = @open_round().sealed.take() else panic("the ranges are sealed")
  for player in @market.coins.keys() {
    if sealed.get(player) is some(range) { _ = @market.deal(player, range) }
  }

  :ranges_shown
}

fn Game.show_hint(edit self) -> Step {
  @open_round().hints_shown += 1
  :hint_shown
}

fn Game.show_answer(edit self) -> Step {
  question = @open_round().question
  payouts = @market.settle(question.answer, question.bounds)
  @round = none
  :answer_shown(Verdict { answer: question.answer, bounds: question.bounds, payouts })
}
