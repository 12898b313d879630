// The spectators' own contest. They play for points, and never touch the players' pieces or coins.
import ./prizes
import ./ranges { Number, Range }
import ./refusals { Refusal }

const max_spectators = 200

pub data Guess { range: Range, hints_seen: Size }

// A spectator may guess until the answer is shown, but an early guess scores more.
pub fn Guess.points(self, bounds: Range) -> Int { prizes.worth(@range, bounds) / (@hints_seen + 1) }

pub type Crowd {
  pub readonly points: Map<Text, Int> = Map(),
  guesses: Map<Text, Guess> = Map(),  // for the open question
}

pub fn Crowd.new() -> Crowd { Crowd {} }

pub fn Crowd.add_spectator(edit self, name: Str) {
  if @points.size >= max_spectators { fail Refusal.no_seat }
  @points[name] = 0
}

// A later guess replaces an earlier one.
pub fn Crowd.guess(edit self, name: Str, guess: Guess, bounds: Range) {
  if not guess.range.is_within(bounds) { fail Refusal.outside_bounds(bounds) }
  @guesses[name] = guess
}

pub data Score { name: Text, range: Range, points: Int }

// Returns a score for each guess, best first.
pub fn Crowd.settle(edit self, answer: Number, bounds: Range) -> List<Score> {
  scores = @guesses.map((name, guess) => {
    Score {
      name,
      range: guess.range,
      points: if guess.range.has(answer) { guess.points(bounds) } else { 0 },
    }
  })

  for score in scores { @points[score.name] += score.points }
  @guesses.clear()
  scores.sorted_by(score => -score.points)
}
