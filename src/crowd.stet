// The spectators' own contest. They play for points, and never touch the players' pieces or coins.
import ./prizes
import ./ranges { Number, Range }
import ./refusals { Refusal }

const max_spectators = 200

pub data Guess { range: Range, hints_seen: Size }

// A spectator may guess until the answer is shown, but an early guess scores more.
pub fn Guess.points(self, bounds: Range) -> Int { prizes.worth(@range, bounds) / (@hints_seen + 1) }

pub type Crowd {
  pub readonly points: Map<Text, Int> = Map(),
  guesses: Map<Text, Guess> = Map(),  // for the open question
}

pub fn Crowd.new() -> Crowd { Crowd {} }

pub fn Crowd.add_spectator(edit self, name: Str) {
  claim identical(@guesses, old @guesses)
  claim every other: Text {
    other == name or @points.get(other) == (old @points).get(other)
  }

  if @points.size >= max_spectators { fail Refusal.no_seat }
  @points[name] = 0
}

// The spectator's points and guess have gone, and nobody else's have changed.
pub spec fn Crowd.follows_removal(self, before: Crowd, name: Str) -> Bool {
  not @points.has(name)
    and not @guesses.has(name)
    and (every other: Text {
      other == name
        or (@points.get(other) == before.points.get(other)
          and @guesses.get(other) == before.guesses.get(other))
    })
}

// The others keep their order, which is how those who are level are listed.
pub fn Crowd.remove_spectator(edit self, name: Str) {
  claim @follows_removal(old self, name)

  @points.retain((other, _) => other != name)
  @guesses.retain((other, _) => other != name)
}

// The spectator has this guess. Nobody else's has changed, and nothing has scored yet.
pub spec fn Crowd.follows_guess(self, before: Crowd, name: Str, guess: Guess) -> Bool {
  @guesses.get(name) == guess
    and identical(@points, before.points)
    and (every other: Text {
      other == name or @guesses.get(other) == before.guesses.get(other)
    })
}

// A later guess replaces an earlier one.
pub fn Crowd.guess(edit self, name: Str, guess: Guess, bounds: Range) {
  claim succeeds == (bounds.low <= guess.range.low and guess.range.high <= bounds.high)
  claim if succeeds { @follows_guess(old self, name, guess) } else { identical(self, old self) }

  if not guess.range.is_within(bounds) { fail Refusal.outside_bounds(bounds) }
  @guesses[name] = guess
}

pub data Score { name: Text, range: Range, points: Int }

spec fn Crowd.points_due(self, name: Text, answer: Int, bounds: Range) -> Int {
  guess = @guesses.get(name) else return 0
  if not guess.range.low <= answer <= guess.range.high { return 0 }
  prizes.stated_worth(guess.range, bounds) / (guess.hints_seen + 1)
}

// Each spectator has scored for their own guess, if it's correct, and only once.
pub spec fn Crowd.follows_settling(self, before: Crowd, answer: Number, bounds: Range) -> Bool {
  @guesses.is_empty()
    and (every name, points in before.points {
      @points.get(name) is some(total) and total == points + before.points_due(name, answer, bounds)
    })
}

// Returns a score for each guess, best first.
pub fn Crowd.settle(edit self, answer: Number, bounds: Range) -> List<Score> {
  claim @follows_settling(old self, answer, bounds)

  scores = @guesses.map((name, guess) => {
    Score {
      name,
      range: guess.range,
      points: if guess.range.has(answer) { guess.points(bounds) } else { 0 },
    }
  })

  prove scores.map(score => score.name) == @guesses.keys()
  prove every score in scores { score.points == @points_due(score.name, answer, bounds) }
  for at, score in scores {
    invariant every name, points in old @points {
      is_scored = any done in 0..at { scores[done].name == name }
      @points.get(name) is some(total)
        and total
          == points + if is_scored { (old self).points_due(name, answer, bounds) } else { 0 }
    }

    @points[score.name] += score.points
  }

  @guesses.clear()
  scores.sorted_by(score => -score.points)
}
