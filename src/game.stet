// The course of a quiz. What's still secret is in private fields, which nothing else can print.
import ./market { Market }
import ./questions { Question }
import ./refusals { Refusal }

const max_upcoming = 100

pub type Game {
  upcoming: List<Frozen<Question>> = [],  // Frozen, since every change copies its room.
  pub readonly market: Market = Market(),
}

pub fn Game.new() -> Game { Game {} }

pub fn Game.add_player(edit self, name: Str) { @market.add_player(name) }

// Returns the question's number.
pub fn Game.load(edit self, take question: Question) -> Int {
  if @upcoming.size >= max_upcoming { fail Refusal.too_many_questions }
  @upcoming.push(Frozen.of(question))
  @upcoming.size
}
