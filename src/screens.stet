// The text that people read.
import ./commands { Role }
import ./market { starting_coins }

pub const greeting = """
  THE NARROWEST ANSWER
    host ROOM         open a room and run its quiz
    join ROOM NAME    play
  """

pub fn welcome(name: Str, role: Role) -> Text {
  match role {
    :host => "You're the host."
    :player => "Welcome, {name}. You have {starting_coins} coins."
  }
}

// Best first. Those who are level share a place.
fn ranking(title: Str, scores: Map<Text, Int>) -> Text {
  var text = "{title}:"
  if scores.is_empty() { text.add(" nobody yet.") }
  for entry in scores.entry_list().sorted_by(entry => -entry.value) {
    place = 1 + scores.count((_, score) => score > entry.value)
    text.add(
      "\n{"{place}".pad_start(4)}. {entry.key.pad_end(16)} {entry.value.with_commas().pad_start(6)}"
    )
  }

  text
}

pub fn scores(coins: Map<Text, Int>) -> Text { ranking("Coins", coins) }
