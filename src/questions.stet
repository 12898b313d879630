// A question, as the host loads it.
import ./ranges { Number, Range }

pub const max_hints = 8

// Everyone is told the bounds, which also set the scale for what counts as narrow.
pub data Question { text: Text, bounds: Range, answer: Number, hints: List<Text> }
  where bounds.has(answer) and 1 <= hints.size <= max_hints
