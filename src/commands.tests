expect parse("  HOST   Pub ") == :enter(Entrance { room: "pub", name: "host", role: :host })
expect parse("GUESS 1 TO 5") == :act(:guess(Range { low: 1, high: 5 }))
expect parse("RESUME PUB 00FF") == :resume("pub", "00ff")

expect parse("QUESTION Why? | 1 9 | 5 | Odd") is some(:act(:host(:load(question))))
  and question.text == "Why?"
  and question.hints == ["Odd"]

expect parse("host") fails :usage("host ROOM")
expect parse("host café") fails :bad_name
expect parse("host seventeen-letters") fails :bad_name
expect parse("offer 1 -5") fails :negative_price
expect parse("bid 1") fails :usage(_)
expect parse("bid 1 5 1 2 3") fails :usage(_)
expect parse("bid 1 5 9 1") fails :backwards_range
expect parse("undo 3") fails :usage("undo")
expect parse("dance") fails :unknown_command
expect parse("") is none and parse(" # a comment") is none
expect parse("question Up?\r | 1 9 | 5 | Odd") fails :unprintable
expect parse([0xff]) fails :unprintable

test "each move and guess is read with the numbers that were written" (
  piece: Number,
  number: Number,
  range: Range,
) {
  expect parse("cut {piece} {number}") == :act(:play(:cut(piece, number)))
  expect parse("withdraw {piece}") == :act(:play(:withdraw(piece)))
  expect parse("guess {range.low} {range.high}") == :act(:guess(range))
  expect parse("guess {range.text()}") == :act(:guess(range))

  price = number.abs()
  expect parse("offer {piece} {price}") == :act(:play(:offer(piece, price)))
  expect parse("buy {piece} {price.with_commas()}") == :act(:play(:buy(piece, price)))
  expect parse("bid {piece} {price}") == :act(:play(:bid(piece, price, none)))
  for words in ["{range.low} {range.high}", range.text()] {
    expect parse("bid {piece} {price} {words}") == :act(:play(:bid(piece, price, range)))
  }

  expect parse("unbid {number}") == :act(:play(:unbid(number)))
  expect parse("accept {number} {price}") == :act(:play(:accept(number, price)))
}

// Every verb has a line with all the words that it can take, so that a new command is tried too.
fn longest_line(verb: Verb) -> Text {
  match verb {
    :host => "host pub"
    :join | :watch => "{verb.name} pub ann"
    :resume => "resume pub 0123456789abcdef"
    :question => "question 2 + 2? | 1 to 9 | 4 | 2 × 2"
    :skip | :remove => "{verb.name} ann"
    :guess => "guess 1 to 5"
    :bid => "bid 1 5 1 to 5"
    :cut | :offer | :buy | :accept => "{verb.name} 1 5"
    :withdraw | :unbid => "{verb.name} 1"
    :next | :lock | :unlock | :undo | :done | :board | :scores | :help | :quit => verb.name
  }
}

test "every command means the same in capitals" {
  line = longest_line(each(Verb.all))
  expect parse(line.upper_ascii()) == parse(line)
}

test "only `host` asks for the host's role, and only `join` for a player's" {
  name = Name(each("a", "host", "sixteen-letters_"))
  expect parse("join pub {name}") == :enter(Entrance { room: "pub", name, role: :player })
  expect parse("watch pub {name}") == :enter(Entrance { room: "pub", name, role: :spectator })
  expect parse("host pub {name}") fails :usage(_)
}

expect parse_number("-8,849") == -8849
expect parse_number("1000000000000000") == 1_000_000_000_000_000

test "a number that might be misread is refused" {
  word = each("3,14", "3.5", "1e3", ",", "-1000000000000001", "99999999999999999999")
  expect parse_number(word) fails :bad_number
}

expect parse_question("Bones?\t| 0 to 1,000 | 206 | Even | Over 100") == Question {
  text: "Bones?",
  bounds: Range { low: 0, high: 1000 },
  answer: 206,
  hints: ["Even", "Over 100"],
}

test "a question's hints are read in the order that they were written" {
  hints = List.filled_by(each(1..=8), at => "Hint {at + 1}")
  expect parse_question("Ordered? | 1 9 | 5 | {hints.join(" | ")}").hints == hints
}

expect parse_question("No hints? | 1 9 | 5") fails :usage(_)
expect parse_question("A blank hint? | 1 9 | 5 | ") fails :usage(_)
expect parse_question("Backwards? | 9 1 | 5 | Odd") fails :backwards_range
expect parse_question("Outside? | 1 9 | 10 | Even") fails :outside_bounds(_)
expect parse_question("Nine hints? | 1 9 | 5{" | Odd".repeat(9)}") fails :too_many_hints

test "no line makes the parser panic" (line: List<u8>) {
  _ = parse(line) catch _ { return }
}

type Reading = command(Command?) | refused(Refusal)

fn reading(line: [u8]) -> Reading {
  :command(parse(line) catch refusal { return :refused(refusal) })
}

// Lines that are made of these are often commands, comments or blank, and often nearly so.
type Fragment = line(Verb) | space | tab | hash | mark | bytes(List<u8>)

fn Fragment.text(self) -> List<u8> {
  match self {
    :line(verb) => longest_line(verb).into_bytes()
    :space => [' ']
    :tab => ['\t']
    :hash => ['#']
    :mark => [0xef, 0xbb, 0xbf]
    :bytes(bytes) => bytes
  }
}

test "a byte-order mark at the start of a line never changes what it does" (
  fragments: List<Fragment>,
) {
  for count in 0..=fragments.size {
    line = fragments[..count].flat_map(fragment => fragment.text())
    expect reading(Fragment.mark.text() + line) == reading(line)
  }
}

// Anywhere else, it's a character like any other.
expect parse(" \u{feff}help") fails :unknown_command
expect parse("help\u{feff}") fails :unknown_command
expect parse("host \u{feff}pub") fails :bad_name

expect parse("question \u{feff}Why? | 1 9 | 5 | Odd") is some(:act(:host(:load(question))))
  and question.text == "\u{feff}Why?"
