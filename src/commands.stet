// Turns a client's line into a command.
import ./game { Move }
import ./market { Price }
import ./questions { Question, max_hints }
import ./ranges { Number, Range }
import ./refusals { Refusal }

const name_bytes = ascii_set("abcdefghijklmnopqrstuvwxyz0123456789-_")

// The name of a room or a person. Everyone sees it, so it mustn't be able to pass for a message.
pub type Name = Text where 1 <= it.size <= 16 and it.bytes.all(byte => name_bytes.has(byte))

pub type Role = host | player | spectator

pub data Entrance { room: Name, name: Name, role: Role }

// What a member does in their room.
pub type Action = host(HostAction) | guess(Range) | play(Move) | board | scores
pub type HostAction = load(Question) | next | skip(Text?) | remove(Text) | lock | unlock

pub type Command = enter(Entrance) | resume(room: Name, key: Text) | act(Action) | help | quit

pub table Verb | form: Str                                      | purpose: Str {
  host         | "host ROOM"                                    | "open a room, and run its quiz"
  join         | "join ROOM NAME"                               | "play"
  watch        | "watch ROOM NAME"                              | "spectate, and make your own guesses"
  resume       | "resume ROOM KEY"                              | "come back after being cut off"
  question     | "question TEXT | LOW HIGH | ANSWER | HINT ..." | "load a question"
  next         | "next"                                         | "move the quiz on"
  skip         | "skip [NAME]"                                  | "end the guessing, or NAME's turn"
  remove       | "remove NAME"                                  | "take a player or a spectator out"
  lock         | "lock"                                         | "let nobody else join or watch"
  unlock       | "unlock"                                       | "let them in again"
  guess        | "guess LOW HIGH"                               | "seal a range, or replace it"
  cut          | "cut PIECE NUMBER"                             | "split a piece just after NUMBER"
  undo         | "undo"                                         | "take back this turn's cut"
  offer        | "offer PIECE PRICE"                            | "put a piece up for sale"
  withdraw     | "withdraw PIECE"                               | "take it off sale"
  done         | "done"                                         | "end your turn"
  buy          | "buy PIECE PRICE"                              | "take an offer, in anyone's turn"
  bid          | "bid PIECE PRICE [LOW HIGH]"                   | "bid for a piece, or for one end of it"
  unbid        | "unbid BID"                                    | "take back your bid"
  accept       | "accept BID PRICE"                             | "sell to a bidder"
  board        | "board"                                        | "see the question, hints and pieces"
  scores       | "scores"                                       | "see who's ahead"
  help         | "help"                                         | "see the rules and your commands"
  quit         | "quit"                                         | "leave"
}

fn parse_name(word: Str) -> Name { Name.of(word) else fail Refusal.bad_name }

fn entrance(room: Str, name: Str, role: Role) -> Command {
  :enter(Entrance { room: parse_name(room), name: parse_name(name), role })
}

// Commas have to be in the right places, so that a decimal comma, as in 3,14, isn't misread.
fn parse_number(word: Str) -> Number {
  number = word.replace(",", "").to_int() else fail Refusal.bad_number
  if word.has(',') and word != number.with_commas() { fail Refusal.bad_number }
  Number.of(number) else fail Refusal.bad_number
}

fn parse_price(word: Str) -> Price {
  Price.of(parse_number(word)) else fail Refusal.negative_price
}

fn parse_range(words: [Str], verb: Verb) -> Range {
  (low, high) = match words {
    [only] => (parse_number(only), parse_number(only))
    [first, last] | [first, "to", last] => (parse_number(first), parse_number(last))
    else => fail Refusal.usage(verb.form)
  }

  if low > high { fail Refusal.backwards_range }
  Range { low, high }
}

// A question is one line with its hints, so that a bad one in a pasted file is refused whole.
fn parse_question(text: Str) -> Question {
  fields = text.split('|').map(field => field.trim())
  if fields.size < 4 or fields.has("") { fail Refusal.usage(Verb.question.form) }

  bounds = parse_range(fields[1].lower_ascii().words().list(), :question)
  answer = parse_number(fields[2])
  hints = fields[3..].map(hint => "{hint}")
  if not bounds.has(answer) { fail Refusal.outside_bounds(bounds) }
  if hints.size > max_hints { fail Refusal.too_many_hints }
  Question { text: fields[0], bounds, answer, hints }
}

// Some Windows editors begin a file with a byte-order mark, and a host may pipe one in at any
// point.
fn without_leading_marks(line: [u8]) -> [u8] {
  var rest = line
  while rest.strip_prefix("\u{feff}") is some(after) { rest = after }
  rest
}

// Returns none for a blank line or a comment, which a file of questions may have.
pub fn parse(line: [u8]) -> Command? {
  text = (without_leading_marks(line).utf8() else fail Refusal.unprintable).replace("\t", " ")
  if text.is_blank() or text.trim().starts_with("#") { return none }

  // With a control character, a question could redraw other people's screens.
  if text.char_list().any(char => char.is_unsafe_to_print()) { fail Refusal.unprintable }

  (first, rest) = text.trim().cut(' ')
  verb = Verb.from_name(first.lower_ascii()) else fail Refusal.unknown_command
  parse_arguments(verb, rest else "")
}

// Case is ignored, except in a question's text and hints.
fn parse_arguments(verb: Verb, text: Str) -> Command {
  lower = text.lower_ascii()
  words = lower.words().list()
  match (verb, words) {
    (:host, [room]) => entrance(room, "host", :host)
    (:join, [room, name]) => entrance(room, name, :player)
    (:watch, [room, name]) => entrance(room, name, :spectator)
    (:resume, [room, key]) => :resume(parse_name(room), key)
    (:question, _) => :act(:host(:load(parse_question(text))))
    (:next, []) => :act(:host(:next))
    (:skip, []) => :act(:host(:skip(none)))
    (:skip, [name]) => :act(:host(:skip(parse_name(name))))
    (:remove, [name]) => :act(:host(:remove(parse_name(name))))
    (:lock, []) => :act(:host(:lock))
    (:unlock, []) => :act(:host(:unlock))
    (:guess, _) => :act(:guess(parse_range(words, verb)))
    (:cut, [piece, last]) => :act(:play(:cut(parse_number(piece), parse_number(last))))
    (:undo, []) => :act(:play(:undo))
    (:offer, [piece, price]) => :act(:play(:offer(parse_number(piece), parse_price(price))))
    (:withdraw, [piece]) => :act(:play(:withdraw(parse_number(piece))))
    (:buy, [piece, price]) => :act(:play(:buy(parse_number(piece), parse_price(price))))
    (:bid, [piece, price, ..]) => {
      range = if words.size > 2 { parse_range(words[2..], verb) } else { none }
      :act(:play(:bid(parse_number(piece), parse_price(price), range)))
    }
    (:unbid, [bid]) => :act(:play(:unbid(parse_number(bid))))
    (:accept, [bid, price]) => :act(:play(:accept(parse_number(bid), parse_price(price))))
    (:done, []) => :act(:play(:done))
    (:board, []) => :act(:board)
    (:scores, []) => :act(:scores)
    (:help, _) => :help
    (:quit, []) => :quit
    else => fail Refusal.usage(verb.form)
  }
}
