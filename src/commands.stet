// Turns a client's line into a command.
import ./refusals { Refusal }

const name_bytes = ascii_set("abcdefghijklmnopqrstuvwxyz0123456789-_")

// The name of a room or a person. Everyone sees it, so it mustn't be able to pass for a message.
pub type Name = Text where 1 <= it.size <= 16 and it.bytes.all(byte => name_bytes.has(byte))

pub type Command = host(room: Name)

table Verb | form: Str {
  host     | "host ROOM"
}

fn parse_name(word: Str) -> Name { Name.of(word.lower_ascii()) else fail Refusal.bad_name }

pub fn parse(line: [u8]) -> Command {
  text = line.utf8() else fail Refusal.unknown_command
  (first, rest) = text.trim().cut(' ')
  verb = Verb.from_name(first.lower_ascii()) else fail Refusal.unknown_command
  match (verb, (rest else "").words().list()) {
    (:host, [room]) => :host(parse_name(room))
    else => fail Refusal.usage(verb.form)
  }
}
