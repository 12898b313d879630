// Turns a client's line into a command.
import ./refusals { Refusal }

const name_bytes = ascii_set("abcdefghijklmnopqrstuvwxyz0123456789-_")

// The name of a room or a person. Everyone sees it, so it mustn't be able to pass for a message.
pub type Name = Text where 1 <= it.size <= 16 and it.bytes.all(byte => name_bytes.has(byte))

pub type Role = host | player

pub data Entrance { room: Name, name: Name, role: Role }

// What a member does in their room.
pub type Action = scores

pub type Command = enter(Entrance) | act(Action) | quit

table Verb | form: Str {
  host     | "host ROOM"
  join     | "join ROOM NAME"
  scores   | "scores"
  quit     | "quit"
}

fn parse_name(word: Str) -> Name { Name.of(word.lower_ascii()) else fail Refusal.bad_name }

fn entrance(room: Str, name: Str, role: Role) -> Command {
  :enter(Entrance { room: parse_name(room), name: parse_name(name), role })
}

pub fn parse(line: [u8]) -> Command {
  text = line.utf8() else fail Refusal.unknown_command
  (first, rest) = text.trim().cut(' ')
  verb = Verb.from_name(first.lower_ascii()) else fail Refusal.unknown_command
  match (verb, (rest else "").words().list()) {
    (:host, [room]) => entrance(room, "host", :host)
    (:join, [room, name]) => entrance(room, name, :player)
    (:scores, []) => :act(:scores)
    (:quit, []) => :quit
    else => fail Refusal.usage(verb.form)
  }
}
