// What the scenes in this folder share.
import tasks
import server/scenarios { write_bytes }
import ../refusals { Refusal }

// Sends text on the named connection, which stays open, and returns what has arrived on it.
pub fn send_part(client: Str, text: Str) -> Text {
  write_bytes(client, text, 1s).bytes().utf8_lossy()
}

pub fn send(client: Str, line: Str) -> Text { send_part(client, "{line}\n") }

pub fn receive(client: Str) -> Text { send_part(client, "") }

// What has arrived on a connection that the server has closed. It's none if it's still open.
pub fn last_words(client: Str, text: Str = "") -> Text? {
  reply = write_bytes(client, text, 1s)
  if reply.is_closed() { reply.bytes().utf8_lossy() } else { none }
}

pub fn is_closed_by(client: Str, line: Str) -> Bool { last_words(client, "{line}\n") is not none }

pub const removed = "The host has removed you.\n"
pub const replaced = "You've resumed on another connection.\n"

// Enters a room, and returns the line that gets the place back.
pub fn enter(client: Str, line: Str) -> Text {
  rest = send(client, line).cut_text("If you're cut off, send: ").1 else panic("there's no key")
  rest.cut('\n').0
}

// ## The usual start
// Each of these setups goes one step further than the one before, in the room "pub". Everyone is on
// a connection of their own name. Di watches, and the other guests play.

const usual_guests: List<Str> = ["ann", "bo", "cy", "di"]
pub const regulars: List<Str> = ["host", "ann", "bo", "cy", "di"]
pub const bones = "question Bones? | 1 1000 | 206 | Even | Over 100"

// The line that gets each member's place back, by their name.
pub type Resumes = Map<Text, Text>

// The guests enter in order.
pub fn open_pub(guests: [Str] = usual_guests) -> Resumes {
  var resumes = Resumes()
  resumes["host"] = enter("host", "host pub")
  for name in guests {
    resumes[name] = enter(name, "{if name == "di" { "watch" } else { "join" }} pub {name}")
  }

  resumes
}

// Reads all that the host and the guests have been sent. The setups below end with this.
pub fn catch_up(guests: [Str] = usual_guests) {
  _ = receive("host")
  for name in guests { _ = receive(name) }
}

pub fn load_bones(guests: [Str] = usual_guests) -> Resumes {
  resumes = open_pub(guests)
  _ = send("host", bones)
  catch_up(guests)
  resumes
}

pub fn ask_bones(guests: [Str] = usual_guests) -> Resumes {
  resumes = load_bones(guests)
  _ = send("host", "next")
  catch_up(guests)
  resumes
}

// Ann holds piece 1, Bo holds piece 2, and nobody else holds any.
pub fn show_ranges(guests: [Str] = usual_guests) -> Resumes {
  resumes = ask_bones(guests)
  _ = send("ann", "guess 150 240")
  _ = send("bo", "guess 190 230")
  _ = send("host", "skip")
  catch_up(guests)
  resumes
}

// The first hint is out, and it's Ann's turn.
pub fn start_trading(guests: [Str] = usual_guests) -> Resumes {
  resumes = show_ranges(guests)
  _ = send("host", "next")
  catch_up(guests)
  resumes
}

// ## Checking what a line does

// What `scores` says, without its padding.
pub fn standings() -> Text { send("host", "scores").words().list().join(" ") }

// Sends a line, and expects everyone to be sent just this news.
pub fn expect_news(sender: Str, line: Str, news: Str) {
  reply = send(sender, line)
  for name in regulars {
    expect (if name == sender { reply } else { receive(name) }) == "{news}\n"
  }
}

// Sends a line, and expects it to be refused with nobody else hearing of it.
pub fn expect_refusal(sender: Str, line: Str, refusal: Refusal) {
  catch_up()
  expect send(sender, line) == "No: {refusal.explanation()}\n"
  for name in regulars { expect receive(name) == "" }
}

// Sends a bid, and returns the number that it's announced with.
pub fn bid_number(sender: Str, line: Str) -> Int? {
  catch_up()
  news = send(sender, line)
  catch_up()
  (try news.cut_text("`accept ").1).cut(' ').0.to_int()
}

// Sends the lines at the same time, and returns whether each was accepted.
pub fn race(lines: [(Str, Str)]) -> List<Bool> {
  catch_up()
  replies = simulate(only: [], () => tasks.map(lines, ((client, line)) => send(client, line)))
  catch_up()
  replies.map(reply => not reply.contains("No: "))
}
