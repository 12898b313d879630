fn State.open(edit self, room: Str) -> ClientId {
  var tx = Tx.for_test()
  id = @connect()
  @run(edit tx, id, commands.parse("host {room}") else panic("it's a command"))
  id
}

test "a full server closes the room that has been deserted longest, but never one that's in use" {
  var state = State {}, tx = Tx.for_test()
  hosts = List.filled_by(1000, i => state.open("room-{i}"))
  expect state.open("late") fails :server_full

  for i in [7, 3] {
    state.disconnect(edit tx, hosts[i])
    _ = tasks.sleep(1s)
  }

  _ = state.open("late")
  expect not state.rooms.has("room-7") and state.rooms.has("room-3")
}

test "a client that stops reading is dropped, and its outbox stops growing" {
  var state = State {}, tx = Tx.for_test()
  id = state.connect()
  for _ in 0..1000 { state.tell(edit tx, id, "x".repeat(999)) }
  output = state.take_output(id)
  expect output.is_last and output.text.ends_with("x\nYou fell too far behind.\n")
  expect output.text.size < max_outbox_size + 100
}

test "a client that has been sent away is no longer listened to" {
  var state = State {}, tx = Tx.for_test()
  host = state.open("pub")
  before = copy state.rooms.at("pub")
  for line in ["quit", "question One? | 1 9 | 1 | Odd"] {
    state.run(edit tx, host, commands.parse(line) else panic("it's a command"))
  }

  expect state.rooms.at("pub") == before
}

fn State.send(edit self, id: ClientId, line: Str) {
  var tx = Tx.for_test()
  @run(edit tx, id, commands.parse(line) else panic("it's a command"))
}

// Enters a room, and returns the line that gets the place back.
fn State.enter_by(edit self, id: ClientId, line: Str) -> Text {
  @send(id, line)
  rest = copy @take_output(id).text.cut_text("send: ").1 else panic("there's no key")
  rest.cut('\n').0
}

test "a member who comes and goes over and over can't get a slow reader dropped" {
  var state = State {}, tx = Tx.for_test()
  host = state.open("pub")
  var id = state.connect()
  resume = state.enter_by(id, "{each("join", "watch")} pub sixteen-letters_")
  for _ in 0..5000 {
    state.disconnect(edit tx, id)
    id = state.connect()
    state.send(id, resume)
  }

  expect not state.take_output(host).is_last
}

test "a rival who offers a piece over and over can't get a slow reader dropped" {
  var state = State {}
  host = state.open("pub")
  ann = state.connect()
  state.send(ann, "join pub ann")
  for line in ["question One? | 1 9 | 1 | Odd", "next"] { state.send(host, line) }
  state.send(ann, "guess 1")
  for _ in 0..2 { state.send(host, "next") }
  for price in 0..5000 {
    state.send(ann, "offer 1 {price}") catch _ {}
    _ = state.take_output(ann)
  }

  expect not state.take_output(host).is_last
}

// ## Flooding

// A member who may send anything. `id` is their latest connection.
data Pest { name: Text, resume: Text, id: ClientId }

// Every verb has a line, so that a new command is tried too. Ann holds piece 1 and Bo piece 2.
fn Pest.line(self, verb: commands.Verb, attempt: Int) -> Text {
  piece = if @name == "bo" { 2 } else { 1 }
  match verb {
    :host => "host pub"
    :join | :watch => "{verb.name} pub {@name}-{attempt}"
    :resume => @resume
    :question => "question One? | 1 9 | 1 | Odd"
    :remove => "remove bo"
    :guess => "guess {attempt % 40 + 1}"
    :cut => "cut {piece} 5"
    :offer => "offer {piece} {attempt % 2}"
    :withdraw => "withdraw {piece}"
    :buy => "buy {3 - piece} {attempt % 2}"
    :next | :skip | :lock | :unlock | :done | :board | :scores | :help | :quit => verb.name
  }
}

// A resume comes on a new connection, and so does whatever follows a `quit`.
fn State.pester(edit self, edit pest: Pest, verb: commands.Verb, attempt: Int) {
  var tx = Tx.for_test()
  if verb is :resume or @take_output(pest.id).is_last {
    @disconnect(edit tx, pest.id)
    pest.id = @connect()
  }

  before = self
  @send(pest.id, pest.line(verb, attempt)) catch _ { self = before }
}

type HostSteps = Int where 0 <= it <= 6

test "whatever the members keep sending, the room goes quiet until the host moves on" (
  steps: HostSteps,
  verbs: [commands.Verb; 3],
) {
  var state = State {}, pests = List<Pest>()
  for (name, line) in [
    ("host", "host pub"),
    ("ann", "join pub ann"),
    ("bo", "join pub bo"),
    ("di", "watch pub di"),
  ] {
    id = state.connect()
    pests.push(Pest { name, resume: state.enter_by(id, line), id })
  }

  bystander = state.connect()
  state.send(bystander, "watch pub cy")
  state.send(pests[0].id, "question How many? | 1 40 | 7 | First | Second")
  script: List<Str> = ["next", "next", "next", "skip ann", "skip bo", "next"]
  for at, line in script[..steps] {
    state.send(pests[0].id, line)
    if at == 0 {
      for player in pests[1..3] { state.send(player.id, "guess 1 10") }
    }
  }

  // That's more attempts than there are seats, since each newcomer is announced.
  for attempt in 0..220 {
    for edit pest in pests {
      for verb in verbs {
        if pest.name == "host" and verb is :next | :skip { continue }
        state.pester(edit pest, verb, attempt)
      }
    }

    heard = state.take_output(bystander).text
    if attempt > 200 { expect heard == "" }
  }
}
