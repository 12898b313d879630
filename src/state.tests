// These tests drive the state directly, with no sockets. giving_way.tests shares their helpers.
const question = "question One? | 1 9 | 1 | Odd"

fn parsed(line: Str) -> Command { commands.parse(line) else panic("it's a command") }

fn State.send(edit self, id: ClientId, line: Str) {
  var tx = Tx.for_test()
  @run(edit tx, id, parsed(line))
}

// Returns false, and undoes the change as the server does, if the line is refused.
fn State.accepts(edit self, id: ClientId, line: Str) -> Bool {
  before = self
  @send(id, line) catch _ {
    self = before
    return false
  }

  true
}

fn State.hang_up(edit self, id: ClientId) {
  var tx = Tx.for_test()
  @disconnect(edit tx, id)
}

// Enters a room, and returns the line that gets the place back.
fn State.enter_by(edit self, id: ClientId, line: Str) -> Text {
  @send(id, line)
  @take_resume_line(id)
}

// It's the first line that a newcomer is sent.
fn State.take_resume_line(edit self, id: ClientId) -> Text {
  output = @take_output(id)
  output.text.lines()[0].cut_text("send: ").1 else panic("there's no key")
}

// Returns the host's connection.
fn State.open(edit self, room: Str) -> ClientId {
  id = @connect()
  @send(id, "host {room}")
  id
}

// ## Output

test "a client that stops reading is dropped, and its outbox stops growing" {
  var state = State {}, tx = Tx.for_test()
  id = state.connect()
  for _ in 0..1000 { state.tell(edit tx, id, "x".repeat(999)) }
  output = state.take_output(id)
  expect output.is_last and output.text.ends_with("x\nYou fell too far behind.\n")
  expect output.text.size < max_outbox_size + 100
}

test "a client that has been sent away is no longer listened to" {
  var state = State {}
  host = state.open("pub")
  before = copy state.rooms.at("pub")
  for line in ["quit", question] { state.send(host, line) }
  expect state.rooms.at("pub") == before
}

// ## Flooding

test "a member who comes and goes over and over can't get a slow reader dropped" {
  var state = State {}
  host = state.open("pub")
  var id = state.connect()
  resume = state.enter_by(id, "{each("join", "watch")} pub sixteen-letters_")
  for _ in 0..5000 {
    state.hang_up(id)
    id = state.connect()
    state.send(id, resume)
  }

  expect not state.take_output(host).is_last
}

data Rivals { host: ClientId, ann: ClientId, bo: ClientId }

// It's Ann's turn. She holds piece 1, which is 1 to 2, and Bo holds none.
fn State.start_trading(edit self) -> Rivals {
  host = @open("pub")
  ann = @connect()
  bo = @connect()
  @send(ann, "join pub ann")
  @send(bo, "join pub bo")
  for line in [question, "next"] { @send(host, line) }
  @send(ann, "guess 1 2")
  for line in ["skip", "next"] { @send(host, line) }
  Rivals { host, ann, bo }
}

test "a rival who offers a piece over and over can't get a slow reader dropped" {
  var state = State {}
  Rivals { host, ann, .. } = state.start_trading()
  for price in 0..5000 {
    state.send(ann, "offer 1 {price}") catch _ {}
    _ = state.take_output(ann)
  }

  expect not state.take_output(host).is_last
}

test "two rivals who pass a piece back and forth by bids can't get a slow reader dropped" {
  var state = State {}
  Rivals { host, ann, bo } = state.start_trading()
  rivals = [ann, bo]
  for number in 1..=5000 {
    state.send(rivals[number % 2], "bid 1 0") catch _ {}
    state.send(rivals[1 - number % 2], "accept {number} 0") catch _ {}
    for id in rivals { _ = state.take_output(id) }
  }

  output = state.take_output(host)
  expect not output.is_last and output.text.count(" buys piece 1 ") == 40
}

test "a rival who cuts and undoes over and over can't get a slow reader dropped" {
  var state = State {}
  Rivals { host, ann, .. } = state.start_trading()
  for attempt in 0..5000 {
    for line in ["cut {1 + 3 * attempt} 1", "undo"] {
      state.send(ann, line) catch _ {}
    }

    _ = state.take_output(ann)
  }

  output = state.take_output(host)
  expect not output.is_last and output.text.count("ann undoes the cut") == 20
}

// A member who may send anything. `id` is their latest connection.
data Pest { name: Text, resume: Text, id: ClientId }

// Every verb has a line, so that a new command is tried too. Ann holds piece 1 and Bo piece 2.
fn Pest.line(self, verb: commands.Verb, attempt: Int) -> Text {
  piece = if @name == "bo" { 2 } else { 1 }
  match verb {
    :host => "host pub"
    :join | :watch => "{verb.name} pub {@name}-{attempt}"
    :resume => @resume
    :question => question
    :remove => "remove bo"
    :guess => "guess {attempt % 40 + 1}"
    :cut => "cut {piece} 5"
    :offer => "offer {piece} {attempt % 2}"
    :withdraw => "withdraw {piece}"
    :buy | :bid => "{verb.name} {3 - piece} {attempt % 2}"
    :unbid => "unbid {attempt + 1}"
    :accept => "accept {attempt + 1} {attempt % 2}"
    :next | :skip | :lock | :unlock | :undo | :done | :board | :scores | :help | :quit => verb.name
  }
}

// A resume comes on a new connection, and so does whatever follows a `quit`.
fn State.pester(edit self, edit pest: Pest, verb: commands.Verb, attempt: Int) {
  if verb is :resume or @take_output(pest.id).is_last {
    @hang_up(pest.id)
    pest.id = @connect()
  }

  _ = @accepts(pest.id, pest.line(verb, attempt))
}

type HostSteps = Int where 0 <= it <= 6

test "whatever the members keep sending, the room goes quiet until the host moves on" (
  steps: HostSteps,
  verbs: [commands.Verb; 3],
) {
  var state = State {}, pests = List<Pest>()
  for (name, line) in [
    ("host", "host pub"),
    ("ann", "join pub ann"),
    ("bo", "join pub bo"),
    ("di", "watch pub di"),
  ] {
    id = state.connect()
    pests.push(Pest { name, resume: state.enter_by(id, line), id })
  }

  bystander = state.connect()
  state.send(bystander, "watch pub cy")
  state.send(pests[0].id, "question How many? | 1 40 | 7 | First | Second")
  script: List<Str> = ["next", "next", "next", "skip ann", "skip bo", "next"]
  for at, line in script[..steps] {
    state.send(pests[0].id, line)
    if at == 0 {
      for player in pests[1..3] { state.send(player.id, "guess 1 10") }
    }
  }

  // That's more attempts than there are seats, since each newcomer is announced.
  for attempt in 0..220 {
    for edit pest in pests {
      for verb in verbs {
        if pest.name == "host" and verb is :next | :skip { continue }
        state.pester(edit pest, verb, attempt)
      }
    }

    heard = state.take_output(bystander).text
    if attempt > 200 { expect heard == "" }
  }
}

// ## Seats

// A connection that isn't being read can outlast its removal by a minute.
test "a removed member's connection can't act, hear or leave in the name of its next owner" {
  var state = State {}
  host = state.open("pub")
  id = state.connect()
  pest = Pest { name: "bo", resume: state.enter_by(id, "{each("join", "watch")} pub bo"), id }
  state.send(host, "remove bo")
  newcomer = state.connect()
  state.send(newcomer, "join pub bo")
  for line in ["question One? | 1 40 | 1 | Odd", "next"] { state.send(host, line) }
  for client in [host, newcomer] { _ = state.take_output(client) }

  before = copy state.rooms.at("pub")
  state.send(pest.id, pest.line(each(commands.Verb.all), 0))
  expect state.take_output(pest.id)
    == Output { text: "The host has removed you.\n", is_last: true, is_seated: false }
  state.hang_up(pest.id)
  expect state.rooms.at("pub") == before
  expect not state.has_output(host) and not state.has_output(newcomer)
}

// Anyone may be the host's target, and few names make it likely that one is used again.
type Guest = ann | bo | cy
type Pick = Int where 0 <= it <= 7

// A pick chooses among the connections, or among the keys that have ever been given out.
type Event =
  | enter(Guest, is_player: Bool)
  | resume(Pick)
  | hang_up(Pick)
  | quit(Pick)
  | remove(Guest)
  | lock(Bool)

data Place { is_player: Bool, resume: Text, id: ClientId? }

// A plain model of who has a seat in a room whose quiz has yet to start.
data Seating {
  places: Map<Guest, Place> = Map(),
  resumes: List<Text> = [],
  connections: List<ClientId> = [],
  is_locked: Bool = false,
}

fn Seating.follow(edit self, edit state: State, host: ClientId, event: Event) {
  match event {
    :enter(guest, is_player) => {
      id = state.connect()
      is_accepted = state.accepts(id, "{if is_player { "join" } else { "watch" }} pub {guest.name}")
      expect is_accepted == (not @is_locked and not @places.has(guest))
      if not is_accepted { return }
      resume = state.take_resume_line(id)
      expect not @resumes.has(resume)
      @places[guest] = Place { is_player, resume, id }
      @resumes.push(resume)
      @connections.push(id)
    }
    :resume(pick) => {
      resume = copy @resumes.reversed().get(pick) else return
      id = state.connect()
      owner = @places.keys().first_where(guest => @places[guest].resume == resume)
      expect state.accepts(id, resume) == (owner is not none)
      if owner is some(guest) { @places[guest].id = id }
      @connections.push(id)
    }
    :hang_up(pick) => {
      id = @connections.reversed().get(pick) else return
      state.hang_up(id)
      @connections.retain(other => other != id)
      for guest in @places.keys() {
        if @places[guest].id == id { @places[guest].id = none }
      }
    }
    :quit(pick) => state.send(@connections.reversed().get(pick) else return, "quit")
    :remove(guest) => {
      expect state.accepts(host, "remove {guest.name}") == @places.has(guest)
      @places.retain((other, _) => other != guest)
    }
    :lock(is_locked) => {
      state.send(host, if is_locked { "lock" } else { "unlock" })
      @is_locked = is_locked
    }
  }
}

test "seats, keys and connections match a plain model, as people come, go and are removed" (
  events: List<Event>,
) {
  var state = State {}, model = Seating {}
  host = state.open("pub")
  for event in events {
    model.follow(edit state, host, event)
    for guest in Guest.all {
      expect state.rooms.at("pub").client_of(guest.name) == model.places.get(guest)?.id
    }

    for id in model.connections {
      owner = model.places.keys().first_where(guest => model.places[guest].id == id)
      expect state.clients.at(id).seat == owner.map(guest => Seat { room: "pub", name: guest.name })
    }

    // Everyone is level, so `scores` lists the players and then the spectators as they came.
    _ = state.take_output(host)
    state.send(host, "scores")
    listed = state.take_output(host).text.words().filter_map(word => Guest.from_name(word))
    expect listed == model.places.keys().sorted_by(guest => not model.places[guest].is_player)
  }
}
