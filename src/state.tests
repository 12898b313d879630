// These tests drive the state directly, with no sockets. giving_way.tests shares their helpers.
const question = "question One? | 1 9 | 1 | Odd"

fn parsed(line: Str) -> Command { commands.parse(line) else panic("it's a command") }

fn State.send(edit self, id: ClientId, line: Str) {
  var tx = Tx.for_test()
  @run(edit tx, id, parsed(line))
}

// Returns false, and undoes the change as the server does, if the line is refused.
fn State.accepts(edit self, id: ClientId, line: Str) -> Bool {
  before = self
  @send(id, line) catch _ {
    self = before
    return false
  }

  true
}

fn State.hang_up(edit self, id: ClientId) {
  var tx = Tx.for_test()
  @disconnect(edit tx, id)
}

// Enters a room, and returns the line that gets the place back.
fn State.enter_by(edit self, id: ClientId, line: Str) -> Text {
  @send(id, line)
  @take_resume_line(id)
}

// It's the first line that a newcomer is sent.
fn State.take_resume_line(edit self, id: ClientId) -> Text {
  output = @take_output(id)
  output.text.lines()[0].cut_text("send: ").1 else panic("there's no key")
}

// Returns the host's connection.
fn State.open(edit self, room: Str) -> ClientId {
  id = @connect()
  @send(id, "host {room}")
  id
}

// ## Output

test "a client that stops reading is dropped, and its outbox stops growing" {
  var state = State {}, tx = Tx.for_test()
  id = state.connect()
  for _ in 0..1000 { state.tell(edit tx, id, "x".repeat(999)) }
  output = state.take_output(id)
  expect output.is_last and output.text.ends_with("x\nYou fell too far behind.\n")
  expect output.text.size < max_outbox_size + 100
}

test "a client that has been sent away is no longer listened to" {
  var state = State {}
  host = state.open("pub")
  before = copy state.rooms.at("pub")
  for line in ["quit", question] { state.send(host, line) }
  expect state.rooms.at("pub") == before
}

// ## Flooding

test "a member who comes and goes over and over can't get a slow reader dropped" {
  var state = State {}
  host = state.open("pub")
  var id = state.connect()
  resume = state.enter_by(id, "{each("join", "watch")} pub sixteen-letters_")
  for _ in 0..5000 {
    state.hang_up(id)
    id = state.connect()
    state.send(id, resume)
  }

  expect not state.take_output(host).is_last
}

data Rivals { host: ClientId, ann: ClientId, bo: ClientId }

// It's Ann's turn. She holds piece 1, which is 1 to 2, and Bo holds none.
fn State.start_trading(edit self) -> Rivals {
  host = @open("pub")
  ann = @connect()
  bo = @connect()
  @send(ann, "join pub ann")
  @send(bo, "join pub bo")
  for line in [question, "next"] { @send(host, line) }
  @send(ann, "guess 1 2")
  for line in ["skip", "next"] { @send(host, line) }
  Rivals { host, ann, bo }
}

test "a rival who offers a piece over and over can't get a slow reader dropped" {
  var state = State {}
  Rivals { host, ann, .. } = state.start_trading()
  for price in 0..5000 {
    state.send(ann, "offer 1 {price}") catch _ {}
    _ = state.take_output(ann)
  }

  expect not state.take_output(host).is_last
}

test "two rivals who pass a piece back and forth by bids can't get a slow reader dropped" {
  var state = State {}
  Rivals { host, ann, bo } = state.start_trading()
  rivals = [ann, bo]
  for number in 1..=5000 {
    state.send(rivals[number % 2], "bid 1 0") catch _ {}
    state.send(rivals[1 - number % 2], "accept {number} 0") catch _ {}
    for id in rivals { _ = state.take_output(id) }
  }

  output = state.take_output(host)
  expect not output.is_last and output.text.count(" buys piece 1 ") == 40
}

test "a rival who cuts and undoes over and over can't get a slow reader dropped" {
  var state = State {}
  Rivals { host, ann, .. } = state.start_trading()
  for attempt in 0..5000 {
    for line in ["cut {1 + 3 * attempt} 1", "undo"] {
      state.send(ann, line) catch _ {}
    }

    _ = state.take_output(ann)
  }

  output = state.take_output(host)
  expect not output.is_last and output.text.count("ann undoes the cut") == 20
}

// A member who may send anything. `id` is their latest connection.
data Pest { name: Text, resume: Text, id: ClientId }

// Every verb has a line, so that a new command is tried too. Ann holds piece 1 and Bo piece 2.
fn Pest.line(self, verb: commands.Verb, attempt: Int) -> Text {
  piece = if @name == "bo" { 2 } else { 1 }
  match verb {
    :host => "host pub"
    :join | :watch => "{verb.name} pub {@name}-{attempt}"
    :resume => @resume
    :question => question
    :remove => "remove bo"
    :guess => "guess {attempt % 40 + 1}"
    :cut => "cut {piece} 5"
    :offer => "offer {piece} {attempt % 2}"
    :withdraw => "withdraw {piece}"
    :buy | :bid => "{verb.name} {3 - piece} {attempt % 2}"
    :unbid => "unbid {attempt + 1}"
    :accept => "accept {attempt + 1} {attempt % 2}"
    :next | :skip | :lock | :unlock | :undo | :done | :board | :scores | :help | :quit => verb.name
  }
}

// A resume comes on a new connection, and so does whatever follows a `quit`.
fn State.pester(edit self, edit pest: Pest, verb: commands.Verb, attempt: Int) {
  if verb is :resume or @take_output(pest.id).is_last {
    @hang_up(pest.id)
    pest.id = @connect()
  }

  _ = @accepts(pest.id, pest.line(verb, attempt))
}

type HostSteps = Int where 0 <= it <= 6

test "whatever the members keep sending, the room goes quiet until the host moves on" (
  steps: HostSteps,
  verbs: [commands.Verb; 3],
) {
  var state = State {}, pests = List<Pest>()
  for (name, line) in [
    ("host", "host pub"),
    ("ann", "join pub ann"),
    ("bo", "join pub bo"),
    ("di", "watch pub di"),
  ] {
    id = state.connect()
    pests.push(Pest { name, resume: state.enter_by(id, line), id })
  }

  bystander = state.connect()
  state.send(bystander, "watch pub cy")
  state.send(pests[0].id, "question How many? | 1 40 | 7 | First | Second")
  script: List<Str> = ["next", "next", "next", "skip ann", "skip bo", "next"]
  for at, line in script[..steps] {
    state.send(pests[0].id, line)
    if at == 0 {
      for player in pests[1..3] { state.send(player.id, "guess 1 10") }
    }
  }

  // That's more attempts than there are seats, since each newcomer is announced.
  for attempt in 0..220 {
    for edit pest in pests {
      for verb in verbs {
        if pest.name == "host" and verb is :next | :skip { continue }
        state.pester(edit pest, verb, attempt)
      }
    }

    heard = state.take_output(bystander).text
    if attempt > 200 { expect heard == "" }
  }
}

// ## Seats

// A connection that isn't being read can outlast its removal by a minute.
test "a removed member's connection can't act, hear or leave in the name of its next owner" {
  var state = State {}
  host = state.open("pub")
  id = state.connect()
  pest = Pest { name: "bo", resume: state.enter_by(id, "{each("join", "watch")} pub bo"), id }
  state.send(host, "remove bo")
  newcomer = state.connect()
  state.send(newcomer, "join pub bo")
  for line in ["question One? | 1 40 | 1 | Odd", "next"] { state.send(host, line) }
  for client in [host, newcomer] { _ = state.take_output(client) }

  before = copy state.rooms.at("pub")
  state.send(pest.id, pest.line(each(commands.Verb.all), 0))
  expect state.take_output(pest.id)
    == Output { text: "The host has removed you.\n", is_last: true, is_seated: false }
  state.hang_up(pest.id)
  expect state.rooms.at("pub") == before
  expect not state.has_output(host) and not state.has_output(newcomer)
}

// Anyone may be the host's target, and few names make it likely that one is used again.
type Guest = ann | bo | cy
type Pick = Int where 0 <= it <= 7

// A pick chooses among the connections, or among the keys that have ever been given out.
type Event =
  | enter(Guest, is_player: Bool)
  | resume(Pick)
  | hang_up(Pick)
  | quit(Pick)
  | remove(Guest)
  | lock(Bool)

data Place { is_player: Bool, resume: Text, id: ClientId? }

// A plain model of who has a seat in a room whose quiz has yet to start.
data Seating {
  places: Map<Guest, Place> = Map(),
  resumes: List<Text> = [],
  connections: List<ClientId> = [],
  is_locked: Bool = false,
}

fn Seating.follow(edit self, edit state: State, host: ClientId, event: Event) {
  match event {
    :enter(guest, is_player) => {
      id = state.connect()
      is_accepted = state.accepts(id, "{if is_player { "join" } else { "watch" }} pub {guest.name}")
      expect is_accepted == (not @is_locked and not @places.has(guest))
      if not is_accepted { return }
      resume = state.take_resume_line(id)
      expect not @resumes.has(resume)
      @places[guest] = Place { is_player, resume, id }
      @resumes.push(resume)
      @connections.push(id)
    }
    :resume(pick) => {
      resume = copy @resumes.reversed().get(pick) else return
      id = state.connect()
      owner = @places.keys().first_where(guest => @places[guest].resume == resume)
      expect state.accepts(id, resume) == (owner is not none)
      if owner is some(guest) { @places[guest].id = id }
      @connections.push(id)
    }
    :hang_up(pick) => {
      id = @connections.reversed().get(pick) else return
      state.hang_up(id)
      @connections.retain(other => other != id)
      for guest in @places.keys() {
        if @places[guest].id == id { @places[guest].id = none }
      }
    }
    :quit(pick) => state.send(@connections.reversed().get(pick) else return, "quit")
    :remove(guest) => {
      expect state.accepts(host, "remove {guest.name}") == @places.has(guest)
      @places.retain((other, _) => other != guest)
    }
    :lock(is_locked) => {
      state.send(host, if is_locked { "lock" } else { "unlock" })
      @is_locked = is_locked
    }
  }
}

test "seats, keys and connections match a plain model, as people come, go and are removed" (
  events: List<Event>,
) {
  var state = State {}, model = Seating {}
  host = state.open("pub")
  for event in events {
    model.follow(edit state, host, event)
    for guest in Guest.all {
      expect state.rooms.at("pub").client_of(guest.name) == model.places.get(guest)?.id
    }

    for id in model.connections {
      owner = model.places.keys().first_where(guest => model.places[guest].id == id)
      expect state.clients.at(id).seat == owner.map(guest => Seat { room: "pub", name: guest.name })
    }

    // Everyone is level, so `scores` lists the players and then the spectators as they came.
    _ = state.take_output(host)
    state.send(host, "scores")
    listed = state.take_output(host).text.words().filter_map(word => Guest.from_name(word))
    expect listed == model.places.keys().sorted_by(guest => not model.places[guest].is_player)
  }
}

// ## Rooms that give way

// Sends a line on a new connection and hangs up. Returns the reply, or fails if it's refused.
fn State.visit(edit self, line: Str) -> Text {
  id = @connect()
  @send(id, line)
  reply = @take_output(id).text
  @hang_up(id)
  reply
}

// The host asks a question of one player, who then hangs up.
fn State.start_quiz(edit self, room: Str, host: ClientId) {
  _ = @visit("join {room} ann")
  for line in [question, "next"] { @send(host, line) }
}

test "a full server closes the room that has been deserted longest, but never one that's in use" {
  var state = State {}
  hosts = List.filled_by(1000, i => state.open("room-{i}"))
  expect state.open("late") fails :server_full

  for i in [7, 3] {
    state.hang_up(hosts[i])
    _ = tasks.sleep(1s)
  }

  _ = state.open("late")
  expect not state.rooms.has("room-7") and state.rooms.has("room-3")
}

test "a paused game outlasts a stranger who opens and leaves 1,000 rooms" {
  var state = State {}
  members = List.filled_by(5, _ => state.connect())
  entrances: List<Str> = ["host pub", "join pub ann", "join pub bo", "join pub cy", "watch pub di"]
  resumes = List.filled_by(5, at => state.enter_by(members[at], entrances[at]))
  for (at, line) in [
    (0, "question Bones? | 1 1000 | 206 | Even | Over 100"),
    (0, "next"),
    (1, "guess 150 240"),
    (2, "guess 190 230"),
    (0, "skip"),
    (0, "next"),
  ] {
    state.send(members[at], line)
  }

  for id in members { state.hang_up(id) }
  game = state.visit(resumes[1])
  expect game.contains("1  ann    150 to 240") and game.contains("2  bo     190 to 230")
  expect game.contains("It's ann's turn.")

  for number in 1..=1000 { _ = state.visit("host r{number}") }
  expect state.visit("watch r1 ed") fails :no_such_room
  expect state.visit("watch r2 ed").contains("Welcome, ed.")
  expect state.visit("host pub") fails :room_exists
  expect state.visit(resumes[0]).contains("host is back.")
  expect state.visit(resumes[1]) == game
}

test "started quizzes, even one that has ended, can fill the server for their hour" {
  var state = State {}, resumes = List<Text>()
  for number in 0..999 {
    host = state.connect()
    resumes.push(state.enter_by(host, "host r{number}"))
    state.start_quiz("r{number}", host)
    if number == 0 {
      for line in ["skip", "next", "next"] { state.send(host, line) }
    }

    state.hang_up(host)
  }

  lobby = state.open("lobby")
  expect state.visit("host new") fails :server_full
  state.hang_up(lobby)
  _ = state.open("new")
  expect state.visit("watch lobby ed") fails :no_such_room

  _ = tasks.sleep(59m)
  state.close_old_rooms()
  expect state.visit(resumes[0]).contains("THE END")
  for resume in resumes { expect state.visit(resume).contains("host is back.") }

  _ = tasks.sleep(1h)
  state.close_old_rooms()
  expect state.rooms.keys() == ["new"]
}

test "rooms that were deserted in the same millisecond give way in that order" {
  var state = State {}
  for number in 0..1000 { _ = state.visit("host r{number}") }
  for number in 0..10 {
    _ = state.open("late-{number}")
    expect not state.rooms.has("r{number}")
  }
}

// Few names make it likely that a room is opened again, or entered as it's about to close.
type Venue = inn | club | hall | barn
type Minutes = Int where 0 <= it <= 70

type Visit =
  | open(Venue)
  | start(Venue)
  | leave(Venue)
  | resume(Venue)
  | watch(Venue)
  | wait(Minutes)

data Booking { resume: Text, host: ClientId?, has_started: Bool = false, minutes_deserted: Int = 0 }

// A plain model of which rooms are open, on a server that has space for three more.
data Bookings {
  rooms: Map<Venue, Booking> = Map(),
  deserted: List<Venue> = [],  // the longest deserted first
}

fn Bookings.close(edit self, venue: Venue) {
  @rooms.swap_remove(venue)
  @deserted.retain(other => other != venue)
}

// Someone has just come or gone.
fn Bookings.note_visit(edit self, venue: Venue) {
  @rooms[venue].minutes_deserted = 0
  @deserted.retain(other => other != venue)
  if @rooms[venue].host is none { @deserted.push(venue) }
}

fn Bookings.follow(edit self, edit state: State, visit: Visit) {
  match visit {
    :open(venue) => {
      spare = @deserted.first_where(other => not @rooms[other].has_started)
      host = state.connect()
      is_accepted = state.accepts(host, "host {venue.name}")
      expect is_accepted == (not @rooms.has(venue) and (@rooms.size < 3 or spare is not none))
      if not is_accepted { return }
      if @rooms.size == 3 and spare is some(other) { @close(other) }
      @rooms[venue] = Booking { resume: state.take_resume_line(host), host }
    }
    :start(venue) => {
      host = @rooms.get(venue)?.host else return
      if not @rooms[venue].has_started { state.start_quiz(venue.name, host) }
      @rooms[venue].has_started = true
    }
    :leave(venue) => {
      state.hang_up(@rooms.get(venue)?.host else return)
      @rooms[venue].host = none
      @note_visit(venue)
    }
    :resume(venue) => {
      edit booking = @rooms.get(venue) else return
      host = state.connect()
      state.send(host, booking.resume)
      booking.host = host
      @note_visit(venue)
    }
    :watch(venue) => {
      id = state.connect()
      expect state.accepts(id, "watch {venue.name} s{Int(id)}") == @rooms.has(venue)
      state.hang_up(id)
      if @rooms.has(venue) { @note_visit(venue) }
    }
    :wait(minutes) => {
      _ = tasks.sleep(1m * minutes)
      state.close_old_rooms()
      for venue in copy @deserted {
        @rooms[venue].minutes_deserted += minutes
        if @rooms[venue].minutes_deserted >= 60 { @close(venue) }
      }
    }
  }
}

test "the rooms that stay open on a full server match a plain model" (
  firsts: [(Venue, Bool); 4],
  visits: List<Visit>,
) {
  var state = State {}, model = Bookings {}
  for number in 0..997 { state.rooms.put("busy-{number}", Room()) }

  // Most runs would otherwise never fill the server.
  var opening = List<Visit>()
  for (venue, is_started) in firsts {
    opening.push(:open(venue))
    if is_started { opening.push(:start(venue)) }
    opening.push(:leave(venue))
  }

  for visit in opening + visits {
    model.follow(edit state, visit)
    expect state.rooms.size() == 997 + model.rooms.size
    for venue in Venue.all {
      expect state.rooms.get(venue.name).map(room => room.has_started())
        == model.rooms.get(venue)?.has_started
    }
  }
}
