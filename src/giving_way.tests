// ## When the server has 1,000 rooms

// Sends a line on a new connection and hangs up. Returns the reply, or fails if it's refused.
fn State.visit(edit self, line: Str) -> Text {
  id = @connect()
  @send(id, line)
  reply = @take_output(id).text
  @hang_up(id)
  reply
}

// The host asks a question of one player, who then hangs up.
fn State.start_quiz(edit self, room: Str, host: ClientId) {
  _ = @visit("join {room} ann")
  for line in [question, "next"] { @send(host, line) }
}

test "a full server closes the room that has been deserted longest, but never one that's in use" {
  var state = State {}
  hosts = List.filled_by(1000, i => state.open("room-{i}"))
  expect state.open("late") fails :server_full

  for i in [7, 3] {
    state.hang_up(hosts[i])
    _ = tasks.sleep(1s)
  }

  _ = state.open("late")
  expect not state.rooms.has("room-7") and state.rooms.has("room-3")
}

test "a paused game outlasts a stranger who opens and leaves 1,000 rooms" {
  var state = State {}
  members = List.filled_by(5, _ => state.connect())
  entrances: List<Str> = ["host pub", "join pub ann", "join pub bo", "join pub cy", "watch pub di"]
  resumes = List.filled_by(5, at => state.enter_by(members[at], entrances[at]))
  for (at, line) in [
    (0, "question Bones? | 1 1000 | 206 | Even | Over 100"),
    (0, "next"),
    (1, "guess 150 240"),
    (2, "guess 190 230"),
    (0, "skip"),
    (0, "next"),
  ] {
    state.send(members[at], line)
  }

  for id in members { state.hang_up(id) }
  game = state.visit(resumes[1])
  expect game.contains("1  ann    150 to 240") and game.contains("2  bo     190 to 230")
  expect game.contains("It's ann's turn.")

  for number in 1..=1000 { _ = state.visit("host r{number}") }
  expect state.visit("watch r1 ed") fails :no_such_room
  expect state.visit("watch r2 ed").contains("Welcome, ed.")
  expect state.visit("host pub") fails :room_exists
  expect state.visit(resumes[0]).contains("host is back.")
  expect state.visit(resumes[1]) == game
}

test "started quizzes, even one that has ended, can fill the server for their hour" {
  var state = State {}, resumes = List<Text>()
  for number in 0..999 {
    host = state.connect()
    resumes.push(state.enter_by(host, "host r{number}"))
    state.start_quiz("r{number}", host)
    if number == 0 {
      for line in ["skip", "next", "next"] { state.send(host, line) }
    }

    state.hang_up(host)
  }

  lobby = state.open("lobby")
  expect state.visit("host new") fails :server_full
  state.hang_up(lobby)
  _ = state.open("new")
  expect state.visit("watch lobby ed") fails :no_such_room

  _ = tasks.sleep(59m)
  state.close_old_rooms()
  expect state.visit(resumes[0]).contains("THE END")
  for resume in resumes { expect state.visit(resume).contains("host is back.") }

  _ = tasks.sleep(1h)
  state.close_old_rooms()
  expect state.rooms.keys() == ["new"]
}

test "rooms that were deserted in the same millisecond give way in that order" {
  var state = State {}
  for number in 0..1000 { _ = state.visit("host r{number}") }
  for number in 0..10 {
    _ = state.open("late-{number}")
    expect not state.rooms.has("r{number}")
  }
}

// Few names make it likely that a room is opened again, or entered as it's about to close.
type RoomName = inn | club | hall | barn
type Minutes = Int where 0 <= it <= 70

type Visit =
  | open(RoomName)
  | start(RoomName)
  | leave(RoomName)
  | resume(RoomName)
  | watch(RoomName)
  | wait(Minutes)

data Booking { resume: Text, host: ClientId?, has_started: Bool = false, minutes_deserted: Int = 0 }

// A plain model of which rooms are open, on a server that has space for three more.
data Bookings {
  rooms: Map<RoomName, Booking> = Map(),
  deserted: List<RoomName> = [],  // the longest deserted first
}

fn Bookings.close(edit self, room: RoomName) {
  @rooms.swap_remove(room)
  @deserted.retain(other => other != room)
}

// Someone has just come or gone.
fn Bookings.note_visit(edit self, room: RoomName) {
  @rooms[room].minutes_deserted = 0
  @deserted.retain(other => other != room)
  if @rooms[room].host is none { @deserted.push(room) }
}

fn Bookings.follow(edit self, edit state: State, visit: Visit) {
  match visit {
    :open(room) => {
      oldest = @deserted.first_where(other => not @rooms[other].has_started)
      host = state.connect()
      is_accepted = state.accepts(host, "host {room.name}")
      expect is_accepted == (not @rooms.has(room) and (@rooms.size < 3 or oldest is not none))
      if not is_accepted { return }
      if @rooms.size == 3 and oldest is some(other) { @close(other) }
      @rooms[room] = Booking { resume: state.take_resume_line(host), host }
    }
    :start(room) => {
      host = @rooms.get(room)?.host else return
      if not @rooms[room].has_started { state.start_quiz(room.name, host) }
      @rooms[room].has_started = true
    }
    :leave(room) => {
      state.hang_up(@rooms.get(room)?.host else return)
      @rooms[room].host = none
      @note_visit(room)
    }
    :resume(room) => {
      edit booking = @rooms.get(room) else return
      host = state.connect()
      state.send(host, booking.resume)
      booking.host = host
      @note_visit(room)
    }
    :watch(room) => {
      id = state.connect()
      expect state.accepts(id, "watch {room.name} s{Int(id)}") == @rooms.has(room)
      state.hang_up(id)
      if @rooms.has(room) { @note_visit(room) }
    }
    :wait(minutes) => {
      _ = tasks.sleep(1m * minutes)
      state.close_old_rooms()
      for room in copy @deserted {
        @rooms[room].minutes_deserted += minutes
        if @rooms[room].minutes_deserted >= 60 { @close(room) }
      }
    }
  }
}

test "the rooms that stay open on a full server match a plain model" (
  firsts: [(RoomName, Bool); 4],
  visits: List<Visit>,
) {
  var state = State {}, model = Bookings {}
  for number in 0..997 { state.rooms.put("busy-{number}", Room()) }

  // Most runs would otherwise never fill the server.
  var opening = List<Visit>()
  for (room, is_started) in firsts {
    opening.push(:open(room))
    if is_started { opening.push(:start(room)) }
    opening.push(:leave(room))
  }

  for visit in opening + visits {
    model.follow(edit state, visit)
    expect state.rooms.size() == 997 + model.rooms.size
    for room in RoomName.all {
      expect state.rooms.get(room.name).map(open => open.has_started())
        == model.rooms.get(room)?.has_started
    }
  }
}

// ## When memory is short
// Here a function says whether it's short, and test/abandoned_rooms.stet fills real memory.

fn connect() -> ClientId { shared_state.change(Shared, (shared, _) => shared.connect()) }

fn disconnect(id: ClientId) {
  shared_state.change(Shared, (shared, tx) => shared.disconnect(edit tx, id))
}

// Returns why the line was refused, if it was.
fn refusal_of(id: ClientId, line: Str, has_memory: fn() -> Bool) -> Refusal? {
  run_and_give_way(id, parsed(line), has_memory) catch refusal { return refusal }
  none
}

fn send(id: ClientId, line: Str) { expect refusal_of(id, line, () => true) is none }

// A wrong key tells whether a room is open, and leaves it as it was.
fn is_open(room: Str) -> Bool {
  refusal_of(connect(), "resume {room} 00", () => true) == :wrong_key
}

data Condition { has_started: Bool, is_deserted: Bool }

// Opens a room in this condition, and returns the line that gets the host's place back.
fn Condition.open(self, room: Str) -> Text {
  host = connect()
  send(host, "host {room}")
  if @has_started {
    player = connect()
    send(player, "join {room} ann")
    disconnect(player)
    for line in [question, "next"] { send(host, line) }
  }

  resume = shared_state.change(Shared, (shared, _) => shared.take_resume_line(host))
  if @is_deserted { disconnect(host) }
  resume
}

const rooms: [Str; 5] = ["r0", "r1", "r2", "r3", "r4"]

type RoomIndex = Int where 0 <= it <= 4
type Capacity = Int where 0 <= it <= 5

type Request =
  | host_new
  | host(RoomIndex)
  | join(RoomIndex)
  | watch(RoomIndex)
  | watch_missing
  | resume(RoomIndex)
  | load
  | load_as_stranger
  | ask
  | guess
  | offer
  | scores

// Here memory is short while more of the five rooms are open than its capacity.
test "when memory is short, the fewest rooms give way, in order, and only for a valid command" (
  conditions: [Condition; 5],
  capacity: Capacity,
  request: Request,
) with Shared = new() {
  host = connect()
  ann = connect()
  send(host, "host pub")
  send(ann, "join pub ann")
  send(host, question)
  resumes = List.filled_by(5, at => conditions[at].open(rooms[at]))

  var sender = connect(), line: Text = question, named: Int? = none, fault: Refusal? = none
  match request {
    :host_new => line = "host new"
    :host(at) => (line, named, fault) = ("host r{at}", at, :room_exists)
    :join(at) => {
      (line, named) = ("join r{at} ed", at)
      if conditions[at].has_started { fault = :already_started }
    }
    :watch(at) => (line, named) = ("watch r{at} ed", at)
    :watch_missing => (line, fault) = ("watch new ed", :no_such_room)
    :resume(at) => line = resumes[at]
    :load => sender = host
    :load_as_stranger => fault = :not_in_room
    :ask => (sender, line) = (host, "next")
    :guess => {
      send(host, "next")
      (sender, line) = (ann, "guess 1")
    }
    :offer => {
      for (id, step) in [(host, "next"), (ann, "guess 1"), (host, "next"), (host, "next")] {
        send(id, step)
      }

      (sender, line) = (ann, "offer 1 5")
    }
    :scores => (sender, line) = (host, "scores")
  }

  may_give_way = [0, 1, 2, 3, 4].filter(
    at => conditions[at].is_deserted and not conditions[at].has_started and named != at
  )
  excess = if request is :resume(_) | :scores { 0 } else { 5 - capacity }
  if excess > 0 and may_give_way.is_empty() and request is not :ask | :guess | :offer {
    fault = :server_full
  }

  closed = may_give_way.first_items(if fault is none { excess } else { 0 })

  expect refusal_of(sender, line, () => rooms.count(room => is_open(room)) <= capacity) == fault
  for at, room in rooms { expect is_open(room) == not closed.has(at) }
}

// By the next command, there might be too little memory to run it.
test "a room gives way as soon as a game's news has made memory short" with Shared = new() {
  host = connect()
  ann = connect()
  for (id, line) in [(host, "host pub"), (ann, "join pub ann"), (host, question)] { send(id, line) }
  _ = Condition { has_started: false, is_deserted: true }.open("lobby")
  _ = shared_state.change(Shared, (shared, _) => shared.take_output(ann))

  expect refusal_of(
    host,
    "next",
    () => not shared_state.read(Shared, shared => shared.has_output(ann)),
  ) is none
  expect not is_open("lobby")
}
