fn connect() -> ClientId { shared_state.change(Shared, (shared, _) => shared.connect()) }

fn disconnect(id: ClientId) {
  shared_state.change(Shared, (shared, tx) => shared.disconnect(edit tx, id))
}

// Returns why the line was refused, if it was.
fn refusal_of(id: ClientId, line: Str, has_memory: fn() -> Bool) -> Refusal? {
  run_and_give_way(id, parsed(line), has_memory) catch refusal { return refusal }
  none
}

fn send(id: ClientId, line: Str) { expect refusal_of(id, line, () => true) is none }

// A wrong key tells whether a room is open, and leaves it as it was.
fn is_open(room: Str) -> Bool {
  refusal_of(connect(), "resume {room} 00", () => true) == :wrong_key
}

data Venue { has_started: Bool, is_deserted: Bool }

// Returns the line that gets the host's place back.
fn Venue.open(self, room: Str) -> Text {
  host = connect()
  send(host, "host {room}")
  if @has_started {
    player = connect()
    send(player, "join {room} ann")
    disconnect(player)
    for line in [question, "next"] { send(host, line) }
  }

  resume = shared_state.change(Shared, (shared, _) => shared.take_resume_line(host))
  if @is_deserted { disconnect(host) }
  resume
}

const rooms: [Str; 5] = ["r0", "r1", "r2", "r3", "r4"]

type RoomIndex = Int where 0 <= it <= 4
type Capacity = Int where 0 <= it <= 5

type Request =
  | host_new
  | host(RoomIndex)
  | join(RoomIndex)
  | watch(RoomIndex)
  | watch_missing
  | resume(RoomIndex)
  | load
  | load_as_stranger
  | ask
  | guess
  | offer
  | scores

// Here memory is short while more of the five rooms are open than its capacity.
test "when memory is short, the fewest rooms give way, in order, and only for a valid command" (
  venues: [Venue; 5],
  capacity: Capacity,
  request: Request,
) with Shared = new() {
  host = connect()
  ann = connect()
  send(host, "host pub")
  send(ann, "join pub ann")
  send(host, question)
  resumes = List.filled_by(5, at => venues[at].open(rooms[at]))

  var sender = connect(), line: Text = question, named: Int? = none, fault: Refusal? = none
  match request {
    :host_new => line = "host new"
    :host(at) => (line, named, fault) = ("host r{at}", at, :room_exists)
    :join(at) => {
      (line, named) = ("join r{at} ed", at)
      if venues[at].has_started { fault = :already_started }
    }
    :watch(at) => (line, named) = ("watch r{at} ed", at)
    :watch_missing => (line, fault) = ("watch new ed", :no_such_room)
    :resume(at) => line = resumes[at]
    :load => sender = host
    :load_as_stranger => fault = :not_in_room
    :ask => (sender, line) = (host, "next")
    :guess => {
      send(host, "next")
      (sender, line) = (ann, "guess 1")
    }
    :offer => {
      for (id, step) in [(host, "next"), (ann, "guess 1"), (host, "next"), (host, "next")] {
        send(id, step)
      }

      (sender, line) = (ann, "offer 1 5")
    }
    :scores => (sender, line) = (host, "scores")
  }

  spares = [0, 1, 2, 3, 4].filter(
    at => venues[at].is_deserted and not venues[at].has_started and named != at
  )
  excess = if request is :resume(_) | :scores { 0 } else { 5 - capacity }
  if excess > 0 and spares.is_empty() and request is not :ask | :guess | :offer {
    fault = :server_full
  }

  closed = spares.first_items(if fault is none { excess } else { 0 })

  expect refusal_of(sender, line, () => rooms.count(room => is_open(room)) <= capacity) == fault
  for at, room in rooms { expect is_open(room) == not closed.has(at) }
}

// By the next command, there might be too little memory to run it.
test "a room gives way as soon as a game's news has made memory short" with Shared = new() {
  host = connect()
  ann = connect()
  for (id, line) in [(host, "host pub"), (ann, "join pub ann"), (host, question)] { send(id, line) }
  _ = Venue { has_started: false, is_deserted: true }.open("lobby")
  _ = shared_state.change(Shared, (shared, _) => shared.take_output(ann))

  expect refusal_of(
    host,
    "next",
    () => not shared_state.read(Shared, shared => shared.has_output(ann)),
  ) is none
  expect not is_open("lobby")
}
