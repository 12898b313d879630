// The state that all connections share: the rooms, and what each client has yet to be sent. A
// change runs on a draft, so if it fails or panics, the state stays as it was and the other
// connections carry on.
part giving_way

import codec
import shared_state { Queue, SharedState, Table, Tx, Visitor }
import tasks
import ./commands { Action, Command, Entrance }
import ./refusals { Refusal }
import ./room { ClientId, Message, Room }
import ./screens

const deserted_room_life = 1h
const output_added = tasks.Notify.new()

// A client that falls further behind than this is disconnected.
pub const max_outbox_size = 256 << 10

data Seat { room: Text, name: Text }

// Once `is_ending` is set, the client is sent what's in its outbox, and is no longer listened to.
data Client {
  seat: Seat? = none,
  outbox: Queue<Frozen<Text>> = Queue(),
  outbox_size: Int = 0,
  is_ending: Bool = false,
}

spec fn Client.is_ousted(self) -> Bool { @seat is none and @is_ending }

// When a room lost its last client. `number` puts those of the same millisecond in order.
data Desertion { time: MonotonicTime, number: Int }

pub data Output { text: Text, is_last: Bool, is_seated: Bool }

pub shared port Shared = SharedState<State>

pub type State {
  rooms: Table<Text, Room> = Table(),
  deserted: Table<Text, Desertion> = Table(),  // for each room with no client
  clients: Table<ClientId, Client> = Table(),
  connections_made: Int = 0,
  desertions: Int = 0,
}
  // Only the passing of time closes a room whose quiz has started, and no new room replaces it.
  claim every pub method except [close_old_rooms] {
    every name: Text { @has_started(name) or not (old self).has_started(name) }
  }

spec fn State.has_started(self, name: Text) -> Bool {
  @rooms.get(name) is some(room) and room.has_started()
}

fn Client.visit_tables(edit self, edit visitor: Visitor) { @outbox.visit(edit visitor) }

fn State.visit_tables(edit self, edit visitor: Visitor) {
  @rooms.visit(edit visitor)
  @deserted.visit(edit visitor)
  @clients.visit_with_rows(edit visitor, Client.visit_tables)
}

pub fn new() -> SharedState<State> { shared_state.new(State {}, State.visit_tables) }

// ## Output

pub fn output_notify(id: ClientId) -> tasks.Notify { output_added.derive(Int(id)) }

fn State.deliver(edit self, edit tx: Tx, messages: [Message]) {
  // A client is only sent the messages that are addressed to it.
  claim before State.post(_, _, id, text) {
    any message in messages { message.to.has(id) and text == Frozen.of(message.text) }
  }

  // A client that none of them is addressed to is left alone.
  claim every id: ClientId {
    messages.any(message => message.to.has(id))
      or identical(@clients.get(id), (old @clients).get(id))
  }

  // It moves nobody's seat, and brings back nobody who has been sent away.
  claim every id: ClientId {
    if (old @clients).get(id) is some(before) {
      @clients.get(id) is some(client)
        and client.seat == before.seat
        and (client.is_ending or not before.is_ending)
    }
  }

  // A client that has been sent away hears nothing more.
  claim every id: ClientId {
    (old @clients).get(id)?.is_ending != true or identical(@clients.get(id), (old @clients).get(id))
  }

  for message in messages {
    text = Frozen.of(message.text)
    for id in message.to { @post(edit tx, id, text) }
  }
}

fn State.post(edit self, edit tx: Tx, id: ClientId, text: Frozen<Text>) {
  claim every other: ClientId {
    other == id or identical(@clients.get(other), (old @clients).get(other))
  }

  edit client = @clients.at_to_edit(id)
  if client.is_ending { return }
  client.outbox_size += text.size + 1  // with its line ending
  client.is_ending = client.outbox_size > max_outbox_size
  client.outbox.push_back(
    if client.is_ending { Frozen.of("You fell too far behind.") } else { text }
  )
  tx.wake_all(output_notify(id))
}

pub fn State.tell(edit self, edit tx: Tx, id: ClientId, text: Str) {
  claim every other: ClientId {
    other == id or identical(@clients.get(other), (old @clients).get(other))
  }

  @deliver(edit tx, [Message { to: [id], text }])
}

pub fn State.dismiss(edit self, edit tx: Tx, id: ClientId, text: Str) {
  @tell(edit tx, id, text)
  @clients.at_to_edit(id).is_ending = true
}

pub fn State.has_output(self, id: ClientId) -> Bool { not @clients.at(id).outbox.is_empty() }

pub fn State.take_output(edit self, id: ClientId) -> Output {
  edit client = @clients.at_to_edit(id)
  var text = ""
  while client.outbox.pop_front() is some(lines) { text.add("{lines}\n") }
  client.outbox_size = 0
  Output { text, is_last: client.is_ending, is_seated: client.seat is not none }
}

// ## Opening and closing rooms

fn State.open_room(edit self, name: Str) {
  if @rooms.has(name) { fail Refusal.room_exists }
  @give_way_to_new_room()
  @rooms.put(name, Room())
}

fn State.close_room(edit self, name: Str) {
  @rooms.remove(name)
  @deserted.remove(name)
}

pub fn State.close_old_rooms(edit self) {
  // A room is left as it was, unless it has been deserted for an hour.
  claim every name: Text {
    identical(@rooms.get(name), (old @rooms).get(name))
      or ((old @deserted).get(name)?.time is some(since)
        and last Clock.monotonic returned now
        and now - since >= 1h)
  }

  now = Clock.monotonic()
  expired = @deserted.keys().filter(name => now - @deserted.at(name).time >= deserted_room_life)
  for name in expired {
    invariant every other: Text {
      expired.has(other) or identical(@rooms.get(other), (old @rooms).get(other))
    }

    @close_room(name)
  }
}

// ## Coming and going

pub fn State.connect(edit self) -> ClientId {
  @connections_made += 1
  id = ClientId(@connections_made)
  @clients.put(id, Client {})
  id
}

// It's safe to call this twice, as an interrupted cleanup does.
pub fn State.disconnect(edit self, edit tx: Tx, id: ClientId) {
  // A client with no seat, such as one that was removed, leaves without any room noticing.
  claim if (old @clients).get(id)?.seat is none {
    Room.disconnect never called and State.deliver never called
  }

  seat = copy @clients.get(id)?.seat
  @clients.remove(id)
  Seat { room, name } = seat else return
  @deliver(edit tx, @rooms.at_to_edit(room).disconnect(name))
  if @rooms.at(room).is_deserted() {
    @desertions += 1
    @deserted.put(room, Desertion { time: Clock.monotonic(), number: @desertions })
  }
}

fn State.take_seat(edit self, id: ClientId, take seat: Seat) {
  @deserted.remove(seat.room)
  @clients.at_to_edit(id).seat = seat
}

// With no seat, the client can't disturb the place's next owner as its connection ends.
fn State.oust(edit self, id: ClientId) {
  edit client = @clients.at_to_edit(id)
  client.seat = none
  client.is_ending = true
}

fn State.enter(edit self, id: ClientId, entrance: Entrance) -> List<Message> {
  if @clients.at(id).seat is not none { fail Refusal.already_in_room }
  if entrance.role is :host { @open_room(entrance.room) }
  if not @rooms.has(entrance.room) { fail Refusal.no_such_room }

  @take_seat(id, Seat { room: entrance.room, name: entrance.name })
  key = codec.hex(Random.bytes(16))
  [Message { to: [id], text: "If you're cut off, send: resume {entrance.room} {key}" }]
    + @rooms.at_to_edit(entrance.room).enter(entrance.name, entrance.role, key, id)
}

// The member's old connection may still look alive, since a dead one takes a while to notice.
fn State.resume(edit self, edit tx: Tx, id: ClientId, room: Str, key: Str) {
  // Whoever had the place loses their seat, and is sent away.
  claim if succeeds
      and (old @rooms).get(room) is some(resumed)
      and resumed.owner_of_key(key) is some(owner)
      and resumed.client_of(owner) is some(ousted)
      and ousted != id {
    @clients.get(ousted) is some(client) and client.seat is none and client.is_ending
  }

  if @clients.at(id).seat is not none { fail Refusal.already_in_room }
  if not @rooms.has(room) { fail Refusal.no_such_room }
  name = @rooms.at(room).owner_of_key(key) else fail Refusal.wrong_key
  if @rooms.at(room).client_of(name) is some(replaced) {
    @tell(edit tx, replaced, "You've resumed on another connection.")
    @oust(replaced)
  }

  @take_seat(id, Seat { room, name })
  @deliver(edit tx, @rooms.at_to_edit(room).reconnect(name, id))
}

// ## Commands

// A member who is removed is told so, and then loses their connection.
fn State.act(edit self, edit tx: Tx, id: ClientId, action: Action) {
  Seat { room, name } = copy @clients.at(id).seat else fail Refusal.not_in_room
  removed = if action is :host(:remove(member)) { @rooms.at(room).client_of(member) } else { none }
  @deliver(edit tx, @rooms.at_to_edit(room).act(name, action))
  if removed is some(client) { @oust(client) }
}

pub fn State.run(edit self, edit tx: Tx, id: ClientId, command: Command) {
  // A place is only handed to a client that has just sent its key, and named its room.
  claim before Room.reconnect(room, name, client) {
    command is :resume(room_name, key)
      and client == id
      and identical((old @rooms).get(room_name), some(room))
      and room.is_key_of(name, key)
  }

  // A newcomer's key is 16 fresh random bytes, so it can't be worked out from anything else.
  claim before Room.enter(_, name, role, key, client) {
    command is :enter(entrance)
      and (name, role, client) == (entrance.name, entrance.role, id)
      and last Random.bytes(16) returned bytes
      and key == codec.hex(bytes)
  }

  // An action is done as it was sent, in the room and under the name of the sender's seat.
  claim before Room.act(room, name, action) {
    command == :act(action)
      and (old @clients).get(id) is some(client)
      and not client.is_ending
      and client.seat is some(seat)
      and name == seat.name
      and identical((old @rooms).get(seat.room), some(room))
  }

  // Nothing is sent for an action but what the room returned.
  claim before State.deliver(_, _, messages) {
    if command is :act(_) { last Room.act returned told and messages == told }
  }

  // A seat is only given to the sender, for the place that they've asked for or have the key to.
  claim before State.take_seat(_, client, seat) {
    client == id and match command {
      :enter(entrance) => seat.room == entrance.room and seat.name == entrance.name
      :resume(room_name, key) => seat.room == room_name
        and (old @rooms).get(room_name) is some(room)
        and room.is_key_of(seat.name, key)
      else => false
    }
  }

  // A connection never gets a second seat, or it would hear what's meant for both.
  claim before State.take_seat(_, _, _) {
    (old @clients).get(id) is some(client) and client.seat is none
  }

  // A removed member's connection loses its seat, and is sent away.
  claim if succeeds
      and command is :act(:host(:remove(member)))
      and (old @clients).get(id) is some(sender)
      and not sender.is_ending
      and sender.seat is some(seat)
      and (old @rooms).get(seat.room)?.client_of(member) is some(removed) {
    @clients.get(removed) is some(client) and client.is_ousted()
  }

  // From then on, nothing that it sends is obeyed, and nobody's command seats it or tells it more.
  claim if (old @clients).get(id)?.is_ending == true { identical(self, old self) }
  claim every other: ClientId {
    if (old @clients).get(other) is some(client) and client.is_ousted() {
      identical(@clients.get(other), some(client))
    }
  }

  // An action only ousts the connection of a member whom the room has agreed to remove.
  claim before State.oust(_, ousted) {
    if command is :act(action) {
      action is :host(:remove(member))
        and Room.act returned _
        and (old @clients).get(id)?.seat is some(seat)
        and (old @rooms).get(seat.room)?.client_of(member) == ousted
    }
  }

  // Every other client keeps the seat that it had.
  claim if command is :act(action) {
    every other: ClientId {
      if (old @clients).get(other)?.seat is some(seat) {
        @clients.get(other)?.seat == seat
          or (action is :host(:remove(member))
            and (old @clients).get(id)?.seat is some(host_seat)
            and (old @rooms).get(host_seat.room)?.client_of(member) == other)
      }
    }
  }

  if @clients.at(id).is_ending { return }
  match command {
    :enter(entrance) => @deliver(edit tx, @enter(id, entrance))
    :resume(room, key) => @resume(edit tx, id, room, key)
    :help => {
      role = @clients.at(id).seat.map(seat => @rooms.at(seat.room).role_of(seat.name))
      @tell(edit tx, id, screens.help(role))
    }
    :quit => @dismiss(edit tx, id, "Goodbye.")
    :act(action) => @act(edit tx, id, action)
  }
}
