// The state that all connections share. A change runs on a draft, so if it fails or panics, the
// state stays as it was and the other connections carry on.
import shared_state { SharedState, Table, Visitor }
import ./commands { Name }
import ./refusals { Refusal }

const max_rooms = 1000

data Room {}

pub shared port Shared = SharedState<State>
pub type State { rooms: Table<Text, Room> = Table() }

fn State.visit_tables(edit self, edit visitor: Visitor) { @rooms.visit(edit visitor) }

pub fn new() -> SharedState<State> { shared_state.new(State {}, State.visit_tables) }

pub fn State.open_room(edit self, name: Name) {
  if @rooms.has(name) { fail Refusal.room_exists }
  if @rooms.size() >= max_rooms { fail Refusal.server_full }
  @rooms.put(name, Room {})
}
