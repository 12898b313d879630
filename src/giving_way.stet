// When the server has all the rooms that it can hold, or is short of memory, deserted rooms whose
// quiz hasn't started give way. They close before their hour is up, the longest deserted first.
part of state

const max_rooms = 1000

// What a command may add to the server's memory. A room's news only takes memory until it's sent,
// but one line can grow many outboxes at once. Data is a room, a member or a question.
type Growth = nothing | news | data

table growth_of(command: Command) -> Growth {
  :enter(_) or :act(:host(:load(_)))                               => :data
  :act(:host(_)) or :act(:guess(_)) or :act(:play(_))              => :news
  :resume(_, _) or :act(:board) or :act(:scores) or :help or :quit => :nothing
}

fn State.rooms_that_may_give_way(self) -> List<Text> {
  claim every name in result { not @has_started(name) }

  @deserted.keys().filter(name => not @rooms.at(name).has_started())
}

// A room never gives way to someone who is entering it.
fn State.can_give_way_to(self, command: Command) -> Bool {
  @rooms_that_may_give_way()
    .any(name => not (command is :enter(entrance) and entrance.room == name))
}

// Closes one room, or returns false if none may give way. It's pub so that State's claim about
// started rooms covers it.
pub fn State.give_way(edit self) -> Bool {
  oldest = @rooms_that_may_give_way().min_by(name => @deserted.at(name).number) else return false
  @close_room(oldest)
  true
}

// Otherwise one client could shut out every host, by opening rooms and leaving them.
fn State.give_way_to_new_room(edit self) {
  if @rooms.size() >= max_rooms and not @give_way() { fail Refusal.server_full }
}

// Runs a client's command. When memory is short, rooms give way after it and not before. That way a
// refused one closes none, and a room that's being entered is no longer deserted.
pub fn run_and_give_way(id: ClientId, command: Command, has_memory: fn() -> Bool) {
  growth = growth_of(command)
  lacks_memory = growth is :data and not has_memory()
  shared_state.change(Shared, (shared, tx) => {
    if lacks_memory and not shared.can_give_way_to(command) { fail Refusal.server_full }
    shared.run(edit tx, id, command)
  })

  // A room's memory is only freed at the commit, so each gives way in a change of its own.
  while growth is not :nothing and not has_memory() {
    if not shared_state.change(Shared, (shared, _) => shared.give_way()) { break }
  }
}
