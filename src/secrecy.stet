// Proves that what a room says doesn't depend on its secrets. The server never calls this code.
// Each proof does the same thing in two rooms that differ only in their secrets, and shows that
// they say the same and still differ only in their secrets. So it holds all through a game.
part of room

// The rooms differ only in their games' secrets, and in their spectators' guesses.
pub spec fn Room.looks_like(self, twin: Room) -> Bool {
  identical(@members, twin.members)
    and @notices == twin.notices
    and @is_locked == twin.is_locked
    and @game.looks_like(twin.game)
    and identical(@crowd.points, twin.crowd.points)
}

// Two rooms start out alike, and `sealing_keeps_secrets` then gives them any secrets at all.
pub proof fn looks_like_itself(room: Room) { claim room.looks_like(room) }

// The secret that this action is meant to show, if any.
fn Room.due(self, name: Str, action: Action) -> game.Secret? {
  if @members.get(name)?.role is not some(:host) { return none }
  match action {
    :host(:next) => @game.due_at_next()
    :host(:skip(none)) => @game.due_at_skip()
    else => none
  }
}

// They look alike, and share whichever secret this action is meant to show. The spectators' guesses
// are shown with the answer.
pub spec fn Room.is_twin_for(self, twin: Room, name: Str, action: Action) -> Bool {
  if not @looks_like(twin) { return false }
  secret = @due(name, action) else return true
  @game.shares(twin.game, secret) and (secret is not :answer or identical(@crowd, twin.crowd))
}

// A refusal can give a secret away too, so it's compared like any other reply. The tests in
// room.tests also use `Heard` and `hear_action`, to compare rooms in the same way.
type Heard = told(List<Message>) | refused(Refusal)

fn Room.hear_action(edit self, name: Str, action: Action) -> Heard {
  :told(@act(name, action) catch refusal { return :refused(refusal) })
}

fn Room.hear_entrance(edit self, name: Name, role: Role, key: Str, client: ClientId) -> Heard {
  :told(@enter(name, role, key, client) catch refusal { return :refused(refusal) })
}

// No action shows a secret, apart from the one whose time has come.
pub fn acting_keeps_secrets(
  edit room: Room,
  edit twin: Room,
  name: Str,
  action: Action,
) -> ProofOnly<Bool> fails nothing {
  proved require room.is_twin_for(twin, name, action)
  claim result

  if room.due(name, action) is not none { return check_showing(edit room, edit twin, name, action) }
  match action {
    :host(:next) => check_refused_next(edit room, edit twin, name, action)
    :host(:skip(_)) => check_skip(edit room, edit twin, name, action)
    :host(_) => check_load_or_seats(edit room, edit twin, name, action)
    :play(move) if room.members.get(name)?.role is some(:player) =>
      check_move(edit room, edit twin, name, move)
    :play(move) => check_refused_move(edit room, edit twin, name, move)
    :guess(_) => check_guess(edit room, edit twin, name, action)
    :board | :scores => check_board_or_scores(edit room, edit twin, name, action)
  }
}

pub fn entering_keeps_secrets(
  edit room: Room,
  edit twin: Room,
  name: Name,
  role: Role,
  key: Str,
  client: ClientId,
) -> ProofOnly<Bool> fails nothing {
  proved require room.looks_like(twin)
  claim result

  heard = room.hear_entrance(name, role, key, client)
  twin_heard = twin.hear_entrance(name, role, key, client)
  prove room.looks_like(twin)
  proof same_board(room.game, twin.game, none)
  proof_only(heard == twin_heard and room.looks_like(twin))
}

pub fn resuming_keeps_secrets(
  edit room: Room,
  edit twin: Room,
  name: Str,
  client: ClientId,
) -> ProofOnly<Bool> fails nothing {
  proved require room.looks_like(twin)
  claim result

  heard = room.reconnect(name, client)
  twin_heard = twin.reconnect(name, client)

  // Without this step, the proof takes the prover's longer search.
  prove room.looks_like(twin)
  proof same_board(room.game, twin.game, name)
  proof_only(heard == twin_heard and room.looks_like(twin))
}

pub fn leaving_keeps_secrets(edit room: Room, edit twin: Room, name: Str) -> ProofOnly<Bool>
    fails nothing {
  proved require room.looks_like(twin)
  claim result

  heard = room.disconnect(name)
  twin_heard = twin.disconnect(name)
  proof_only(heard == twin_heard and room.looks_like(twin))
}

// Whichever range someone seals, or whichever question the host loads, only their own receipt shows
// it.
pub fn sealing_keeps_secrets(
  edit room: Room,
  edit twin: Room,
  name: Str,
  action: Action,
  twin_action: Action,
) -> ProofOnly<Bool> fails nothing {
  proved require room.looks_like(twin)
  proved require (action, twin_action) is (:guess(_), :guess(_))
    | (:host(:load(_)), :host(:load(_)))
  claim result

  // Only its sender hears of a refusal, which changes nothing.
  told = room.act(name, action) catch _ { return proof_only(true) }
  twin_told = twin.act(name, twin_action) catch _ { return proof_only(true) }
  proof game.same_view(room.game, twin.game)
  proof_only(
    told.size > 0
      and twin_told.size > 0
      and room.is_just_for(name, told[0])
      and told[1..] == twin_told[1..]
      and room.looks_like(twin)
  )
}
