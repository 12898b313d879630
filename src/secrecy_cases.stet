// The steps of the proofs in secrecy.stet. A reader can skip this file. Every kind of action is
// checked by `compare`, but each from a function of its own, since a proof of several kinds at once
// is beyond the prover's search.
part of room

proof fn same_board(one: Game, twin: Game, reader: Text?) {
  require one.looks_like(twin)

  claim if screens.board(one, reader) returns board
      and screens.board(twin, reader) returns twin_board {
    board == twin_board
  }

  game.same_view(one, twin)
}

proof fn same_news(one: Game, twin: Game, player: Str, trade: game.Trade) {
  require one.looks_like(twin)

  claim if screens.trade(one, player, trade) returns news
      and screens.trade(twin, player, trade) returns twin_news {
    news == twin_news
  }

  game.same_view(one, twin)
}

// Does the action in both rooms, and says whether they said the same and still look alike. It has
// no claim, so that the prover looks inside it for each kind of action.
fn compare(edit room: Room, edit twin: Room, name: Str, action: Action) -> ProofOnly<Bool> {
  proof if room.game.looks_like(twin.game) { game.same_view(room.game, twin.game) }
  is_same = room.hear_action(name, action) == twin.hear_action(name, action)
  proof if room.game.looks_like(twin.game) { game.same_view(room.game, twin.game) }
  proof_only(room.looks_like(twin) and is_same)
}

// ## The host's commands

// A `next` or a `skip` that shows a secret.
fn check_showing(edit room: Room, edit twin: Room, name: Str, action: Action) -> ProofOnly<Bool> {
  proved require room.is_twin_for(twin, name, action)
  proved require room.due(name, action) is not none
  claim result

  compare(edit room, edit twin, name, action)
}

// A `next` that comes too early, or not from the host.
fn check_refused_next(
  edit room: Room,
  edit twin: Room,
  name: Str,
  action: Action,
) -> ProofOnly<Bool> {
  proved require room.is_twin_for(twin, name, action)
  proved require action is :host(:next) and room.due(name, action) is none
  claim result

  compare(edit room, edit twin, name, action)
}

// A `skip` that ends a turn, or is refused.
fn check_skip(edit room: Room, edit twin: Room, name: Str, action: Action) -> ProofOnly<Bool> {
  proved require room.is_twin_for(twin, name, action)
  proved require action is :host(:skip(_)) and room.due(name, action) is none
  claim result

  compare(edit room, edit twin, name, action)
}

// These change different parts of a room, so the prover needs the rooms compared before the
// replies.
fn check_load_or_seats(
  edit room: Room,
  edit twin: Room,
  name: Str,
  action: Action,
) -> ProofOnly<Bool> {
  proved require room.is_twin_for(twin, name, action)
  proved require action is :host(:load(_) | :remove(_) | :lock | :unlock)
  claim result

  agreed = compare(edit room, edit twin, name, action)
  prove room.looks_like(twin)
  agreed
}

// ## The other actions

// A player's move is first compared on the games alone, which leaves only what the rooms say about
// it. Anyone else's could panic in the game, and a claim says nothing about a call that panics.
fn check_move(edit room: Room, edit twin: Room, name: Str, move: Move) -> ProofOnly<Bool> {
  proved require room.looks_like(twin)
  proved require room.members.get(name)?.role is some(:player)
  claim result

  one = room.game.after_move(name, move)
  other = twin.game.after_move(name, move)
  proof game.same_move(room.game, twin.game, name, move)
  proof if one.outcome is :made(trade) { same_news(one.game, other.game, name, trade) }

  agreed = compare(edit room, edit twin, name, :play(move))
  prove room.game.looks_like(twin.game)
  prove room.looks_like(twin)
  prove agreed by { cases move }
  agreed
}

// A move from the host or a spectator, which never reaches the game.
fn check_refused_move(edit room: Room, edit twin: Room, name: Str, move: Move) -> ProofOnly<Bool> {
  proved require room.looks_like(twin)
  proved require room.members.get(name)?.role is not some(:player)
  claim result

  compare(edit room, edit twin, name, :play(move))
}

// A guess changes a secret, so the prover needs to be led to what stays the same.
fn check_guess(edit room: Room, edit twin: Room, name: Str, action: Action) -> ProofOnly<Bool> {
  proved require room.is_twin_for(twin, name, action)
  proved require action is :guess(_)
  claim result

  agreed = compare(edit room, edit twin, name, action)
  prove identical(room.game.market, twin.game.market)
  prove room.looks_like(twin)
  agreed
}

fn check_board_or_scores(
  edit room: Room,
  edit twin: Room,
  name: Str,
  action: Action,
) -> ProofOnly<Bool> {
  proved require room.is_twin_for(twin, name, action)
  proved require action is :board | :scores
  claim result

  proof same_board(room.game, twin.game, name)
  compare(edit room, edit twin, name, action)
}
