// The steps of the proofs in secrecy.stet. A reader can skip this file. Each kind of action has a
// function of its own, since a proof of several at once is beyond the prover's search.
part of room

proof fn same_board(one: Game, twin: Game, reader: Text?) {
  require one.looks_like(twin)

  claim if screens.board(one, reader) returns board
      and screens.board(twin, reader) returns twin_board {
    board == twin_board
  }

  game.same_view(one, twin)
}

proof fn same_news(one: Game, twin: Game, player: Str, trade: game.Trade) {
  require one.looks_like(twin)

  claim if screens.trade(one, player, trade) returns news
      and screens.trade(twin, player, trade) returns twin_news {
    news == twin_news
  }

  game.same_view(one, twin)
}

// Does the action in both rooms, and says whether they said the same and still look alike. It has
// no claim, so that the prover looks inside it for each kind of action.
fn compare(edit room: Room, edit twin: Room, name: Str, action: Action) -> ProofOnly<Bool> {
  proof if room.game.looks_like(twin.game) { game.same_view(room.game, twin.game) }
  is_same = room.hear_action(name, action) == twin.hear_action(name, action)
  proof if room.game.looks_like(twin.game) { game.same_view(room.game, twin.game) }
  proof_only(room.looks_like(twin) and is_same)
}

fn check_question(edit room: Room, edit twin: Room, name: Str, action: Action) -> ProofOnly<Bool> {
  proved require room.is_twin_for(twin, name, action)
  proved require room.due(name, action) is some(:next_question)
  claim result

  proof game.same_view(room.game, twin.game)
  heard = room.hear_action(name, action)
  twin_heard = twin.hear_action(name, action)
  prove room.looks_like(twin)
  proof game.same_view(room.game, twin.game)
  prove (heard is :told(_)) == (twin_heard is :told(_))
  prove heard is :told(_) or heard == twin_heard
  proof_only(heard == twin_heard and room.looks_like(twin))
}

fn check_ranges(edit room: Room, edit twin: Room, name: Str, action: Action) -> ProofOnly<Bool> {
  proved require room.is_twin_for(twin, name, action)
  proved require room.due(name, action) is some(:ranges)
  claim result

  proof game.same_view(room.game, twin.game)
  is_same = room.hear_action(name, action) == twin.hear_action(name, action)
  prove room.looks_like(twin)
  proof game.same_view(room.game, twin.game)
  proof_only(is_same and room.looks_like(twin))
}

fn check_hint(edit room: Room, edit twin: Room, name: Str, action: Action) -> ProofOnly<Bool> {
  proved require room.is_twin_for(twin, name, action)
  proved require room.due(name, action) is some(:next_hint)
  claim result

  proof game.same_view(room.game, twin.game)
  is_same = room.hear_action(name, action) == twin.hear_action(name, action)
  prove room.looks_like(twin)
  proof game.same_view(room.game, twin.game)
  proof_only(is_same and room.looks_like(twin))
}

fn check_answer(edit room: Room, edit twin: Room, name: Str, action: Action) -> ProofOnly<Bool> {
  proved require room.is_twin_for(twin, name, action)
  proved require room.due(name, action) is some(:answer)
  claim result

  proof game.same_view(room.game, twin.game)
  is_same = room.hear_action(name, action) == twin.hear_action(name, action)
  prove room.looks_like(twin)
  proof game.same_view(room.game, twin.game)
  proof_only(is_same and room.looks_like(twin))
}

fn check_order(edit room: Room, edit twin: Room, name: Str, action: Action) -> ProofOnly<Bool> {
  proved require room.is_twin_for(twin, name, action)
  proved require action is :host(:load(_) | :remove(_) | :lock | :unlock)
  claim result

  proof game.same_view(room.game, twin.game)
  heard = room.hear_action(name, action)
  twin_heard = twin.hear_action(name, action)
  prove (heard is :told(_)) == (twin_heard is :told(_))
  prove identical(room.game.market, twin.game.market)
  prove room.game.looks_like(twin.game)
  prove room.looks_like(twin)
  proof game.same_view(room.game, twin.game)
  prove heard is :told(_) or heard == twin_heard
  proof_only(heard == twin_heard and room.looks_like(twin))
}

fn check_early_next(
  edit room: Room,
  edit twin: Room,
  name: Str,
  action: Action,
) -> ProofOnly<Bool> {
  proved require room.is_twin_for(twin, name, action)
  proved require action is :host(:next) and room.due(name, action) is none
  claim result

  proof game.same_view(room.game, twin.game)
  is_same = room.hear_action(name, action) == twin.hear_action(name, action)
  prove room.looks_like(twin)
  proof game.same_view(room.game, twin.game)
  proof_only(is_same and room.looks_like(twin))
}

fn check_skip(edit room: Room, edit twin: Room, name: Str, action: Action) -> ProofOnly<Bool> {
  proved require room.is_twin_for(twin, name, action)
  proved require action is :host(:skip(_)) and room.due(name, action) is none
  claim result

  proof game.same_view(room.game, twin.game)
  heard = room.hear_action(name, action)
  twin_heard = twin.hear_action(name, action)
  prove (heard is :told(_)) == (twin_heard is :told(_))
  prove identical(room.game.market, twin.game.market)
  prove room.game.looks_like(twin.game)
  prove room.looks_like(twin)
  proof game.same_view(room.game, twin.game)
  prove heard is :told(_) or heard == twin_heard
  proof_only(heard == twin_heard and room.looks_like(twin))
}

// The move is first compared on the games alone, which leaves only what the rooms say about it.
fn check_move(edit room: Room, edit twin: Room, name: Str, move: Move) -> ProofOnly<Bool> {
  proved require room.looks_like(twin)
  claim result

  one = room.game.after_move(name, move)
  other = twin.game.after_move(name, move)
  proof game.same_move(room.game, twin.game, name, move)
  proof if one.outcome is :made(trade) { same_news(one.game, other.game, name, trade) }

  agreed = compare(edit room, edit twin, name, :play(move))
  prove room.game.looks_like(twin.game)
  prove room.looks_like(twin)
  prove agreed by { cases move }
  agreed
}

fn check_guess(edit room: Room, edit twin: Room, name: Str, action: Action) -> ProofOnly<Bool> {
  proved require room.is_twin_for(twin, name, action)
  proved require action is :guess(_)
  claim result

  proof game.same_view(room.game, twin.game)
  heard = room.hear_action(name, action)
  twin_heard = twin.hear_action(name, action)
  prove (heard is :told(_)) == (twin_heard is :told(_))
  prove identical(room.game.market, twin.game.market)
  prove room.game.looks_like(twin.game)
  prove room.looks_like(twin)
  proof game.same_view(room.game, twin.game)
  prove heard is :told(_) or heard == twin_heard
  proof_only(heard == twin_heard and room.looks_like(twin))
}

fn check_look(edit room: Room, edit twin: Room, name: Str, action: Action) -> ProofOnly<Bool> {
  proved require room.is_twin_for(twin, name, action)
  proved require action is :board | :scores
  claim result

  proof game.same_view(room.game, twin.game)
  is_same = room.hear_action(name, action) == twin.hear_action(name, action)
  prove room.looks_like(twin)
  proof same_board(room.game, twin.game, name)
  proof_only(is_same and room.looks_like(twin))
}
