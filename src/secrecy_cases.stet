// The steps of the proofs in secrecy.stet. A reader can skip this file. Each kind of action has a
// function of its own, since a proof of several at once is beyond the prover's search.
part of room

proof fn same_board(one: Game, twin: Game, reader: Text?) {
  require one.looks_like(twin)

  claim if screens.board(one, reader) returns board
      and screens.board(twin, reader) returns twin_board {
    board == twin_board
  }

  game.same_view(one, twin)
}

fn check_question(edit room: Room, edit twin: Room, name: Str, action: Action) -> ProofOnly<Bool> {
  proved require room.is_twin_for(twin, name, action)
  proved require room.due(name, action) is some(:next_question)
  claim result

  proof game.same_view(room.game, twin.game)
  heard = room.hear_action(name, action)
  twin_heard = twin.hear_action(name, action)
  prove room.looks_like(twin)
  proof game.same_view(room.game, twin.game)
  prove (heard is :told(_)) == (twin_heard is :told(_))
  prove heard is :told(_) or heard == twin_heard
  proof_only(heard == twin_heard and room.looks_like(twin))
}

fn check_ranges(edit room: Room, edit twin: Room, name: Str, action: Action) -> ProofOnly<Bool> {
  proved require room.is_twin_for(twin, name, action)
  proved require room.due(name, action) is some(:ranges)
  claim result

  proof game.same_view(room.game, twin.game)
  is_same = room.hear_action(name, action) == twin.hear_action(name, action)
  prove room.looks_like(twin)
  proof game.same_view(room.game, twin.game)
  proof_only(is_same and room.looks_like(twin))
}

fn check_hint(edit room: Room, edit twin: Room, name: Str, action: Action) -> ProofOnly<Bool> {
  proved require room.is_twin_for(twin, name, action)
  proved require room.due(name, action) is some(:next_hint)
  claim result

  proof game.same_view(room.game, twin.game)
  is_same = room.hear_action(name, action) == twin.hear_action(name, action)
  prove room.looks_like(twin)
  proof game.same_view(room.game, twin.game)
  proof_only(is_same and room.looks_like(twin))
}

fn check_answer(edit room: Room, edit twin: Room, name: Str, action: Action) -> ProofOnly<Bool> {
  proved require room.is_twin_for(twin, name, action)
  proved require room.due(name, action) is some(:answer)
  claim result

  proof game.same_view(room.game, twin.game)
  is_same = room.hear_action(name, action) == twin.hear_action(name, action)
  prove room.looks_like(twin)
  proof game.same_view(room.game, twin.game)
  proof_only(is_same and room.looks_like(twin))
}

fn check_order(edit room: Room, edit twin: Room, name: Str, action: Action) -> ProofOnly<Bool> {
  proved require room.is_twin_for(twin, name, action)
  proved require action is :host(:load(_) | :remove(_) | :lock | :unlock)
  claim result

  proof game.same_view(room.game, twin.game)
  heard = room.hear_action(name, action)
  twin_heard = twin.hear_action(name, action)
  prove (heard is :told(_)) == (twin_heard is :told(_))
  prove identical(room.game.market, twin.game.market)
  prove room.game.looks_like(twin.game)
  prove room.looks_like(twin)
  proof game.same_view(room.game, twin.game)
  prove heard is :told(_) or heard == twin_heard
  proof_only(heard == twin_heard and room.looks_like(twin))
}

fn check_early_next(
  edit room: Room,
  edit twin: Room,
  name: Str,
  action: Action,
) -> ProofOnly<Bool> {
  proved require room.is_twin_for(twin, name, action)
  proved require action is :host(:next) and room.due(name, action) is none
  claim result

  proof game.same_view(room.game, twin.game)
  is_same = room.hear_action(name, action) == twin.hear_action(name, action)
  prove room.looks_like(twin)
  proof game.same_view(room.game, twin.game)
  proof_only(is_same and room.looks_like(twin))
}

fn check_skip(edit room: Room, edit twin: Room, name: Str, action: Action) -> ProofOnly<Bool> {
  proved require room.is_twin_for(twin, name, action)
  proved require action is :host(:skip(_)) and room.due(name, action) is none
  claim result

  proof game.same_view(room.game, twin.game)
  heard = room.hear_action(name, action)
  twin_heard = twin.hear_action(name, action)
  prove (heard is :told(_)) == (twin_heard is :told(_))
  prove identical(room.game.market, twin.game.market)
  prove room.game.looks_like(twin.game)
  prove room.looks_like(twin)
  proof game.same_view(room.game, twin.game)
  prove heard is :told(_) or heard == twin_heard
  proof_only(heard == twin_heard and room.looks_like(twin))
}

fn check_pricing(edit room: Room, edit twin: Room, name: Str, action: Action) -> ProofOnly<Bool> {
  proved require room.is_twin_for(twin, name, action)
  proved require action is :play(:offer(_, _) | :withdraw(_))
  claim result

  proof game.same_view(room.game, twin.game)
  is_same = room.hear_action(name, action) == twin.hear_action(name, action)
  prove room.looks_like(twin)
  proof game.same_view(room.game, twin.game)
  proof_only(is_same and room.looks_like(twin))
}

fn check_move(edit room: Room, edit twin: Room, name: Str, action: Action) -> ProofOnly<Bool> {
  proved require room.is_twin_for(twin, name, action)
  proved require action is :play(:cut(_, _) | :buy(_, _))
  claim result

  proof game.same_view(room.game, twin.game)
  is_same = room.hear_action(name, action) == twin.hear_action(name, action)
  prove room.looks_like(twin)
  proof game.same_view(room.game, twin.game)
  proof_only(is_same and room.looks_like(twin))
}

fn check_undo(edit room: Room, edit twin: Room, name: Str, action: Action) -> ProofOnly<Bool> {
  proved require room.is_twin_for(twin, name, action)
  proved require action is :play(:undo)
  claim result

  proof game.same_view(room.game, twin.game)
  is_same = room.hear_action(name, action) == twin.hear_action(name, action)
  prove room.looks_like(twin)
  proof game.same_view(room.game, twin.game)
  proof_only(is_same and room.looks_like(twin))
}

fn check_done(edit room: Room, edit twin: Room, name: Str, action: Action) -> ProofOnly<Bool> {
  proved require room.is_twin_for(twin, name, action)
  proved require action is :play(:done)
  claim result

  proof game.same_view(room.game, twin.game)
  is_same = room.hear_action(name, action) == twin.hear_action(name, action)
  prove room.looks_like(twin)
  proof game.same_view(room.game, twin.game)
  proof_only(is_same and room.looks_like(twin))
}

fn check_bidding(edit room: Room, edit twin: Room, name: Str, action: Action) -> ProofOnly<Bool> {
  proved require room.is_twin_for(twin, name, action)
  proved require action is :play(:bid(_, _, _) | :unbid(_))
  claim result

  proof game.same_view(room.game, twin.game)
  is_same = room.hear_action(name, action) == twin.hear_action(name, action)
  prove room.looks_like(twin)
  proof game.same_view(room.game, twin.game)
  proof_only(is_same and room.looks_like(twin))
}

fn check_acceptance(
  edit room: Room,
  edit twin: Room,
  name: Str,
  action: Action,
) -> ProofOnly<Bool> {
  proved require room.is_twin_for(twin, name, action)
  proved require action is :play(:accept(_, _))
  claim result

  proof game.same_view(room.game, twin.game)

  // The move is first compared on the games alone, without what the rooms say about it.
  :play(move) = action else return proof_only(false)
  var one = copy room.game, twin_game = copy twin.game
  trade: game.Trade? = one.play(name, move) catch _ { none }
  twin_trade: game.Trade? = twin_game.play(name, move) catch _ { none }
  prove identical(one.market, twin_game.market)
  prove trade == twin_trade and one.looks_like(twin_game)

  heard = room.hear_action(name, action)
  twin_heard = twin.hear_action(name, action)
  prove (heard is :told(_)) == (twin_heard is :told(_))
  prove identical(room.game.market, twin.game.market)
  prove room.game.looks_like(twin.game)
  prove room.looks_like(twin)
  proof game.same_view(room.game, twin.game)
  prove heard is :told(_) or heard == twin_heard
  proof_only(heard == twin_heard and room.looks_like(twin))
}

fn check_guess(edit room: Room, edit twin: Room, name: Str, action: Action) -> ProofOnly<Bool> {
  proved require room.is_twin_for(twin, name, action)
  proved require action is :guess(_)
  claim result

  proof game.same_view(room.game, twin.game)
  heard = room.hear_action(name, action)
  twin_heard = twin.hear_action(name, action)
  prove (heard is :told(_)) == (twin_heard is :told(_))
  prove identical(room.game.market, twin.game.market)
  prove room.game.looks_like(twin.game)
  prove room.looks_like(twin)
  proof game.same_view(room.game, twin.game)
  prove heard is :told(_) or heard == twin_heard
  proof_only(heard == twin_heard and room.looks_like(twin))
}

fn check_look(edit room: Room, edit twin: Room, name: Str, action: Action) -> ProofOnly<Bool> {
  proved require room.is_twin_for(twin, name, action)
  proved require action is :board | :scores
  claim result

  proof game.same_view(room.game, twin.game)
  is_same = room.hear_action(name, action) == twin.hear_action(name, action)
  prove room.looks_like(twin)
  proof same_board(room.game, twin.game, name)
  proof_only(is_same and room.looks_like(twin))
}
