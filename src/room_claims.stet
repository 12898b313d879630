// What's proved of every action, by topic. The code is `Room.carry_out`, in room.stet.
part of room

// Does what the named member asks, and returns the messages to send.
pub fn Room.act(edit self, name: Str, action: Action) -> List<Message> {
  // ## Any action

  // One that's refused changes nothing, and nor does a look at the board or the scores.
  claim if fails or action is :board | :scores { identical(self, old self) }

  // Nobody else hears of what a spectator does, of a question being loaded, of the lock, or of a
  // look at the board or the scores.
  claim if succeeds
      and ((old @members).get(name)?.role is some(:spectator)
        or action is :host(:load(_) | :lock | :unlock) | :board | :scores) {
    result is [reply] and @is_just_for(name, reply)
  }

  // Only a player's moves and the host's steps and removals change a piece or a purse.
  claim if action is :host(:load(_)) | :guess(_) | :board | :scores {
    identical(@game.market, old @game.market)
  }

  // Until the answer, nobody gets any of a piece unless its owner offered it or accepted their bid.
  claim if @game.open_question() is not none { @respects_owners(old self, name, action) }

  // ## The players' moves

  // A player's move is accepted just when the rules allow it, and does just what they say.
  claim if action is :play(move) {
    succeeds == ((old @members).get(name)?.role is some(:player) and (old @game).allows(name, move))
  }

  claim if succeeds and action is :play(move) {
    @game.follows_move(old @game, name, move) and @game.keeps_turns(old @game, move)
  }

  claim if succeeds and action is :play(move) { @game.keeps_bids(old @game, name, move) }
  claim if succeeds and action is :play(move) { @game.remembers_cut(old @game, move) }

  // However a player cuts and undoes, their turn never adds more than one piece.
  claim if action is not :play(:done) | :host(:next | :skip(_)) {
    @game.pieces_before_turn() == (old @game).pieces_before_turn()
  }

  // ## The players' guesses

  // A player's range is accepted just when the rules allow it, and sealed as they sent it.
  claim if action is :guess(range) and (old @members).get(name)?.role is some(:player) {
    succeeds == (old @game).allows_guess(range) and (fails or @game.sealed_range(name) == range)
  }

  // Until the host moves on, nobody changes another player's sealed range.
  claim if action is not :host(:next | :skip(_)) {
    every other: Text {
      other == name or @game.sealed_range(other) == (old @game).sealed_range(other)
    }
  }

  // ## Spectators

  // Nothing that they do changes the players' game.
  claim if (old @members).get(name)?.role is some(:spectator) { identical(@game, old @game) }

  // A spectator's guess is accepted just when it's within the open question's bounds, and is sealed
  // with the number of hints that it followed.
  claim if action is :guess(range) and (old @members).get(name)?.role is some(:spectator) {
    if (old @game).open_question() is some((question, hints_seen)) {
      succeeds == (question.bounds.low <= range.low and range.high <= question.bounds.high)
        and (fails or @crowd.follows_guess(old @crowd, name, Guess { range, hints_seen }))
    } else {
      fails
    }
  }

  // The spectators score as a question ends, by its answer. Nothing else changes their contest,
  // but for a guess or a removal.
  claim if (old @game).open_question() is some((question, _)) and @game.open_question() is none {
    @crowd.follows_settling(old @crowd, question.answer, question.bounds)
  } else {
    identical(@crowd, old @crowd)
      or action is :host(:remove(_))
      or (action is :guess(_) and (old @members).get(name)?.role is some(:spectator))
  }

  // ## The host

  // Only the host moves the quiz on, ends someone else's turn, changes the questions, removes
  // someone, or locks or unlocks the room.
  claim if succeeds and action is :host(_) { (old @members).get(name)?.role is some(:host) }
  claim if (old @members).get(name)?.role is not some(:host) {
    @game.progress() == (old @game).progress() and @game.has_questions_of(old @game)
  }

  // The host knows the answer, so they never get to guess.
  claim if action is :guess(_) and (old @members).get(name)?.role is some(:host) { fails }

  // `next` and `skip` are accepted just when the rules allow them.
  claim if (old @members).get(name)?.role is some(:host) {
    match action {
      :host(:next) => succeeds == (old @game).allows_next()
      :host(:skip(named)) => succeeds == (old @game).allows_skip(named)
      else => true
    }
  }

  // Each takes the next step in the quiz's course, and does just that to the pieces and the coins.
  claim if succeeds and action is :host(:next | :skip(_)) { @game.follows_course(old @game) }
  claim if succeeds and action is :host(:next | :skip(_)) { @game.follows_step(old @game) }

  // A question that's loaded goes to the back of the queue.
  claim if succeeds and action is :host(:load(question)) {
    @game.follows_loading(old @game, question)
  }

  // ## Seats and the lock

  // A removal is accepted just when the rules allow it, and `lock` and `unlock` always are.
  claim if (old @members).get(name)?.role is some(:host) {
    match action {
      :host(:remove(member)) => succeeds == (old self).allows_removal(member)
      :host(:lock | :unlock) => succeeds
      else => true
    }
  }

  // Only a removal changes who has a place, and it touches nobody but the member that it names.
  claim if succeeds and action is :host(:remove(member)) {
    @follows_removal(old self, member)
  } else {
    identical(@members, old @members)
  }

  // The lock changes just when the host says so, and then nothing else does.
  claim if succeeds and action is :host(:lock | :unlock) {
    identical(self, Room { ..old self, is_locked: action is :host(:lock) })
  } else {
    @is_locked == old @is_locked
  }

  @carry_out(name, action)
}

// Each piece is still whole and with its owner, unless they've cut it, undone the cut that made it,
// accepted a bid for it, or offered it at the price that a buyer has named.
spec fn Room.respects_owners(self, before: Room, name: Str, action: Action) -> Bool {
  opaque
  every id, piece in before.game.market.pieces {
    is_kept = @game.market.pieces.get(id) is some(now)
      and (now.owner, now.range) == (piece.owner, piece.range)
    is_kept or match action {
      :play(:cut(named, _)) => name == piece.owner and named == id
      :play(:undo) => name == piece.owner and before.game.is_part_of_cut(id)
      :play(:accept(number, _)) =>
        name == piece.owner and before.game.market.bids.get(number)?.piece == id
      :play(:buy(named, price)) => named == id and piece.price == price
      else => false
    }
  }
}

// A spectator may be removed at any time, and a player while no question is open.
spec fn Room.allows_removal(self, name: Str) -> Bool {
  match @members.get(name)?.role {
    some(:spectator) => true
    some(:player) => @game.open_question() is none
    some(:host) | none => false
  }
}

// Nothing of the member's is left, not even their key, and nothing of anyone else's has changed.
spec fn Room.follows_removal(self, before: Room, name: Str) -> Bool {
  not @members.has(name)
    and not @notices.has(name)
    and (every other: Text {
      other == name or @members.get(other) == before.members.get(other)
    })
    and if before.members.get(name)?.role is some(:player) {
      @game.follows_removal(before.game, name) and identical(@crowd, before.crowd)
    } else {
      @crowd.follows_removal(before.crowd, name) and identical(@game, before.game)
    }
}
