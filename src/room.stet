// One room: who is in it, what each of them may do, and who is told what.
part room_claims, secrecy, secrecy_cases

import sha256
import ./commands { Action, HostAction, Name, Role }
import ./crowd { Crowd, Guess }
import ./game { Game, Move, Step, Verdict }
import ./market { Bid }
import ./ranges { Range }
import ./refusals { Refusal }
import ./screens

// How often the room is told of one member leaving or coming back, until the host next moves on.
// Without a limit, a member who kept resuming could flood the room.
const max_notices = 20

pub type ClientId = distinct Int

// A member keeps their place when their connection ends, and then has no client. Their key gets the
// place back, and only its hash is kept, so the time that a comparison takes gives nothing away.
data Member { role: Role, key_hash: [u8; 32], client: ClientId? }

// Some lines, without the last one's line ending.
pub data Message { to: List<ClientId>, text: Text }

pub type Room {
  members: Map<Text, Member> = Map(),
  notices: Map<Text, Int> = Map(),  // how many of `max_notices` each member has used
  is_locked: Bool = false,
  game: Game = Game(),
  crowd: Crowd = Crowd(),
}

pub fn Room.new() -> Room { Room {} }

// ## Messages

fn Room.to_everyone(self, take text: Text) -> Message {
  Message { to: @members.filter_map((_, member) => member.client), text }
}

fn Room.to_member(self, name: Str, take text: Text) -> Message {
  Message { to: if @members[name].client is some(client) { [client] } else { [] }, text }
}

spec fn Room.is_just_for(self, name: Str, message: Message) -> Bool {
  if @members.get(name)?.client is some(client) {
    message.to == [client]
  } else {
    message.to.is_empty()
  }
}

// ## Coming and going

pub fn Room.enter(edit self, name: Name, role: Role, key: Str, client: ClientId) -> List<Message> {
  // A newcomer gets a place of their own, and never someone else's.
  claim if succeeds {
    not (old @members).has(name)
      and @members.get(name) == Member { role, key_hash: sha256.sha256(key), client }
  }

  claim every other: Text {
    other == name or @members.get(other) == (old @members).get(other)
  }

  // A locked room lets nobody in, and says why.
  claim if old @is_locked { fails Refusal.room_locked }
  claim @is_locked == old @is_locked

  // Players join only before the first question, and no number of spectators takes their seats.
  claim if role is :player {
    succeeds
      == (not old @is_locked
        and not (old @members).has(name)
        and old @game.asked == 0
        and (old @game).market.coins.size < 12)
  }

  claim if succeeds and role is :player { @game.follows_joining(old @game, name) }
  claim if role is not :player { identical(@game, old @game) }
  claim if fails { identical(self, old self) }

  if @is_locked { fail Refusal.room_locked }
  if @members.has(name) { fail Refusal.name_taken }
  match role {
    :host => {}
    :player => @game.add_player(name)
    :spectator => @crowd.add_spectator(name)
  }

  news = @to_everyone("{name} joins as a {role.name}.")
  @members[name] = Member { role, key_hash: sha256.sha256(key), client }
  [news, @to_member(name, "{screens.welcome(name, role)}\n{screens.board(@game)}")]
}

// The whole of the key's hash has to match.
pub spec fn Room.is_key_of(self, name: Str, key: Str) -> Bool {
  @members.get(name)?.key_hash == sha256.sha256(key)
}

pub fn Room.owner_of_key(self, key: Str) -> Text? {
  claim if result is some(name) { @is_key_of(name, key) }
  claim if result is none {
    every name, _ in @members { not @is_key_of(name, key) }
  }

  hash = sha256.sha256(key)
  @members.keys().first_where(name => @members[name].key_hash == hash)
}

pub fn Room.is_deserted(self) -> Bool { @members.all((_, member) => member.client is none) }

// Its first question has been asked. That stays true once the quiz has ended.
pub fn Room.has_started(self) -> Bool { @game.asked > 0 }

pub fn Room.role_of(self, name: Str) -> Role { @members[name].role }

pub fn Room.client_of(self, name: Str) -> ClientId? { @members.get(name)?.client }

// The member has this client. Their role and key, the other places and the quiz are as they were.
spec fn Room.follows_connection(self, before: Room, name: Str, client: ClientId?) -> Bool {
  before.members.get(name) is some(member)
    and @members.get(name) == Member { ..member, client }
    and (every other: Text {
      other == name or @members.get(other) == before.members.get(other)
    })
    and identical(self, Room { ..before, members: @members, notices: @notices })
}

// Nobody else hears a spectator leave or come back.
spec fn Room.is_discreet(self, name: Str, messages: [Message]) -> Bool {
  @members.get(name)?.role is not some(:spectator)
    or every message in messages { @is_just_for(name, message) }
}

// Says that a member has left or come back. The game never waits for a spectator, so that isn't
// news.
fn Room.give_notice(edit self, name: Str, take text: Text) -> Message {
  used = @notices.get(name) else 0
  if @members[name].role is :spectator or used >= max_notices { return @to_member(name, text) }
  @notices[name] = used + 1
  @to_everyone(text)
}

pub fn Room.reconnect(edit self, name: Str, client: ClientId) -> List<Message> {
  claim @follows_connection(old self, name, client)
  claim @is_discreet(name, result)

  @members[name].client = client
  catch_up: List<Message> = [
    @give_notice(name, "{name} is back."),
    @to_member(name, screens.board(@game, name)),
  ]
  if @game.turn() is some(player) and player == name { catch_up + @turn_notice() } else { catch_up }
}

pub fn Room.disconnect(edit self, name: Str) -> List<Message> {
  claim @follows_connection(old self, name, none)
  claim @is_discreet(name, result)

  @members[name].client = none
  [@give_notice(name, "{name} has left.")]
}

// ## Actions

// Only `Room.act` calls this. It's in room_claims.stet, with all that's proved of an action.
fn Room.carry_out(edit self, name: Str, action: Action) -> List<Message> {
  match action {
    :host(order) => {
      if @members[name].role is not :host { fail Refusal.host_only }
      @act_as_host(name, order)
    }
    :guess(range) => match @members[name].role {
      :host => fail Refusal.host_cannot_guess
      :player => @guess_as_player(name, range)
      :spectator => @guess_as_spectator(name, range)
    }
    :play(move) => @play(name, move)
    :board => [@to_member(name, screens.board(@game, name))]
    :scores => [@to_member(name, screens.scores(@game, @crowd))]
  }
}

fn Room.act_as_host(edit self, name: Str, action: HostAction) -> List<Message> {
  match action {
    :load(question) => {
      number = @game.load(question)
      [@to_member(name, "Loaded question {number}: {question.text}")]
    }
    :next => @follow_step(@game.next())
    :skip(named) => {
      bids = @game.market.bids
      messages = @follow_step(@game.skip(named))
      messages + @ended_bid_notices(bids)
    }
    :remove(member) => @remove(name, member)
    :lock | :unlock => {
      @is_locked = action is :lock
      [@to_member(name, if @is_locked { "The room is locked." } else { "The room is unlocked." })]
    }
  }
}

fn Room.remove(edit self, host: Str, name: Str) -> List<Message> {
  role = @members.get(name)?.role else fail Refusal.no_such_member
  match role {
    :host => fail Refusal.host_cannot_be_removed
    :player => @game.remove_player(name)
    :spectator => @crowd.remove_spectator(name)
  }

  farewell = @to_member(name, "The host has removed you.")
  @members.swap_remove(name)
  @notices.swap_remove(name)
  news = "{name} has been removed."
  [farewell, if role is :player { @to_everyone(news) } else { @to_member(host, news) }]
}

fn Room.follow_step(edit self, step: Step) -> List<Message> {
  var messages: List<Message> = [@to_everyone(screens.step(@game, step))]
  if step is :answer_shown(verdict) { messages += @settle_crowd(verdict) }
  @notices.clear()
  messages + [@to_everyone(screens.prompt(@game))] + @turn_notice()
}

fn Room.settle_crowd(edit self, verdict: Verdict) -> List<Message> {
  scores = @crowd.settle(verdict.answer, verdict.bounds)
  if scores.is_empty() { return [] }
  [@to_everyone(screens.crowd_result(scores))]
    + scores.map(score => @to_member(score.name, screens.own_score(@crowd, score)))
}

fn Room.turn_notice(self) -> List<Message> {
  player = @game.turn() else return []
  [@to_member(player, screens.your_turn(@game, player))]
}

fn Room.play(edit self, name: Str, move: Move) -> List<Message> {
  if @members[name].role is not :player { fail Refusal.players_only }
  bids = @game.market.bids
  trade = @game.play(name, move)
  news = @to_everyone(screens.trade(@game, name, trade))
  match move {
    :bid(_, _, _) | :unbid(_) | :offer(_, _) | :withdraw(_) => [news]
    :cut(_, _) | :undo | :buy(_, _) => [news] + @ended_bid_notices(bids)
    :accept(accepted, _) =>
      [news] + @ended_bid_notices(bids.filter((number, _) => number != accepted))
    :done => [news] + @turn_notice() + @ended_bid_notices(bids)
  }
}

// For each of these bids that no longer stands, its bidder alone is told.
fn Room.ended_bid_notices(self, bids: Map<Int, Bid>) -> List<Message> {
  @game.market.ended_bids(bids)
    .map(((number, bidder)) => @to_member(bidder, "Your bid {number} has ended."))
}

fn Room.guess_as_spectator(edit self, name: Str, range: Range) -> List<Message> {
  view = @game.view() else fail Refusal.no_question
  guess = Guess { range, hints_seen: view.hints.size }
  @crowd.guess(name, guess, view.bounds)
  [@to_member(name, "Sealed: {range.text()}, for {guess.points(view.bounds)} points.")]
}

fn Room.guess_as_player(edit self, name: Str, range: Range) -> List<Message> {
  is_first = @game.guess(name, range)
  receipt = @to_member(name, screens.sealed_range(@game, range))
  if not is_first { return [receipt] }
  [receipt, @to_everyone("{name} has guessed. {screens.prompt(@game)}")]
}
