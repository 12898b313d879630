// One room: who is in it, what each of them may do, and who is told what.
import ./commands { Action, Name, Role }
import ./market { Market }
import ./refusals { Refusal }
import ./screens

pub type ClientId = distinct Int

// A member keeps their place when their connection ends, and then has no client.
data Member { role: Role, client: ClientId? }

// Some lines, without the last one's line ending.
pub data Message { to: List<ClientId>, text: Text }

pub type Room { members: Map<Text, Member> = Map(), market: Market = Market() }

pub fn Room.new() -> Room { Room {} }

fn Room.to_everyone(self, take text: Text) -> Message {
  Message { to: @members.filter_map((_, member) => member.client), text }
}

fn Room.to_member(self, name: Str, take text: Text) -> Message {
  Message { to: if @members[name].client is some(client) { [client] } else { [] }, text }
}

pub fn Room.enter(edit self, name: Name, role: Role, client: ClientId) -> List<Message> {
  if @members.has(name) { fail Refusal.name_taken }
  if role is :player { @market.add_player(name) }

  news = @to_everyone("{name} joins as a {role.name}.")
  @members[name] = Member { role, client }
  [news, @to_member(name, screens.welcome(name, role))]
}

pub fn Room.disconnect(edit self, name: Str) -> List<Message> {
  @members[name].client = none
  [@to_everyone("{name} has left.")]
}

pub fn Room.act(edit self, name: Str, action: Action) -> List<Message> {
  match action {
    :scores => [@to_member(name, screens.scores(@market.coins))]
  }
}
