// A room: the people who play together.
import ./round { max_players }

pub type ClientId = Int
pub data Member { client: ClientId, name: Text }

pub type Room { pub readonly members: List<Member> = [] }
  claim @members.size <= max_players
  claim every i in 0..@members.size {
    every j in 0..i { @members[i].name != @members[j].name }
  }

pub type Refusal = full | name_taken

pub fn Room.new() -> Room { Room {} }

pub fn Room.has_space(self) -> Bool { @members.size < max_players }

pub fn Room.join(edit self, client: ClientId, name: Str) fails Refusal {
  if not @has_space() { fail Refusal.full }
  if @members.any(member => member.name == name) { fail Refusal.name_taken }
  @members.push(Member { client, name })
}

pub fn Room.leave(edit self, name: Str) {
  seat = @members.find_where(member => member.name == name) else panic("only a member leaves")
  _ = @members.remove(seat)
}
