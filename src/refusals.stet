// Why a line was refused, in a player's words.
import ./command { Mistake }
import ./hall
import ./room

pub table of_line(mistake: Mistake) -> Str {
  :unknown_command => "that isn't a command. Type help to see them."
  :not_a_ribbon    => "a ribbon is r, y or b and a width from 1 to 4, as in r3."
  :not_a_name      => "a name is 1 to 16 letters or digits."
}

pub table of_hall(refusal: hall.Refusal) -> Str {
  :not_in_a_room     => "you aren't in a room. Type: join ROOM NAME"
  :already_in_a_room => "you're already in a room. Type leave first."
}

pub table of_room(refusal: room.Refusal) -> Str {
  :full            => "that room is full."
  :name_taken      => "someone in that room has that name."
  :too_few_players => "a round needs at least two players."
  :already_playing => "a round is already being played."
  :not_playing     => "no round is being played. Type start to deal one."
}
