// Why a line was refused, in a player's words.
import ./command { Mistake }
import ./hall
import ./room
import ./round
import ./seat
import ./view

pub table of_line(mistake: Mistake) -> Str {
  :unknown_command => "that isn't a command. Type help to see them."
  :not_a_ribbon    => "a ribbon is r, y or b and a width from 1 to 4, as in r3."
  :not_a_name      => "a name is 1 to 16 letters or digits."
  :not_a_number    => "give the costume's number first, as in: add 2 r3"
  :not_speech      => "say takes 1 to 200 plain characters."
}

pub table of_hall(refusal: hall.Refusal) -> Str {
  :not_in_a_room     => "you aren't in a room. Type: join ROOM NAME"
  :already_in_a_room => "you're already in a room. Type leave first."
  :too_many_joins    => "too many people have just joined that room. Try again in a second."
  :gives_away_key    => "that would give away your key."
  :like_someone_else => "that would look like someone else talking."
  :too_much_talk     => "too much has just been said in this room. Try again in a second."
}

pub table of_room(refusal: room.Refusal) -> Str {
  :full            => "that room is full."
  :name_taken      => "someone in that room has that name."
  :too_few_players => "a round needs at least two players."
  :already_playing => "a round is already being played."
  :not_playing     => "no round is being played. Type start to deal one."
}

pub table of_seat(refusal: seat.Refusal) -> Str {
  :no_match     => "no seat matches that room, name and key."
  :just_resumed => "that seat was just resumed. Try again in a second."
}

pub fn of_round(refusal: round.Refusal) -> Text {
  match refusal {
    :not_your_turn => "it isn't your turn."
    :not_held(extra) => "that takes more {extra.code()} than you have, loose or in your hand."
    :left_off_table(lost) => "{lost.code()} was on the table, so it has to be in a costume."
    :not_requested(costume) => "the festival didn't request {view.spun(costume)}."
    :nothing_added => "add at least one ribbon from your hand, or else draw."
    :no_such_costume => "no costume has that number."
    :not_in_costume(absent) => "that takes more {absent.code()} than the costume has."
  }
}
