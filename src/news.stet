// What each member is told when one of them does something. All that a room sends is worded here.
import ./alarms { warning_time }
import ./command { Speech }
import ./ribbon
import ./room { Room }
import ./round { Moved }
import ./view

pub type Event =
  | joined(room_name: Text, key: Text)
  | leaving     // They're still a member.
  | left_round  // They've gone from a round that they were playing.
  | cut_off
  | resumed
  | dealt
  | looked
  | said(Speech)
  | moved(Moved)
  | short_of_time
  | timed_out

// Returns none if `reader` isn't told that `actor` did this.
pub fn of(room: Room, actor: Str, event: Event, reader: Str) -> Text? {
  is_actor = reader == actor
  match event {
    :joined(room_name, key) => {
      arrival = "{actor} joined {view.listing(room_name, room)}"
      if not is_actor { return arrival }
      welcome = "{arrival}\nIf you're cut off, type: resume {room_name} {actor} {key}"
      if room.is_playing() { "{welcome}\n{view.board(room, reader)}" } else { welcome }
    }
    :leaving => "{actor} left."
    :left_round => view.prompt(room, reader)
    :cut_off => "{actor} lost the connection."
    :resumed => if is_actor {
      "{actor} is back.\n{view.board(room, reader)}"
    } else {
      "{actor} is back."
    }
    :dealt => "{actor} dealt a round.\n{view.board(room, reader)}"
    :looked => if is_actor { view.board(room, reader) } else { none }
    :said(speech) => quote(actor, speech)
    :moved(:redrafted) => if is_actor { view.workspace(room, reader) } else { none }
    :moved(:played(added)) => "{actor} played {ribbon.codes(added)}.\n{view.board(room, reader)}"
    :moved(:drew(drawn)) if is_actor =>
      "{actor} drew a ribbon.\nYou got {drawn.code()}.\n{view.prompt(room, reader)}"
    :moved(:drew(_)) => "{actor} drew a ribbon.\n{view.prompt(room, reader)}"
    :moved(:passed) => "{actor} passed, since the pile is empty.\n{view.prompt(room, reader)}"
    :short_of_time => if is_actor { "{warning_time.seconds()} seconds left." } else { none }
    :timed_out => "Time is up for {actor}."
  }
}

pub fn quote(speaker: Str, speech: Speech) -> Text { "{speaker} says: {speech}" }
