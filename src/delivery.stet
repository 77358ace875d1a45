// Puts a room's news in its members' outboxes. This is outside the hall, so that neither it nor the
// code that words the news can reach the keys that are kept there.
import shared_state { Tx }
import ./news { Event }
import ./outboxes { Outboxes }
import ./room { Room }

pub fn deliver(edit outboxes: Outboxes, edit tx: Tx, room: Room, actor: Str, event: Event) {
  // A connection gets only what was worded for its own member.
  claim before Outboxes.tell(_, _, client, message) {
    any member in room.members {
      member.client == client and news.of(room, actor, event, member.name) == message
    }
  }

  for member in room.members {
    client = member.client else continue
    message = news.of(room, actor, event, member.name) else continue
    outboxes.tell(edit tx, client, message)
  }
}
