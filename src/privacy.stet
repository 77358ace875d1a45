// Proves that what a member is sent doesn't depend on anything that's hidden from them: another
// hand, another player's rearrangement, or what's in the pile. Nothing calls this code.
import ./news { Event }
import ./room { Room }
import ./round { Move, Round }
import ./sight
import ./view
import ./refusals
import ./ribbon { Ribbon }

// Two rooms that differ only in what's hidden from `reader`.
spec fn look_alike(a: Room, b: Room, reader: Str) -> Bool {
  is_dealt_in = any member in a.members { member.name == reader and member.is_dealt_in }
  a.members == b.members and match (a.round, b.round) {
    (some(x), some(y)) =>
      have_same_public_parts(x, y) and (not is_dealt_in or have_same_own_parts(x, y, reader))
    (none, none) => true
    else => false
  }
}

// The winner's score gives away the total width of the other hands, as the rules intend.
spec fn have_same_public_parts(a: Round, b: Round) -> Bool {
  a.festival == b.festival
    and a.costumes == b.costumes
    and a.turn == b.turn
    and a.passes == b.passes
    and a.pile.size == b.pile.size
    and a.players.size == b.players.size
    and (every position, player in a.players {
      player.name == b.players[position].name and player.hand.size == b.players[position].hand.size
    })
    and (not a.players.any(player => player.hand.is_empty()) or width_held(a) == width_held(b))
}

spec fn have_same_own_parts(a: Round, b: Round, reader: Str) -> Bool {
  (a.players[a.turn].name != reader or a.draft == b.draft) and every position, player in a.players {
    player.name != reader or b.players.get(position) == player
  }
}

spec fn width_held(round: Round) -> Int {
  round.players.sum(player => player.hand.sum(card => Int(card.width)))
}

pub proof fn news_hides_secrets(a: Room, b: Room, actor: Str, event: Event, reader: Str) {
  require look_alike(a, b, reader)
  claim if news.of(a, actor, event, reader) returns x
      and news.of(b, actor, event, reader) returns y {
    x == y
  } by {
    cases event  // Each event is worded in its own way.
  }

  views_hide_secrets(a, b, reader)

  // Only an arrival shows anything besides those views: the members' names.
  if event is :joined(room_name, _) {
    prove view.listing(room_name, a) == view.listing(room_name, b)
  }
}

proof fn views_hide_secrets(a: Room, b: Room, reader: Str) {
  require look_alike(a, b, reader)
  claim a.is_playing() == b.is_playing()
  claim sight.of(a, reader) == sight.of(b, reader)
  claim view.board(a, reader) == view.board(b, reader)
  claim if a.round is not none { view.prompt(a, reader) == view.prompt(b, reader) }

  if a.round is some(x) and b.round is some(y) {
    prove x.ending() == y.ending()
    prove x.current().name == y.current().name
    status_hides_secrets(a, b, reader)
  }
}

proof fn status_hides_secrets(a: Room, b: Room, reader: Str) {
  require a.round is some(x)
    and b.round is some(y)
    and x.ending() == y.ending()
    and x.current().name == y.current().name
  claim view.status(a, reader) == view.status(b, reader)
}

pub proof fn only_the_drawer_learns_the_ribbon(
  room: Room,
  actor: Str,
  a: Ribbon,
  b: Ribbon,
  reader: Str,
) {
  require reader != actor, room.round is not none
  claim news.of(room, actor, :moved(:drew(a)), reader)
    == news.of(room, actor, :moved(:drew(b)), reader)
}

pub proof fn only_the_joiner_learns_the_key(
  room: Room,
  room_name: Text,
  actor: Str,
  a: Text,
  b: Text,
  reader: Str,
) {
  require reader != actor
  claim news.of(room, actor, :joined(room_name, a), reader)
    == news.of(room, actor, :joined(room_name, b), reader)
}

type Outcome = accepted | refused(Text)

fn outcome_of(edit here: Room, name: Str, move: Move, now: MonotonicTime) -> Outcome {
  _ = here.move(name, move, now) catch e {
    return :refused(match e {
      room.Refusal(why) => refusals.of_room(why)
      round.Refusal(why) => refusals.of_round(why)
    })
  }

  :accepted
}

// Whether a move is refused, and why, gives nothing away to the player who tries it.
pub fn refusals_hide_secrets(
  edit a: Room,
  edit b: Room,
  name: Str,
  move: Move,
  now: MonotonicTime,
) -> Bool fails nothing {
  proved require look_alike(a, b, name)
  claim result

  // The proof passes without these two steps, but only just.
  prove if a.round is some(x) and b.round is some(y) { x.goes_on() == y.goes_on() }
  prove if a.round is some(x) and b.round is some(y) and x.goes_on() and x.current().name == name {
    x.draft == y.draft and x.current() == y.current()
  }

  outcome_of(edit a, name, move, now) == outcome_of(edit b, name, move, now)
}
