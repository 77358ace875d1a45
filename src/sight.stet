// What one person may see of a round. Every ribbon on their board comes from this.
import ./festival { Festival }
import ./ribbon { Ribbon }
import ./room { Room }
import ./round { Costume, Round, worn }

pub data Sight {
  festival: Festival,
  costumes: List<Costume>,
  loose: List<Ribbon>,
  hand: List<Ribbon>?,  // none for someone who is only watching
  hand_sizes: List<(Text, Int)>,
  pile_size: Int,
}

// Returns none before the room's first deal.
pub fn of(room: Room, name: Str) -> Sight? {
  claim (result is none) == (room.round is none)
  claim if room.round is some(latest) and room.is_dealt_in(name) {
    result == of_player(latest, name)
  }

  // Whatever their name, someone who came after the deal sees no hand and no rearrangement.
  claim if room.round is some(latest) and result is some(seen) and not room.is_dealt_in(name) {
    seen.hand is none and seen.costumes == latest.costumes and seen.loose.is_empty()
  }

  latest = try room.round
  if room.is_dealt_in(name) { of_player(latest, name) } else { of_watcher(latest) }
}

// The current player sees their draft, and everyone else sees the table as it was last accepted.
fn of_player(round: Round, name: Str) -> Sight {
  claim if name == round.current().name {
    result.costumes == round.draft
      and result.loose == round.loose()
      and result.hand == round.hand_left()
  } else {
    result.costumes == round.costumes and result.loose.is_empty()
  }

  claim (result.hand is not none) == round.has_player(name)
  claim if name != round.current().name and result.hand is some(hand) {
    any player in round.players { player.name == name and player.hand == hand }
  }

  // However the player rearranges, each ribbon of the table and of their hand stays in sight, once.
  claim if name == round.current().name and result.hand is some(hand) {
    every kind: Ribbon {
      worn(result.costumes, kind) + result.loose.count_of(kind) + hand.count_of(kind)
        == worn(round.costumes, kind) + round.current().hand.count_of(kind)
    }
  }

  // With nothing rearranged, as after an abandon, a player sees just what they started with.
  claim if name == round.current().name and round.draft == round.costumes {
    result.costumes == round.costumes
      and result.hand == round.current().hand
      and result.loose.is_empty()
  }

  onlooker = of_watcher(round)
  if name != round.current().name {
    return Sight {
      ..onlooker,
      hand: round.players.first_where(player => player.name == name)?.hand,
    }
  }

  Sight { ..onlooker, costumes: round.draft, loose: round.loose(), hand: round.hand_left() }
}

fn of_watcher(round: Round) -> Sight {
  Sight {
    festival: round.festival,
    costumes: round.costumes,
    loose: [],
    hand: none,
    hand_sizes: round.players.map(player => (player.name, Int(player.hand.size))),
    pile_size: round.pile.size,
  }
}
