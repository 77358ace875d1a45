// What one person may see of a round. Every ribbon on their board comes from this.
import ./festival { Festival }
import ./ribbon { Ribbon }
import ./round { Costume, Round }

pub data Sight {
  festival: Festival,
  costumes: List<Costume>,
  loose: List<Ribbon>,
  hand: List<Ribbon>?,  // none for someone who is only watching
  hand_sizes: List<(Text, Int)>,
  pile_size: Int,
}

// The current player sees their draft, and everyone else sees the table as it was last accepted.
pub fn of(round: Round, name: Str) -> Sight {
  claim if name == round.current().name {
    result.costumes == round.draft and result.hand == round.hand_left()
  } else {
    result.costumes == round.costumes and result.loose.is_empty()
  }

  claim if name != round.current().name and result.hand is some(hand) {
    any player in round.players { player.name == name and player.hand == hand }
  }

  // With nothing rearranged, as after an abandon, a player sees just what they started with.
  claim if name == round.current().name and round.draft == round.costumes {
    result.costumes == round.costumes
      and result.hand == round.current().hand
      and result.loose.is_empty()
  }

  onlooker = Sight {
    festival: round.festival,
    costumes: round.costumes,
    loose: [],
    hand: round.players.first_where(player => player.name == name)?.hand,
    hand_sizes: round.players.map(player => (player.name, Int(player.hand.size))),
    pile_size: round.pile.size,
  }

  if name != round.current().name { return onlooker }

  Sight { ..onlooker, costumes: round.draft, loose: round.loose(), hand: round.hand_left() }
}
