// The steps of a turn. They change only the draft, and what's loose or still in hand is worked out
// from that, so there's nothing else to put back when a rearrangement is abandoned.
part of round

// The ribbons that were on the table, and aren't in any costume of the draft.
pub fn Round.loose(self) -> List<Ribbon> {
  claim every kind: Ribbon {
    result.count_of(kind) == max(worn(@costumes, kind) - worn(@draft, kind), 0)
  }

  ribbon.except(ribbons_in(@costumes), ribbons_in(@draft))
}

// The current player's hand, without what they've added to the draft.
pub fn Round.hand_left(self) -> List<Ribbon> {
  claim every kind: Ribbon {
    result.count_of(kind)
      == @current().hand.count_of(kind) - max(worn(@draft, kind) - worn(@costumes, kind), 0)
  }

  claim if @draft == @costumes { result == @current().hand }

  ribbon.except(@current().hand, @added())
}

fn Round.added(self) -> List<Ribbon> { ribbon.except(ribbons_in(@draft), ribbons_in(@costumes)) }

// Starts a new costume, in the place of an empty one if there is one.
fn Round.dress(edit self, name: Str, ribbons: [Ribbon]) fails Refusal {
  claim @is_only_redrafted(old self)
  claim if fails { identical(self, old self) } else { name == @current().name }

  @check_turn(name)
  @check_free(ribbons)
  if @draft.find_where(costume => costume.is_empty()) is some(index) {
    @draft[index] = copy ribbons
  } else {
    @draft.push(copy ribbons)
  }
}

fn Round.add(edit self, name: Str, index: Int, ribbons: [Ribbon]) fails Refusal {
  claim @is_only_redrafted(old self)
  claim if fails { identical(self, old self) } else { name == @current().name }

  @check_turn(name)
  costume = @draft.get(index) else fail Refusal.no_such_costume
  @check_free(ribbons)
  @draft[index] = costume + ribbons
}

fn Round.pull(edit self, name: Str, index: Int, ribbons: [Ribbon]) fails Refusal {
  claim @is_only_redrafted(old self)
  claim if fails { identical(self, old self) } else { name == @current().name }

  @check_turn(name)
  costume = @draft.get(index) else fail Refusal.no_such_costume
  if ribbon.first_lacking(costume, ribbons) is some(absent) { fail Refusal.not_in_costume(absent) }
  @draft[index] = ribbon.except(costume, ribbons)
}

fn Round.pull_apart(edit self, name: Str, index: Int) fails Refusal {
  claim @is_only_redrafted(old self)
  claim if fails { identical(self, old self) } else { name == @current().name }

  @check_turn(name)
  if @draft.get(index) is none { fail Refusal.no_such_costume }
  @draft[index] = []
}

fn Round.abandon(edit self, name: Str) fails Refusal {
  claim @is_only_redrafted(old self)
  claim succeeds == (name == @current().name)
  claim if fails { identical(self, old self) } else { @draft == @costumes }

  @check_turn(name)
  @draft = @costumes
}

// Offers the draft as the player's turn. If it's refused, they can carry on from where they were.
fn Round.finish(edit self, name: Str) fails Refusal {
  spec offered = (old @draft).filter(costume => not costume.is_empty())
  claim succeeds == (old self).is_fair_turn(name, offered)
  claim if fails { identical(self, old self) } else { @costumes == offered and @draft == offered }

  @play(name, @draft.filter(costume => not costume.is_empty()))
}

fn Round.check_free(self, ribbons: [Ribbon]) fails Refusal {
  claim succeeds == @has_free(ribbons)

  free = @loose() + @hand_left()
  if ribbon.first_lacking(free, ribbons) is some(extra) { fail Refusal.not_held(extra) }
}

spec fn Round.is_only_redrafted(self, before: Round) -> Bool {
  identical(self, Round { ..before, draft: @draft })
}

// The draft is what `move` should make of `before`.
spec fn Round.is_redrafted_by(self, move: Move, before: [Costume]) -> Bool {
  match move {
    :dress(ribbons) => if before.find_where(costume => costume.is_empty()) is some(index) {
      @draft[index] == ribbons and @differs_only_at(index, before)
    } else {
      @draft == before + [ribbons]
    }
    :add(index, ribbons) =>
      @draft[index] == before[index] + ribbons and @differs_only_at(index, before)
    :pull(index, ribbons) => @differs_only_at(index, before) and every kind: Ribbon {
      @draft[index].count_of(kind) == before[index].count_of(kind) - ribbons.count_of(kind)
    }
    :pull_apart(index) => @draft[index].is_empty() and @differs_only_at(index, before)
    :abandon | :finish | :draw => @draft == @costumes
  }
}

spec fn Round.differs_only_at(self, index: Int, before: [Costume]) -> Bool {
  @draft.size == before.size and every i in 0..before.size { i == index or @draft[i] == before[i] }
}
