// One round, from the deal until someone runs out.
part rearranging

import ./festival { Festival }
import ./ribbon { Ribbon }

pub const min_players = 2
pub const max_players = 5
pub const hand_size = 12

pub type Costume = List<Ribbon>
pub data Player { name: Text, hand: List<Ribbon> }

pub type Round {
  pub readonly festival: Festival,
  pub readonly players: List<Player>,
  pub readonly pile: List<Ribbon>,            // The last one is drawn first.
  pub readonly costumes: List<Costume> = [],  // the table, as the last accepted turn left it
  pub readonly turn: Size = 0,                // an index into `players`
  pub readonly passes: Size = 0,              // how many players in a row have had nothing to draw

  // The table as the current player is rearranging it. Until the turn is accepted, nothing else
  // changes. A costume that's pulled apart stays as an empty one, so the others keep their numbers.
  pub readonly draft: List<Costume> = [],
}
  claim @turn < @players.size <= max_players
  claim every i in 0..@players.size {
    every j in 0..i { @players[i].name != @players[j].name }
  }
  claim every costume in @costumes { @festival.is_valid(costume) }
  claim every kind: Ribbon {
    worn(@draft, kind) <= worn(@costumes, kind) + @players[@turn].hand.count_of(kind)
  }
  claim @passes == 0 or @pile.is_empty()
  // No ribbon appears or vanishes.
  claim every method {
    every kind: Ribbon { @copies(kind) == (old self).copies(kind) }
  }

pub type Move =
  | dress(List<Ribbon>)
  | add(index: Int, ribbons: List<Ribbon>)
  | pull(index: Int, ribbons: List<Ribbon>)
  | pull_apart(index: Int)
  | abandon
  | finish
  | draw

// What came of a move. The last three end the turn.
pub type Moved = redrafted | played(List<Ribbon>) | drew(Ribbon) | passed

pub type Refusal =
  | not_your_turn
  | not_held(Ribbon)
  | left_off_table(Ribbon)
  | not_requested(Costume)
  | nothing_added
  | no_such_costume
  | not_in_costume(Ribbon)

pub type Ending =
  | ran_out(winner: Text, points: Int)
  | blocked   // The pile is empty, and everyone has passed.
  | deserted  // Too few players are left.

// Deals from the end of `deck`. The first name has the first turn.
pub fn deal(festival: Festival, names: [Text], deck: [Ribbon]) -> Round {
  require min_players <= names.size <= max_players, deck.size >= names.size * hand_size
  proved require every i in 0..names.size {
    every j in 0..i { names[i] != names[j] }
  }

  claim result.players.size == names.size and result.turn == 0 and result.costumes.is_empty()
  claim result.festival == festival and result.draft.is_empty()
  claim every position, player in result.players {
    player.name == names[position] and player.hand.size == 12
  }

  claim every kind: Ribbon { result.copies(kind) == deck.count_of(kind) }
  claim result.nobody_has_passed()

  var pile = copy deck, players = List<Player>()
  for position, name in names {
    invariant players.size == position

    players.push(Player { name, hand: pile.split_off(pile.size - hand_size) })
  }

  Round { festival, players, pile }
}

pub fn Round.current(self) -> read Player { @players[@turn] }

pub fn Round.move(edit self, name: Str, move: Move) -> Moved fails Refusal {
  // A move succeeds just when it's that player's turn and the ribbons are there for it.
  claim succeeds == (old self).allows(name, move)
  claim if fails { identical(self, old self) }

  claim if succeeds { @is_redrafted_by(move, old @draft) }
  claim if move is not (:finish | :draw) { @is_only_redrafted(old self) }

  // Only a finished turn changes the table, and it becomes just what was offered.
  claim if move is not :finish { @costumes == old @costumes }
  claim if succeeds and move is :finish {
    @costumes == (old @draft).filter(costume => not costume.is_empty())
  }

  claim if succeeds { (result is :redrafted) == (move is not (:finish | :draw)) }
  claim if succeeds { (result is :played(_)) == (move is :finish) }

  // The turn goes to the next player, with nothing rearranged, and only the mover's hand changes.
  claim if succeeds and move is (:finish | :draw) {
    @turn == (old @turn + 1) % @players.size and @draft == @costumes
  }

  claim @festival == old @festival and @players.size == (old @players).size
  claim every position, was in old @players {
    @players[position].name == was.name and (position == old @turn or @players[position] == was)
  }

  // What's reported as played or drawn is what really moved.
  claim if succeeds and result is :played(added) {
    @pile == old @pile and every kind: Ribbon {
      added.count_of(kind) == worn(@costumes, kind) - worn(old @costumes, kind)
        and added.count_of(kind)
          == (old self).current().hand.count_of(kind) - @players[old @turn].hand.count_of(kind)
    }
  }

  claim if succeeds and result is :drew(drawn) {
    old @pile == @pile + [drawn] and @players[old @turn].hand == (old self).current().hand + [drawn]
  }

  // A player counts as having passed only by a pass of their own, and until the next play.
  claim if succeeds {
    (result is :passed) == (move is :draw and (old @pile).is_empty())
  }

  claim if succeeds and result is (:played(_) | :drew(_)) { @nobody_has_passed() }
  claim if succeeds and result is :passed {
    every position in 0..@players.size {
      @has_passed(position) == (position == old @turn or (old self).has_passed(position))
    }
  }

  match move {
    :dress(ribbons) => @dress(name, ribbons)
    :add(index, ribbons) => @add(name, index, ribbons)
    :pull(index, ribbons) => @pull(name, index, ribbons)
    :pull_apart(index) => @pull_apart(name, index)
    :abandon => @abandon(name)
    :finish => {
      added = @added()
      @finish(name)
      return :played(added)
    }
    :draw => return :drew(@draw(name) else return :passed)
  }

  :redrafted
}

// Replaces the table with `arrangement`, and takes the ribbons that it adds from the player's hand.
fn Round.play(edit self, name: Str, arrangement: [Costume]) fails Refusal {
  claim succeeds == (old self).is_fair_turn(name, arrangement)
  claim if fails { identical(self, old self) }
  claim if succeeds { @costumes == arrangement and @draft == arrangement }
  claim @pile == old @pile and @players.size == (old @players).size
  claim every position in 0..@players.size {
    position == old @turn or @players[position] == (old @players)[position]
  }

  @check_turn(name)
  before = ribbons_in(@costumes)
  after = ribbons_in(arrangement)
  if ribbon.first_lacking(after, before) is some(lost) { fail Refusal.left_off_table(lost) }

  added = ribbon.except(after, before)
  if ribbon.first_lacking(@current().hand, added) is some(extra) { fail Refusal.not_held(extra) }
  if arrangement.first_where(costume => not @festival.accepts(costume)) is some(invalid) {
    fail Refusal.not_requested(invalid)
  }

  if added.is_empty() { fail Refusal.nothing_added }

  @players[@turn].hand = ribbon.except(@current().hand, added)
  @costumes = copy arrangement
  @draft = @costumes
  @passes = 0
  @turn = (@turn + 1) % @players.size
}

// Ends the turn without playing, and abandons any rearrangement. With an empty pile, it's a pass.
fn Round.draw(edit self, name: Str) -> Ribbon? fails Refusal {
  claim succeeds == (name == (old self).current().name)
  claim if fails { identical(self, old self) }
  claim if succeeds { @costumes == old @costumes and @draft == @costumes }
  claim if succeeds {
    hand = (old self).current().hand
    @players[old @turn].hand == if result is some(drawn) { hand + [drawn] } else { hand }
  }

  @check_turn(name)
  @draft = @costumes
  drawn = @pile.pop()
  if drawn is some(card) { @players[@turn].hand.push(card) } else { @passes += 1 }
  @turn = (@turn + 1) % @players.size
  drawn
}

// The player's hand goes under the pile. Does nothing for someone who wasn't dealt in.
pub fn Round.leave(edit self, name: Str) {
  require @players.size >= min_players
  claim @costumes == old @costumes
  claim if name == (old self).current().name { @draft == @costumes }
  claim not @has_player(name)
  claim every player in @players { (old @players).has(player) }
  claim every player in old @players { player.name == name or @players.has(player) }

  // Nobody takes another player's turn away by leaving, or their rearrangement if play goes on.
  claim if name != (old self).current().name {
    @current() == (old self).current()
      and @draft == if @players.size >= min_players { old @draft } else { @costumes }
  }

  // The others keep their order, and if it was the leaver's turn, it's now the next player's.
  claim every position, was in old @players {
    if was.name == name {
      @players == (old @players)[..position] + (old @players)[position + 1..]
        and @pile == was.hand + old @pile
        and (position != old @turn
          or @current() == (old @players)[(position + 1) % (old @players).size])
    }
  }

  // There's something to draw again, so the passes so far no longer count.
  claim if (old self).has_player(name) { @nobody_has_passed() } else { identical(self, old self) }

  position = @players.find_where(player => player.name == name) else return
  if name == @current().name or @players.size == min_players { @draft = @costumes }
  @pile = @players.remove(position).hand + @pile
  @passes = 0
  if position < @turn { @turn -= 1 } else if @turn == @players.size { @turn = 0 }
}

// Returns none while play goes on.
pub fn Round.ending(self) -> Ending? {
  claim never panics
  claim (result is none) == @goes_on()
  claim (result is some(:ran_out(_, _))) == @players.any(player => player.hand.is_empty())
  claim if result is some(:ran_out(winner, points)) {
    points == @players.sum(player => player.hand.sum(card => Int(card.width)))
      and @players.any(player => player.name == winner and player.hand.is_empty())
  }

  claim if result is some(:blocked) { @pile.is_empty() and @everyone_has_passed() }
  claim if result is some(:deserted) { @players.size < min_players }
  claim if result is none { @players.size >= min_players and not @everyone_has_passed() }

  // The current player is the last to pass.
  prove @has_passed(@turn) == (@passes >= @players.size)

  if @players.first_where(player => player.hand.is_empty()) is some(winner) {
    :ran_out(winner.name, @players.sum(player => player.hand.sum(card => Int(card.width))))
  } else if @players.size < min_players {
    :deserted
  } else if @passes >= @players.size {
    :blocked
  } else {
    none
  }
}

fn Round.check_turn(self, name: Str) fails Refusal {
  if @current().name != name { fail Refusal.not_your_turn }
}

fn ribbons_in(costumes: [Costume]) -> List<Ribbon> {
  claim every kind: Ribbon { result.count_of(kind) == worn(costumes, kind) }

  var ribbons = List<Ribbon>()
  for costume in costumes { ribbons.extend(costume) }

  ribbons
}

// Every costume is valid, every ribbon that was on the table still is, and at least one is added,
// all from the hand of the player whose turn it is.
spec fn Round.is_fair_turn(self, name: Str, arrangement: [Costume]) -> Bool {
  name == @current().name
    and (every costume in arrangement { @festival.is_valid(costume) })
    and (every kind: Ribbon {
      0 <= worn(arrangement, kind) - worn(@costumes, kind) <= @current().hand.count_of(kind)
    })
    and any kind: Ribbon { worn(arrangement, kind) > worn(@costumes, kind) }
}

// It's that player's turn, and the draft and their hand have what the move needs.
pub spec fn Round.allows(self, name: Str, move: Move) -> Bool {
  name == @current().name and match move {
    :dress(ribbons) => @has_free(ribbons)
    :add(index, ribbons) => 0 <= index < @draft.size and @has_free(ribbons)
    :pull(index, ribbons) => 0 <= index < @draft.size
      and every kind: Ribbon { ribbons.count_of(kind) <= @draft[index].count_of(kind) }
    :pull_apart(index) => 0 <= index < @draft.size
    :finish => @is_fair_turn(name, @draft.filter(costume => not costume.is_empty()))
    :abandon | :draw => true
  }
}

spec fn Round.has_free(self, ribbons: [Ribbon]) -> Bool {
  every kind: Ribbon {
    worn(@draft, kind) + ribbons.count_of(kind)
      <= worn(@costumes, kind) + @current().hand.count_of(kind)
  }
}

pub spec fn Round.goes_on(self) -> Bool {
  @players.size >= min_players
    and @passes < @players.size
    and every player in @players { not player.hand.is_empty() }
}

pub spec fn Round.has_player(self, name: Str) -> Bool {
  any player in @players { player.name == name }
}

// The passes were made by the players just before the current one.
spec fn Round.has_passed(self, position: Int) -> Bool {
  turns_ago = if position < @turn { @turn - position } else { @turn - position + @players.size }
  turns_ago <= @passes
}

spec fn Round.everyone_has_passed(self) -> Bool {
  every position in 0..@players.size { @has_passed(position) }
}

spec fn Round.nobody_has_passed(self) -> Bool {
  every position in 0..@players.size { not @has_passed(position) }
}

pub spec fn Round.copies(self, kind: Ribbon) -> Int {
  worn(@costumes, kind) + held(@players, kind) + @pile.count_of(kind)
}

pub spec fn worn(costumes: [Costume], kind: Ribbon) -> Int {
  costumes.sum(costume => costume.count_of(kind))
}

spec fn held(players: [Player], kind: Ribbon) -> Int {
  players.sum(player => player.hand.count_of(kind))
}
