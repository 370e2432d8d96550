// A game that's played in a practice, where the player may also arrange how a heat ends. That isn't
// a `Move`, so no save can hold one.
import ./current { is_lineup }
import ./evidence { Evidence, Heat, fits }
import ./game { Game, Move }
import ./ranking { Ranking, Swimmer }

// `arranged` has the position of each arranged heat among the game's heats.
pub type PracticeGame { pub readonly game: Game, pub readonly arranged: List<Int> }
  // Each mark is on a heat that was run, and no heat is counted twice.
  claim every at, number in @arranged {
    0 <= number < @game.evidence.heats.size
      and every earlier in 0..at { @arranged[earlier] < number }
  }

pub fn PracticeGame.new(take game: Game) -> PracticeGame {
  claim result.game == game and result.arranged.is_empty()

  PracticeGame { game, arranged: [] }
}

// An ordinary move has the usual rules. It marks nothing, and leaves each earlier heat as it ended.
pub fn PracticeGame.play(edit self, move: Move) {
  claim if after_move(old @game, move) returns usual { @game == usual }
  claim @arranged == old @arranged
  claim every number, heat in old @game.evidence.heats { @game.evidence.heats[number] == heat }

  @game.play(move)
}

spec fn after_move(game: Game, move: Move) -> Game {
  var next = copy game
  next.play(move)
  next
}

// Why an order was refused. A clash has two swimmers whom the order puts the wrong way round.
pub type Refusal = cannot_race | clash(faster: Swimmer, slower: Swimmer)

// Runs a heat that ends in this order, or says why it can't.
pub fn PracticeGame.arrange(edit self, order: Heat) -> Refusal? {
  spec before = old @game

  // An order is only refused if no ranking fits both it and the earlier heats.
  claim (result is none)
    == (before.can_race(order) and any ranking: Ranking {
      fits(ranking, before.round.size, before.evidence.heats)
        and fits(ranking, before.round.size, [order])
    })

  claim (result == :cannot_race) == not before.can_race(order)
  claim if result is none {
    @game.evidence.heats == before.evidence.heats + [order]
      and @arranged == old @arranged + [before.evidence.heats.size]
  } else {
    identical(self, old self)
  }

  claim @game.round == before.round and @game.false_calls == before.false_calls
  claim @game.winners == before.winners

  if not @game.can_race(order) { return :cannot_race }
  if first_clash(@game.evidence, order) is some(clash) { return clash }
  number = @game.evidence.heats.size
  @game.play(:heat(order))
  @arranged.push(number)

  // A ranking that fits all the heats now is one that the claim asks for.
  spec witness = @game.evidence.ranking()
  prove fits(witness, before.round.size, before.evidence.heats)
  none
}

fn first_clash(evidence: Evidence, order: [Swimmer]) -> Refusal? {
  claim if is_lineup(evidence, order) { (result is none) == evidence.allows(order) }
  claim result != :cannot_race

  for at, later in order {
    if order[..at].first_where(earlier => evidence.beats(later, earlier)) is some(earlier) {
      return :clash(faster: later, slower: earlier)
    }
  }

  none
}
