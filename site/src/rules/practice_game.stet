// A game that's played in a practice, where the player may also arrange how a heat ends. That isn't
// a `Move`, so no save can hold one.
import ./evidence { Heat, fits }
import ./game { Game, Move }
import ./ranking { Ranking }

// `arranged` has the position of each arranged heat among the game's heats.
pub type PracticeGame { pub readonly game: Game, pub readonly arranged: List<Int> }
  // Each mark is on a heat that was run, and no heat is counted twice.
  claim every at, number in @arranged {
    0 <= number < @game.evidence.heats.size
      and every earlier in 0..at { @arranged[earlier] < number }
  }

pub fn PracticeGame.new(take game: Game) -> PracticeGame {
  claim result.game == game and result.arranged.is_empty()

  PracticeGame { game, arranged: [] }
}

// An ordinary move has the usual rules. It marks nothing, and leaves each earlier heat as it ended.
pub fn PracticeGame.play(edit self, move: Move) {
  claim if after_move(old @game, move) returns usual { @game == usual }
  claim @arranged == old @arranged
  claim every number, heat in old @game.evidence.heats { @game.evidence.heats[number] == heat }

  @game.play(move)
}

spec fn after_move(game: Game, move: Move) -> Game {
  var next = copy game
  next.play(move)
  next
}

// Runs a heat that ends in this order. Returns false if it can't be run, or can't end that way.
pub fn PracticeGame.arrange(edit self, order: Heat) -> Bool {
  spec before = old @game

  // An order is only refused if no ranking fits both it and the earlier heats.
  claim result
    == (before.can_race(order) and any ranking: Ranking {
      fits(ranking, before.round.size, before.evidence.heats)
        and fits(ranking, before.round.size, [order])
    })

  claim if result {
    @game.evidence.heats == before.evidence.heats + [order]
      and @arranged == old @arranged + [before.evidence.heats.size]
  } else {
    identical(self, old self)
  }

  claim @game.round == before.round and @game.false_calls == before.false_calls
  claim @game.winners == before.winners

  if not @game.can_race(order) or not @game.evidence.allows(order) { return false }
  number = @game.evidence.heats.size
  @game.play(:heat(order))
  @arranged.push(number)

  // A ranking that fits all the heats now is one that the claim asks for.
  spec witness = @game.evidence.ranking()
  prove fits(witness, before.round.size, before.evidence.heats)
  true
}
