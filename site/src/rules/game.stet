// One attempt at a round, which is built up a move at a time.
import json { Json }
import ./current { is_lineup }
import ./evidence { Evidence, Heat, fits }
import ./goal { is_proved, refute }
import ./ranking { Ranking, Swimmer }
import ./round { Round }

pub type Move = heat(Heat) | announcement(List<Swimmer>) | coach_asked

// Players' saves have the older name.
Move is Json { coach_asked as "hint" }

pub type PearlCount = Int where 0 <= it <= 3

pub type Game {
  pub readonly round: Round,
  pub readonly evidence: Evidence,
  pub readonly false_calls: Int = 0,
  pub readonly is_coached: Bool = false,
  // This is empty until the round is won.
  pub readonly winners: List<Swimmer> = [],
}
  claim @evidence.size == @round.size
  claim @false_calls >= 0
  claim every heat in @evidence.heats { 2 <= heat.size <= @round.lanes }
  claim @winners.is_empty() or @winners.size == @round.goal.place_count()
  claim every winner in @winners { @evidence.has(winner) }
  // Medals only go to swimmers who have those very places in every ranking that fits.
  claim every ranking: Ranking {
    if fits(ranking, @evidence.size, @evidence.heats) {
      every at, winner in @winners {
        ranking.places[winner] == @round.goal.first_place(@round.size) + at
      }
    }
  }

pub fn Game.new(round: Round) -> Game {
  claim result.round == round and result.evidence.heats.is_empty() and result.winners.is_empty()
  claim result.false_calls == 0 and not result.is_coached

  Game { round, evidence: Evidence(round.size) }
}

pub fn Game.replay(round: Round, moves: [Move]) -> Game {
  claim result.round == round

  var game = Game(round)
  for move in moves { game.play(move) }
  game
}

// The game as it stood after its first `step` heats, with none of its other moves.
pub fn Game.rewound(self, step: Int) -> Game {
  require 0 <= step <= @evidence.heats.size
  claim result.round == @round and result.evidence.heats == @evidence.heats[..step]
  claim result.false_calls == 0 and not result.is_coached and not result.is_won()

  var evidence = Evidence(@round.size)
  for heat in @evidence.heats[..step] {
    evidence = evidence.after(heat) else panic("it was allowed when it was run")
  }

  Game { round: @round, evidence }
}

pub fn Game.is_won(self) -> Bool {
  claim result == (@winners.size > 0)

  not @winners.is_empty()
}

pub fn Game.can_race(self, entrants: [Swimmer]) -> Bool {
  claim result
    == (@winners.is_empty()
      and 2 <= entrants.size <= @round.lanes
      and are_distinct_in(@round, entrants))

  not @is_won() and 2 <= entrants.size <= @round.lanes and is_lineup(@evidence, entrants)
}

pub fn Game.can_announce(self, named: [Swimmer]) -> Bool {
  spec places = if @round.goal == :podium { 3 } else { 1 }
  claim result == (@winners.is_empty() and named.size == places and are_distinct_in(@round, named))

  not @is_won() and named.size == @round.goal.place_count() and is_lineup(@evidence, named)
}

// They're all in the round's field, and none is listed twice.
spec fn are_distinct_in(round: Round, swimmers: [Swimmer]) -> Bool {
  every at, swimmer in swimmers {
    0 <= swimmer < round.size and every earlier in 0..at { swimmers[earlier] != swimmer }
  }
}

// Saved moves may have been edited by hand, so one that breaks the rules is ignored.
pub fn Game.play(edit self, move: Move) {
  claim @round == old @round
  claim if old @is_won() { identical(self, old self) }
  claim if move is :heat(heat) and old @can_race(heat) and old @evidence.allows(heat) {
    @evidence.heats == old @evidence.heats + [heat]
  } else {
    @evidence.heats == old @evidence.heats
  }

  // An announcement either wins or costs one false call, and no other move does either.
  claim if move is :announcement(named) and old @can_announce(named) {
    if is_proved(old @evidence, @round.goal, named) {
      @winners == named and @false_calls == old @false_calls
    } else {
      not @is_won() and @false_calls == old @false_calls + 1
    }
  } else {
    @winners == old @winners and @false_calls == old @false_calls
  }

  // Only asking the coach counts as coaching, and nothing undoes it.
  claim @is_coached == (old @is_coached or (move is :coach_asked and not old @is_won()))

  // A player who has the proof is never turned away, whatever `can_announce` says.
  claim if move is :announcement(named) and is_proved(old @evidence, @round.goal, named) {
    @is_won()
  }

  // No move takes back a cost, or costs more than one heat.
  claim old @score() <= @score() <= old @score() + 1

  // Some ranking fits, so a proved answer can't name a swimmer twice.
  prove fits(@evidence.ranking(), @evidence.size, @evidence.heats)
  match move {
    :heat(heat) if @can_race(heat) => @evidence = @evidence.after(heat) else return
    :announcement(named) if @can_announce(named) => {
      if refute(@evidence, @round.goal, named) is none {
        @winners = named
      } else {
        @false_calls += 1
      }
    }
    :coach_asked if not @is_won() => @is_coached = true
    else => return
  }
}

// A false call costs as much as a heat, so that announcing is never a free way to check.
pub fn Game.score(self) -> Int { @evidence.heats.size + @false_calls }

// A win is worth from one to three pearls.
pub fn Game.pearls(self) -> PearlCount {
  spec cost = @evidence.heats.size + @false_calls
  claim (result >= 1) == @is_won()
  claim (result >= 2) == (@is_won() and cost <= @round.par + 2)
  claim (result == 3) == (@is_won() and cost <= @round.par and not @is_coached)

  over_par = @score() - @round.par
  if not @is_won() { return 0 }
  if over_par <= 0 and not @is_coached { return 3 }
  if over_par <= 2 { 2 } else { 1 }
}
