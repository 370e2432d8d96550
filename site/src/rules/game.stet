// One attempt at a round, which is built up a move at a time.
import json { Json }
import ./current { is_lineup }
import ./evidence { Evidence, Heat, fits }
import ./goal { refute }
import ./ranking { Ranking, Swimmer }
import ./round { Round }

pub type Move = heat(Heat) | announcement(List<Swimmer>) | hint
Move is Json

pub type PearlCount = Int where 0 <= it <= 3

pub type Game {
  pub readonly round: Round,
  pub readonly evidence: Evidence,
  pub readonly false_calls: Int = 0,
  pub readonly is_coached: Bool = false,
  // This is empty until the round is won.
  pub readonly winners: List<Swimmer> = [],
}
  claim @evidence.size == @round.size
  claim every heat in @evidence.heats { 2 <= heat.size <= @round.lanes }
  claim @winners.is_empty() or @winners.size == @round.goal.place_count()
  claim every winner in @winners { @evidence.has(winner) }
  // Medals only go to swimmers who have those very places in every ranking that fits.
  claim every ranking: Ranking {
    if fits(ranking, @evidence.size, @evidence.heats) {
      every at, winner in @winners {
        ranking.places[winner] == @round.goal.first_place(@round.size) + at
      }
    }
  }

pub fn Game.new(round: Round) -> Game { Game { round, evidence: Evidence(round.size) } }

pub fn Game.replay(round: Round, moves: [Move]) -> Game {
  var game = Game(round)
  for move in moves { game.play(move) }
  game
}

pub fn Game.is_won(self) -> Bool { not @winners.is_empty() }

pub fn Game.can_race(self, entrants: [Swimmer]) -> Bool {
  not @is_won() and 2 <= entrants.size <= @round.lanes and is_lineup(@evidence, entrants)
}

pub fn Game.can_announce(self, named: [Swimmer]) -> Bool {
  not @is_won() and named.size == @round.goal.place_count() and is_lineup(@evidence, named)
}

// Saved moves may have been edited by hand, so one that breaks the rules is ignored.
pub fn Game.play(edit self, move: Move) {
  claim @round == old @round
  claim if old @is_won() { identical(self, old self) }
  claim if move is :heat(heat) and old @can_race(heat) and old @evidence.allows(heat) {
    @evidence.heats == old @evidence.heats + [heat]
  } else {
    @evidence.heats == old @evidence.heats
  }

  claim if move is :announcement(named) and old @can_announce(named) {
    if refute(old @evidence, @round.goal, named) is none {
      @winners == named
    } else {
      not @is_won()
    }
  } else {
    @winners == old @winners
  }

  match move {
    :heat(heat) if @can_race(heat) => @evidence = @evidence.after(heat) else return
    :announcement(named) if @can_announce(named) => {
      if refute(@evidence, @round.goal, named) is none {
        @winners = named
      } else {
        @false_calls += 1
      }
    }
    :hint if not @is_won() => @is_coached = true
    else => return
  }
}

// A false call costs as much as a heat, so that announcing is never a free way to check.
pub fn Game.score(self) -> Int { @evidence.heats.size + @false_calls }

// A win is worth from one to three pearls.
pub fn Game.pearls(self) -> PearlCount {
  over_par = @score() - @round.par
  if not @is_won() { return 0 }
  if over_par <= 0 and not @is_coached { return 3 }
  if over_par <= 2 { 2 } else { 1 }
}
