// What's saved in the browser. It has the moves, from which the rules work out each game, and the
// best pearls, which outlast the moves that earned them.
import json { Json }
import ./rules/game { Game, Move, PearlCount }
import ./rules/round { Round }

pub const save_key = "heats-in-the-kelp"

// `seed` decides the draw of creatures.
pub data Attempt { seed: Int, moves: List<Move> = [] }
Attempt is Json

// The maps go by a round's name. `pearls` has the best of all the attempts at each. They're
// private, so that no other file can change them behind the claims below.
pub type Logbook {
  pub last_round: Round = :kelp_cup,
  attempts: Map<Text, Attempt> = Map(),
  pearls: Map<Text, Int> = Map(),
}

pub Logbook is Json

pub fn Logbook.new() -> Logbook { Logbook {} }

pub fn is_damaged(text: Str) -> Bool {
  claim result == not any whole: Logbook { json.means(text, whole) }

  json.try_decode<Logbook>(text) is none
}

// Reads a save, leaving out any part that's damaged. It gives none if that leaves nothing.
pub fn read_save(text: Str) -> Logbook? {
  claim every whole: Logbook {
    if json.means(text, whole) { result == whole }
  }

  if json.try_decode<Logbook>(text) is some(whole) { return whole }
  options = json.Options { allow_duplicates: true, keep_deeper_raw: true }
  save = json.parse_with(text, options) catch _ { return none }
  last_round = json.try_decode<Round>(save.at("last_round").json())
  attempts = readable_members<Attempt>(save.at("attempts"))
  pearls = readable_members<Int>(save.at("pearls"))
  if last_round is none and attempts.is_empty() and pearls.is_empty() { return none }
  Logbook { last_round: last_round else :kelp_cup, attempts, pearls }
}

fn readable_members<T: Json + Owned>(object: json.Node) -> Map<Text, T> {
  var readable = Map<Text, T>()
  for member in object.as_object() else json.no_members {
    if json.try_decode<T>(member.value.json()) is some(value) { readable[member.name] = value }
  }

  readable
}

// A save may have been edited by hand, so a count that no win could earn is ignored. If the field's
// type refused that count, it would be reported as damage.
pub fn Logbook.best_pearls(self, round: Round) -> PearlCount {
  claim result == if @pearls.get(round.name) is some(saved) and 1 <= saved <= 3 { saved } else { 0 }

  saved = @pearls.get(round.name) else return 0
  PearlCount.of(saved) else 0
}

// `seed` is only used if the round has never been played.
pub fn Logbook.attempt_at(self, round: Round, seed: Int) -> Attempt {
  claim result == (@attempts.get(round.name) else Attempt { seed, moves: [] })

  @attempts.get(round.name) else Attempt { seed }
}

// `seen` is the attempt that the player had in front of them. If another tab has changed it since,
// the move was chosen and judged by the wrong game, so this refuses it and returns false.
pub fn Logbook.record(edit self, round: Round, seen: Attempt, move: Move) -> Bool {
  claim result == (old @attempt_at(round, seen.seed) == seen)
  claim if result {
    @attempts.get(round.name) == Attempt { seed: seen.seed, moves: seen.moves + [move] }
  } else {
    identical(self, old self)
  }

  claim if result and Game.replay(round, @attempts[round.name].moves) returns game {
    @best_pearls(round) == max(old @best_pearls(round), game.pearls())
  }

  claim leaves_other_rounds(old self, self, round)

  if @attempt_at(round, seen.seed) != seen { return false }
  edit attempt = @attempts.get_or_insert(round.name, seen)
  attempt.moves.push(move)
  earned = Game.replay(round, attempt.moves).pearls()
  if earned > @best_pearls(round) { @pearls[round.name] = earned }
  true
}

// Only the attempt that the player has seen is washed away.
pub fn Logbook.start_over(edit self, round: Round, seen: Attempt, seed: Int) {
  claim if old @attempt_at(round, seen.seed) == seen {
    @attempts.get(round.name) == Attempt { seed, moves: [] }
  } else {
    identical(self, old self)
  }

  claim @best_pearls(round) == old @best_pearls(round)
  claim leaves_other_rounds(old self, self, round)

  if @attempt_at(round, seen.seed) == seen { @attempts[round.name] = Attempt { seed } }
}

spec fn leaves_other_rounds(was: Logbook, now: Logbook, round: Round) -> Bool {
  every other: Round {
    if other != round {
      now.attempts.get(other.name) == was.attempts.get(other.name)
        and now.best_pearls(other) == was.best_pearls(other)
    }
  }
}
