// The coach suggests a heat to a player who is stuck. It knows only what the player knows.
import ./current { is_lineup }
import ./evidence { Evidence }
import ./goal { contenders, has_proved_answer, is_settled, span_of, two_are_unplaced }
import ./ranking { Swimmer, everyone }
import ./round { Round }
import ./sketch { Sketch }

// Returns none if there's nothing left to find out.
pub fn suggest(evidence: Evidence, round: Round) -> List<Swimmer>? {
  require evidence.size == round.size

  // The player is told that there's enough just when some announcement would win.
  claim (result is none) == has_proved_answer(evidence, round.goal)

  // Otherwise it's a heat that can be run.
  claim if result is some(lineup) {
    2 <= lineup.size <= round.lanes and is_lineup(evidence, lineup)
  }

  if is_settled(evidence, round.goal) { return none }
  match round.goal {
    :podium => front_runners(evidence, round.lanes)
    :middle => most_telling(evidence, round.lanes)
  }
}

// Picks the contenders with the fewest ahead of them, and among those, the least tried.
fn front_runners(evidence: Evidence, lanes: Size) -> List<Swimmer> {
  proved require evidence.size >= 3, lanes >= 2, not has_proved_answer(evidence, :podium)
  claim 2 <= result.size <= lanes and is_lineup(evidence, result)

  proof two_are_unplaced(evidence, :podium)
  var unplaced = contenders(evidence, :podium).filter(swimmer => {
    span = span_of(evidence, swimmer)
    span.best < span.worst
  })

  unplaced.sort_by(swimmer => (evidence.count_faster(swimmer), evidence.count_slower(swimmer)))
  unplaced.truncate(lanes)
  unplaced
}

// Starts from the pair whose worst result tells the most, and fills each other lane in the same
// way.
fn most_telling(evidence: Evidence, lanes: Size) -> List<Swimmer> {
  proved require lanes >= 2
  claim result.size == lanes and is_lineup(evidence, result)

  sketch = Sketch(evidence, :middle)
  field = everyone(evidence.size)
  var lineup =
    best_of(sketch, field.flat_map(later => everyone(later).map(earlier => [earlier, later])))
  while lineup.size < lanes {
    invariant lineup.size <= lanes and sketch.has_lineup(lineup)

    lineup =
      best_of(sketch, field.filter(other => not lineup.has(other)).map(other => lineup + [other]))
  }

  lineup
}

fn best_of(sketch: Sketch, lineups: [List<Swimmer>]) -> List<Swimmer> {
  proved require any evidence: Evidence { sketch.mirrors(evidence) }
  proved require every lineup in lineups { sketch.has_lineup(lineup) }
  claim lineups.has(result)

  lineups.min_by(lineup => sketch.worst_outcome(lineup).doubt)
    else panic("the field outnumbers the lanes")
}
