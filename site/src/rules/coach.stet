// The coach suggests a heat to a player who is stuck. It knows only what the player knows.
import ./evidence { Evidence }
import ./goal { contenders, has_proved_answer, is_settled, span_of }
import ./ranking { Swimmer, everyone }
import ./round { Round }
import ./sketch { Sketch }

// Returns none if there's nothing left to find out.
pub fn suggest(evidence: Evidence, round: Round) -> List<Swimmer>? {
  require evidence.size == round.size

  // The player is told that there's enough just when some announcement would win.
  claim (result is none) == has_proved_answer(evidence, round.goal)

  if is_settled(evidence, round.goal) { return none }
  match round.goal {
    :podium => front_runners(evidence, round.lanes)
    :middle => most_telling(evidence, round.lanes)
  }
}

// Picks the contenders with the fewest ahead of them, and among those, the least tried.
fn front_runners(evidence: Evidence, lanes: Size) -> List<Swimmer> {
  var unplaced = contenders(evidence, :podium).filter(swimmer => {
    span = span_of(evidence, swimmer)
    span.best < span.worst
  })

  unplaced.sort_by(swimmer => (evidence.count_faster(swimmer), evidence.count_slower(swimmer)))
  unplaced.truncate(lanes)
  unplaced
}

// Starts from the pair whose worst result tells the most, and fills each other lane in the same
// way.
fn most_telling(evidence: Evidence, lanes: Size) -> List<Swimmer> {
  sketch = Sketch(evidence, :middle)
  field = everyone(evidence.size)
  var lineup =
    best_of(sketch, field.flat_map(later => everyone(later).map(earlier => [earlier, later])))
  while lineup.size < lanes {
    lineup =
      best_of(sketch, field.filter(other => not lineup.has(other)).map(other => lineup + [other]))
  }

  lineup
}

fn best_of(sketch: Sketch, lineups: [List<Swimmer>]) -> List<Swimmer> {
  lineups.min_by(lineup => sketch.worst_outcome(lineup).doubt)
    else panic("the field outnumbers the lanes")
}
