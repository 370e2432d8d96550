// What a debrief says of a heat that moved the pace.
import ./coach { suggest }
import ./game { Game }

// The amount of `luck` is how far the pace rose, so it's negative for a fall.
pub type Mark = cost(Int) | saved(Int) | luck(Int)

// Marks the heat that was run after this step, which raised the pace by `rise`.
pub fn mark_of(game: Game, step: Int, rise: Int) -> Mark? {
  require 0 <= step < game.evidence.heats.size

  // A heat that was as good as the coach's is neither blamed nor praised, and no other is excused.
  claim match result {
    none => rise == 0
    some(:luck(amount)) => amount == rise and rise != 0 and is_like_the_coachs(game, step)
    some(:cost(amount)) => amount == rise > 0 and not is_like_the_coachs(game, step)
    some(:saved(amount)) => amount == -rise > 0 and not is_like_the_coachs(game, step)
  }

  if rise == 0 { return none }
  if rise > 0 { :cost(rise) } else { :saved(-rise) }
}

// Swimmers who haven't raced are all alike, so one heat of them is as good as another of its size.
spec fn is_like_the_coachs(game: Game, step: Int) -> Bool {
  before = game.rewound(step).evidence
  heat = game.evidence.heats[step]
  suggest(before, game.round) is some(lineup)
    and lineup.size == heat.size
    and (every swimmer in heat { not before.has_raced(swimmer) })
    and (every swimmer in lineup { not before.has_raced(swimmer) })
}
