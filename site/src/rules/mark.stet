// What a debrief says of a heat that moved the pace.
import ./coach { suggest }
import ./evidence { Evidence, Heat }
import ./game { Game }
import ./ranking { Swimmer }

// The amount of `luck` is how far the pace rose, so it's negative for a fall.
pub type Mark = cost(Int) | saved(Int) | luck(Int)

// Marks the heat that was run after this step, which raised the pace by `rise`.
pub fn mark_of(game: Game, step: Int, rise: Int) -> Mark? {
  require 0 <= step < game.evidence.heats.size

  // A heat that was as good as the coach's is neither blamed nor praised, and no other is excused.
  claim if game.rewound(step) returns then and suggest(then.evidence, game.round) returns advice {
    is_like_coachs = are_alike(then.evidence, game.evidence.heats[step], advice else [])
    match result {
      none => rise == 0
      some(:luck(amount)) => amount == rise and rise != 0 and is_like_coachs
      some(:cost(amount)) => amount == rise > 0 and not is_like_coachs
      some(:saved(amount)) => amount == -rise > 0 and not is_like_coachs
    }
  }

  if rise == 0 { return none }

  // Few heats have just newcomers, so the coach is seldom asked.
  (earlier, heat) = (game.evidence.heats[..step], game.evidence.heats[step])
  if are_newcomers(heat, earlier)
      and suggest(game.rewound(step).evidence, game.round) is some(lineup)
      and lineup.size == heat.size
      and are_newcomers(lineup, earlier) {
    return :luck(rise)
  }

  if rise > 0 { :cost(rise) } else { :saved(-rise) }
}

fn are_newcomers(swimmers: [Swimmer], heats: [Heat]) -> Bool {
  not swimmers.any(swimmer => heats.any(heat => heat.has(swimmer)))
}

// Swimmers who haven't raced are all alike, so one heat of them is as good as another of its size.
spec fn are_alike(evidence: Evidence, heat: [Swimmer], other: [Swimmer]) -> Bool {
  heat.size == other.size
    and (every swimmer in heat { not evidence.has_raced(swimmer) })
    and (every swimmer in other { not evidence.has_raced(swimmer) })
}
