// The heats that have been run, and all that follows from them.
import ./ranking { Ranking, Swimmer, everyone }

// The swimmers in one heat, in the order that they finished.
pub type Heat = List<Swimmer>

// A ranking fits if it has the whole field, and every heat would have ended as it did.
pub spec fn fits(ranking: Ranking, size: Int, heats: [Heat]) -> Bool {
  ranking.places.size == size and every heat in heats {
    every later in 0..heat.size {
      every earlier in 0..later { ranking.is_ahead(heat[earlier], heat[later]) }
    }
  }
}

// `known[a][b]` is true if `a` is provably faster than `b`.
pub type Evidence {
  pub readonly size: Size,
  pub readonly heats: List<Heat>,
  known: List<List<Bool>>,
}
  claim @known.size == @size and every row in @known { row.size == @size }
  // Nobody is faster than themselves, and "faster" carries along a chain.
  claim every a in 0..@size { not @known[a][a] }
  claim every a in 0..@size {
    every b in 0..@size {
      every c in 0..@size {
        if @known[a][b] and @known[b][c] { @known[a][c] }
      }
    }
  }
  // Every result is remembered.
  claim every heat in @heats {
    every later in 0..heat.size {
      every earlier in 0..later { is_marked(@known, heat[earlier], heat[later]) }
    }
  }
  // Nothing is known unless it's so in every ranking that fits.
  claim every ranking: Ranking {
    if fits(ranking, @size, @heats) {
      every a in 0..@size {
        every b in 0..@size {
          if @known[a][b] { ranking.is_ahead(a, b) }
        }
      }
    }
  }

fn is_marked(table: [List<Bool>], a: Swimmer, b: Swimmer) -> Bool {
  0 <= a < table.size and 0 <= b < table[a].size and table[a][b]
}

pub fn Evidence.new(size: Size) -> Evidence {
  claim result.size == size and result.heats.is_empty()

  Evidence { size, heats: [], known: List.filled(size, List.filled(size, false)) }
}

pub fn Evidence.has(self, swimmer: Swimmer) -> Bool { 0 <= swimmer < @size }

// Whether `a` is provably faster than `b`.
pub fn Evidence.beats(self, a: Swimmer, b: Swimmer) -> Bool { is_marked(@known, a, b) }

// Whether `a` is provably faster than `b`, with nobody provably between them.
pub fn Evidence.beats_directly(self, a: Swimmer, b: Swimmer) -> Bool {
  @beats(a, b) and not everyone(@size).any(other => @beats(a, other) and @beats(other, b))
}

pub fn Evidence.has_raced(self, swimmer: Swimmer) -> Bool { @heats.any(heat => heat.has(swimmer)) }

pub fn Evidence.count_faster(self, swimmer: Swimmer) -> Int {
  everyone(@size).count(other => @beats(other, swimmer))
}

pub fn Evidence.count_slower(self, swimmer: Swimmer) -> Int {
  everyone(@size).count(other => @beats(swimmer, other))
}

fn Evidence.is_or_beats(self, a: Swimmer, b: Swimmer) -> Bool { a == b or @beats(a, b) }

// Whether a heat could end in this order, without going against an earlier one.
pub fn Evidence.allows(self, heat: [Swimmer]) -> Bool {
  claim result == every later in 0..heat.size {
    @has(heat[later]) and every earlier in 0..later { not @is_or_beats(heat[later], heat[earlier]) }
  }

  for later, loser in heat {
    if not @has(loser) or heat[..later].any(winner => @is_or_beats(loser, winner)) { return false }
  }

  true
}

// Whether a chain of results would lead from `a` to `b` by way of this heat.
fn Evidence.is_linked_by(self, heat: [Swimmer], a: Swimmer, b: Swimmer) -> Bool {
  claim result == any later in 0..heat.size {
    any earlier in 0..later {
      @is_or_beats(a, heat[earlier]) and @is_or_beats(heat[later], b)
    }
  }

  first = heat.find_where(entrant => @is_or_beats(a, entrant)) else return false
  last = heat.find_last_where(entrant => @is_or_beats(entrant, b)) else return false
  first < last
}

// Whether this knows what `before` did, what the heat adds to that, and nothing else.
pub spec fn Evidence.follows(self, before: Evidence, heat: [Swimmer]) -> Bool {
  @size == before.size and every a in 0..@size {
    every b in 0..@size {
      @beats(a, b) == (before.beats(a, b) or before.is_linked_by(heat, a, b))
    }
  }
}

// Adds a heat's result, or returns none if it goes against the earlier ones.
pub fn Evidence.after(self, heat: Heat) -> Evidence? {
  claim (result is none) == not @allows(heat)
  claim if result is some(next) { next.size == @size and next.heats == @heats + [heat] }
  claim if result is some(next) { next.follows(self, heat) }

  if not @allows(heat) { return none }
  known = List.filled_by(
    @size,
    a => List.filled_by(@size, b => @beats(a, b) or @is_linked_by(heat, a, b)),
  )
  Evidence { size: @size, heats: (copy @heats) + [heat], known }
}

// Returns a complete ranking that fits every heat. There always is one.
pub fn Evidence.ranking(self) -> Ranking {
  claim never panics
  claim fits(result, @size, @heats)
  claim every a in 0..@size {
    every b in 0..@size {
      if @beats(a, b) { result.is_ahead(a, b) }
    }
  }

  @ranking_led_by(List.filled(@size, true))
}

// Returns a ranking that fits, and has nobody ahead of the swimmer who needn't be.
pub fn Evidence.best_for(self, swimmer: Swimmer) -> Ranking {
  require @has(swimmer)
  claim fits(result, @size, @heats)
  claim every other in 0..@size { result.is_ahead(other, swimmer) == @beats(other, swimmer) }

  @ranking_led_by(List.filled_by(@size, other => @is_or_beats(other, swimmer)))
}

// Returns a ranking that fits, and has nobody behind the swimmer who needn't be.
pub fn Evidence.worst_for(self, swimmer: Swimmer) -> Ranking {
  require @has(swimmer)
  claim fits(result, @size, @heats)
  claim every other in 0..@size { result.is_ahead(swimmer, other) == @beats(swimmer, other) }

  @ranking_led_by(List.filled_by(@size, other => not @is_or_beats(swimmer, other)))
}

// Puts the leaders ahead of the rest, and each group in order of how many are provably faster.
fn Evidence.ranking_led_by(self, leads: [Bool]) -> Ranking {
  proved require leads.size == @size
  proved require every a in 0..@size {
    every b in 0..@size {
      if @beats(a, b) and leads[b] { leads[a] }
    }
  }

  claim fits(result, @size, @heats)
  claim every a in 0..@size {
    every b in 0..@size {
      if @beats(a, b) or (leads[a] and not leads[b]) { result.is_ahead(a, b) }
    }
  }

  proof faster_has_fewer_ahead(self)
  Ranking.by(
    List.filled_by(
      @size,
      swimmer => @count_faster(swimmer) + if leads[swimmer] { 0 } else { @size + 1 },
    )
  )
}

// Whoever beats `a` beats `b` too, and so does `a` itself.
proof fn faster_has_fewer_ahead(evidence: Evidence) {
  claim every a in 0..evidence.size {
    every b in 0..evidence.size {
      if evidence.beats(a, b) { evidence.count_faster(a) < evidence.count_faster(b) }
    }
  }
}

// What's known is all that can be proved, and nothing more.
pub proof fn knows_just_what_is_provable(evidence: Evidence, a: Swimmer, b: Swimmer) {
  require evidence.has(a), evidence.has(b)
  claim evidence.beats(a, b) == every ranking: Ranking {
    if fits(ranking, evidence.size, evidence.heats) { ranking.is_ahead(a, b) }
  }

  prove evidence.best_for(b).is_ahead(a, b) == evidence.beats(a, b)
}
