// A quick copy of the evidence, for weighing thousands of heats that might be run. Its claims tie
// it to the real evidence, so its choice of result needs no check.
import ./doubt { helps_no_more, known_pairs, room_of, total_room }
import ./evidence { Evidence, Heat }
import ./goal { Goal }
import ./ranking { Swimmer, everyone }

part proofs/sketch

// A set of swimmers, with a bit for each.
type Shoal = u32

// The most swimmers that a shoal has bits for.
pub const largest_field = 32

pub type Sketch { goal: Goal, faster: List<Shoal>, slower: List<Shoal> }
  claim @faster.size == @slower.size <= largest_field

// How much is left to find out. Doubts compare by `room` first, and then by `open_pairs`.
pub data Doubt { room: Int, open_pairs: Int }
Doubt is Ordered

pub data Outcome { heat: Heat, doubt: Doubt }

// Whether the sketch knows just what the evidence does.
pub spec fn Sketch.mirrors(self, evidence: Evidence) -> Bool {
  @faster.size == evidence.size and every swimmer in 0..evidence.size {
    every other in 0..largest_field {
      has_bit32(@faster[swimmer], other) == evidence.beats(other, swimmer)
        and has_bit32(@slower[swimmer], other) == evidence.beats(swimmer, other)
    }
  }
}

fn only(swimmer: Swimmer) -> Shoal {
  require 0 <= swimmer < largest_field
  claim every other in 0..largest_field { has_bit32(result, other) == (other == swimmer) }

  u32(1) << swimmer
}

fn shoal_where(size: Size, is_in: fn(Swimmer) -> Bool) -> Shoal {
  require size <= largest_field
  claim every swimmer in 0..largest_field {
    has_bit32(result, swimmer) == (swimmer < size and is_in(swimmer))
  }

  var shoal: Shoal = 0
  for swimmer in 0..size {
    if is_in(swimmer) { shoal |= only(swimmer) }
  }

  shoal
}

pub fn Sketch.new(evidence: Evidence, goal: Goal) -> Sketch {
  require evidence.size <= largest_field
  claim result.goal == goal and result.mirrors(evidence)

  size = evidence.size
  Sketch {
    goal,
    faster: List.filled_by(
      size,
      swimmer => shoal_where(size, other => evidence.beats(other, swimmer)),
    ),
    slower: List.filled_by(
      size,
      swimmer => shoal_where(size, other => evidence.beats(swimmer, other)),
    ),
  }
}

// Tries every way that the entrants could finish, and returns the one that leaves the most doubt.
pub fn Sketch.worst_outcome(self, entrants: [Swimmer]) -> Outcome {
  proved require @has_lineup(entrants)
  proved require any evidence: Evidence { @mirrors(evidence) }
  claim never panics except ["deep recursion"]
  claim @could_end(entrants, result.heat) and result.doubt == @after(result.heat).doubt()
  claim every heat: Heat {
    if @could_end(entrants, heat) { @after(heat).doubt() <= result.doubt }
  }

  prove every evidence: Evidence {
    if @mirrors(evidence) {
      any heat: Heat { @could_end(entrants, heat) }
    }
  } by {
    some_order_fits(self, evidence, entrants)
  }

  @finishes(entrants.sorted())
      .map(heat => Outcome { heat, doubt: @after(heat).doubt() })
      .max_by(outcome => outcome.doubt)
    else panic("some order always fits")
}

// Whether these are different swimmers, who are all in the sketch.
pub spec fn Sketch.has_lineup(self, entrants: [Swimmer]) -> Bool {
  every at, entrant in entrants {
    0 <= entrant < @faster.size and every earlier in 0..at { entrants[earlier] != entrant }
  }
}

// Whether the heat has just these entrants, and none finishes behind one that it's faster than.
spec fn Sketch.could_end(self, entrants: [Swimmer], heat: [Swimmer]) -> Bool {
  is_permutation(heat, entrants) and every earlier, winner in heat {
    0 <= winner < @faster.size
      and every later in earlier..heat.size { not has_bit32(@faster[winner], heat[later]) }
  }
}

// Every order of the entrants that doesn't go against what's known.
fn Sketch.finishes(self, entrants: [Swimmer]) -> List<Heat> {
  proved require @has_lineup(entrants)
  decreases entrants.size
  claim every heat in result { @could_end(entrants, heat) }
  claim every heat: Heat {
    if @could_end(entrants, heat) { result.has(heat) }
  }

  if entrants.is_empty() { return [[]] }
  var heats = List<Heat>()
  for at, winner in entrants {
    invariant every heat in heats { @could_end(entrants, heat) }
    invariant every heat: Heat {
      if @could_end(entrants, heat) and entrants[..at].has(heat[0]) { heats.has(heat) }
    }

    if entrants.any(rival => (@faster[winner] & only(rival)) != 0) { continue }
    others = entrants.filter(rival => rival != winner)
    proof winner_leads(self, entrants, winner, others)
    rests = @finishes(others)
    spec before = heats
    for done, rest in rests {
      invariant every heat in heats { @could_end(entrants, heat) }
      invariant every heat in before { heats.has(heat) }
      invariant every earlier in rests[..done] { heats.has([winner] + earlier) }

      heats.push([winner] + rest)
    }

    prove every heat: Heat {
      if @could_end(entrants, heat) and heat[0] == winner { heats.has(heat) }
    } by {
      prove heat == [winner] + heat[1..]
      prove @could_end(others, heat[1..])
      prove rests.has(heat[1..])
    }
  }

  heats
}

fn Sketch.after(self, heat: [Swimmer]) -> Sketch {
  claim result.goal == @goal
  claim every evidence: Evidence {
    if @mirrors(evidence) and evidence.after(heat) returns some(next) { result.mirrors(next) }
  } by {
    if evidence.after(heat) is some(next) { spreads_as_evidence_does(self, evidence, heat, next) }
  }

  Sketch {
    goal: @goal,
    faster: spread(heat, @faster, @slower),
    slower: spread(heat.reversed(), @slower, @faster),
  }
}

// Goes down the finishers, and tells each one and its followers of all who are now ahead of them.
fn spread(heat: [Swimmer], ahead: [Shoal], behind: [Shoal]) -> List<Shoal> {
  require ahead.size == behind.size <= largest_field
  require every finisher in heat { 0 <= finisher < ahead.size }
  claim result.size == ahead.size
  claim every swimmer in 0..ahead.size {
    every other in 0..largest_field {
      has_bit32(result[swimmer], other) == is_passed(heat, heat.size, ahead, behind, swimmer, other)
    }
  }

  var next: List<Shoal> = copy ahead, leaders: Shoal = 0
  for at, finisher in heat {
    invariant every other in 0..largest_field {
      has_bit32(leaders, other) == any earlier in 0..at { is_with(ahead, heat[earlier], other) }
    }

    invariant every swimmer in 0..ahead.size {
      every other in 0..largest_field {
        has_bit32(next[swimmer], other) == is_passed(heat, at, ahead, behind, swimmer, other)
      }
    }

    followers = behind[finisher] | only(finisher)
    for swimmer in 0..next.size {
      if (followers & only(swimmer)) != 0 { next[swimmer] |= leaders }
    }

    leaders |= ahead[finisher] | only(finisher)
  }

  next
}

// Whether `other` is the finisher, or is in its shoal.
spec fn is_with(shoals: [Shoal], finisher: Swimmer, other: Swimmer) -> Bool {
  0 <= finisher < shoals.size
    and 0 <= other < largest_field
    and (other == finisher or has_bit32(shoals[finisher], other))
}

// Whether `other` is ahead of the swimmer, once the heat's first `count` finishers are in.
spec fn is_passed(
  heat: [Swimmer],
  count: Int,
  ahead: [Shoal],
  behind: [Shoal],
  swimmer: Swimmer,
  other: Swimmer,
) -> Bool {
  require count <= heat.size, 0 <= swimmer < ahead.size, 0 <= other < largest_field

  has_bit32(ahead[swimmer], other) or any later in 0..count {
    is_with(behind, heat[later], swimmer)
      and any earlier in 0..later { is_with(ahead, heat[earlier], other) }
  }
}

fn Sketch.doubt(self) -> Doubt {
  claim every evidence: Evidence {
    if @mirrors(evidence) {
      result.room == total_room(evidence, @goal)
        and result.open_pairs == evidence.size * (evidence.size - 1) / 2 - known_pairs(evidence)
    }
  } by {
    counts_as_evidence_does(self, evidence)
    sum_same(
      range_list(0, evidence.size),
      swimmer => @room_for(swimmer),
      swimmer => room_of(evidence, @goal, swimmer),
    )
    prove @faster.map(shoal => shoal.count_ones())
      == range_list(0, evidence.size).map(swimmer => evidence.count_faster(swimmer))
  }

  size = @faster.size
  Doubt {
    room: everyone(size).sum(swimmer => @room_for(swimmer)),
    open_pairs: size * (size - 1) / 2 - @faster.sum(shoal => shoal.count_ones()),
  }
}

// How far a swimmer is from being ruled out. The total over the field is at its least just when the
// goal is settled, so the result with the most room never ends a round that could go on.
fn Sketch.room_for(self, swimmer: Swimmer) -> Int {
  require 0 <= swimmer < @faster.size
  claim never panics
  claim 0 <= result <= largest_field * largest_field
  claim every evidence: Evidence {
    if @mirrors(evidence) { result == room_of(evidence, @goal, swimmer) }
  } by {
    counts_as_evidence_does(self, evidence)
  }

  faster = @faster[swimmer].count_ones()
  slower = @slower[swimmer].count_ones()
  majority = @faster.size / 2 + 1
  match @goal {
    :podium => max(3 - faster, 0)
    :middle => max(majority - faster, 0) * max(majority - slower, 0)
  }
}
