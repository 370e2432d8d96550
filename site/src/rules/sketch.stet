// A quick copy of the evidence, for weighing thousands of heats that might be run. Nothing here is
// trusted: it only helps to choose among results, and the real evidence checks the choice.
import ./evidence { Evidence, Heat }
import ./goal { Goal }
import ./ranking { Swimmer, everyone }

// A set of swimmers, with a bit for each.
type Shoal = u32

pub type Sketch { goal: Goal, faster: List<Shoal>, slower: List<Shoal> }

// How much is left to find out. Doubts compare by `room` first, and then by `open_pairs`.
pub data Doubt { room: Int, open_pairs: Int }
Doubt is Ordered

pub data Outcome { heat: Heat, doubt: Doubt }

fn only(swimmer: Swimmer) -> Shoal { u32(1) << swimmer }

fn shoal_where(size: Size, is_in: fn(Swimmer) -> Bool) -> Shoal {
  var shoal: Shoal = 0
  for swimmer in 0..size {
    if is_in(swimmer) { shoal |= only(swimmer) }
  }

  shoal
}

pub fn Sketch.new(evidence: Evidence, goal: Goal) -> Sketch {
  size = evidence.size
  Sketch {
    goal,
    faster: List.filled_by(
      size,
      swimmer => shoal_where(size, other => evidence.beats(other, swimmer)),
    ),
    slower: List.filled_by(
      size,
      swimmer => shoal_where(size, other => evidence.beats(swimmer, other)),
    ),
  }
}

// Tries every way that the entrants could finish, and returns the one that leaves the most doubt.
pub fn Sketch.worst_outcome(self, entrants: [Swimmer]) -> Outcome {
  @finishes(entrants.sorted())
      .map(heat => Outcome { heat, doubt: @after(heat).doubt() })
      .max_by(outcome => outcome.doubt)
    else panic("some order always fits")
}

// Every order of the entrants that doesn't go against what's known.
fn Sketch.finishes(self, entrants: [Swimmer]) -> List<Heat> {
  if entrants.is_empty() { return [[]] }
  var heats = List<Heat>()
  for winner in entrants {
    if entrants.any(rival => (@faster[winner] & only(rival)) != 0) { continue }
    for rest in @finishes(entrants.filter(rival => rival != winner)) { heats.push([winner] + rest) }
  }

  heats
}

fn Sketch.after(self, heat: [Swimmer]) -> Sketch {
  Sketch {
    goal: @goal,
    faster: spread(heat, @faster, @slower),
    slower: spread(heat.reversed(), @slower, @faster),
  }
}

// Goes down the finishers, and tells each one and its followers of all who are now ahead of them.
fn spread(heat: [Swimmer], ahead: [Shoal], behind: [Shoal]) -> List<Shoal> {
  var next: List<Shoal> = copy ahead, leaders: Shoal = 0
  for finisher in heat {
    followers = behind[finisher] | only(finisher)
    for swimmer in 0..next.size {
      if (followers & only(swimmer)) != 0 { next[swimmer] |= leaders }
    }

    leaders |= ahead[finisher] | only(finisher)
  }

  next
}

fn Sketch.doubt(self) -> Doubt {
  size = @faster.size
  Doubt {
    room: everyone(size).sum(swimmer => @room_for(swimmer)),
    open_pairs: size * (size - 1) / 2 - @faster.sum(shoal => shoal.count_ones()),
  }
}

// How far a swimmer is from being ruled out. The total over the field is at its least just when the
// goal is settled, so the result with the most room never ends a round that could go on.
fn Sketch.room_for(self, swimmer: Swimmer) -> Int {
  faster = @faster[swimmer].count_ones()
  slower = @slower[swimmer].count_ones()
  majority = @faster.size / 2 + 1
  match @goal {
    :podium => max(3 - faster, 0)
    :middle => max(majority - faster, 0) * max(majority - slower, 0)
  }
}
