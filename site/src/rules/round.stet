// The rounds of the regatta.
import json { Json }
import ./goal { Goal, is_playable }
import ./sketch { largest_field }

// Two dozen swimmers have no single middle one, so the middle rounds have odd fields. Par is the
// number of heats that the coach needs.
pub table Round | title: Str        | goal: Goal | size: Size | lanes: Size | par: Int {
  kelp_cup      | "The Kelp Cup"    | :podium    | 24         | 5           | 7
  narrows       | "The Narrows"     | :podium    | 24         | 4           | 10
  needle        | "The Needle"      | :podium    | 24         | 3           | 15
  rock_pool     | "The Rock Pool"   | :middle    | 9          | 4           | 4
  half_tide     | "Half Tide"       | :middle    | 15         | 4           | 8
  deep_middle   | "The Deep Middle" | :middle    | 23         | 5           | 10
}

Round is Json

claim every round: Round { is_playable(round.goal, round.size) }

// A heat can always be filled, and the Current can keep track of the whole field.
claim every round: Round { 2 <= round.lanes <= round.size <= largest_field }

pub fn Round.next(self) -> Round? { Round.all.get(Int(self) + 1) }
