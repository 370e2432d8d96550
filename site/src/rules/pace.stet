// How many heats a round would take in all, if the coach took it over.
import ./coach { suggest }
import ./current { decide }
import ./evidence { Evidence }
import ./goal { has_proved_answer }
import ./round { Round }

// The heats run so far, plus those that the coach would need from here against the Current.
pub fn pace_of(evidence: Evidence, round: Round) -> Int {
  require evidence.size == round.size
  claim result >= evidence.heats.size
  claim (result == evidence.heats.size) == has_proved_answer(evidence, round.goal)

  // A practice that follows the coach from here has a proved answer when it has run this many
  // heats, and no sooner. It never has to run more.
  claim every practice: List<Evidence> {
    if follows_the_coach(practice, round) and practice[0] == evidence {
      last = practice[practice.size - 1]
      last.heats.size <= result
        and has_proved_answer(last, round.goal) == (last.heats.size == result)
    }
  } by {
    if practice.size > 1 { prove follows_the_coach(practice[1..], round) }
  }

  lineup = suggest(evidence, round) else return evidence.heats.size
  next = evidence.after(decide(evidence, round.goal, lineup))
    else panic("the Current goes against no earlier heat")
  pace_of(next, round)
}

// `practice` has the evidence where a practice began, and then after each of its heats.
spec fn follows_the_coach(practice: [Evidence], round: Round) -> Bool {
  practice.size > 0
    and every at in 1..practice.size { is_coached_heat(practice[at - 1], practice[at], round) }
}

// Whether `after` is `before` with one more heat, which the coach picked and the Current decided.
spec fn is_coached_heat(before: Evidence, after: Evidence, round: Round) -> Bool {
  before.size == round.size
    and suggest(before, round) is some(lineup)
    and before.after(decide(before, round.goal, lineup)) == after
}
