// The sentences that the page works out from the evidence. `names` has a name for each swimmer.
import ./rules/evidence { Evidence }
import ./rules/game { Game }
import ./rules/goal { Goal, contenders, is_ruled_out, span_of }
import ./rules/ranking { Ranking, Swimmer, everyone }
import ./rules/round { Round }

// Places are counted from 0, so place 0 is "1st".
pub fn ordinal(place: Int) -> Text {
  number = place + 1
  suffix = match number % 10 {
    _ if number / 10 == 1 => "th"
    1 => "st"
    2 => "nd"
    3 => "rd"
    else => "th"
  }

  "{number}{suffix}"
}

// Names a few swimmers, and counts the rest if there are many.
fn roll_call(swimmers: [Swimmer], names: [Text]) -> Text {
  listed = swimmers.map(swimmer => names[swimmer]).sorted()
  if listed.size > 5 {
    return "{listed[..4].join(", ")} and {listed.size - 4} others"
  }

  if listed.size < 2 { return listed.join("") }
  "{listed[..listed.size - 1].join(", ")} and {listed[listed.size - 1]}"
}

table out_of(goal: Goal) -> Str {
  :podium => "off the podium"
  :middle => "out of the middle"
}

pub fn mission(round: Round) -> Text {
  half = round.size / 2
  match round.goal {
    :podium => "Find the three fastest of {round.size}, in order, racing {round.lanes} at a time."
    :middle => "Find the middle one of {round.size}, with {half} faster and {half} slower, racing {round.lanes} at a time."
  }
}

// Tells what a heat changed.
pub fn commentary(before: Game, after: Evidence, names: [Text]) -> Text {
  heat = after.heats.last() else panic("a heat has just been run")
  goal = before.round.goal
  left = contenders(after, goal)
  dropped = contenders(before.evidence, goal).filter(swimmer => not left.has(swimmer))
  news = match dropped.size {
    0 => "Nobody new is {out_of(goal)}."
    1 => "{roll_call(dropped, names)} is {out_of(goal)}."
    else => "{roll_call(dropped, names)} are {out_of(goal)}."
  }

  "{names[heat[0]]} wins heat {after.heats.size}. {news}"
}

// Tells the player what to do next, while a heat is being picked.
pub fn lineup_prompt(game: Game, picks: [Swimmer]) -> Text {
  lanes = game.round.lanes
  free = lanes - picks.size
  if picks.is_empty() {
    return "Pick up to {lanes} swimmers below for heat {game.evidence.heats.size + 1}."
  }

  if picks.size == 1 { return "It takes at least two to race." }
  if is_foregone(game.evidence, picks) {
    return "The diagram already shows how this heat would end."
  }

  if free == 0 { "The lanes are full. Send them off!" } else { "There's room for {free} more." }
}

fn is_foregone(evidence: Evidence, picks: [Swimmer]) -> Bool {
  picks.all(a => picks.all(b => a == b or evidence.beats(a, b) or evidence.beats(b, a)))
}

// Says why an arranged heat was refused.
pub fn clash(faster: Swimmer, slower: Swimmer, names: [Text]) -> Text {
  "They can't finish in this order: {names[faster]} must be faster than {names[slower]}."
}

pub fn finish(heat: [Swimmer], names: [Text]) -> Text {
  heat.map(swimmer => names[swimmer]).join(" › ")
}

pub fn announcing_prompt(round: Round, places: [Swimmer?]) -> Text {
  at = places.find(none) else return "It only counts if no other answer fits the results."
  "Who must be {ordinal(round.goal.first_place(round.size) + at)}? Pick them below."
}

// Points out where a ranking contradicts an announcement.
pub fn objection(game: Game, named: [Swimmer], ranking: Ranking, names: [Text]) -> Text {
  first = game.round.goal.first_place(game.round.size)
  order = ranking.order()
  at = everyone(named.size).first_where(at => order[first + at] != named[at])
    else panic("the ranking contradicts the announcement")
  (called, place) = (named[at], first + at)
  opening = if game.evidence.heats.is_empty() {
    "With no heats run, this ranking is as good as any"
  } else {
    "This ranking fits every heat that you've run"
  }

  "{opening}, and it has {names[order[place]]} {ordinal(place)}, with {names[called]} {ordinal(ranking.places[called])}."
}

pub fn victory(game: Game) -> Text {
  "Proved in {tally(game)}. That's {against_par(game)}{if game.is_coached { ", with coaching" } else { "" }}."
}

pub fn practice_victory(practice: Game, real: Game) -> Text {
  over = practice.score() - real.score()
  against_real = if over == 0 {
    "the same as"
  } else if over < 0 {
    "{-over} better than"
  } else {
    "{over} worse than"
  }

  "Practice won in {tally(practice)}. That's {against_par(practice)}, and {against_real} your real score of {real.score()}."
}

// A win with an arranged heat isn't a fair score, so it's compared with nothing.
pub fn arranged_victory(practice: Game, arranged_count: Int) -> Text {
  "Practice won in {tally(practice)}, with {arranged_count} arranged."
}

fn tally(game: Game) -> Text {
  heats = game.evidence.heats.size.with_noun("heat", "heats")
  calls = if game.false_calls == 0 {
    ""
  } else {
    " and {game.false_calls.with_noun("false call", "false calls")}"
  }

  "{heats}{calls}"
}

fn against_par(game: Game) -> Text {
  over = game.score() - game.round.par
  if over == 0 { "par" } else if over < 0 { "{-over} under par" } else { "{over} over par" }
}

// Says where a swimmer could finish, and why it's ruled out if it is.
pub fn dossier(game: Game, swimmer: Swimmer, names: [Text]) -> Text {
  evidence = game.evidence
  goal = game.round.goal
  name = names[swimmer]
  span = span_of(evidence, swimmer)
  if not evidence.has_raced(swimmer) { return "{name} hasn't raced, and could finish anywhere." }
  if not is_ruled_out(evidence, goal, swimmer) {
    if span.best == span.worst { return "{name} must be {ordinal(span.best)}." }
    return "{name} could be anywhere from {ordinal(span.best)} to {ordinal(span.worst)}."
  }

  is_too_slow = span.best > goal.first_place(evidence.size)
  reasons = everyone(evidence.size).filter(other => if is_too_slow {
    evidence.beats(other, swimmer)
  } else {
    evidence.beats(swimmer, other)
  })

  "{name} is {out_of(goal)}: {roll_call(reasons, names)} must be {if is_too_slow { "faster" } else { "slower" }}."
}
