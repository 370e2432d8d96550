import ./rules/game { Move }
import ./rules/wins { sorting_heats }

const names: List<Text> = ["Al", "Bo", "Cy", "Di", "Ed", "Flo", "Gus", "Hal", "Ivy"]

expect [0, 1, 2, 3, 10, 11, 12, 20, 21, 22].map(place => ordinal(place)).join(" ")
  == "1st 2nd 3rd 4th 11th 12th 13th 21st 22nd 23rd"

expect roll_call([1], names) == "Bo"
expect roll_call([2, 0, 1], names) == "Al, Bo and Cy"
expect roll_call([0, 1, 2, 3, 4, 5], names) == "Al, Bo, Cy, Di and 2 others"

test "the commentary names only those whom this heat ruled out" {
  before = Game.replay(:kelp_cup, [:heat([0, 1, 2, 3])])
  after = before.evidence.after([4, 0]) else panic("it's allowed")
  expect commentary(before, after, names) == "Ed wins heat 2. Cy is off the podium."
  quiet = before.evidence.after([0, 4]) else panic("it's allowed")
  expect commentary(before, quiet, names) == "Al wins heat 2. Nobody new is off the podium."
}

test "the player is warned of a heat that can't tell them anything" {
  game = Game.replay(:kelp_cup, [:heat([0, 1]), :heat([1, 2])])
  expect lineup_prompt(game, [2, 0]) == "The diagram already shows how this heat would end."
  expect lineup_prompt(game, [2, 0, 3]) == "There's room for 2 more."
}

expect clash(0, 2, names) == "They can't finish in this order: Al must be faster than Cy."

test "an objection is about the first place that's contradicted" {
  game = Game.replay(:kelp_cup, [:heat([0, 1])])
  expect objection(game, [0, 1, 2], Ranking.by([0, 3, 2, 1]), names)
    == "This ranking fits every heat that you've run, and it has Di 2nd, with Bo 4th."
}

test "a victory counts false calls against par" {
  expect victory(Game.replay(:rock_pool, sorting_heats)) == "Proved in 3 heats. That's 1 under par."
  slips: List<Move> = [:announcement([0]), :announcement([1]), :coach_asked]
  expect victory(Game.replay(:rock_pool, sorting_heats + slips))
    == "Proved in 3 heats and 2 false calls. That's 1 over par, with coaching."
}

test "a dossier names the place of a swimmer who has only one left" {
  game = Game.replay(:rock_pool, sorting_heats)
  expect dossier(game, 4, names) == "Ed must be 5th."
}

test "a dossier gives a swimmer's span, or those who rule it out" {
  game = Game.replay(:rock_pool, sorting_heats[..2])
  expect dossier(game, 8, names) == "Ivy hasn't raced, and could finish anywhere."
  expect dossier(game, 2, names) == "Cy could be anywhere from 3rd to 5th."
  expect dossier(game, 5, names)
    == "Flo is out of the middle: Al, Bo, Cy, Di and Ed must be faster."
  expect dossier(game, 1, names)
    == "Bo is out of the middle: Cy, Di, Ed, Flo and Gus must be slower."
}

test "a practice's score is set against the real one, and each counts its own false calls" {
  clean = Game.replay(:rock_pool, sorting_heats)
  slipped = Game.replay(:rock_pool, sorting_heats + [:announcement([0]), :announcement([1])])
  expect practice_victory(clean, slipped)
    == "Practice won in 3 heats. That's 1 under par, and 2 better than your real score of 5."
  expect practice_victory(slipped, clean)
    == "Practice won in 3 heats and 2 false calls. That's 1 over par, and 2 worse than your real score of 3."
  expect practice_victory(clean, clean).ends_with("and the same as your real score of 3.")
}
