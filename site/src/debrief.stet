// Looking back over a won round, a heat at a time. Nothing here is saved.
import worker
import ./progress
import ./rules/coach { suggest }
import ./rules/evidence { Heat }
import ./rules/pace { pace_of }
import ./rules/ranking { Swimmer }
import ./showing

// There's one for each step, which is none until it has been worked out.
pub var paces: List<Int?> = []

pub live heats: List<Heat> = progress.game.evidence.heats

// The heat that was run next, if there was one.
pub live next_heat: Heat = if showing.mode is :debrief(step) {
  @heats.get(step.number) else []
} else {
  []
}

// This is empty if the answer was already proved. Only a win has a debrief, but the claim in
// app.stet about when the coach speaks needs `is_won` to be called, here and in `find_paces`.
pub live coach_heat: List<Swimmer> = if showing.mode is :debrief(step) and progress.is_won() {
  suggest(step.game.evidence, step.game.round) else []
} else {
  []
}

// A long round's paces take many seconds, so they're found off the page's thread. That goes on
// during a practice.
task find_paces {
  run while showing.mode is not :real

  if not progress.is_won() { panic("only a win has a debrief") }
  won = copy progress.game
  while most_wanted() is some(step) {
    found = await worker.run(() => pace_of(won.rewound(step).evidence, won.round))

    // If the worker can't be loaded, the page does the work itself, with pauses to answer in.
    if found is none { await sleep(100ms) }
    @paces[step] = found else pace_of(won.rewound(step).evidence, won.round)
  }
}

// The first step with no pace yet, from the one that's shown onward, and then from the start.
fn most_wanted() -> Int? {
  from = match showing.mode {
    :real => return none
    :debrief(step) | :practice(step, _) => step.number
  }

  @paces[from..].find(none).map(offset => from + offset) else @paces.find(none)
}

// How much the heat after this step raised the pace, once that's known.
pub fn rise_after(step: Int) -> Int? { (try try @paces.get(step + 1)) - (try @paces[step]) }

pub fn open() {
  if showing.mode is not :real or not progress.game.is_won() { return }
  showing.show_step(0)
  @paces = List.filled(@heats.size + 1, none)
}

pub fn go_to(target: Int) {
  if showing.mode is :debrief(step) and target != step.number and 0 <= target <= @heats.size {
    showing.show_step(target)
  }
}

pub fn move_by(steps: Int) {
  if showing.mode is :debrief(step) { go_to(step.number + steps) }
}
