// Asking the coach, who fills the lanes with a good heat.
import ./progress
import ./question
import ./regatta
import ./rules/coach { suggest }

// The claim in app.stet about when the coach speaks looks for a call of this.
fn was_asked() -> Bool {
  claim result == progress.game.is_coached

  progress.game.is_coached
}

pub action ask() {
  skip if running

  // A practice is of a round that's already won, so there the coach can give nothing away.
  if not was_asked() and not progress.is_won() {
    agreed = await question.ask(
      "Ask the coach?",
      detail: "The coach will pick a heat whenever you ask, but this attempt will earn two pearls at most.",
      accept: "Yes, coach me",
      decline: "No, thanks",
    ) else return
    if not progress.record(:coach_asked, agreed) { return }
  }

  if suggest(regatta.game.evidence, progress.round) is some(lineup) {
    regatta.propose(lineup, "The coach would race these.")
  } else {
    regatta.propose(
      [],
      "The coach says that you have enough to name the {progress.round.goal.name}.",
    )
  }
}
