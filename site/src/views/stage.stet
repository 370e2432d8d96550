// The top of the page, where heats are run.
import ../regatta
import ../wording
import ./course { Course }

live message: Text = if regatta.is_racing {
  "They're off!"
} else if not regatta.notice.is_empty() {
  regatta.notice
} else {
  wording.lineup_prompt(regatta.game, regatta.picks)
}

pub view Stage() {
  <section class="stage panel" aria-label="The course">
    <Course/>
    <div class="bar">
      <p id="message" role="status">{@message}</p>
      <button class="ghost" disabled={regatta.picks.is_empty()} on.click={regatta.clear_picks()}>
        "Clear"
      </button>
      <button class="primary" disabled={not regatta.can_race} on.click={regatta.swim()}>
        "Swim!"
      </button>
    </div>
  </section>
}
