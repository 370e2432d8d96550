// The top of the page, where heats are run and announcements are made.
import ../announcing
import ../coaching
import ../controls
import ../debrief
import ../keys
import ../practice
import ../progress
import ../regatta
import ../wording
import ./course { Course }
import ./pearls { Pearls }
import ./podium { Podium }
import ./sight
import ./step { NextHeats, StepControls }

live message: Text = if regatta.game.is_won() and not practice.arranged.is_empty() {
  wording.arranged_victory(regatta.game, practice.arranged.size)
} else if regatta.game.is_won() and practice.is_on {
  wording.practice_victory(regatta.game, progress.game)
} else if regatta.game.is_won() {
  wording.victory(regatta.game)
} else if announcing.is_open {
  wording.announcing_prompt(regatta.round, announcing.steps)
} else if regatta.is_racing {
  "They're off!"
} else if not regatta.notice.is_empty() {
  regatta.notice
} else {
  wording.lineup_prompt(regatta.game, regatta.picks)
}

pub view Stage() {
  <section
    id="stage"
    class="stage panel"
    class.pinned={debrief.step is not none}
    class.loose={sight.is_stage_loose}
    class.practice={practice.is_on}
    aria-label={if debrief.is_shown { "Debrief" } else { "The course" }}
    tabindex="-1"
    on.keydown.enter={keys.confirm(event)}
  >
    if debrief.shown_step is some(step) {
      <NextHeats step={step}/>
      <StepControls step={step}/>
    } else {
      if regatta.game.is_won() or announcing.is_open { <Podium/> } else { <Course/> }
      <Bar/>
      if practice.is_on { <PracticeLabel/> }
    }
  </section>
}

view Bar() {
  <div class="bar">
    if regatta.game.is_won() and not practice.is_on { <Pearls count={regatta.game.pearls()}/> }
    <p id="message" role="status">{@message}</p>
    if announcing.is_open {
      <AnnouncingButtons/>
    } else if regatta.game.is_won() and practice.is_on {
      <button class="primary" on.click={controls.start_over()}>"Play again"</button>
    } else if regatta.game.is_won() {
      <VictoryButtons/>
    } else {
      <HeatButtons/>
    }
  </div>
}

view PracticeLabel() {
  step = debrief.step else return

  <div class="practice-label">
    <p id="practice">
      <b>"Practice"</b>
      " from step {step}"
      <span class="aside">". It isn't saved, and earns no pearls."</span>
    </p>
    <button class="small" on.click={controls.leave_practice()}>"Leave practice"</button>
  </div>
}

view HeatButtons() {
  <button class="ghost" disabled={regatta.is_racing} on.click={coaching.ask()}>"Coach"</button>
  <button class="ghost" disabled={regatta.picks.is_empty()} on.click={regatta.clear_picks()}>
    "Clear"
  </button>
  if practice.is_on {
    <button
      class="arrange"
      disabled={not regatta.can_race}
      on.click={regatta.swim(is_arranged: true)}
    >
      "Swim in this order"
    </button>
  }
  <button class="primary" disabled={not regatta.can_race} on.click={regatta.swim()}>"Swim!"</button>
}

view AnnouncingButtons() {
  <button class="ghost" on.click={announcing.cancel()}>"Not yet"</button>
  <button
    class="primary golden"
    disabled={not announcing.is_ready}
    on.click={announcing.announce()}
  >
    "Announce!"
  </button>
}

view VictoryButtons() {
  <button class="ghost" on.click={debrief.open()}>"Debrief"</button>
  <button class="ghost" on.click={controls.start_over()}>"Play again"</button>
  if regatta.round.next() is some(next) {
    <button class="primary" on.click={controls.go_to(next)}>"Next round"</button>
  }
}
