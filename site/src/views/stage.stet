// The top of the page, where heats are run and announcements are made.
import ../announcing
import ../coaching
import ../controls
import ../debrief
import ../keys
import ../progress
import ../regatta
import ../rules/practice_game { PracticeGame }
import ../showing
import ../wording
import ./course { Course }
import ./pearls { Pearls }
import ./podium { Podium }
import ./sight
import ./step { NextHeats, StepControls }

// How far the real attempt or the practice has got. The message and the buttons both follow this.
type Phase = picking | racing | announcing | real_win | practice_win(PracticeGame)

live phase: Phase = match showing.mode {
  :real if regatta.game.is_won() => :real_win
  :practice(_, played) if regatta.game.is_won() => :practice_win(played)
  _ if announcing.is_open => :announcing
  _ if regatta.is_racing => :racing
  else => :picking
}

live message: Text = match @phase {
  :picking if regatta.remark.is_empty() => wording.lineup_prompt(regatta.game, regatta.picks)
  :picking => regatta.remark
  :racing => "They're off!"
  :announcing => wording.announcing_prompt(regatta.round, announcing.places)
  :real_win => wording.victory(regatta.game)
  :practice_win(played) if played.arranged.is_empty() =>
    wording.practice_victory(played.game, progress.game)
  :practice_win(played) => wording.arranged_victory(played.game, played.arranged.size)
}

pub view Stage() {
  <section
    id="stage"
    class="stage panel"
    class.pinned={showing.mode is not :real}
    class.loose={sight.is_stage_loose}
    class.practice={showing.mode is :practice(_, _)}
    aria-label={if showing.mode is :debrief(_) { "Debrief" } else { "The course" }}
    tabindex="-1"
    on.keydown.enter={keys.confirm(event)}
  >
    if showing.mode is :debrief(step) {
      <NextHeats step={step.number}/>
      <StepControls step={step.number}/>
    } else {
      if @phase is :picking | :racing { <Course/> } else { <Podium/> }
      <Bar/>
      if showing.mode is :practice(step, _) { <PracticeLabel step={step.number}/> }
    }
  </section>
}

view Bar() {
  <div class="bar">
    if @phase is :real_win { <Pearls count={regatta.game.pearls()}/> }
    <p id="message" role="status">{@message}</p>
    match @phase {
      :picking | :racing => <HeatButtons/>
      :announcing => <AnnouncingButtons/>
      :real_win => <VictoryButtons/>
      :practice_win(_) => <button class="primary" on.click={controls.start_over()}>
        "Play again"
      </button>
    }
  </div>
}

view PracticeLabel(step: Int) {
  <div class="practice-label">
    <p id="practice">
      <b>"Practice"</b>
      " from step {step}"
      <span class="aside">". It isn't saved, and earns no pearls."</span>
    </p>
    <button class="small" on.click={controls.leave_practice()}>"Leave practice"</button>
  </div>
}

view HeatButtons() {
  <button class="ghost" disabled={regatta.is_racing} on.click={coaching.ask()}>"Coach"</button>
  <button class="ghost" disabled={regatta.picks.is_empty()} on.click={regatta.clear_picks()}>
    "Clear"
  </button>
  if showing.mode is :practice(_, _) {
    <button class="arrange" disabled={not regatta.can_race} on.click={regatta.swim_in_order()}>
      "Swim in this order"
    </button>
  }
  <button class="primary" disabled={not regatta.can_race} on.click={regatta.swim()}>"Swim!"</button>
}

view AnnouncingButtons() {
  <button class="ghost" on.click={announcing.cancel()}>"Not yet"</button>
  <button
    class="primary golden"
    disabled={not announcing.is_ready}
    on.click={announcing.announce()}
  >
    "Announce!"
  </button>
}

view VictoryButtons() {
  <button class="ghost" on.click={debrief.open()}>"Debrief"</button>
  <button class="ghost" on.click={controls.start_over()}>"Play again"</button>
  if regatta.round.next() is some(next) {
    <button class="primary" on.click={controls.go_to(next)}>"Next round"</button>
  }
}
