// What takes the place of the course and its buttons in a debrief.
import icons { Icon }
import ../controls
import ../debrief
import ../regatta
import ../rules/ranking { Swimmer }
import ../showing
import ./heat_mark { HeatMark }
import ./portrait { Portrait }

pub view NextHeats(step: Int) {
  <div class="next-heats">
    <div id="ran-next" class="next-heat">
      if debrief.next_heat.is_empty() {
        <p>"You ran no more heats, and named the {regatta.round.goal.name}."</p>
      } else {
        <p>
          <span class="ring ran"></span>"You ran next, as heat {step + 1}"<HeatMark step={step}/>
        </p>
        <Lineup swimmers={debrief.next_heat}/>
      }
    </div>
    <div id="coach-next" class="next-heat">
      if debrief.coach_heat.is_empty() {
        <p>"The answer was already proved."</p>
      } else {
        <p><span class="ring advised"></span>"The coach would have picked"</p>
        <Lineup swimmers={debrief.coach_heat}/>
      }
    </div>
  </div>
}

view Lineup(swimmers: [Swimmer]) {
  <ul>
    for swimmer in swimmers {
      <li>
        <Portrait creature={regatta.cast[swimmer]}/>
        <span class="name">{regatta.names[swimmer]}</span>
      </li>
    }
  </ul>
}

pub view StepControls(step: Int) {
  <div class="step-controls">
    <div class="stepper">
      <button
        class="icon"
        aria-label="Previous step"
        disabled={step == 0}
        on.click={debrief.move_by(-1)}
      >
        <Icon name={icons.chevron_left}/>
      </button>
      <p role="status">
        <b id="step">"Step {step} of {debrief.heats.size}"</b>
        " · Pace "
        <b id="pace">
          if debrief.paces[step] is some(pace) { "{pace}" } else { "…" }
        </b>
      </p>
      <button
        class="icon"
        aria-label="Next step"
        disabled={step == debrief.heats.size}
        on.click={debrief.move_by(1)}
      >
        <Icon name={icons.chevron_right}/>
      </button>
    </div>
    <button class="ghost" on.click={showing.show_real()}>"Close debrief"</button>
    <button class="primary" on.click={controls.begin_practice()}>"Try from here"</button>
  </div>
}
