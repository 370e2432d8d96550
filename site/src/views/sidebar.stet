// What the round asks for, how it's going, and the heats so far.
import browser
import ../announcing
import ../controls
import ../debrief
import ../regatta
import ../rules/goal { contenders }
import ../showing
import ../wording
import ./heat_mark { HeatMark }
import ./pace { PaceChart }

pub view Brief() {
  live round = regatta.round

  <section class="brief panel">
    <h2>{@round.title}</h2>
    if showing.mode is not :debrief(_) { <p>{wording.mission(@round)}</p> }
    <dl>
      <div><dt>"Heats"</dt><dd id="heats">"{regatta.game.evidence.heats.size}"</dd></div>
      if regatta.game.false_calls > 0 {
        <div class="penalty">
          <dt>"False calls"</dt><dd id="false-calls">"{regatta.game.false_calls}"</dd>
        </div>
      }
      <div><dt>"Par"</dt><dd id="par">"{@round.par}"</dd></div>
      <div>
        <dt>"Still in it"</dt>
        <dd id="contenders">"{contenders(regatta.game.evidence, @round.goal).size}"</dd>
      </div>
    </dl>
    if showing.mode is :debrief(step) {
      <PaceChart step={step.number}/>
    } else {
      <button class="announce" disabled={not announcing.can_begin} on.click={announcing.begin()}>
        "Name the {@round.goal.name}"
      </button>
    }
  </section>
}

pub view Results() {
  <section class="results panel">
    if showing.mode is :debrief(step) {
      <DebriefedHeats step={step.number}/>
    } else {
      <HeatsSoFar/>
    }
  </section>
}

// All of the round's heats, each of which leads to the step just before it.
view DebriefedHeats(step: Int) {
  // Only the list moves, since scrolling the page would take the controls from under the pointer.
  task show_next_heat {
    restart on step

    await next_draw()
    list = document.query_selector(".from-top") else return
    row = document.query_selector(".from-top li:nth-child({min(step + 1, debrief.heats.size)})")
      else return
    (frame, box) = (list.get_bounding_client_rect(), row.get_bounding_client_rect())
    list.scroll_top += min(box.top - frame.top, max(box.bottom - frame.bottom, 0.0))
  }

  <header><h2>"Results"</h2></header>
  <p class="caveat">"Luck can play a part in a cost or a saving too."</p>
  <div class="scroller from-top">
    <ol>
      for number, heat in debrief.heats key number {
        <li class.later={number > step}>
          <button
            class="plain"
            aria-current={if number == step { "step" } else { "false" }}
            on.click={debrief.go_to(number)}
          >
            <span class="finish">{wording.finish(heat, regatta.names)}</span>
            <HeatMark step={number}/>
          </button>
        </li>
      }
    </ol>
  </div>
}

view HeatsSoFar() {
  live heats = regatta.game.evidence.heats

  <header>
    <h2>"Results"</h2>
    <button
      class="ghost small"
      disabled={not controls.can_start_over}
      on.click={controls.start_over()}
    >
      "Start over"
    </button>
  </header>
  if @heats.is_empty() {
    <p>"There's no stopwatch. The finishing order of each heat is all that you'll ever get."</p>
    <p>
      "And the Current is against you. It picks whichever result helps you least, so long as it fits all the earlier ones."
    </p>
    <p>"Guessing won't work. Announce your answer when you can prove it."</p>
  }
  <div class="scroller">
    <ol>
      for number, heat in @heats key number {
        <li>
          <span class="finish">{wording.finish(heat, regatta.names)}</span>
          if showing.mode is :practice(_, played) and played.arranged.has(number) {
            " " <span class="arranged">"arranged"</span>
          }
        </li>
      }
    </ol>
  </div>
}
