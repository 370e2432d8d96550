// The answer to a premature announcement: a whole ranking, which can be checked against each heat.
import widgets/dialog
import ../announcing { Rebuttal }
import ../regatta
import ../showing
import ../wording { ordinal }
import ./portrait { Portrait }

pub view RebuttalDialog(rebuttal: Rebuttal) {
  var checked: Int? = none
  live heats = regatta.game.evidence.heats
  live spotlit: List<Int> = if @checked is some(number) { @heats.get(number) else [] } else { [] }
  live first = regatta.round.goal.first_place(regatta.round.size)

  <dialog.AlertDialog class="rebuttal" aria-label="Not so fast" on.close={announcing.cancel()}>
    if showing.mode is :practice(_, _) { <span class="practice-tag">"Practice"</span> }
    <h2 tabindex="-1" autofocus>"Not so fast!"</h2>
    <p id="objection">
      {wording.objection(regatta.game, rebuttal.named, rebuttal.ranking, regatta.names)}
    </p>
    <ol class="ranking" class.checking={@checked is not none}>
      for place, swimmer in rebuttal.ranking.order() key swimmer {
        called = rebuttal.named.find(swimmer).map(at => @first + at)
        <li
          class.wanted={@first <= place < @first + rebuttal.named.size}
          class.wrong={called is some(said) and said != place}
          class.spotlit={@spotlit.has(swimmer)}
          style.--place={place}
        >
          <span class="place">{ordinal(place)}</span>
          <Portrait creature={regatta.cast[swimmer]}/>
          <span class="name">{regatta.names[swimmer]}</span>
          if called is some(said) { <span class="called">"You said {ordinal(said)}"</span> }
        </li>
      }
    </ol>
    if not @heats.is_empty() {
      <div class="checks">
        "Check it against heat"
        for number in 0..@heats.size {
          <button
            class="small"
            aria-label="Check heat {number + 1}"
            aria-pressed={@checked == number}
            on.click={@checked = if @checked == number { none } else { number }}
          >
            "{number + 1}"
          </button>
        }
        <span id="checked" role="status">{wording.finish(@spotlit, regatta.names)}</span>
      </div>
    }
    <footer>
      <span>"A false call costs as much as a heat."</span>
      <button class="primary" on.click={announcing.cancel()}>"Back to the heats"</button>
    </footer>
  </dialog.AlertDialog>
}
