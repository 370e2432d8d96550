// The podium, which takes the course's place during an announcement and after a win.
import ../announcing
import ../regatta
import ../rules/ranking { Swimmer }
import ../wording { ordinal }
import ./portrait { Portrait }

pub view Podium() {
  live round = regatta.round
  live is_won = regatta.game.is_won()
  live places: List<Swimmer?> = if @is_won {
    regatta.game.winners.map(winner => some(winner))
  } else {
    announcing.places
  }

  <div class="podium" class.won={@is_won}>
    if @is_won { <Confetti/> }
    for at, holder in @places key at {
      <div class="place place-{at}">
        if holder is some(swimmer) {
          <button
            class="holder plain"
            key={swimmer}
            aria-label="Take down {regatta.names[swimmer]}"
            disabled={@is_won}
            on.click={announcing.toggle(swimmer)}
          >
            <Portrait creature={regatta.cast[swimmer]}/>
          </button>
        } else {
          <span class="vacancy" aria-hidden="true">"?"</span>
        }
        <div class="block">
          <b>{ordinal(@round.goal.first_place(@round.size) + at)}</b>
          if holder is some(swimmer) { " {regatta.names[swimmer]}" }
        </div>
      </div>
    }
  </div>
}

view Confetti() {
  for i in 0..28 {
    <span class="confetti" style.left="{(i * 37 + 3) % 98}%" style.--turn={i}></span>
  }
}
