// The lanes through the kelp. Swimmers start on the right, and the race freezes as the winner
// touches the line.
import ../regatta
import ../rules/ranking { Swimmer }
import ../wording { ordinal }
import ./portrait { Portrait }

pub view Course() {
  <div class="course" class.racing={regatta.is_racing}>
    <div class="finish-line"></div>
    for lane in 0..regatta.round.lanes {
      <div class="lane">
        <span class="lane-number" aria-hidden="true">"{lane + 1}"</span>
        if regatta.race is some(race) {
          if race.lanes.get(lane) is some(swimmer) and race.heat.find(swimmer) is some(place) {
            <Racer swimmer={swimmer} place={place} key={race.before.evidence.heats.size}/>
          }
        } else if regatta.picks.get(lane) is some(swimmer) {
          <Starter swimmer={swimmer} key={swimmer}/>
        } else {
          <span class="stall"></span>
        }
      </div>
    }
  </div>
}

view Starter(swimmer: Swimmer) {
  <button
    class="starter plain"
    aria-label="Take out {regatta.names[swimmer]}"
    on.click={regatta.toggle(swimmer)}
  >
    <span class="name">{regatta.names[swimmer]}</span>
    <Portrait creature={regatta.cast[swimmer]}/>
  </button>
}

// The swimmers speed up and slow down differently, so the lead changes hands on the way.
view Racer(swimmer: Swimmer, place: Int) {
  <div class="racer easing-{swimmer % 4}" style.--place={place}>
    <Portrait creature={regatta.cast[swimmer]}/>
    if not regatta.is_racing {
      <span class="placing"><b>{ordinal(place)}</b>" {regatta.names[swimmer]}"</span>
    }
  </div>
}
