// The state of an announcement, from the first name to the answer.
import ./regatta
import ./rules/goal { refute }
import ./rules/ranking { Ranking, Swimmer }
import ./showing

pub data Rebuttal { named: List<Swimmer>, ranking: Ranking }

// Who has been named for each place. It's empty unless an announcement is being made.
pub var places: List<Swimmer?> = []
pub var rebuttal: Rebuttal? = none

pub live is_open = not @places.is_empty()
pub live named: List<Swimmer> = @places.filter_map(place => place)
pub live is_ready = regatta.game.can_announce(@named)

pub live can_begin = not @is_open and not regatta.is_racing and not regatta.game.is_won()

pub fn begin() {
  if not @can_begin { return }
  regatta.clear_picks()
  @places = List.filled(regatta.round.goal.place_count(), none)
}

pub fn cancel() {
  @places = []
  @rebuttal = none
}

// A swimmer takes the first free place, or the last one if they're all taken.
pub fn toggle(swimmer: Swimmer) {
  if not @is_open { return }
  if @places.find(swimmer) is some(at) {
    @places[at] = none
  } else {
    @places[@places.find(none) else @places.size - 1] = swimmer
  }
}

pub fn announce() {
  if not @is_ready { return }
  called = copy @named
  answer = refute(regatta.game.evidence, regatta.round.goal, called)
  if not showing.play(:announcement(called)) { return }
  @rebuttal = answer.map(ranking => Rebuttal { named: called, ranking })
  @places = []
}
