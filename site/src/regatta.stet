// The game as the page shows it, and the heat that's being picked or swum.
import ./cast { Creature, draw }
import ./progress
import ./rules/current { decide }
import ./rules/evidence { Heat }
import ./rules/game { Game }
import ./rules/ranking { Swimmer }
import ./rules/round { Round }
import ./showing
import ./wording

// The animations in views/course.css take this long.
const race_time = 2400ms

// `lanes` is the order that the swimmers were picked in, and `heat` the order that they finish in.
pub data Race { lanes: List<Swimmer>, heat: Heat, before: Game }

pub var picks: List<Swimmer> = []

// A race stays on the course after it's over, until the next pick.
pub var race: Race? = none

// What has just happened. It's shown in place of the usual prompt.
pub var remark = ""

pub live round: Round = progress.round
pub live cast: List<Creature> = draw(progress.attempt.seed, @round.size)
pub live names: List<Text> = @cast.map(creature => creature.title)
pub live is_racing = show_race.running

// The game that's on the stage, with the result of any race that's under way.
live latest: Game = match showing.mode {
  :real => progress.game
  :debrief(step) => step.game
  :practice(_, played) => played.game
}

// A result is saved as its race starts, so a reload can't dodge it, but it's not shown until the
// finish.
pub live game: Game = if @is_racing and @race is some(race) { race.before } else { @latest }

pub live can_race = not @is_racing and @game.can_race(@picks)

// Stops any race, and leaves the course empty.
pub fn clear_course() {
  show_race.stop()
  @race = none
  clear_picks()
}

pub fn toggle(swimmer: Swimmer) {
  if @picks.has(swimmer) {
    set_picks(@picks.filter(other => other != swimmer))
  } else if @picks.size < @round.lanes {
    set_picks(@picks + [swimmer])
  } else {
    @remark = "There's no room for {@names[swimmer]}. Take someone out first."
  }
}

pub fn clear_picks() { set_picks([]) }

pub fn propose(lineup: [Swimmer], reason: Str) {
  set_picks(lineup)
  @remark = reason
}

fn set_picks(take swimmers: List<Swimmer>) {
  @picks = swimmers
  @remark = ""
  if not @is_racing { @race = none }
}

// Runs a heat of the picks, and the Current decides how it ends.
pub fn swim() {
  if not @can_race { return }
  before = copy @game
  heat = decide(before.evidence, @round.goal, @picks)
  if showing.play(:heat(heat)) { show_race(heat, before) }
}

// Runs a heat of the picks in a practice, which ends in the order of its lanes.
pub fn swim_in_order() {
  if not @can_race { return }
  before = copy @game
  match showing.arrange(@picks) {
    none => show_race(@picks, before)
    some(:clash(faster, slower)) => @remark = wording.clash(faster, slower, @names)
    some(:cannot_race) => panic("the picks can race")
  }
}

// Shows the picks swimming a heat that has already been added to the game.
action show_race(heat: Heat, before: Game) {
  skip if running

  @race = Race { lanes: @picks, heat, before }
  @picks = []
  if not Window.matches_media("(prefers-reduced-motion: reduce)") { await sleep(race_time) }
  @remark = wording.commentary(before, @latest.evidence, @names)

  // The player may have begun to pick the next heat already.
  if not @picks.is_empty() { @race = none }
}
